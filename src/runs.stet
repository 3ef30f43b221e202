// Finds the marks in a few scattered pixels of a patch, from their runs.
import graph { UnionFind }
import ./tile { Line, Place, Tile }

// A pixel of a patch: its tile's position in the list, and where it is in that tile.
pub data Spot { tile: Size, x: Line, y: Line }

// An unbroken stretch of ink in one row of the sheet, including both ends.
pub data Run { left: Size, right: Size, y: Size, start: Spot }

fn add_row(edit runs: List<Run>, row: u32, y: Line, position: Size, place: Place) {
  var rest = row & tile.core_columns
  while rest != 0 {
    x = rest.leading_zeros()
    end = x + (~(rest <<% x)).leading_zeros()
    start = Spot { tile: position, x, y }
    runs.push(Run {
      left: place.left() + x,
      right: place.left() + end - 1,
      y: place.top() + y,
      start,
    })

    rest &= u32.max_value() >> end
  }
}

// Adds the runs in a tile's core.
pub inline fn add_core(edit runs: List<Run>, ink: Tile, position: Size, place: Place) {
  var lanes = ink.inked_lanes()
  while lanes != 0 {
    k = lanes.trailing_zeros()
    add_row(edit runs, ink.even[k], 2 * k, position, place)
    add_row(edit runs, ink.odd[k], 2 * k + 1, position, place)
    lanes &= lanes - 1
  }
}

// Puts runs that came from tiles in reading order in that order themselves, and joins those that a
// tile's edge divided.
fn joined(take pieces: List<Run>) -> List<Run> {
  pieces.sort_by_int(run => run.y)
  var count: Size = 0
  for i in 0..pieces.size {
    run = pieces[i]
    if count > 0 and pieces[count - 1].y == run.y and pieces[count - 1].right + 1 == run.left {
      pieces[count - 1].right = run.right
    } else {
      pieces[count] = run
      count += 1
    }
  }

  pieces.truncate(count)
  pieces
}

// Passes each mark's runs to `visit`, in reading order. The pieces are what `add_core` gave for a
// patch's tiles, in their order.
pub fn for_each_mark(take pieces: List<Run>, visit: fn([Run])) {
  if pieces.is_empty() { return }
  runs = joined(pieces)
  var sets = UnionFind.new(), passed: Size = 0
  for i, run in runs {
    while (runs[passed].y, runs[passed].right + 1) < (run.y - 1, run.left) { passed += 1 }
    for above in passed..i {
      if runs[above].y == run.y or runs[above].left > run.right + 1 { break }
      _ = sets.union(above, i)
    }
  }

  // A set's root is its first run. This links each run to the next in its mark, or to 0 at the end.
  var next = List.filled(runs.size, Size(0)), mark = List<Run>()
  for i in reverse 0..runs.size {
    root = sets.find(i)
    if root != i { (next[i], next[root]) = (next[root], i) }
  }

  for first in 0..runs.size {
    if sets.find(first) != first { continue }
    mark.clear()
    var at = first
    loop {
      mark.push(runs[at])
      at = next[at]
      if at == 0 { break }
    }

    visit(mark)
  }
}
