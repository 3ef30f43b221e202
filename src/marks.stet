// A mark is ink whose pixels touch, by their sides or their corners.
import ./bitmap { Bitmap }

// The smallest rectangle around a mark. It includes all four of these edges.
pub data Bounds { left: Size, top: Size, right: Size, bottom: Size }

pub fn Bounds.width(self) -> Int { @right - @left + 1 }
pub fn Bounds.height(self) -> Int { @bottom - @top + 1 }

// An unbroken stretch of ink in one row, including both ends.
pub data Run { left: Size, right: Size, y: Size }

pub fn bounds_of(runs: [Run]) -> Bounds {
  require runs.size > 0

  var left = runs[0].left, right = runs[0].right, top = runs[0].y, bottom = runs[0].y
  for run in runs {
    (left, right) = (min(left, run.left), max(right, run.right))
    (top, bottom) = (min(top, run.y), max(bottom, run.y))
  }

  Bounds { left, top, right, bottom }
}

// Erases the run that this pixel is part of.
fn erase_run(edit image: Bitmap, x: Size, y: Size) -> Run {
  var left = x, right = x
  while image.has_ink(left - 1, y) { left -= 1 }
  while image.has_ink(right + 1, y) { right += 1 }
  for column in left..=right { image.erase(column, y) }
  Run { left, right, y }
}

// Erases the ink that this pixel leads to, by hops of at most `reach` both across and down, and
// returns its runs. With a reach of 1, that's its mark.
inline fn erase_group(edit image: Bitmap, x: Size, y: Size, reach: Size) -> List<Run> {
  var runs: List<Run> = [erase_run(edit image, x, y)], explored = 0
  while explored < runs.size {
    run = runs[explored]
    for row in max(run.y - reach, 0)..min(run.y + reach + 1, image.height) {
      if reach == 1 and row == run.y { continue }  // A run has paper at both ends.
      var from: Size = max(run.left - reach, 0)
      while image.find_ink(from, min(run.right + reach + 1, image.width), row) is some(column) {
        runs.push(erase_run(edit image, column, row))
        from = column
      }
    }

    explored += 1
  }

  runs
}

// Passes each mark's runs to `visit`, in the reading order of the marks' first pixels.
pub fn for_each(take image: Bitmap, visit: fn([Run])) { for_each_group(image, 1, visit) }

// The same for groups of marks. Two are in one group if a pixel of one is at most `reach` from a
// pixel of the other, both across and down, and so on in a chain.
pub fn for_each_group(take image: Bitmap, reach: Size, visit: fn([Run])) {
  for y in 0..image.height {
    var from: Size = 0
    while image.find_ink(from, image.width, y) is some(x) {
      visit(erase_group(edit image, x, y, reach))
      from = x
    }
  }
}

// Returns the image without the marks that share a pixel with `probe`.
pub fn untouched_by(take image: Bitmap, probe: Bitmap) -> Bitmap {
  for y in 0..probe.height {
    var from: Size = 0
    while probe.find_ink(from, probe.width, y) is some(x) {
      if image.has_ink(x, y) { _ = erase_group(edit image, x, y, 1) }
      from = x + 1
    }
  }

  image
}
