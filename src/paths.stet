// Divides center lines into paths. A path follows links from one stop to the next, and a stop is a
// pixel that hasn't exactly two links.
import ./bitmap { Bitmap }
import ./pixel { Pixel }

// A dot has just one pixel. A path that ends where it starts has that pixel twice.
pub type PixelPath = List<Pixel> where it.size > 0

pub spec fn is_on_one(all: [PixelPath], x: Int, y: Int) -> Bool {
  any path in all {
    any at in path { at.x == x and at.y == y }
  }
}

// The steps across and down to a pixel's neighbors.
const steps: [(Int, Int); 8] = [
  (-1, -1),
  (0, -1),
  (1, -1),
  (-1, 0),
  (1, 0),
  (-1, 1),
  (0, 1),
  (1, 1),
]

// A corner only makes a link if there's no way round it by two sides.
fn has_link(lines: Bitmap, from: Pixel, step: (Int, Int)) -> Bool {
  (x, y) = (from.x + step.0, from.y + step.1)
  is_side = x == from.x or y == from.y
  lines.has_ink(x, y) and (is_side or not (lines.has_ink(x, from.y) or lines.has_ink(from.x, y)))
}

fn moved(from: Pixel, step: (Int, Int)) -> Pixel {
  Pixel { x: from.x + step.0, y: from.y + step.1 }
}

fn link_count(lines: Bitmap, at: Pixel) -> Int { steps.count(step => has_link(lines, at, step)) }

// The first pixel that's linked to this one, other than `previous`.
fn onward(lines: Bitmap, at: Pixel, previous: Pixel?) -> Pixel {
  step = steps.first_where(step => has_link(lines, at, step) and moved(at, step) != previous)
  moved(at, step else panic("a pixel that isn't a stop has two links"))
}

// Goes on from a link until it comes to a stop, or back to its start.
fn follow(lines: Bitmap, start: Pixel, second: Pixel) -> PixelPath {
  claim result[0] == start

  var path: List<Pixel> = [start, second], previous = start, at = second
  while at != start and link_count(lines, at) == 2 {
    (previous, at) = (at, onward(lines, at, previous))
    path.push(at)
  }

  path
}

// The paths so far, and the line pixels that aren't on any of them.
type Search { found: List<PixelPath>, unvisited: Bitmap }

spec fn Search.accounts_for(self, x: Int, y: Int) -> Bool {
  @unvisited.is_inked(x, y) or is_on_one(@found, x, y)
}

fn Search.add(edit self, take path: PixelPath) {
  claim @found == old @found + [path]
  claim every x: Int, y: Int {
    if (old self).accounts_for(x, y) { @accounts_for(x, y) }
  }

  for at in path { @unvisited.erase(at.x, at.y) }

  @found.push(path)
}

// Stops are taken from first to last, and a path is added from the first of its ends.
fn Search.add_from_stop(edit self, lines: Bitmap, stop: Pixel) {
  claim every x: Int, y: Int {
    if (old self).accounts_for(x, y) { @accounts_for(x, y) }
  }

  if link_count(lines, stop) == 0 { @add([stop]) }
  for step in steps {
    if not has_link(lines, stop, step) { continue }
    second = moved(stop, step)
    is_stop = link_count(lines, second) != 2
    is_new = if is_stop { stop < second } else { @unvisited.has_ink(second.x, second.y) }
    if is_new { @add(follow(lines, stop, second)) }
  }
}

// Returns each path once, in one of its two directions.
pub fn find(lines: Bitmap) -> List<PixelPath> {
  claim every x: Int, y: Int {
    if lines.is_inked(x, y) { is_on_one(result, x, y) }
  }

  var search = Search { found: [], unvisited: lines }
  pixel.for_each(lines, at => {
    invariant every x: Int, y: Int {
      if lines.is_inked(x, y) { search.accounts_for(x, y) }
    }

    if link_count(lines, at) != 2 { search.add_from_stop(lines, at) }
  })

  // Only rings with no stop are left, and each is met at its first pixel.
  for y in 0..lines.height {
    var from: Size = 0
    while lines.find_ink(from, lines.width, y) is some(x) {
      invariant every u: Int, v: Int {
        is_passed = v < y or (v == y and u < from)
        if lines.is_inked(u, v) {
          if is_passed { is_on_one(search.found, u, v) } else { search.accounts_for(u, v) }
        }
      }

      at = Pixel { x, y }
      if search.unvisited.has_ink(x, y) { search.add(follow(lines, at, onward(lines, at, none))) }
      from = x + 1
    }
  }

  search.found
}
