// Tracing as the owner worded it, with no care for speed. This is what the real code is checked
// against, so the two must not share any of their logic.
import ./bitmap { Bitmap }
import ./marks { Bounds }
import ./pictures { painted_where }
import ./piece { Piece }
import ./pixel { Pixel }

pub fn ink_of(image: Bitmap) -> List<Pixel> {
  List
    .filled_by(image.width * image.height, i => Pixel { x: i % image.width, y: i / image.width })
    .filter(p => image.has_ink(p.x, p.y))
}

fn ink_around(image: Bitmap, p: Pixel) -> List<Pixel> {
  var found = List<Pixel>()
  for y in p.y - 1..=p.y + 1 {
    for x in p.x - 1..=p.x + 1 {
      if image.has_ink(x, y) and (x != p.x or y != p.y) { found.push(Pixel { x, y }) }
    }
  }

  found
}

pub fn linked_to(lines: Bitmap, p: Pixel) -> List<Pixel> {
  ink_around(lines, p).filter(q => {
    p.x == q.x or p.y == q.y or (not lines.has_ink(p.x, q.y) and not lines.has_ink(q.x, p.y))
  })
}

// Each mark begins with its first pixel.
pub fn marks_of(image: Bitmap) -> List<List<Pixel>> {
  var marks = List<List<Pixel>>(), seen = Set<Pixel>()
  for first in ink_of(image) {
    var mark = List<Pixel>(), waiting: List<Pixel> = [first]
    while waiting.pop() is some(p) {
      if seen.has(p) { continue }
      seen.add(p)
      mark.push(p)
      waiting.append(ink_around(image, p))
    }

    if mark.size > 0 { marks.push(mark) }
  }

  marks
}

// Every path, in both directions.
fn paths_of(lines: Bitmap) -> List<List<Pixel>> {
  var found = List<List<Pixel>>()
  for mark in marks_of(lines) {
    var stops = mark.filter(p => linked_to(lines, p).size != 2)
    if stops.is_empty() { stops.push(mark[0]) }
    if mark.size == 1 { found.push(mark) }
    for stop in stops {
      for second in linked_to(lines, stop) {
        var path: List<Pixel> = [stop, second]
        while not stops.has(path[path.size - 1]) {
          path.append(linked_to(lines, path[path.size - 1]).filter(p => p != path[path.size - 2]))
        }

        found.push(path)
      }
    }
  }

  found
}

// The first of the pixels that have the least score.
fn least(pixels: [Pixel], score: fn(Pixel) -> Int) -> Pixel {
  pixels.sorted_by(p => (score(p), p.y, p.x))[0]
}

fn dot_for(mark: [Pixel]) -> Pixel {
  twice_x = least(mark, p => p.x).x + least(mark, p => -p.x).x
  twice_y = least(mark, p => p.y).y + least(mark, p => -p.y).y
  least(mark, p => (2 * p.x - twice_x).pow(2) + (2 * p.y - twice_y).pow(2))
}

// The squared distance from p to the nearest point between a and b, as a fraction.
fn squared_gap(a: Pixel, b: Pixel, p: Pixel) -> (Int, Int) {
  (dx, dy) = (b.x - a.x, b.y - a.y)
  whole = max(dx * dx + dy * dy, 1)
  share = ((p.x - a.x) * dx + (p.y - a.y) * dy).clamp(0, whole)
  (x, y) = ((a.x - p.x) * whole + dx * share, (a.y - p.y) * whole + dy * share)
  (x * x + y * y, whole * whole)
}

pub fn is_within(a: Pixel, b: Pixel, p: Pixel, tolerance: Int) -> Bool {
  (above, below) = squared_gap(a, b, p)
  above <= tolerance * tolerance * below
}

// A piece can only meet a pixel's edge after an even number of these steps. So the odd ones try a
// point inside each pixel that it passes through.
pub fn crosses_paper(a: Pixel, b: Pixel, scan: Bitmap) -> Bool {
  (dx, dy) = (b.x - a.x, b.y - a.y)
  steps = 4 * max(dx.abs(), 1) * max(dy.abs(), 1)
  for step in 1..steps by 2 {
    (x, y) = (a.x * steps + dx * step, a.y * steps + dy * step)
    if not scan.has_ink((x + steps / 2) / steps, (y + steps / 2) / steps) { return true }
  }

  false
}

pub fn straightened(path: [Pixel], scan: Bitmap, tolerance: Int) -> List<Piece> {
  (a, b) = (path[0], path[path.size - 1])
  fits = a != b and path.all(p => is_within(a, b, p, tolerance)) and not crosses_paper(a, b, scan)
  if fits or path.size == 1 { return [Piece { from: a, to: b }] }
  split = path.find(least(path, p => -squared_gap(a, b, p).0)) else panic("it's on the path")
  straightened(path[..=split], scan, tolerance) + straightened(path[split..], scan, tolerance)
}

pub fn cuts(scan: Bitmap, lines: Bitmap, tolerance: Int) -> List<Piece> {
  var uncut = paths_of(lines), pieces = List<Piece>(), tool = Pixel { x: 0, y: 0 }
  for mark in marks_of(scan) {
    if not mark.any(p => lines.has_ink(p.x, p.y)) { uncut.push([dot_for(mark)]) }
  }

  while uncut.size > 0 {
    start = least(uncut.map(path => path[0]), p => (p.x - tool.x).pow(2) + (p.y - tool.y).pow(2))
    choices = uncut.filter(path => path[0] == start)
    next = choices.sorted_by(path => path.first_items(2).map(p => (p.y, p.x)))[0]
    backward = next.reversed()
    uncut.retain(path => path != next and path != backward)
    pieces.append(straightened(next, scan, tolerance))
    tool = backward[0]
  }

  pieces
}

pub fn filled(scan: Bitmap, largest: Int) -> Bitmap {
  paper = painted_where(scan.width, scan.height, (x, y) => not scan.has_ink(x, y))
  var image = copy scan, seen = Set<Pixel>()
  for first in ink_of(paper) {
    var area = List<Pixel>(), waiting: List<Pixel> = [first]
    while waiting.pop() is some(p) {
      if seen.has(p) { continue }
      seen.add(p)
      area.push(p)
      waiting.append(ink_around(paper, p).filter(q => q.x == p.x or q.y == p.y))
    }

    is_open = area.any(p => p.x == 0 or p.y == 0 or p.x == scan.width - 1 or p.y == scan.height - 1)
    if is_open or area.size > largest { continue }
    for p in area { image.paint(p.x, p.y) }
  }

  image
}

pub fn bounds_of(pixels: [Pixel]) -> Bounds {
  Bounds {
    left: least(pixels, p => p.x).x,
    top: least(pixels, p => p.y).y,
    right: least(pixels, p => -p.x).x,
    bottom: least(pixels, p => -p.y).y,
  }
}

fn are_near(gap: [Pixel], other: [Pixel]) -> Bool {
  gap.any(p => other.any(q => (p.x - q.x).abs() <= 8 and (p.y - q.y).abs() <= 8))
}

// The bounds of each group of gaps that gets a warning, in order.
pub fn noticeable_groups(gaps: Bitmap) -> List<Bounds> {
  var groups = List<List<Pixel>>()
  for gap in marks_of(gaps) {
    joined = gap + groups.filter(group => are_near(group, gap)).flat_map(group => copy group)
    groups.retain(group => not are_near(group, gap))
    groups.push(joined.sorted())
  }

  groups
    .sorted_by(group => group[0])
    .filter(group => group.size >= 8)
    .map(group => bounds_of(group))
}
