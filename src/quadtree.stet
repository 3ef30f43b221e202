// A set of a sheet's pixels that quickly finds the nearest one, however they're spread.
import ./bitmap { Bitmap }
import ./pixel { Pixel }

// Level k has a bit for each square of 2^k pixels a side, which is set if the square has a member.
// The last level's one square covers the sheet.
pub type Quadtree { levels: List<Bitmap> }

pub fn Quadtree.new(width: Size, height: Size) -> Quadtree {
  var levels = List<Bitmap>(), side = 1
  loop {
    levels.push(Bitmap.blank(width.ceil_div(side), height.ceil_div(side)))
    if side >= max(width, height) { return Quadtree { levels } }
    side *= 2
  }
}

pub fn Quadtree.add(edit self, member: Pixel) {
  for level in 0..@levels.size { @levels[level].paint(member.x >> level, member.y >> level) }
}

// Removing a pixel that isn't a member changes nothing.
pub fn Quadtree.remove(edit self, member: Pixel) {
  var x = member.x, y = member.y
  for edit level in @levels {
    level.erase(x, y)
    if level.has_ink(x ^ 1, y) or level.has_ink(x, y ^ 1) or level.has_ink(x ^ 1, y ^ 1) { return }
    (x, y) = (x / 2, y / 2)
  }
}

// A squared distance from the target, and the pixel that's at it. The least is the best.
type Candidate = (i128, Pixel)

fn Quadtree.search(self, level: Size, x: Size, y: Size, target: Pixel, edit best: Candidate?) {
  if not @levels[level].has_ink(x, y) { return }
  (left, top, side) = (x << level, y << level, 1 << level)
  closest = Pixel {
    x: target.x.clamp(left, left + side - 1),
    y: target.y.clamp(top, top + side - 1),
  }

  at_best = (target.squared_distance(closest), closest)
  if best is some(known) and known <= at_best { return }
  if level == 0 {
    best = at_best
    return
  }

  // The nearest quarter goes first, since what it finds often rules out the others.
  (near_x, near_y) = (closest.x >> (level - 1), closest.y >> (level - 1))
  for i in 0..4 {
    @search(level - 1, near_x ^ (i % 2), near_y ^ (i / 2), target, edit best)
  }
}

// A tie goes to the first pixel. Returns none if the set is empty.
pub fn Quadtree.nearest(self, target: Pixel) -> Pixel? {
  var best: Candidate? = none
  @search(@levels.size - 1, 0, 0, target, edit best)
  best.map(((_, member)) => member)
}
