// Finds the pixels of a tile that may stick out the farthest along a diagonal, in bit logic. It
// rules out nearly all of an outline, and leaves the rest to arms.stet.
import masks
import ./runs { Spot }
import ./tile { Lanes, Tile }

// A diagonal that leads from an arm's end into the ink.
pub table Heading | across: Int | down: Int {
  down_right      | 1           | 1
  down_left       | -1          | 1
  up_right        | 1           | -1
  up_left         | -1          | -1
}

// The offset of some diagonal steps along the heading, and some at right angles to it.
pub inline fn Heading.offset(self, along: Int, aside: Int) -> (Int, Int) {
  (@across * (along + aside), @down * (along - aside))
}

// The pixels of a tile whose column and row are both even or both odd. Diagonal steps never leave
// those, and two rows of them fit in a lane. Lane k of `pairs` has rows 2k and 2k + 1, and that of
// `next_pairs` is one row lower.
data Checkers { pairs: Lanes, next_pairs: Lanes }

const even_columns: u32 = 0xaaaa_aaaa

inline fn Checkers.of(ink: Tile) -> Checkers {
  var pairs = [u32(0); 16], next_pairs = [u32(0); 16]
  below = ink.below_odd()
  for k in 0..16 {
    odd = ink.odd[k] & ~even_columns
    pairs[k] = odd | (ink.even[k] & even_columns)
    next_pairs[k] = odd | (if k == 15 { 0 } else { below[k] & even_columns })
  }

  Checkers { pairs, next_pairs }
}

// For each pixel, whether there's ink at an offset. What's outside the tile counts as paper.
inline fn Checkers.ink_at(self, heading: Heading, along: Int, aside: Int) -> Lanes {
  (across, down) = heading.offset(along, aside)
  (rows, lanes_down) = (if down % 2 == 0 { @pairs } else { @next_pairs }, down >> 1)
  var found = [u32(0); 16]
  for k in 0..16 {
    row = if 0 <= k + lanes_down < 16 { rows[(k + lanes_down) & 15] } else { 0 }
    found[k] = if across < 0 { row >> -across } else { row <<% across }
  }

  found
}

// For each pixel, whether the ink one step in leads aside to some that sticks out farther. This
// looks `aside` steps away, and `beyond` is the answer for what's past that.
inline fn Checkers.is_passed(self, heading: Heading, aside: Int, take beyond: Lanes) -> Lanes {
  (outer, level) = (@ink_at(heading, -1, aside), @ink_at(heading, 0, aside))
  inner = @ink_at(heading, 1, aside)
  for k in 0..16 { beyond[k] = inner[k] & ((level[k] & outer[k]) | beyond[k]) }
  beyond
}

// How many steps aside to look for ink that sticks out farther. This only affects the speed, since
// arms.stet tries each pixel that's left along the whole of its end.
const steps_aside = 6

inline fn Checkers.outermost(self, heading: Heading) -> Lanes {
  (outer, inner) = (@ink_at(heading, -1, 0), @ink_at(heading, 1, 0))
  (previous, previous_inner) = (@ink_at(heading, 0, -1), @ink_at(heading, 1, -1))
  var passed = [u32(0); 16], found = [u32(0); 16]
  for aside in reverse 1..=steps_aside { passed = @is_passed(heading, aside, passed) }
  for k in 0..16 {
    is_edge = tile.core[k] & @pairs[k] & inner[k] & ~outer[k]
    found[k] = is_edge & ~(previous[k] & previous_inner[k]) & ~passed[k]
  }

  found
}

// Passes `visit` each pixel of the core that has paper behind it and ink ahead, unless the tile
// shows that it's no end. `position` is the tile's in its patch.
pub inline fn for_each(ink: Tile, position: Size, heading: Heading, visit: fn(Spot)) {
  found = Checkers.of(ink).outermost(heading)
  var lanes = masks.bitmask_x16(k => found[k] != 0)
  while lanes != 0 {
    k = lanes.trailing_zeros()
    var rest = found[k]
    while rest != 0 {
      x = 31 - rest.trailing_zeros()
      visit(Spot { tile: position, x, y: 2 * k + x % 2 })
      rest &= rest - 1
    }

    lanes &= lanes - 1
  }
}
