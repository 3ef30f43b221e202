// Zhang-Suen's tests as bit logic, on 32 pixels at once. Nothing here counts or branches, so the
// same code works on a whole vector of words.
import ./model
import ./plain
import ./tile { row_has }

// Bit k of each field is that neighbor of the pixel in bit k.
pub data Neighbors {
  north: u32,
  north_east: u32,
  east: u32,
  south_east: u32,
  south: u32,
  south_west: u32,
  west: u32,
  north_west: u32,
}

// The neighbors of the pixels in `row`, whose highest bit is its leftmost pixel.
pub inline fn Neighbors.of(above: u32, row: u32, below: u32) -> Neighbors {
  Neighbors {
    north: above,
    north_east: above <<% 1,
    east: row <<% 1,
    south_east: below <<% 1,
    south: below,
    south_west: below >> 1,
    west: row >> 1,
    north_west: above >> 1,
  }
}

spec fn is_set(word: u32, k: Int) -> Bool { 0 <= k < 32 and ((word >> k) & 1) == 1 }

spec fn Neighbors.ring(self, k: Int) -> plain.Ring {
  [
    is_set(@north, k),
    is_set(@north_east, k),
    is_set(@east, k),
    is_set(@south_east, k),
    is_set(@south, k),
    is_set(@south_west, k),
    is_set(@west, k),
    is_set(@north_west, k),
  ]
}

// Where a corner differs from both of the sides next to it. Either the ink around the pixel is then
// in more than one run, or the run has one pixel or seven.
inline fn stands_out(corner: u32, side: u32, next_side: u32) -> u32 {
  (corner ^ side) & (corner ^ next_side)
}

inline fn Neighbors.turned_half_way(self) -> Neighbors {
  Neighbors {
    north: @south,
    north_east: @south_west,
    east: @west,
    south_east: @north_west,
    south: @north,
    south_west: @north_east,
    west: @east,
    north_west: @south_east,
  }
}

inline fn Neighbors.has_odd_corners(self) -> u32 {
  (@south_east ^ @north_west) ^ @north_east ^ @south_west
}

// The pixels that a first pass keeps. The terms are grouped in threes, since AVX-512 has one
// instruction for any function of three vectors.
inline fn Neighbors.kept_by_first_pass(self) -> u32 {
  // Ink on two opposite sides, and paper on the west or the north. That's either a line through the
  // pixel, or an edge that's left for the second pass.
  across = (@north & @south) | (~@north & @east)
  is_held = across & (@north ^ @west)

  has_odd_one_out = stands_out(@north_east, @north, @east)
    | stands_out(@south_east, @east, @south)
    | stands_out(@south_west, @south, @west)

  is_broken = has_odd_one_out | stands_out(@north_west, @west, @north) | is_held

  // Otherwise there's at most one run. It has 2 to 6 pixels if some two opposite corners differ.
  is_broken | ~((@south_east ^ @north_west) | @has_odd_corners())
}

// The pixels that a pass removes, if they're ink. The second pass is the first, upside down.
pub inline fn Neighbors.removable(self, is_first_pass: Bool) -> u32 {
  claim every k in 0..32 {
    is_set(result, k) == plain.is_removed(@ring(k), is_first_pass)
  }

  ~(if is_first_pass { self } else { @turned_half_way() }).kept_by_first_pass()
}

// Among the pixels that a pass removes, those with just two ink neighbors: one side and one corner.
pub inline fn Neighbors.is_tip(self) -> u32 {
  claim every k in 0..32 {
    if plain.is_removed(@ring(k), true) or plain.is_removed(@ring(k), false) {
      is_set(result, k) == (plain.ink_neighbors(@ring(k)) == 2)
    }
  }

  two_sides = (@north | @south) & (@east | @west)
  @has_odd_corners() & ~two_sides
}

pub spec fn ring_in(above: u32, row: u32, below: u32, x: Int) -> plain.Ring {
  [
    row_has(above, x),
    row_has(above, x + 1),
    row_has(row, x + 1),
    row_has(below, x + 1),
    row_has(below, x),
    row_has(below, x - 1),
    row_has(row, x - 1),
    row_has(above, x - 1),
  ]
}

// What a pass leaves of a row.
pub spec fn peeled(above: u32, row: u32, below: u32, is_first_pass: Bool) -> u32 {
  opaque

  row & ~(row & Neighbors.of(above, row, below).removable(is_first_pass))
}

// Each pixel is judged by its own eight neighbors.
pub proof fn peels_each_pixel(above: u32, row: u32, below: u32, is_first_pass: Bool, x: Int) {
  require 0 <= x < 32
  claim row_has(peeled(above, row, below, is_first_pass), x)
    == (row_has(row, x) and not model.is_removed(ring_in(above, row, below, x), is_first_pass))

  unfold peeled(above, row, below, is_first_pass)
}
