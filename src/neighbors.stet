// Zhang-Suen's tests as bit logic, on 32 pixels at once. Nothing here counts or branches, so the
// same code works on a whole vector of words.
import ./plain

// Bit k of each field is that neighbor of the pixel in bit k.
pub data Neighbors {
  north: u32,
  north_east: u32,
  east: u32,
  south_east: u32,
  south: u32,
  south_west: u32,
  west: u32,
  north_west: u32,
}

// The neighbors of the pixels in `row`, whose highest bit is its leftmost pixel.
pub inline fn Neighbors.of(above: u32, row: u32, below: u32) -> Neighbors {
  Neighbors {
    north: above,
    north_east: above <<% 1,
    east: row <<% 1,
    south_east: below <<% 1,
    south: below,
    south_west: below >> 1,
    west: row >> 1,
    north_west: above >> 1,
  }
}

spec fn is_set(word: u32, k: Int) -> Bool { 0 <= k < 32 and ((word >> k) & 1) == 1 }

spec fn Neighbors.ring(self, k: Int) -> plain.Ring {
  [
    is_set(@north, k),
    is_set(@north_east, k),
    is_set(@east, k),
    is_set(@south_east, k),
    is_set(@south, k),
    is_set(@south_west, k),
    is_set(@west, k),
    is_set(@north_west, k),
  ]
}

// Where paper is followed by ink, among three neighbors in a row. That can't happen twice.
inline fn run_starts(first: u32, second: u32, third: u32) -> u32 {
  (~first & second) | (~second & third)
}

// Where the ink around a pixel is in more than one run, so that removing it could cut a line.
inline fn Neighbors.is_junction(self) -> u32 {
  a = run_starts(@north, @north_east, @east)
  b = run_starts(@east, @south_east, @south)
  c = run_starts(@south, @south_west, @west)
  d = run_starts(@west, @north_west, @north)
  (a & b) | (c & d) | ((a | b) & (c | d))
}

// Where a single run of ink has 2 to 6 pixels. Sides and corners alternate around the ring, so a
// run has at least two if it has one of each, and at most six if it lacks one of each.
inline fn Neighbors.has_two_to_six(self) -> u32 {
  any_side = @north | @east | @south | @west
  any_corner = @north_east | @south_east | @south_west | @north_west
  all_sides = @north & @east & @south & @west
  all_corners = @north_east & @south_east & @south_west & @north_west
  any_side & any_corner & ~(all_sides | all_corners)
}

// The pixels that a pass removes, if they're ink.
pub inline fn Neighbors.removable(self, is_first_pass: Bool) -> u32 {
  claim every k in 0..32 {
    is_set(result, k) == plain.is_removed(@ring(k), is_first_pass)
  }

  is_sheltered = if is_first_pass {
    @east & @south & (@north | @west)
  } else {
    @north & @west & (@east | @south)
  }

  @has_two_to_six() & ~(@is_junction() | is_sheltered)
}

// Among the pixels that a pass removes, those with just two ink neighbors. A longer run would have
// two sides or two corners.
pub inline fn Neighbors.is_tip(self) -> u32 {
  claim every k in 0..32 {
    if plain.is_removed(@ring(k), true) or plain.is_removed(@ring(k), false) {
      is_set(result, k) == (plain.ink_neighbors(@ring(k)) == 2)
    }
  }

  two_sides = (@north | @south) & (@east | @west)
  two_corners = (@north_east | @south_west) & (@north_west | @south_east)
  ~(two_sides | two_corners)
}
