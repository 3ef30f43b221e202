// A quick way to tell that thinning a patch erased no mark.
//
// An image's Euler number is its count of marks, less its count of holes. Thinning never splits a
// mark, and never opens or makes a hole (topology.tests checks Ronse's conditions for that). So the
// number falls by one for each mark that's erased, and otherwise stays the same.
import cpu/simd512
import ./tile { Tile }

// The number can be counted from the pixels that end a run. It goes up by one for each with no ink
// below it or below on its right, and down by one for each with ink above on its right.
inline fn ups(row: u32, below: u32) -> u32 { row & ~(row <<% 1) & ~(below | (below <<% 1)) }
inline fn downs(above: u32, row: u32) -> u32 { row & ~(row <<% 1) & (above <<% 1) }

// The tiles' margins have to be up to date.
pub simd fn euler_number(tiles: [Tile]) -> Int {
  simd512.enable()
  var total = 0
  for ink in tiles {
    (above, below) = (ink.above_even(), ink.below_odd())
    var count: i32 = 0
    for k in 0..16 {
      (even, odd, core) = (ink.even[k], ink.odd[k], tile.core[k])
      up = (ups(even, odd) & core).count_ones() + (ups(odd, below[k]) & core).count_ones()
      down = (downs(above[k], even) & core).count_ones() + (downs(even, odd) & core).count_ones()
      count += i32(up - down)
    }

    total += count
  }

  total
}
