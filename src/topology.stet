// A quick way to tell that thinning a patch erased no mark.
//
// An image's Euler number is its count of marks, less its count of holes. No pass raises it, and
// one that erases a mark lowers it. So if it's unchanged, every mark is still there.
import cpu/simd512
import ./bitmap { Bitmap }
import ./model { ink_after }
import ./plain
import ./tile { Tile, row_has }

part proofs/topology

// The number can be counted from the pixels that end a run. It goes up by one for each with no ink
// below it or below on its right, and down by one for each with ink above on its right.
spec fn share(north_east: Bool, here: Bool, east: Bool, south: Bool, south_east: Bool) -> Int {
  if here and not east { Int(not south and not south_east) - Int(north_east) } else { 0 }
}

spec fn share_after(scan: Bitmap, passes: Int, x: Int, y: Int) -> Int {
  opaque

  ring = model.ring_after(scan, passes, x, y)
  share(ring[1], ink_after(scan, passes, x, y), ring[2], ring[4], ring[3])
}

spec fn row_total(scan: Bitmap, passes: Int, width: Int, y: Int) -> Int {
  if width <= 0 { return 0 }
  row_total(scan, passes, width - 1, y) + share_after(scan, passes, width - 1, y)
}

// With the scan's height, this is its Euler number after some passes.
spec fn sheet_total(scan: Bitmap, passes: Int, height: Int) -> Int {
  if height <= 0 { return 0 }
  sheet_total(scan, passes, height - 1) + row_total(scan, passes, scan.width, height - 1)
}

// Whether `mark` has all of the scan's ink that touches it.
spec fn is_whole_mark(scan: Bitmap, mark: Bitmap) -> Bool {
  every x in 0..scan.width, y in 0..scan.height, u in x - 1..x + 2, v in y - 1..y + 2 {
    if mark.is_inked(x, y) and scan.is_inked(u, v) { mark.is_inked(u, v) }
  }
}

spec fn is_erased(scan: Bitmap, mark: Bitmap, passes: Int) -> Bool {
  every x in 0..scan.width, y in 0..scan.height {
    not (mark.is_inked(x, y) and ink_after(scan, passes, x, y))
  }
}

// Nothing else that thinning does to an image can make up for an erased mark.
pub proof fn erasing_lowers_the_number(scan: Bitmap, mark: Bitmap, passes: Int, x: Int, y: Int) {
  require passes >= 0, is_whole_mark(scan, mark), mark.is_inked(x, y), scan.is_inked(x, y)
  claim if is_erased(scan, mark, passes) {
    sheet_total(scan, passes, scan.height) < sheet_total(scan, 0, scan.height)
  }

  never_recovers(scan, mark, passes)
}

inline fn ups(row: u32, below: u32) -> u32 { row & ~(row <<% 1) & ~(below | (below <<% 1)) }
inline fn downs(above: u32, row: u32) -> u32 { row & ~(row <<% 1) & (above <<% 1) }

// The bit logic gives each pixel its share. Adding those up over a cluster's tiles is only tested.
pub proof fn bits_give_the_share(above: u32, row: u32, below: u32) {
  claim every x in 0..32 {
    Int(row_has(ups(row, below), x)) - Int(row_has(downs(above, row), x)) == share(
      row_has(above, x + 1),
      row_has(row, x),
      row_has(row, x + 1),
      row_has(below, x),
      row_has(below, x + 1),
    )
  }
}

// The tiles' margins have to be up to date.
pub simd fn euler_number(tiles: [Tile]) -> Int {
  simd512.enable()
  var total = 0
  for ink in tiles {
    (above, below) = (ink.above_even(), ink.below_odd())
    var count: i32 = 0
    for k in 0..16 {
      (even, odd, core) = (ink.even[k], ink.odd[k], tile.core[k])
      up = (ups(even, odd) & core).count_ones() + (ups(odd, below[k]) & core).count_ones()
      down = (downs(above[k], even) & core).count_ones() + (downs(even, odd) & core).count_ones()
      count += i32(up - down)
    }

    total += count
  }

  total
}
