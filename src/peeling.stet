// Zhang-Suen thinning of one patch, in vector instructions that settle 512 pixels at once.
import cpu/simd512
import ./neighbors { Neighbors }
import ./patch { Patch }
import ./tile { Tile }

// Runs one pass over a tile, and adds the removed pixels that were tips to `tips`. The outermost
// pixels lack some of their neighbors, so each pass spoils one more pixel of the margin.
inline fn peel(edit ink: Tile, edit tips: Tile, is_first_pass: Bool) {
  (above, below) = (ink.above_even(), ink.below_odd())
  for k in 0..16 {
    even = Neighbors.of(above[k], ink.even[k], ink.odd[k])
    odd = Neighbors.of(ink.even[k], ink.odd[k], below[k])
    even_removed = ink.even[k] & even.removable(is_first_pass)
    odd_removed = ink.odd[k] & odd.removable(is_first_pass)
    ink.even[k] &= ~even_removed
    ink.odd[k] &= ~odd_removed
    tips.even[k] |= even_removed & even.is_tip()
    tips.odd[k] |= odd_removed & odd.is_tip()
  }
}

// Each list has a tile for each of the patch's.
pub data Peeled {
  lines: List<Tile>,
  tips: List<Tile>,  // the pixels that had only two ink neighbors when they were removed
}

// Thins a patch until nothing more can go. The margins of the tips mean nothing.
pub simd fn thin(scan: Patch) -> Peeled {
  simd512.enable()
  var lines = copy scan.tiles, tips = List.filled(scan.tiles.size, tile.blank)
  scan.settle(edit lines, (i, before) => {
    var ink = copy before, found = copy tips[i]
    peel(edit ink, edit found, true)
    peel(edit ink, edit found, false)
    tips[i] = found
    ink
  })

  Peeled { lines, tips }
}
