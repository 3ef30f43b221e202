// Zhang-Suen thinning of one patch, in vector instructions that settle 512 pixels at once.
import cpu/simd512
import ./bitmap { Bitmap }
import ./model
import ./neighbors { Neighbors, peeled }
import ./patch { Patch }
import ./tile { Place, Tile }

part proofs/peeling

// Runs one pass over a tile, and adds the removed pixels that were tips to `tips`. The outermost
// pixels lack some of their neighbors, so each pass spoils one more pixel of the margin.
inline fn peel(edit ink: Tile, edit tips: Tile, is_first_pass: Bool) {
  claim is_peeled(old ink, ink, is_first_pass)

  // It only removes ink, and each new tip was ink.
  claim every k in 0..16 {
    (ink.even[k] & ~(old ink).even[k]) == 0 and (ink.odd[k] & ~(old ink).odd[k]) == 0
  }

  claim every k in 0..16 {
    (tips.even[k] & ~((old tips).even[k] | (old ink).even[k])) == 0
      and (tips.odd[k] & ~((old tips).odd[k] | (old ink).odd[k])) == 0
  }

  (above, below) = (ink.above_even(), ink.below_odd())
  for k in 0..16 {
    even = Neighbors.of(above[k], ink.even[k], ink.odd[k])
    odd = Neighbors.of(ink.even[k], ink.odd[k], below[k])
    even_removed = ink.even[k] & even.removable(is_first_pass)
    odd_removed = ink.odd[k] & odd.removable(is_first_pass)
    ink.even[k] &= ~even_removed
    ink.odd[k] &= ~odd_removed
    tips.even[k] |= even_removed & even.is_tip()
    tips.odd[k] |= odd_removed & odd.is_tip()
  }
}

// Thins a patch's tiles until nothing more can go. The pixels that had only two ink neighbors when
// they were removed are added to `tips`, whose margins then mean nothing.
pub simd fn thin(edit patch: Patch, edit tiles: [Tile], edit tips: [Tile]) {
  require tips.size == tiles.size

  simd512.enable()
  patch.settle(edit tiles, (i, before) => {
    var ink = copy before, found = copy tips[i]
    peel(edit ink, edit found, true)
    peel(edit ink, edit found, false)
    tips[i] = found
    ink
  })
}
