// Zhang-Suen thinning of one patch, in vector instructions that settle 512 pixels at once.
import cpu/simd512
import ./bitmap { Bitmap }
import ./model
import ./neighbors { Neighbors, peeled }
import ./patch as patches { Patch, Start }
import ./tile { Place, Tile }

part proofs/peeling

// Runs one pass over a tile, and adds the removed pixels that were tips to `tips`. The outermost
// pixels lack some of their neighbors, so each pass spoils one more pixel of the margin.
inline fn peel(edit ink: Tile, edit tips: Tile, is_first_pass: Bool) {
  claim is_peeled(old ink, ink, is_first_pass)

  // Each new tip was ink.
  claim every k in 0..16 {
    (tips.even[k] & ~((old tips).even[k] | (old ink).even[k])) == 0
      and (tips.odd[k] & ~((old tips).odd[k] | (old ink).odd[k])) == 0
  }

  (above, below) = (ink.above_even(), ink.below_odd())
  for k in 0..16 {
    even = Neighbors.of(above[k], ink.even[k], ink.odd[k])
    odd = Neighbors.of(ink.even[k], ink.odd[k], below[k])
    even_removed = ink.even[k] & even.removable(is_first_pass)
    odd_removed = ink.odd[k] & odd.removable(is_first_pass)
    ink.even[k] &= ~even_removed
    ink.odd[k] &= ~odd_removed
    tips.even[k] |= even_removed & even.is_tip()
    tips.odd[k] |= odd_removed & odd.is_tip()
  }
}

// Thins a patch's tiles until nothing more can go. The pixels that had only two ink neighbors when
// they were removed are added to `tips`, whose margins then mean nothing.
pub simd fn thin(edit patch: Patch, edit tiles: [Tile], edit tips: [Tile]) {
  require tips.size == tiles.size

  // Each tile of a whole cluster ends up with the pixels that survive there, margin and all.
  spec start = Start { shape: (old patch).shape(), tiles: old tiles }
  claim every scan: Bitmap {
    if start.is_of(scan) { start.shape.has_lines(scan, tiles) }
  }

  simd512.enable()
  var count = patch.first_round()
  spec var passes = 0
  proof patches.begins_ready(start, patch, count)
  while count > 0 {
    // Each core is as the sheet is after these passes, and a tile that isn't due won't change.
    invariant patch.is_ready(start, passes, tiles, count)

    spec stale = tiles
    patch.refresh_due_margins(edit tiles, count)
    proof patches.refresh_begins_the_round(start, passes, patch, count, stale, tiles)
    for at in 0..count {
      // The tiles before `at` are two passes further on, and have woken all who see their changes.
      invariant patch.is_midway(start, passes, tiles, at, count)

      spec (earlier, before) = (patch, tiles)
      i = patch.due[at]
      var ink = copy tiles[i], found = copy tips[i]
      peel(edit ink, edit found, true)
      spec halfway = ink
      peel(edit ink, edit found, false)
      tips[i] = found
      patch.update(edit tiles, i, ink)
      proof round_follows_the_sheet(passes, before[i], halfway, ink)
      proof patches.update_goes_on(start, passes, earlier, patch, before, tiles, at, count, ink)
    }

    spec (earlier, were_due) = (patch, count)
    count = patch.next_round()
    proof patches.only_woken_tiles_matter(start, passes, earlier, patch, tiles, were_due, count)
    spec passes += 2
  }

  proof patches.ends_with_the_lines(start, passes, patch, tiles)
}
