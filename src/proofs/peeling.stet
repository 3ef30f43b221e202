part of peeling

spec fn is_peeled(before: Tile, after: Tile, is_first_pass: Bool) -> Bool {
  every k in 0..16 {
    (even, odd) = (before.even[k], before.odd[k])
    after.even[k] == peeled(before.odd[(k + 15) % 16], even, odd, is_first_pass)
      and after.odd[k] == peeled(even, odd, before.even[(k + 1) % 16], is_first_pass)
  }
}

proof fn peels_pixel(before: Tile, after: Tile, is_first_pass: Bool, x: Int, y: Int) {
  require is_peeled(before, after, is_first_pass), 0 <= x < 32, 1 <= y < 31
  claim after.has(x, y)
    == (before.has(x, y) and not model.is_removed(before.ring(x, y), is_first_pass))

  k = y / 2
  if y % 2 == 0 {
    neighbors.peels_each_pixel(before.odd[k - 1], before.even[k], before.odd[k], is_first_pass, x)
  } else {
    neighbors.peels_each_pixel(before.even[k], before.odd[k], before.even[k + 1], is_first_pass, x)
  }
}

// A pass over a tile is a pass over the sheet, in all but one more pixel of its border.
proof fn follows_the_sheet(
  scan: Bitmap,
  passes: Int,
  place: Place,
  inset: Int,
  before: Tile,
  after: Tile,
) {
  require passes >= 0, inset >= 0, is_peeled(before, after, passes % 2 == 0)
  claim if before.shows(scan, passes, place, inset) {
    after.shows(scan, passes + 1, place, inset + 1)
  }

  if not before.shows(scan, passes, place, inset) { return }
  unfold before.shows(scan, passes, place, inset)
  prove every x in inset + 1..31 - inset, y in inset + 1..31 - inset {
    after.has(x, y) == model.ink_after(scan, passes + 1, place.x(x), place.y(y))
  } by {
    peels_pixel(before, after, passes % 2 == 0, x, y)
  }
}

proof fn round_follows_the_sheet(passes: Int, before: Tile, halfway: Tile, after: Tile) {
  require passes >= 0, passes % 2 == 0
  require is_peeled(before, halfway, true), is_peeled(halfway, after, false)
  claim every scan: Bitmap, place: Place {
    if before.shows(scan, passes, place, 0) { after.shows(scan, passes + 2, place, 2) }
  } by {
    follows_the_sheet(scan, passes, place, 0, before, halfway)
    follows_the_sheet(scan, passes + 1, place, 1, halfway, after)
  }
}
