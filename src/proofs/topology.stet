// A pass removes its pixels all at once. Picture them going one at a time instead, in reading
// order. No removal raises the Euler number, and that of a mark's last pixel lowers it.
part of topology

// A pixel's share, when the next pass has reached `done` of the five pixels that it depends on.
spec fn share_midway(scan: Bitmap, passes: Int, x: Int, y: Int, done: Int) -> Int {
  share(
    ink_after(scan, if done >= 1 { passes + 1 } else { passes }, x + 1, y - 1),
    ink_after(scan, if done >= 2 { passes + 1 } else { passes }, x, y),
    ink_after(scan, if done >= 3 { passes + 1 } else { passes }, x + 1, y),
    ink_after(scan, if done >= 4 { passes + 1 } else { passes }, x, y + 1),
    ink_after(scan, if done >= 5 { passes + 1 } else { passes }, x + 1, y + 1),
  )
}

// What the turn of the nth of those five adds to that share.
spec fn change(scan: Bitmap, passes: Int, x: Int, y: Int, nth: Int) -> Int {
  share_midway(scan, passes, x, y, nth) - share_midway(scan, passes, x, y, nth - 1)
}

// What a pixel's turn adds to the whole number, through the five shares that depend on it.
spec fn effect(scan: Bitmap, passes: Int, x: Int, y: Int) -> Int {
  opaque

  change(scan, passes, x - 1, y + 1, 1)
    + change(scan, passes, x, y, 2)
    + change(scan, passes, x - 1, y, 3)
    + change(scan, passes, x, y - 1, 4)
    + change(scan, passes, x - 1, y - 1, 5)
}

// The effects add up to the same as the changes in the shares. These are the terms that are left
// over if a sum stops at a pixel's right edge, or at its lower edge.
spec fn owed_right(scan: Bitmap, passes: Int, x: Int, y: Int) -> Int {
  opaque

  change(scan, passes, x, y + 1, 1)
    + change(scan, passes, x, y, 3)
    + change(scan, passes, x, y - 1, 5)
}

spec fn owed_below(scan: Bitmap, passes: Int, x: Int, y: Int) -> Int {
  opaque

  change(scan, passes, x, y, 4) + change(scan, passes, x, y, 5) - change(scan, passes, x, y + 1, 1)
}

spec fn owed_below_row(scan: Bitmap, passes: Int, width: Int, y: Int) -> Int {
  if width <= 0 { return 0 }
  owed_below_row(scan, passes, width - 1, y) + owed_below(scan, passes, width - 1, y)
}

proof fn follows_the_rule(scan: Bitmap, passes: Int, x: Int, y: Int) {
  require passes >= 0
  claim ink_after(scan, passes + 1, x, y)
    == (ink_after(scan, passes, x, y)
      and not plain.is_removed(model.ring_after(scan, passes, x, y), passes % 2 == 0))
}

// Only this step depends on Zhang-Suen's rule.
proof fn no_turn_raises_it(scan: Bitmap, passes: Int, x: Int, y: Int) {
  require passes >= 0
  claim effect(scan, passes, x, y) <= 0

  unfold effect(scan, passes, x, y)
  follows_the_rule(scan, passes, x - 1, y - 1)
  follows_the_rule(scan, passes, x, y - 1)
  follows_the_rule(scan, passes, x + 1, y - 1)
  follows_the_rule(scan, passes, x - 1, y)
  follows_the_rule(scan, passes, x, y)
}

proof fn is_on_the_sheet(scan: Bitmap, passes: Int, x: Int, y: Int) {
  require passes >= 0
  claim if ink_after(scan, passes, x, y) or ink_after(scan, passes + 1, x, y) {
    0 <= x < scan.width and 0 <= y < scan.height and scan.is_inked(x, y)
  }
}

proof fn sides_owe_nothing(scan: Bitmap, passes: Int, x: Int, y: Int) {
  require passes >= 0, x == -1 or x == scan.width - 1
  claim owed_right(scan, passes, x, y) == 0

  outside = if x == -1 { x } else { x + 1 }
  is_on_the_sheet(scan, passes, outside, y - 1)
  is_on_the_sheet(scan, passes, outside, y)
  is_on_the_sheet(scan, passes, outside, y + 1)
}

proof fn ends_owe_nothing(scan: Bitmap, passes: Int, width: Int, y: Int) {
  require passes >= 0, y == -1 or y == scan.height - 1
  decreases max(width, 0)
  claim owed_below_row(scan, passes, width, y) == 0

  if width > 0 {
    ends_owe_nothing(scan, passes, width - 1, y)
    outside = if y == -1 { y } else { y + 1 }
    is_on_the_sheet(scan, passes, width - 1, outside)
    is_on_the_sheet(scan, passes, width, outside)
  }
}

proof fn pixel_adds_up(scan: Bitmap, passes: Int, x: Int, y: Int) {
  claim share_after(scan, passes + 1, x, y) - share_after(scan, passes, x, y)
    == effect(scan, passes, x, y)
      + (owed_right(scan, passes, x, y) - owed_right(scan, passes, x - 1, y))
      + (owed_below(scan, passes, x, y) - owed_below(scan, passes, x, y - 1))
}

// No effect is positive, so their sum is at most that of any one pixel, here the one at x and y.
proof fn row_adds_up(scan: Bitmap, passes: Int, width: Int, x: Int, y: Int) {
  require passes >= 0, width >= 0
  decreases width
  claim row_total(scan, passes + 1, width, y) - row_total(scan, passes, width, y)
    <= (if 0 <= x < width { effect(scan, passes, x, y) } else { 0 })
      + owed_right(scan, passes, width - 1, y)
      + (owed_below_row(scan, passes, width, y) - owed_below_row(scan, passes, width, y - 1))

  if width == 0 {
    sides_owe_nothing(scan, passes, -1, y)
  } else {
    row_adds_up(scan, passes, width - 1, x, y)
    pixel_adds_up(scan, passes, width - 1, y)
    no_turn_raises_it(scan, passes, width - 1, y)
  }
}

proof fn sheet_adds_up(scan: Bitmap, passes: Int, height: Int, x: Int, y: Int) {
  require passes >= 0, height >= 0
  decreases height
  claim sheet_total(scan, passes + 1, height) - sheet_total(scan, passes, height)
    <= (if 0 <= x < scan.width and 0 <= y < height { effect(scan, passes, x, y) } else { 0 })
      + owed_below_row(scan, passes, scan.width, height - 1)

  if height == 0 {
    ends_owe_nothing(scan, passes, scan.width, -1)
  } else {
    sheet_adds_up(scan, passes, height - 1, x, y)
    row_adds_up(scan, passes, scan.width, x, height - 1)
    no_turn_raises_it(scan, passes, x, height - 1)
    sides_owe_nothing(scan, passes, scan.width - 1, height - 1)
  }
}

// Walks on from this pixel to the last of its mark, which has no neighbor left when its turn comes.
proof fn last_pixel_lowers_it(scan: Bitmap, mark: Bitmap, passes: Int, x: Int, y: Int) {
  require passes >= 0, is_whole_mark(scan, mark), is_erased(scan, mark, passes + 1)
  require 0 <= x < scan.width, 0 <= y < scan.height
  require mark.is_inked(x, y), ink_after(scan, passes, x, y)
  decreases (scan.height - y, scan.width - x)
  claim sheet_total(scan, passes + 1, scan.height) < sheet_total(scan, passes, scan.height)

  prove every u in x - 1..x + 2, v in y - 1..y + 2 { not ink_after(scan, passes + 1, u, v) }

  (u, v) = if ink_after(scan, passes, x + 1, y) {
    (x + 1, y)
  } else if ink_after(scan, passes, x - 1, y + 1) {
    (x - 1, y + 1)
  } else if ink_after(scan, passes, x, y + 1) {
    (x, y + 1)
  } else {
    (x + 1, y + 1)
  }

  if ink_after(scan, passes, u, v) {
    is_on_the_sheet(scan, passes, u, v)
    last_pixel_lowers_it(scan, mark, passes, u, v)
  } else {
    // Taking away a pixel that stands alone takes away one mark.
    prove effect(scan, passes, x, y) == -1
    sheet_adds_up(scan, passes, scan.height, x, y)
    ends_owe_nothing(scan, passes, scan.width, scan.height - 1)
  }
}

proof fn never_recovers(scan: Bitmap, mark: Bitmap, passes: Int) {
  require passes >= 0, is_whole_mark(scan, mark), not is_erased(scan, mark, 0)
  decreases passes
  claim sheet_total(scan, passes, scan.height) <= sheet_total(scan, 0, scan.height)
  claim if is_erased(scan, mark, passes) {
    sheet_total(scan, passes, scan.height) < sheet_total(scan, 0, scan.height)
  }

  if passes > 0 {
    never_recovers(scan, mark, passes - 1)
    sheet_adds_up(scan, passes - 1, scan.height, -1, -1)
    ends_owe_nothing(scan, passes - 1, scan.width, scan.height - 1)
    prove every x in 0..scan.width, y in 0..scan.height {
      if is_erased(scan, mark, passes)
          and mark.is_inked(x, y)
          and ink_after(scan, passes - 1, x, y) {
        sheet_total(scan, passes, scan.height) < sheet_total(scan, passes - 1, scan.height)
      }
    } by {
      last_pixel_lowers_it(scan, mark, passes - 1, x, y)
    }
  }
}
