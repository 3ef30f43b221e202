// Facts about passes, which the proofs of both versions use.
part of model

pub proof fn next_pass(scan: Bitmap, passes: Int, x: Int, y: Int) {
  require passes >= 0
  claim ink_after(scan, passes + 1, x, y)
    == (ink_after(scan, passes, x, y)
      and not is_removed(ring_after(scan, passes, x, y), passes % 2 == 0))
}

pub proof fn no_pass(scan: Bitmap, x: Int, y: Int) {
  claim ink_after(scan, 0, x, y) == scan.is_inked(x, y)
}

pub proof fn only_shrinks(scan: Bitmap, earlier: Int, later: Int, x: Int, y: Int) {
  require earlier <= later
  decreases later - earlier
  claim if ink_after(scan, later, x, y) { ink_after(scan, earlier, x, y) }

  if earlier < later { only_shrinks(scan, earlier, later - 1, x, y) }
}

pub proof fn outlasts(scan: Bitmap, passes: Int, x: Int, y: Int) {
  claim if survives(scan, x, y) { ink_after(scan, Passes { count: passes }.count, x, y) }
}

// Whether the round after these passes leaves a pixel as it is.
pub spec fn is_still(scan: Bitmap, passes: Int, x: Int, y: Int) -> Bool {
  ink_after(scan, passes + 2, x, y) == ink_after(scan, passes, x, y)
}

// A pass only looks one pixel away, so that's as far as a change can spread in it.
pub proof fn stillness_spreads(scan: Bitmap, passes: Int, x: Int, y: Int) {
  require passes >= 0
  require every u in x - 1..x + 2, v in y - 1..y + 2 { is_still(scan, passes, u, v) }
  claim is_still(scan, passes + 1, x, y)
}

pub spec fn stays(image: Bitmap, x: Int, y: Int, is_first_pass: Bool) -> Bool {
  image.is_inked(x, y) and not is_removed(ring_after(image, 0, x, y), is_first_pass)
}

pub spec fn is_pass(before: Bitmap, after: Bitmap, is_first_pass: Bool) -> Bool {
  after.width == before.width
    and after.height == before.height
    and every x in 0..before.width, y in 0..before.height {
      after.is_inked(x, y) == stays(before, x, y, is_first_pass)
    }
}

pub spec fn is_after(scan: Bitmap, passes: Int, image: Bitmap) -> Bool {
  image.width == scan.width
    and image.height == scan.height
    and every x in 0..scan.width, y in 0..scan.height {
      image.is_inked(x, y) == ink_after(scan, passes, x, y)
    }
}

proof fn is_after_anywhere(scan: Bitmap, passes: Int, image: Bitmap, x: Int, y: Int) {
  require passes >= 0, is_after(scan, passes, image)
  claim ink_after(image, 0, x, y) == ink_after(scan, passes, x, y)
}

pub proof fn one_more_pass(scan: Bitmap, passes: Int, before: Bitmap, after: Bitmap) {
  require passes >= 0, is_after(scan, passes, before), is_pass(before, after, passes % 2 == 0)
  claim is_after(scan, passes + 1, after)

  prove every x in -1..scan.width + 1, y in -1..scan.height + 1 {
    ink_after(before, 0, x, y) == ink_after(scan, passes, x, y)
  } by {
    is_after_anywhere(scan, passes, before, x, y)
  }
}

proof fn stays_still(scan: Bitmap, passes: Int, later: Int, x: Int, y: Int) {
  require 0 <= passes <= later
  require every u in 0..scan.width, v in 0..scan.height { is_still(scan, passes, u, v) }
  decreases later - passes
  claim is_still(scan, later, x, y)

  if later == passes {
    only_shrinks(scan, 0, passes, x, y)
  } else {
    prove every u in x - 1..x + 2, v in y - 1..y + 2 { is_still(scan, later - 1, u, v) } by {
      stays_still(scan, passes, later - 1, u, v)
    }

    // A pixel whose neighbors were still is still for one more pass.
    stillness_spreads(scan, later - 1, x, y)
  }
}

pub spec fn is_still_from(scan: Bitmap, passes: Int, x: Int, y: Int) -> Bool {
  every later: Passes {
    if later.count >= passes { is_still(scan, later.count, x, y) }
  }
}

pub proof fn is_final(scan: Bitmap, passes: Int, x: Int, y: Int) {
  require is_still_from(scan, passes, x, y)
  claim survives(scan, x, y) == ink_after(scan, passes, x, y)

  unfold survives(scan, x, y)
}

// After a round that changes nothing, no other does.
pub proof fn stops_for_good(scan: Bitmap, passes: Int, lines: Bitmap) {
  require passes >= 0, is_after(scan, passes, lines), is_after(scan, passes + 2, lines)
  claim is_thinning(scan, lines)

  prove every x in 0..scan.width, y in 0..scan.height {
    survives(scan, x, y) == ink_after(scan, passes, x, y)
  } by {
    prove every later: Passes {
      if later.count >= passes { is_still(scan, later.count, x, y) }
    } by {
      stays_still(scan, passes, later.count, x, y)
    }

    is_final(scan, passes, x, y)
  }
}

spec fn has_settled(scan: Bitmap, passes: Int, x: Int, y: Int) -> Bool {
  passes >= 0 and ink_after(scan, passes, x, y) == survives(scan, x, y)
}

// Whether the first `count` pixels of the square of nine around this one have settled.
spec fn square_has_settled(scan: Bitmap, passes: Int, x: Int, y: Int, count: Int) -> Bool {
  passes >= 0 and every i in 0..count { has_settled(scan, passes, x - 1 + i % 3, y - 1 + i / 3) }
}

proof fn square_settles(scan: Bitmap, x: Int, y: Int, count: Int) {
  require count >= 0
  claim any time: Passes { square_has_settled(scan, time.count, x, y, count) }

  if count == 0 { return }

  square_settles(scan, x, y, count - 1)
  (u, v) = (x - 1 + (count - 1) % 3, y - 1 + (count - 1) / 3)
  prove every time: Passes, gone: Passes {
    if square_has_settled(scan, time.count, x, y, count - 1)
        and ink_after(scan, gone.count, u, v) == survives(scan, u, v) {
      any both: Passes { square_has_settled(scan, both.count, x, y, count) }
    }
  } by {
    later = max(time.count, gone.count)
    only_shrinks(scan, gone.count, later, u, v)
  }
}

proof fn lines_anywhere(scan: Bitmap, lines: Bitmap, x: Int, y: Int) {
  require is_thinning(scan, lines)
  claim ink_after(lines, 0, x, y) == survives(scan, x, y)
}

// If a pass would remove this pixel of the lines, it would have done so once its square had
// settled.
proof fn pass_spares(scan: Bitmap, lines: Bitmap, passes: Int, x: Int, y: Int) {
  require is_thinning(scan, lines), square_has_settled(scan, passes, x, y, 9)
  claim stays(lines, x, y, passes % 2 == 0) == lines.is_inked(x, y)

  prove every u in x - 1..x + 2, v in y - 1..y + 2 {
    ink_after(lines, 0, u, v) == ink_after(scan, passes, u, v)
  } by {
    lines_anywhere(scan, lines, u, v)
  }

  outlasts(scan, passes + 1, x, y)
}

proof fn both_passes_spare(scan: Bitmap, lines: Bitmap, x: Int, y: Int) {
  require is_thinning(scan, lines)
  claim stays(lines, x, y, true) == lines.is_inked(x, y)
  claim stays(lines, x, y, false) == lines.is_inked(x, y)

  square_settles(scan, x, y, 9)
  prove every time: Passes {
    if square_has_settled(scan, time.count, x, y, 9) {
      stays(lines, x, y, true) == lines.is_inked(x, y)
        and stays(lines, x, y, false) == lines.is_inked(x, y)
    }
  } by {
    pass_spares(scan, lines, time.count, x, y)
    pass_spares(scan, lines, time.count + 1, x, y)  // the other kind of pass
  }
}

pub proof fn starts_as_itself(scan: Bitmap) { claim is_after(scan, 0, scan) }

proof fn lines_are_settled(scan: Bitmap, lines: Bitmap) {
  require is_thinning(scan, lines)
  claim is_thinning(lines, lines)

  prove every x in 0..lines.width, y in 0..lines.height {
    stays(lines, x, y, true) == lines.is_inked(x, y)
      and stays(lines, x, y, false) == lines.is_inked(x, y)
  } by {
    both_passes_spare(scan, lines, x, y)
  }

  one_more_pass(lines, 0, lines, lines)  // The first pass changes nothing.
  one_more_pass(lines, 1, lines, lines)  // So a whole round leaves the lines as they are.
  stops_for_good(lines, 0, lines)
}
