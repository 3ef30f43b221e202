// Zhang-Suen thinning as the 1984 paper gives it, one pixel at a time. This is what the fast
// version is checked against, so the two must not share any of their logic.
import ./bitmap { Bitmap }
import ./model

pub data Thinned {
  lines: Bitmap,
  tips: Bitmap,  // the pixels that had only two ink neighbors when they were removed
}

// A pixel's eight neighbors, clockwise from north, with true for ink. The paper calls them P2 to
// P9.
pub type Ring = [Bool; 8]

pub fn ring_at(image: Bitmap, x: Size, y: Size) -> Ring {
  claim result == model.ring_after(image, 0, x, y)

  [
    image.has_ink(x, y - 1),
    image.has_ink(x + 1, y - 1),
    image.has_ink(x + 1, y),
    image.has_ink(x + 1, y + 1),
    image.has_ink(x, y + 1),
    image.has_ink(x - 1, y + 1),
    image.has_ink(x - 1, y),
    image.has_ink(x - 1, y - 1),
  ]
}

// The paper's B.
pub fn ink_neighbors(ring: Ring) -> Int {
  var count = 0
  for i in 0..8 { count += Int(ring[i]) }
  count
}

// The paper's A: how often paper is followed by ink, going once around the ring.
fn transitions(ring: Ring) -> Int {
  var count = 0
  for i in 0..8 { count += Int(not ring[i] and ring[(i + 1) % 8]) }
  count
}

// Whether a pass removes an ink pixel that has these neighbors. Each round has two passes.
pub fn is_removed(ring: Ring, is_first_pass: Bool) -> Bool {
  (north, east, south, west) = (ring[0], ring[2], ring[4], ring[6])
  is_exposed = if is_first_pass {
    not (north and east and south) and not (east and south and west)
  } else {
    not (north and east and west) and not (north and south and west)
  }

  2 <= ink_neighbors(ring) <= 6 and transitions(ring) == 1 and is_exposed
}

// Every pixel is judged by the image as it was before the pass.
fn after_pass(image: Bitmap, is_first_pass: Bool, edit tips: Bitmap) -> Bitmap {
  claim model.is_pass(image, result, is_first_pass)

  var after = copy image
  for y in 0..image.height {
    for x in 0..image.width {
      invariant every u in 0..image.width, v in 0..image.height {
        is_done = v < y or (v == y and u < x)
        after.is_inked(u, v)
          == if is_done { model.stays(image, u, v, is_first_pass) } else { image.is_inked(u, v) }
      }

      if not image.has_ink(x, y) { continue }
      ring = ring_at(image, x, y)
      if is_removed(ring, is_first_pass) {
        after.erase(x, y)
        if ink_neighbors(ring) == 2 { tips.paint(x, y) }
      }
    }
  }

  after
}

pub fn thin(scan: Bitmap) -> Thinned {
  claim model.is_thinning(scan, result.lines)

  var lines = copy scan, tips = Bitmap.blank(scan.width, scan.height)
  spec var passes = 0
  loop {
    // The lines are the scan after a whole number of rounds.
    invariant passes >= 0 and passes % 2 == 0 and model.is_after(scan, passes, lines)

    halfway = after_pass(lines, true, edit tips)
    proof model.one_more_pass(scan, passes, lines, halfway)
    next = after_pass(halfway, false, edit tips)
    proof model.one_more_pass(scan, passes + 1, halfway, next)
    if next == lines {
      proof model.stops_for_good(scan, passes, lines)
      return Thinned { lines, tips }
    }

    spec passes += 2
    lines = next
  }
}
