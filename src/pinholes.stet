// Fills the small holes in a scan. A hole is paper whose pixels are joined by their sides, and that
// has no pixel in the outermost rows or columns.
import ./bitmap { Bitmap }
import ./pixel { Pixel }

part proofs/pinholes

// The most pixels that a pinhole can have.
pub type PinholeSize = Int where 0 <= it <= 1000

spec fn is_listed(pixels: [Pixel], x: Int, y: Int) -> Bool {
  any at in pixels { at.x == x and at.y == y }
}

spec fn is_ink_or_listed(scan: Bitmap, pixels: [Pixel], x: Int, y: Int) -> Bool {
  scan.is_inked(x, y) or is_listed(pixels, x, y)
}

// None of these pixels is outermost, and no side leads from one of them to any other paper.
spec fn is_walled_in(scan: Bitmap, pixels: [Pixel]) -> Bool {
  every at in pixels {
    0 < at.x < scan.width - 1
      and 0 < at.y < scan.height - 1
      and is_ink_or_listed(scan, pixels, at.x, at.y - 1)
      and is_ink_or_listed(scan, pixels, at.x - 1, at.y)
      and is_ink_or_listed(scan, pixels, at.x + 1, at.y)
      and is_ink_or_listed(scan, pixels, at.x, at.y + 1)
  }
}

// What claims mean by a pinhole. If the pixel is paper, its whole hole is among those walled in.
pub spec fn is_in_pinhole(scan: Bitmap, largest: Int, x: Int, y: Int) -> Bool {
  opaque

  any pixels: List<Pixel> {
    pixels.size <= largest and is_listed(pixels, x, y) and is_walled_in(scan, pixels)
  }
}

fn is_outermost(image: Bitmap, at: Pixel) -> Bool {
  not (0 < at.x < image.width - 1 and 0 < at.y < image.height - 1)
}

// Paints a pixel and adds it to the hole, if it's paper.
fn flood(edit image: Bitmap, edit hole: List<Pixel>, at: Pixel) {
  claim hole == if (old image).is_inked(at.x, at.y) { old hole } else { old hole + [at] }
  claim at.x < image.width and at.y < image.height
  claim image.width == (old image).width and image.height == (old image).height
  claim every x: Int, y: Int {
    image.is_inked(x, y) == ((old image).is_inked(x, y) or (x == at.x and y == at.y))
  }

  if image.has_ink(at.x, at.y) { return }
  image.paint(at.x, at.y)
  hole.push(at)
}

// Floods the paper around `first`, and returns whether that's a pinhole whose first pixel this is.
// Giving up at any earlier pixel saves searching the same paper from each bump in its outline.
fn search(edit image: Bitmap, edit hole: List<Pixel>, first: Pixel, largest: PinholeSize) -> Bool {
  proved require hole.is_empty()
  claim is_flooded(image, old image, hole)
  claim if result {
    hole.size <= largest and every at in hole { is_enclosed(image, at) }
  }

  var explored: Size = 0
  flood(edit image, edit hole, first)
  while explored < hole.size {
    invariant is_flooded(image, old image, hole)
    invariant every i in 0..explored { is_enclosed(image, hole[i]) }

    at = hole[explored]
    if hole.size > largest or is_outermost(image, at) or at < first { return false }
    flood(edit image, edit hole, Pixel { x: at.x, y: at.y - 1 })
    flood(edit image, edit hole, Pixel { x: at.x - 1, y: at.y })
    flood(edit image, edit hole, Pixel { x: at.x + 1, y: at.y })
    flood(edit image, edit hole, Pixel { x: at.x, y: at.y + 1 })
    explored += 1
  }

  true
}

// Undoes the flooding of a hole.
fn unflood(edit image: Bitmap, edit hole: List<Pixel>) {
  claim hole.is_empty()
  claim image.width == (old image).width and image.height == (old image).height
  claim every x: Int, y: Int {
    image.is_inked(x, y) == ((old image).is_inked(x, y) and not is_listed(old hole, x, y))
  }

  for at in hole { image.erase(at.x, at.y) }

  hole.clear()
}

// Fills the pinhole whose first pixel this is, if there is one.
fn fill_from(edit image: Bitmap, first: Pixel, largest: PinholeSize) {
  claim every scan: Bitmap {
    if is_filling_of(old image, scan, largest) { is_filling_of(image, scan, largest) }
  }

  var hole = List<Pixel>()
  if not search(edit image, edit hole, first, largest) { unflood(edit image, edit hole) }

  // What's still flooded is either a whole pinhole or nothing.
  prove every scan: Bitmap {
    if is_filling_of(old image, scan, largest) { is_filling_of(image, scan, largest) }
  } by {
    fills_a_pinhole(scan, old image, image, hole, largest)
  }
}

// Returns the scan with ink in each hole of at most `largest` pixels.
pub fn fill(scan: Bitmap, largest: PinholeSize) -> Bitmap {
  claim if largest == 0 { result == scan }
  claim result.width == scan.width and result.height == scan.height

  // No ink is lost, and no paper is filled but a pinhole's.
  claim every x: Int, y: Int {
    if result.is_inked(x, y) != scan.is_inked(x, y) {
      result.is_inked(x, y) and is_in_pinhole(scan, largest, x, y)
    }
  }

  if largest == 0 { return scan }
  var image = copy scan

  // A hole's first pixel has ink to its left and above it.
  pixel.for_each(scan, left => {
    invariant is_filling_of(image, scan, largest)

    at = Pixel { x: left.x + 1, y: left.y }
    if not scan.has_ink(at.x, at.y) and scan.has_ink(at.x, at.y - 1) {
      fill_from(edit image, at, largest)
    }
  })

  image
}
