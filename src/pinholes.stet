// Fills the small holes in a scan. A hole is a patch of paper whose pixels are joined by their
// sides, and that has no pixel in the outermost rows or columns.
import ./bitmap { Bitmap }
import ./pixel { Pixel }

// The most pixels that a pinhole can have.
pub type PinholeSize = Int where 0 <= it <= 1000

fn is_outermost(image: Bitmap, at: Pixel) -> Bool {
  not (0 < at.x < image.width - 1 and 0 < at.y < image.height - 1)
}

// Paints a pixel and adds it to the hole, if it's paper.
fn flood(edit image: Bitmap, edit hole: List<Pixel>, at: Pixel) {
  if image.has_ink(at.x, at.y) { return }
  image.paint(at.x, at.y)
  hole.push(at)
}

// Fills the pinhole whose first pixel this is, if there is one. Giving up at any earlier pixel
// saves searching the same paper from each bump in its outline.
fn fill_from(edit image: Bitmap, first: Pixel, largest: PinholeSize) {
  var hole = List<Pixel>(), explored: Size = 0
  flood(edit image, edit hole, first)
  while explored < hole.size {
    at = hole[explored]
    if hole.size > largest or is_outermost(image, at) or at < first {
      for painted in hole { image.erase(painted.x, painted.y) }
      return
    }

    flood(edit image, edit hole, Pixel { x: at.x, y: at.y - 1 })
    flood(edit image, edit hole, Pixel { x: at.x - 1, y: at.y })
    flood(edit image, edit hole, Pixel { x: at.x + 1, y: at.y })
    flood(edit image, edit hole, Pixel { x: at.x, y: at.y + 1 })
    explored += 1
  }
}

// Returns the scan with ink in each hole of at most `largest` pixels.
pub fn fill(scan: Bitmap, largest: PinholeSize) -> Bitmap {
  if largest == 0 { return scan }
  var image = copy scan

  // A hole's first pixel has ink to its left and above it.
  pixel.for_each(scan, left => {
    at = Pixel { x: left.x + 1, y: left.y }
    if not scan.has_ink(at.x, at.y) and scan.has_ink(at.x, at.y - 1) {
      fill_from(edit image, at, largest)
    }
  })

  image
}
