// A search that doesn't give up has painted the whole of one pinhole, and nothing else.
part of pinholes

spec fn has_ink_on_all_sides(image: Bitmap, x: Int, y: Int) -> Bool {
  image.is_inked(x, y - 1)
    and image.is_inked(x - 1, y)
    and image.is_inked(x + 1, y)
    and image.is_inked(x, y + 1)
}

spec fn is_enclosed(image: Bitmap, at: Pixel) -> Bool {
  not is_outermost(image, at) and has_ink_on_all_sides(image, at.x, at.y)
}

// The image is the scan with some of its pinholes filled, each of them completely.
spec fn is_filling_of(image: Bitmap, scan: Bitmap, largest: Int) -> Bool {
  opaque

  image.width == scan.width and image.height == scan.height and every x: Int, y: Int {
    if scan.is_inked(x, y) {
      image.is_inked(x, y)
    } else if image.is_inked(x, y) {
      is_in_pinhole(scan, largest, x, y) and has_ink_on_all_sides(image, x, y)
    } else {
      true
    }
  }
}

// The image is `before` with these pixels painted, which were all paper.
spec fn is_flooded(image: Bitmap, before: Bitmap, hole: [Pixel]) -> Bool {
  image.width == before.width
    and image.height == before.height
    and every at in hole {
      at.x < before.width and at.y < before.height and not before.is_inked(at.x, at.y)
    }
    and every x: Int, y: Int { image.is_inked(x, y) == is_ink_or_listed(before, hole, x, y) }
}

// An earlier pinhole has ink on all sides, so it can't be part of this hole's wall.
proof fn fills_a_pinhole(
  scan: Bitmap,
  before: Bitmap,
  image: Bitmap,
  hole: List<Pixel>,
  largest: Int,
) {
  require is_filling_of(before, scan, largest),
    is_flooded(image, before, hole),
    hole.size <= largest
  require every at in hole { is_enclosed(image, at) }

  claim is_filling_of(image, scan, largest)

  prove every at in hole { is_ink_or_listed(scan, hole, at.x, at.y - 1) }  // above
  prove every at in hole { is_ink_or_listed(scan, hole, at.x - 1, at.y) }  // on the left
  prove every at in hole { is_ink_or_listed(scan, hole, at.x + 1, at.y) }  // on the right
  prove every at in hole { is_ink_or_listed(scan, hole, at.x, at.y + 1) }  // below
  prove is_walled_in(scan, hole)
  prove every at in hole { is_in_pinhole(scan, largest, at.x, at.y) }
}
