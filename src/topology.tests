import ./cutter { Cutter }
import ./marks
import ./pictures { noise, painted_where }
import ./plain

// Whether the pixel can go without changing the marks or the holes: Yokoi's number is 1.
fn is_simple(ring: plain.Ring) -> Bool {
  [0, 2, 4, 6].count(side => not ring[side] and (ring[side + 1] or ring[(side + 2) % 8])) == 1
}

// Ronse (1988) showed that a pass keeps the marks and the holes if each pixel that it removes is
// simple, even after a side neighbor that it removes has gone. The one exception is a mark that
// fits in a square of two pixels, which may be erased whole.
test "a pass meets Ronse's conditions in every neighborhood" {
  (is_first_pass, (step_x, step_y)) = (each(true, false), each((1, 0), (0, 1)))
  (width, height) = (3 + step_x, 3 + step_y)
  for pattern in 0..1 << 12 {
    var image = painted_where(width, height, (x, y) => ((pattern >> (y * width + x)) & 1) == 1)
    (one, other) = (plain.ring_at(image, 1, 1), plain.ring_at(image, 1 + step_x, 1 + step_y))
    if not (image.has_ink(1, 1) and plain.is_removed(one, is_first_pass)) { continue }
    expect is_simple(one)
    if image.has_ink(1 + step_x, 1 + step_y) and plain.is_removed(other, is_first_pass) {
      image.erase(1 + step_x, 1 + step_y)
      expect is_simple(plain.ring_at(image, 1, 1))
    }
  }
}

test "the Euler number is the marks less the holes" (width: u8, density: u8, seed: u32) {
  image = noise(1 + width % 64, 1 + seed % 60, F64(density) / 255.0, seed)
  var cutter = Cutter(image.width, image.height), counted = 0
  for band in 0..tile.bands_for(image.height) {
    spans = cutter.cut(band, (at, edit into) => image.read(at, edit into))
    counted += spans.sum(span => euler_number(span.tiles))
  }

  var expected = 0
  marks.for_each(image, _ => { expected += 1 })

  // Each area of paper is a hole, apart from the one around the image.
  var seen = Set<(Int, Int)>()
  for start in 0..(image.width + 2) * (image.height + 2) {
    var waiting: List<(Int, Int)> = [(start % (image.width + 2) - 1, start / (image.width + 2) - 1)]
    seen_before = seen.size
    while waiting.pop() is some((x, y)) {
      is_paper = -1 <= x <= image.width and -1 <= y <= image.height and not image.has_ink(x, y)
      if is_paper and seen.add((x, y)) {
        waiting.extend([(x - 1, y), (x + 1, y), (x, y - 1), (x, y + 1)])
      }
    }

    if start > 0 and seen.size > seen_before { expected -= 1 }
  }

  expect counted == expected
}
