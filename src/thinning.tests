import ./pictures { blots, noise, painted_where }
import ./plain
import ./plain_losses

fn expect_the_rules(scan: Bitmap) {
  thinned = thin(scan)
  lines = thinned.lines
  expected = plain.thin(scan)
  expect lines == expected.lines
  expect thinned.losses == plain_losses.find(scan, expected)
  expect thin(lines).lines == lines
  for i, byte in lines.rows { expect (byte & ~scan.rows[i]) == 0 }
}

test "solid ink, at sizes around the edges of words and tiles" {
  (width, height) =
    (each(1, 2, 24, 25, 26, 27, 63, 64, 65, 255, 256, 257), each(1, 2, 15, 16, 17, 28, 29, 31))
  expect_the_rules(painted_where(width, height, (_, _) => true))
}

test "noise of any density" (width: u8, height: u8, density: u8, seed: u32) {
  expect_the_rules(noise(1 + Int(width), 1 + height % 64, F64(density) / 255.0, seed))
}

test "blots where tiles meet" (seed: u32) { expect_the_rules(blots(280, 70, 256, seed)) }

// The diagonal has one free end, and wears away a pixel at a time from there. So the change travels
// into tiles where nothing has happened for many passes.
test "a change wakes the tiles that it moves into" {
  (step_x, step_y, offset) = (each(-1, 1), each(-1, 1), each(-2, 0, 1, 7))
  var scan = Bitmap.blank(300, 64)
  for i in -24..24 {
    (x, y) = (256 + offset + i * step_x, 32 + i * step_y)
    scan.paint(x, y)
    if i < 20 { scan.paint(x + step_x, y) }
  }

  expect thin(scan).lines.ink_count() < 10
  expect_the_rules(scan)
}
