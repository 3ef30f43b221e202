import ./pictures { blots, noise, painted_where }
import ./plain

fn expect_the_rules(scan: Bitmap) {
  lines = thin(scan)
  expect lines == plain.thin(scan)
  expect thin(lines) == lines
  for i, word in lines.words { expect (word & ~scan.words[i]) == 0 }
}

test "solid ink, at sizes around the edges of words and tiles" {
  (width, height) = (each(1, 2, 63, 64, 65, 255, 256, 257), each(1, 2, 15, 16, 17))
  expect_the_rules(painted_where(width, height, (_, _) => true))
}

test "noise of any density" (width: u8, height: u8, density: u8, seed: u32) {
  expect_the_rules(noise(1 + Int(width), 1 + height % 20, F64(density) / 255.0, seed))
}

test "blots where tiles meet" (seed: u32) { expect_the_rules(blots(280, 50, 256, seed)) }
