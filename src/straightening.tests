import random
import ./pictures { painted_where, pixels }
import ./slow_tracing

fn solid() -> Bitmap { painted_where(9, 9, (_, _) => true) }

fn expect_points(path: Str, scan: Bitmap, tolerance: Tolerance, expected: Str) {
  points = pixels(expected)
  expect straighten(pixels(path), scan, tolerance)
    == List.filled_by(points.size - 1, i => Piece { from: points[i], to: points[i + 1] })
}

test "a dot stays as it is" { expect_points("3,4", solid(), 1, "3,4 3,4") }

test "a pixel may be exactly the tolerance from its piece" {
  expect_points("0,0 1,1 2,2 3,1 4,0", solid(), 2, "0,0 4,0")
  expect_points("0,0 1,1 2,2 3,1 4,0", solid(), each(0, 1), "0,0 2,2 4,0")
}

test "no tolerance lets a piece cross paper" {
  pinholed = painted_where(9, 9, (x, y) => (x, y) != (2, 0))
  expect_points("0,0 1,1 2,2 3,1 4,0", pinholed, 100, "0,0 2,2 4,0")
}

test "a ring is split, however small it is" {
  expect_points("1,0 0,1 1,2 2,1 1,0", solid(), 100, "1,0 1,2 1,0")
}

test "a tie goes to the first pixel on the sheet, whichever way the path runs" {
  expect_points("0,0 1,1 2,2 3,2 4,1 5,0", solid(), 1, "0,0 2,2 5,0")
  expect_points("5,0 4,1 3,2 2,2 1,1 0,0", solid(), 1, "5,0 2,2 0,0")
}

test "a long, wavering line is straightened as the slow version does it" (seed: u32) {
  var rng = random.new(seed), y = 3
  path = List.filled_by(200, x => {
    y = (y + rng.below(3) - 1).clamp(0, 6)
    Pixel { x, y }
  })

  scan = painted_where(200, 7, (x, row) => path[x].y == row or rng.chance(0.98))
  for tolerance in [0, 1, 3, 100] {
    expect straighten(path, scan, tolerance) == slow_tracing.straightened(path, scan, tolerance)
  }
}
