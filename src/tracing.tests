import ./pictures { blots, noise, painted_where }
import ./pixel { Pixel }
import ./plain
import ./slow_tracing { crosses_paper, ink_of, is_within, linked_to, patches_of }

// The links that a level, upright or diagonal piece cuts, each in both directions.
fn links_along(piece: Piece) -> List<(Pixel, Pixel)> {
  (across, down) = (piece.to.x - piece.from.x, piece.to.y - piece.from.y)
  expect across == 0 or down == 0 or across.abs() == down.abs()
  var links = List<(Pixel, Pixel)>(), at = piece.from
  while at != piece.to {
    next = Pixel { x: at.x + across.sign(), y: at.y + down.sign() }
    links.extend([(at, next), (next, at)])
    at = next
  }

  links
}

// Compares with the slow version, and tries the rules that must hold without relying on it.
fn expect_sound(scan: Bitmap, lines: Bitmap, tolerance: Tolerance) {
  pieces = cuts(scan, lines, tolerance)
  expect pieces == slow_tracing.cuts(scan, lines, tolerance)
  expect not pieces.any(cut => crosses_paper(cut.from, cut.to, scan))
  expect patches_of(scan).all(patch => pieces.any(cut => patch.has(cut.from)))
  expect ink_of(lines).all(at => pieces.any(cut => is_within(cut.from, cut.to, at, tolerance)))
  if tolerance == 0 {
    links = ink_of(lines).flat_map(at => linked_to(lines, at).map(next => (at, next)))
    expect pieces.flat_map(cut => links_along(cut)).sorted() == links.sorted()
  }
}

type Side = Int where 1 <= it <= 20

test "noise is traced by the rules, thinned or not" (width: Side, density: u8, seed: u32) {
  scan = noise(width, 12, F64(20 + density % 75) / 100.0, seed)
  expect_sound(scan, each(plain.thin(scan).lines, scan), each(0, 1, 100))
}

test "thick strokes with pinholes and dust are traced by the rules" (seed: u32) {
  (strokes, flaws) = (blots(50, 50, 25, seed), noise(50, 50, 0.005, seed))
  scan = painted_where(50, 50, (x, y) => strokes.has_ink(x, y) != flaws.has_ink(x, y))
  lines = plain.thin(scan).lines
  for tolerance in [0, 1, 2, 100] { expect_sound(scan, lines, tolerance) }
}

test "every picture of 4 by 3 is traced by the rules, as lines and as erased patches" {
  for bits in 0..4096 {
    scan = painted_where(4, 3, (x, y) => ((bits >> (4 * y + x)) & 1) == 1)
    for tolerance in [0, 1] { expect_sound(scan, scan, tolerance) }
    expect_sound(scan, Bitmap.blank(4, 3), 0)
  }
}
