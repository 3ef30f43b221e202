import ./pictures { blots, noise, painted_where, picture, pixels }
import ./pinholes { PinholeSize }
import ./pixel { Pixel }
import ./plain
import ./slow_tracing { crosses_paper, ink_of, is_within, linked_to, marks_of }

// The links that a level, upright or diagonal piece cuts, each in both directions.
fn links_along(piece: Piece) -> List<(Pixel, Pixel)> {
  (across, down) = (piece.to.x - piece.from.x, piece.to.y - piece.from.y)
  expect across == 0 or down == 0 or across.abs() == down.abs()
  var links = List<(Pixel, Pixel)>(), at = piece.from
  while at != piece.to {
    next = Pixel { x: at.x + across.sign(), y: at.y + down.sign() }
    links.extend([(at, next), (next, at)])
    at = next
  }

  links
}

// Compares with the slow version, and tries the rules that must hold without relying on it.
fn expect_sound(scan: Bitmap, lines: Bitmap, tolerance: Tolerance) {
  pieces = along_lines(scan, lines, tolerance).cuts
  expect pieces == slow_tracing.cuts(scan, lines, tolerance)
  expect not pieces.any(cut => crosses_paper(cut.from, cut.to, scan))
  expect marks_of(scan).all(mark => pieces.any(cut => mark.has(cut.from)))
  expect ink_of(lines).all(at => pieces.any(cut => is_within(cut.from, cut.to, at, tolerance)))
  if tolerance == 0 {
    links = ink_of(lines).flat_map(at => linked_to(lines, at).map(next => (at, next)))
    expect pieces.flat_map(cut => links_along(cut)).sorted() == links.sorted()
  }
}

type Side = Int where 1 <= it <= 20

test "noise is traced by the rules, thinned or not" (width: Side, density: u8, seed: u32) {
  scan = noise(width, 12, F64(20 + density % 75) / 100.0, seed)
  expect_sound(scan, each(plain.thin(scan).lines, scan), each(0, 1, 100))
}

test "thick strokes with pinholes and dust are traced by the rules" (seed: u32) {
  (strokes, flaws) = (blots(50, 50, 25, seed), noise(50, 50, 0.005, seed))
  scan = painted_where(50, 50, (x, y) => strokes.has_ink(x, y) != flaws.has_ink(x, y))
  lines = plain.thin(scan).lines
  for tolerance in [0, 1, 2, 100] { expect_sound(scan, lines, tolerance) }
}

test "every picture of 4 by 3 is traced by the rules, as lines and as erased marks" {
  for bits in 0..4096 {
    scan = painted_where(4, 3, (x, y) => ((bits >> (4 * y + x)) & 1) == 1)
    for tolerance in [0, 1] { expect_sound(scan, scan, tolerance) }
    expect_sound(scan, Bitmap.blank(4, 3), 0)
  }
}

// The ends of each cut, in order.
fn ends_of_cuts(scan: Bitmap, largest: PinholeSize, tolerance: Tolerance) -> List<Pixel> {
  filled = pinholes.fill(scan, largest)
  sparing_pinholes(scan, filled, plain.thin(filled).lines, tolerance).cuts
    .flat_map(cut => [cut.from, cut.to])
}

test "a line that runs through a pinhole keeps its course, with a gap there" {
  scan = painted_where(24, 9, (x, y) => 1 <= x <= 22 and 1 <= y <= 7 and (x, y) != (11, 4))
  expect ends_of_cuts(scan, 1, each(0, 1, 100)) == pixels("4,4 10,4 12,4 18,4")
}

test "a mark whose whole line is in a pinhole gets a dot on its ink" {
  expect ends_of_cuts(picture(["###", "#.#", "###"]), 1, 1) == pixels("1,0 1,0")
}

test "a speck inside a pinhole still gets a cut" {
  scan = painted_where(30, 13, (x, y) => not (14 <= x <= 16 and 1 <= y <= 3) or (x, y) == (15, 2))
  expect ends_of_cuts(scan, 8, 1) == pixels("6,6 22,6 15,2 15,2")
}

test "there's no gap if the cut misses the pinhole, unless that leaves out a speck inside it" {
  lines = picture(["....#....", "...#.#...", "..#...#..", "##.....##"])
  filled = painted_where(9, 4, (_, _) => true)
  scan = picture(["#########", "###.#.###", "#########", "#########"])
  expect sparing_pinholes(scan, filled, lines, 3).cuts == along_lines(filled, lines, 3).cuts

  with_speck = picture(["###.#.###", "###...###", "#########", "#########"])
  expect sparing_pinholes(with_speck, filled, lines, 3).cuts.flat_map(cut => [cut.from, cut.to])
    == pixels("2,2 0,3 4,0 4,0 6,2 8,3")
}

test "a gap by itself is reported if it has 8 pixels but not 7, in any direction" {
  (across, down) = each((1, 0), (0, 1), (1, 1))
  length = each(7, 8)
  filled = painted_where(12, 12, (_, _) => true)
  lines = painted_where(12, 12, (x, y) => x * down == y * across)
  scan = painted_where(12, 12, (x, y) => not (lines.has_ink(x, y) and 1 <= max(x, y) <= length))
  gap = Bounds { left: across, top: down, right: 8 * across, bottom: 8 * down }
  groups = sparing_pinholes(scan, filled, lines, 1).gap_groups
  if length == 8 { expect groups == [gap] } else { expect groups.is_empty() }
}

test "scattered gaps are reported in groups" (density: u8, seed: u32) {
  lines = noise(90, 70, F64(density) / 15_000.0, seed)
  filled = painted_where(90, 70, (_, _) => true)
  expect sparing_pinholes(filled.without(lines), filled, lines, 1).gap_groups
    == slow_tracing.noticeable_groups(lines)
}

// The drawing is that of the filled scan wherever the rules allow, and they hold either way.
fn expect_sound_with_pinholes(scan: Bitmap, largest: PinholeSize, tolerance: Tolerance) {
  filled = slow_tracing.filled(scan, largest)
  lines = plain.thin(filled).lines
  traced = sparing_pinholes(scan, filled, lines, tolerance)
  pieces = traced.cuts
  unbroken = slow_tracing.cuts(filled, lines, tolerance)
  is_allowed = not unbroken.any(cut => crosses_paper(cut.from, cut.to, scan))
    and marks_of(scan).all(mark => unbroken.any(cut => mark.has(cut.from)))

  erased = marks_of(scan).filter(mark => not mark.any(at => lines.has_ink(at.x, at.y)))
  expect traced.erased == erased.map(mark => slow_tracing.bounds_of(mark))
  if is_allowed {
    expect pieces == unbroken and traced.gap_groups.is_empty()
  } else {
    on_ink = painted_where(scan.width, scan.height, (x, y) => {
      lines.has_ink(x, y) and scan.has_ink(x, y)
    })

    expect pieces == along_lines(scan, on_ink, tolerance).cuts
    expect traced.gap_groups == slow_tracing.noticeable_groups(lines.without(scan))
    expect_sound(scan, on_ink, tolerance)
  }
}

test "noise is traced by the rules when pinholes are filled" (width: Side, density: u8, seed: u32) {
  scan = noise(width, 12, F64(45 + density % 50) / 100.0, seed)
  expect_sound_with_pinholes(scan, each(1, 4, 1000), each(0, 1, 100))
}

test "thick strokes are traced by the rules when pinholes are filled" (seed: u32) {
  (strokes, flaws) = (blots(50, 50, 25, seed), noise(50, 50, 0.02, seed))
  scan = painted_where(50, 50, (x, y) => strokes.has_ink(x, y) != flaws.has_ink(x, y))
  for tolerance in [0, 1, 100] { expect_sound_with_pinholes(scan, 2, tolerance) }
}
