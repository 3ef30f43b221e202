import ./pictures { noise, painted_where, picture }
import ./slow_tracing

test "a hole is filled if it has at most that many pixels" {
  scan = picture(["########", "#.#..#.#", "####.#.#", "########"])
  expect fill(scan, 0) == scan
  expect fill(scan, 1) == picture(["########", "###..#.#", "####.#.#", "########"])
  expect fill(scan, 2) == picture(["########", "###..###", "####.###", "########"])
  expect fill(scan, 3).ink_count() == 32
}

test "paper isn't joined by a corner, to another hole or to the outside" {
  expect fill(picture([".###", "#.##", "##.#", "####"]), 1)
    == picture([".###", "####", "####", "####"])
}

test "paper that reaches any edge isn't a hole" {
  scan = picture(["###.###", "###.###", "#######", "..###..", "#######", "###.###", "###.###"])
  expect fill(scan, 1000) == scan
}

test "ink inside a hole doesn't count toward its size, and nor does a hole in that ink" {
  scan = picture(["#######", "#.....#", "#.###.#", "#.#.#.#", "#.###.#", "#.....#", "#######"])
  expect fill(scan, 15).ink_count() == scan.ink_count() + 1
  expect fill(scan, 16).ink_count() == 49
}

test "the largest pinhole is filled, but not a hole with one more pixel" {
  scan = painted_where(43, 27, (x, y) => not (1 <= x <= 40 and 1 <= y <= 25))
  expect fill(scan, 1000).ink_count() == 43 * 27
  var larger = copy scan
  larger.erase(41, each(1, 25))
  expect fill(larger, 1000) == larger
}

type Side = Int where 1 <= it <= 20

test "fills what a slow version does" (width: Side, height: Side, density: u8, seed: u32) {
  scan = noise(width, height, F64(30 + density % 65) / 100.0, seed)
  for largest in [0, 1, 2, 3, 8, 1000] {
    expect fill(scan, largest) == slow_tracing.filled(scan, largest)
  }
}
