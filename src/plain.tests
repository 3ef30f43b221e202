// These answers were worked out by hand from the paper's rules.
import ./pictures { picture }

test "a bar that touches every border thins to a line along its middle" {
  bar = picture(["########", "########", "########"])
  expect thin(bar).lines == picture(["........", ".#####..", "........"])
}

test "a square three pixels wide thins to its center" {
  expect thin(picture(["###", "###", "###"])).lines == picture(["...", ".#.", "..."])
}

test "what's already one pixel thick stays" {
  lines = picture([
    "#....#..###.",
    ".#...#.#...#",
    "..#..#..###.",
    "............",
    "#..#####....",
  ])

  expect thin(lines).lines == lines
}

test "a square two pixels wide is erased" {
  expect thin(picture(["##", "##"])).lines == picture(["..", ".."])
}

test "a diagonal two pixels thick wears away from its ends" {
  diagonal = picture(["##....", ".##...", "..##..", "...##.", "....##"])
  expect thin(diagonal).lines == picture(["......", "......", "..##..", "......", "......"])
}
