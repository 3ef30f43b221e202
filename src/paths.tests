import ./pictures { picture, pixels }

fn expect_paths(rows: [Str], expected: [Str]) {
  expect find(picture(rows)) == expected.map(path => pixels(path))
}

test "a pixel with no links is a dot, and blank paper has no paths" {
  expect_paths(["#.#"], ["0,0", "2,0"])
  expect_paths(["..."], [])
}

test "a corner is a link only if neither pixel beside it is on a line" {
  expect_paths(["#.", ".#"], ["0,0 1,1"])
  expect_paths(["##", ".#"], ["0,0 1,0 1,1"])
  expect_paths(["#.", "##"], ["0,0 0,1 1,1"])
}

test "paths end at a junction, even one that's beside another" {
  expect_paths(["#####", "..#.."], ["0,0 1,0 2,0", "2,0 3,0 4,0", "2,0 2,1"])
  expect_paths([".#..", "####", "..#."], ["1,0 1,1", "0,1 1,1", "1,1 2,1", "2,1 3,1", "2,1 2,2"])
}

test "a ring with no stop starts and ends at its first pixel" {
  expect_paths([".#.", "#.#", ".#."], ["1,0 0,1 1,2 2,1 1,0"])
  expect_paths(["##", "##"], ["0,0 1,0 1,1 0,1 0,0"])
}

test "a loop that comes back to its stop is found once" {
  expect_paths([".#.", "#.#", ".#.", ".#."], ["1,2 0,1 1,0 2,1 1,2", "1,2 1,3"])
}
