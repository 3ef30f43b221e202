import ./pictures { picture, pixels }

fn dots_if_erased(rows: [Str]) -> List<Pixel> {
  for_erased_marks(picture(rows), Bitmap.blank(rows[0].size, rows.size)).map(dot => dot.at)
}

test "only a mark with no line gets a dot" {
  scan = picture(["###.###", "###.###", "###.###"])
  expect for_erased_marks(scan, picture([".......", ".#.....", "......."])).map(dot => dot.at)
    == pixels("5,1")
}

test "a tie goes to the topmost pixel, and then to the leftmost" {
  expect dots_if_erased(["##", "##"]) == pixels("0,0")
  expect dots_if_erased([".#", "#."]) == pixels("1,0")
}

test "a dot is on its own mark, even if the middle is paper or another mark" {
  expect dots_if_erased(["#####", "#....", "#....", "#....", "#...."]) == pixels("2,0")
  expect dots_if_erased(["#####", "#....", "#.#..", "#....", "#...."]) == pixels("2,0 2,2")
}
