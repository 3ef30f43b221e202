import ./pictures { picture }

test "painting a pixel changes that pixel alone, and erasing it undoes that" {
  (x, y) = (each(0, 63, 64, 255, 256), each(0, 15, 16))
  var image = Bitmap.blank(257, 17)
  image.paint(x, y)
  expect image.has_ink(x, y)
  expect image.ink_count() == 1
  image.erase(x, y)
  expect image == Bitmap.blank(257, 17)
}

test "there's only paper outside the image" {
  image = picture(["##", "##"])
  for (x, y) in [(-1, 0), (2, 0), (0, -1), (0, 2), (1000, 1000)] { expect not image.has_ink(x, y) }
}

test "ink is found only within the columns asked for" {
  var image = Bitmap.blank(200, 2)
  for x in [3, 128, 199] { image.paint(x, 1) }
  expect image.find_ink(0, 200, 0) is none
  expect image.find_ink(3, 200, 1) == 3
  expect image.find_ink(4, 200, 1) == 128
  expect image.find_ink(4, 128, 1) is none
  expect image.find_ink(129, 199, 1) is none
  expect image.find_ink(129, 200, 1) == 199
}

test "an image is within another only if it has no ink of its own" {
  image = picture(["#........#", ".#......#."])
  expect image.is_within(image) and Bitmap.blank(10, 2).is_within(image)
  expect not image.is_within(picture(["#........#", ".#........"]))
  expect not Bitmap.blank(9, 2).is_within(image)
}

test "an image without another keeps just the ink that's its own" {
  expect picture(["##.......#", ".#......##"]).without(picture(["#.#......#", "........#."]))
    == picture([".#........", ".#.......#"])
}
