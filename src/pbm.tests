import ./pictures { noise, picture }

fn raw(header: Str, pixels: [u8]) -> List<u8> { concat([header, pixels]) }

test "raw pixels have the leftmost in the highest bit, and each row starts a new byte" {
  image = picture(["##.......#", "..#.....#."])
  file = raw("P4\n10 2\n", [0xc0, 0x40, 0x20, 0x80])
  expect decode(file) == image
  expect encode(image) == file
}

test "the bits that pad a raw row aren't ink" {
  expect decode(raw("P4 3 1 ", [0xbf])) == picture(["#.#"])
}

test "raw pixels may look like whitespace or a comment" {
  expect decode("P4\n8 3\n\n# ") == picture(["....#.#.", "..#...##", "..#....."])
}

test "comments and whitespace may be anywhere in a header, and among plain pixels" {
  image = picture(["#.#", ".##"])
  expect decode("P1\r\n# a scan\r\n3\t2\r\n1 0 1\r\n0#x\n11 # the end") == image
  expect decode(raw("P4#a\n 3#b\n2#c\n", [0xa0, 0x60, '\n'])) == image
}

test "what's written reads back the same" (width: u8, height: u8, seed: u32) {
  image = noise(1 + Int(width), 1 + height % 5, 0.5, seed)
  expect decode(encode(image)) == image
}

test "a file that's cut anywhere is refused" {
  file = each(encode(noise(70, 3, 0.5, 1)), copy "P1 3 2 1 0 1 0 1 1".bytes)
  for end in 0..file.size { expect decode(file[..end]) fails _ }
}

expect decode("") fails :not_pbm
expect decode("P5 1 1 255 x") fails :not_pbm
expect decode("P1 0 1 ") fails :bad_size
expect decode("P1 1 -1 1") fails :bad_size
expect decode("P1 1x1 1") fails :bad_size
expect decode("P4 99999999999999999999 1 x") fails :bad_size
expect decode("P4 9999999999999 9999999999999 x") fails :cut_short
expect decode("P1 9999999999999 9999999999999 1") fails :cut_short
expect decode("P1 2 1 12") fails :bad_pixel
expect decode("P1 1 1 1 P1 1 1 1") fails :extra_data
expect decode("P4 8 1 x#x") fails :extra_data
