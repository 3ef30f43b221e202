import ./pictures { picture, pixels }

fn piece_of(ends: Str) -> Piece { Piece { from: pixels(ends)[0], to: pixels(ends)[1] } }

test "a distance is to the piece's nearest point, which may be an end" {
  (ends, at) = each(
    ("10,10 18,16", "11,17"),
    ("10,10 20,10", "6,7"),
    ("10,10 20,10", "25,10"),
    ("10,10 10,10", "13,14"),
    ("0,0 3000000,4000000", "3000003,4000004"),
  )

  expect piece_of(ends).is_near(pixels(at)[0], 5)
  expect not piece_of(ends).is_near(pixels(at)[0], 4)
}

test "a pixel far from a long piece doesn't overflow" {
  expect not piece_of("0,0 1000000,0").is_near(pixels(each("2000000,0", "5,1000000"))[0], 100)
}

test "a piece may touch paper at a corner, in either direction" {
  expect piece_of(each("0,0 1,1", "1,1 0,0")).is_on_ink(picture(["#.", ".#"]))
  expect piece_of(each("0,1 3,0", "3,0 0,1")).is_on_ink(picture(["..##", "##.."]))
}

test "a piece needs every pixel that it passes through, however briefly" {
  (rows, ends) = each(
    (["##...", ".###.", "...##"], each("0,0 4,2", "4,2 0,0")),
    ([".#", "##", "#."], each("1,0 0,2", "0,2 1,0")),
    (["..", ".#", ".."], "1,1 1,1"),
  )

  scan = picture(rows)
  expect piece_of(ends).is_on_ink(scan)
  pixel.for_each(scan, hole => {
    var holed = copy scan
    holed.erase(hole.x, hole.y)
    expect not piece_of(ends).is_on_ink(holed)
  })
}
