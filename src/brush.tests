import ./pictures { picture }

test "a dab is round, and is cut off at the sheet's edges" {
  var sheet = Bitmap.blank(9, 5)
  dab(edit sheet, Point { x: 2.0, y: 2.0 }, 2.3)
  dab(edit sheet, Point { x: 8.0, y: 0.0 }, 2.3)
  expect sheet == picture([".###..###", "#####.###", "#####..##", "#####....", ".###....."])
}

test "a stroke has no gaps, and keeps near its thickness" {
  var sheet = Bitmap.blank(100, 300)
  points = [Point { x: 50.0, y: 30.0 }, Point { x: 50.0, y: 270.0 }]
  stroke(edit sheet, if each(true, false) { points[..] } else { points.reversed() }, 40.0)
  for y in 30..=270 {
    var thickness = 0
    for x in 0..100 { thickness += Int(sheet.has_ink(x, y)) }
    expect 24 <= thickness <= 40
  }
}
