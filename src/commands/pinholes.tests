// What `--pinholes` does to a drawing.
import server/scenarios
import ./helpers { expect_traced, speckled_bar, svg_text }

test "a pinhole gets a loop unless it's filled" with scenarios {
  scan = speckled_bar(24, 9, "11,2")
  (options, cuts) = each(
    ("--pinholes 1", ["4,4 18,4"][..]),
    (each("", "--pinholes 0"), ["4,4 10,3 10,1 12,1 12,3 10,3", "12,3 18,4"][..]),
  )

  expect_traced("--dpi 300 {options}", scan, svg_text("2.032", "0.762", "24 9", cuts))
}

test "a hole that's larger than a pinhole keeps its loop" with scenarios {
  scan = speckled_bar(32, 11, "9,2 10,2 19,8 20,8 21,8")
  cuts = ["5,5 15,5 25,4 25,6 22,9 18,9 15,5"]
  expect_traced("--dpi 300 --pinholes 2", scan, svg_text("2.709", "0.931", "32 11", cuts))
}

test "holes that share only a corner are separate pinholes" with scenarios {
  scan = speckled_bar(32, 11, "9,2 10,3 20,8 21,9")
  drawing = svg_text("2.709", "0.931", "32 11", ["5,5 25,5"])
  expect_traced("--dpi 300 --tolerance 0 --pinholes 1", scan, drawing)
}

test "a notch at the scan's edge isn't a pinhole" with scenarios {
  scan = """
    P1 24 8
    011111110111111111111110
    011111110111111111111110
    011111111111111111111110
    011111111111111111111110
    011111111111111111111110
    011111111111111011111110
    011111111111111111111110
    000000000000000000000000
    """
  expect_traced("--dpi 300 --pinholes 1000", scan, svg_text("2.032", "0.677", "24 8", ["4,3 18,3"]))
}

test "a letter's eye is kept when its pinholes are filled" with scenarios {
  scan = speckled_bar(19, 19, "9,2 16,12 8,8 9,8 10,8 8,9 9,9 10,9 8,10 9,10 10,10")
  cuts = ["4,4 14,4 14,13 4,14 4,4"]
  expect_traced("--dpi 300 --pinholes 8", scan, svg_text("1.609", "1.609", "19 19", cuts))
}

test "the tool lifts over a pinhole that's on the center line" with scenarios {
  drawing = svg_text("2.032", "0.762", "24 9", ["4,4 10,4", "12,4 18,4"])
  expect_traced("--dpi 300 --pinholes 1", speckled_bar(24, 9, "11,4"), drawing)
}
