import ./pictures { noise, picture }

fn list(image: Bitmap) -> List<Bounds> {
  var marks = List<Bounds>()
  for_each(image, runs => marks.push(bounds_of(runs)))
  marks
}

test "a mark holds together at corners, and around what it encloses" {
  image = picture(["#.#.#..", "#...#.#", ".###..#"])
  expect list(image) == [
    Bounds { left: 0, top: 0, right: 4, bottom: 2 },
    Bounds { left: 2, top: 0, right: 2, bottom: 0 },
    Bounds { left: 6, top: 1, right: 6, bottom: 2 },
  ]

  probe = picture(["...#...", ".......", "..#...."])
  expect untouched_by(image, probe) == picture(["..#....", "......#", "......#"])
}

// Grows each mark a pixel at a time.
fn slow_list(image: Bitmap) -> List<Bounds> {
  var marks = List<Bounds>(), seen = Set<(Int, Int)>()
  for top in 0..image.height {
    for start in 0..image.width {
      if not image.has_ink(start, top) or seen.has((start, top)) { continue }
      var waiting: List<(Int, Int)> = [(start, top)], left = start, right = start, bottom = top
      while waiting.pop() is some((x, y)) {
        if not image.has_ink(x, y) or seen.has((x, y)) { continue }
        seen.add((x, y))
        (left, right, bottom) = (min(left, x), max(right, x), max(bottom, y))
        for i in 0..9 { waiting.push((x + i % 3 - 1, y + i / 3 - 1)) }
      }

      marks.push(Bounds { left, top, right, bottom })
    }
  }

  marks
}

test "finds the marks that a slow search does" (width: u8, density: u8, seed: u32) {
  image = noise(1 + Int(width), 7, F64(density) / 255.0, seed)
  expect list(image) == slow_list(image)
}
