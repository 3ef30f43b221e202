import ./pictures { painted_where, picture }
import ./thinning

fn losses_of(scan: Bitmap) -> List<Loss> { find(scan, thinning.thin(scan)) }

test "a dot that's erased is reported, and those that leave a point aren't" {
  scan = picture(["#..##..###", "...##..###", ".......###"])
  expect losses_of(scan) == [:erased_mark(Bounds { left: 3, top: 0, right: 4, bottom: 1 })]
}

test "a round dot of any size is reported exactly when nothing is left of it" {
  var erased = 0
  for size in 1..=24 {
    dot = painted_where(size, size, (x, y) => {
      (2 * x + 1 - size).pow(2) + (2 * y + 1 - size).pow(2) <= size * size
    })

    if thinning.thin(dot).ink_count() == 0 {
      erased += 1
      whole = Bounds { left: 0, top: 0, right: size - 1, bottom: size - 1 }
      expect losses_of(dot) == [:erased_mark(whole)]
    } else {
      expect losses_of(dot) == []
    }
  }

  expect erased > 1
}
