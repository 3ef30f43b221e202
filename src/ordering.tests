import ./pictures { pixels }

// Neither the order of the paths nor their directions may make a difference.
fn expect_order(expected: [Str]) {
  var all = List<PixelPath>()
  is_flipped = each(false, true)
  for path in expected {
    all.push(if is_flipped { pixels(path).reversed() } else { pixels(path) })
  }

  if each(false, true) { all.reverse() }

  order = cutting_order(all, 20, 20)
  expect order.map(it => if it.is_reversed { all[it.path].reversed() } else { all[it.path] })
    == expected.map(path => pixels(path))
}

test "the tool starts at 0,0, and goes on from where each cut ends" {
  expect_order(["1,0 2,0 3,0 4,0", "6,0", "6,3 5,3 4,3", "0,2"])
}

test "the nearest end is by straight distance" {
  expect_order(["3,3", "5,0"])
  expect_order(["0,5", "4,4"])
}

test "a tie goes to the topmost start, and then to the leftmost" {
  expect_order(["5,0", "3,4"])
  expect_order(["1,0 2,0 3,0", "1,2", "5,2"])
}

test "at one start, the first second pixel wins, which settles a ring's direction too" {
  expect_order(["0,0 1,1", "1,1 2,0", "1,1 0,2", "1,1 2,2"])
  expect_order(["1,0 0,1 1,2 2,1 1,0"])
  expect_order(["0,0 1,0 1,1 0,1 0,0"])
}
