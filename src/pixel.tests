test "a distance along the longest scan doesn't overflow" {
  expect Pixel { x: 0, y: 0 }.squared_distance(Pixel { x: 1 << 56, y: 1 }) == (i128(1) << 112) + 1
}
