test "every letter of the wording can be drawn, and its line fits on the sheet" {
  var rng = random.new(1)
  for line in wording {
    expect line_width(line) < 0.95 * F64(sheet_size)
    for letter in line.bytes {
      var scrap = Bitmap.blank(64, 64)
      _ = trial_hand.draw(edit scrap, letter, Point { x: 0.0, y: 0.0 }, edit rng)
    }
  }
}
