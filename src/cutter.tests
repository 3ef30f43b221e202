import ./pictures { noise }

test "each tile that has ink is cut exactly, and no other" (width: u8, density: u8, seed: u32) {
  image = noise(1 + Int(width), 1 + seed % 70, (F64(density) / 255.0).powi(6), seed)
  var cutter = Cutter(image.width, image.height)
  for band in 0..tile.bands_for(image.height) {
    var tiles = List.filled(tile.columns_for(image.width), tile.blank)
    spans = cutter.cut(band, (at, edit into) => image.read(at, edit into))
    for span in spans {
      expect not span.tiles.has(tile.blank)
      tiles[span.start.column..][..span.tiles.size].copy_from(span.tiles)
    }

    for column, cut in tiles {
      place = Place { band, column }
      for y in 0..side {
        var row: u32 = 0
        for x in 0..side {
          row = 2 * row + u32(Int(image.has_ink(place.left() + x, place.top() + y)))
        }

        expect cut.row(y) == row
      }
    }
  }
}

test "the bits that pad a row aren't ink" {
  var cutter = Cutter(25, 3)
  expect cutter.cut(0, (_, edit into) => into.copy_from([u8(0), 0, 0, 0x7f].repeat(3))) == []
}
