// Helpers that make images for the other tests.
import ./bitmap { Bitmap }

// Makes an image from rows of text, in which # is ink.
pub fn picture(rows: [Str]) -> Bitmap {
  var image = Bitmap.blank(rows[0].size, rows.size)
  for y, row in rows {
    for x, cell in row.bytes {
      if cell == '#' { image.paint(x, y) }
    }
  }

  image
}
