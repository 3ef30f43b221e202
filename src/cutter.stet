// Cuts an image into tiles, a band at a time, and leaves out those that are blank.
import cpu/simd512
import ./bitmap { Bitmap }
import ./tile { Place, Tile, side }

// Tiles side by side, each of which shares ink with the next.
pub data Span { start: Place, tiles: List<Tile> } where start.column + tiles.size <= 1 << 56

pub spec fn Span.place(self, i: Int) -> Place {
  require 0 <= i < @tiles.size

  Place { band: @start.band, column: @start.column + i }
}

pub spec fn Span.is_cut_from(self, scan: Bitmap) -> Bool {
  opaque

  every i, ink in @tiles { ink.shows(scan, 0, @place(i), 0) }
}

pub spec fn Span.has_lines(self, scan: Bitmap) -> Bool {
  opaque

  every i, ink in @tiles { ink.shows_lines(scan, @place(i)) }
}

pub spec fn Span.covers(self, place: Place) -> Bool {
  place.band == @start.band and 0 <= place.column - @start.column < @tiles.size
}

pub spec fn are_cut_from(spans: [Span], scan: Bitmap) -> Bool {
  every span in spans { span.is_cut_from(scan) }
}

pub spec fn have_lines(spans: [Span], scan: Bitmap) -> Bool {
  every span in spans { span.has_lines(scan) }
}

pub spec fn cover(spans: [Span], place: Place) -> Bool {
  any span in spans { span.covers(place) }
}

// A tile's row is loaded as eight bytes, which may begin before the image's row or end after it.
const slack_before = 1
const slack_after = 64

pub type Cutter {
  width: Size,
  height: Size,
  rows: List<u8>,     // the band's 32 rows, with slack around them
  any_row: List<u8>,  // the ink that's in any of them, likewise
}

pub fn Cutter.new(width: Size, height: Size) -> Cutter {
  (row_bytes, slack) = (bitmap.row_bytes(width), slack_before + slack_after)
  Cutter {
    width,
    height,
    rows: List.filled(side * row_bytes + slack, u8(0)),
    any_row: List.filled(row_bytes + slack, u8(0)),
  }
}

simd fn merge_rows(rows: [u8], row_bytes: Size, edit merged: [u8]) {
  simd512.enable()
  for at in 0..row_bytes by 64 {
    var any = [u8(0); 64]
    for y in 0..side {
      block = rows[y * row_bytes + at..][..64]
      for k in 0..64 { any[k] |= block[k] }
    }

    merged[at..][..64].copy_from(any)
  }
}

// Where a column of tiles is in a row's bytes, and which of its pixels are inside the image.
data Window { at: Size, shift: Int where 0 <= it <= 32, inside: u32 }

inline fn Cutter.window(self, column: Size) -> Window {
  left = Place { band: 0, column }.left()
  bit: Size = left + 8 * slack_before
  (before, after) = (max(-left, 0), max(left + side - @width, 0))
  inside = (u32.max_value() >> before) & (u32.max_value() <<% after)
  Window { at: bit / 8, shift: 32 - bit % 8, inside }
}

inline fn Window.of(self, row: [u8]) -> u32 { u32.wrap(row.load_be64(@at) >> @shift) & @inside }

fn Cutter.span(self, start: Place, count: Size) -> Span {
  row_bytes = bitmap.row_bytes(@width)
  var tiles = List.filled(count, tile.blank)
  for i in 0..count {
    window = @window(start.column + i)
    edit cut = tiles[i]
    for k in 0..16 {
      cut.even[k] = window.of(@rows[2 * k * row_bytes..])
      cut.odd[k] = window.of(@rows[(2 * k + 1) * row_bytes..])
    }
  }

  Span { start, tiles }
}

// Returns a band's spans, from left to right. `read` fills a buffer from this offset in the image's
// rows, which are packed as in a raw PBM file.
pub fn Cutter.cut<E>(edit self, band: Size, read: fn(Size, edit [u8]) fails E) -> List<Span> {
  require band < tile.bands_for(@height)

  (top, row_bytes) = (Place { band, column: 0 }.top(), bitmap.row_bytes(@width))
  (first, end) = (max(-top, 0), min(@height - top, side))
  edit rows = @rows[slack_before..]
  rows[..first * row_bytes].fill(0)
  read((top + first) * row_bytes, edit rows[first * row_bytes..end * row_bytes])
  rows[end * row_bytes..].fill(0)
  merge_rows(rows, row_bytes, edit @any_row[slack_before..])

  var spans = List<Span>(), count: Size = 0
  for column in 0..tile.columns_for(@width) {
    ink = @window(column).of(@any_row)
    if ink == 0 { continue }
    count += 1
    if (ink & tile.right_seam) == 0 {
      spans.push(@span(Place { band, column: column + 1 - count }, count))
      count = 0
    }
  }

  spans
}
