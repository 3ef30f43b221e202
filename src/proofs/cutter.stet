// Each pixel of a tile is the scan's, and only tiles with no ink are left out.
part of cutter

pub spec fn Cutter.is_for(self, scan: Bitmap) -> Bool {
  scan.width == @width and scan.height == @height
}

// A pixel of some rows that have slack before them.
spec fn row_pixel(rows: [u8], width: Int, x: Int, y: Int) -> Bool {
  opaque

  0 <= x < width and bit_at(rows, 8 * (slack_before + y * width.ceil_div(8)) + x)
}

spec fn are_rows_of(rows: [u8], width: Int, scan: Bitmap, band: Int) -> Bool {
  opaque

  scan.width == width and every x in 0..width, y in 0..side {
    row_pixel(rows, width, x, y) == scan.is_inked(x, 28 * band - 2 + y)
  }
}

spec fn Cutter.holds(self, scan: Bitmap, band: Int) -> Bool {
  are_rows_of(@rows, @width, scan, band)
}

proof fn loads_band(
  cutter: Cutter,
  band: Size,
  row_bytes: Int,
  top: Int,
  first: Int,
  end: Int,
  fetched: [u8],
) {
  require row_bytes == cutter.width.ceil_div(8), top == 28 * band - 2
  require first == max(-top, 0), end == min(cutter.height - top, side)
  require 0 <= first * row_bytes <= end * row_bytes < cutter.rows.size
  require cutter.rows[1 + first * row_bytes..1 + end * row_bytes] == fetched
  require every i in 1..cutter.rows.size {
    if not (first * row_bytes <= i - 1 < end * row_bytes) { cutter.rows[i] == 0 }
  }

  claim every scan: Bitmap {
    if cutter.is_for(scan) and appears_at(scan.rows, fetched, (top + first) * row_bytes) {
      cutter.holds(scan, band)
    }
  } by {
    unfold are_rows_of(cutter.rows, cutter.width, scan, band)
  }
}

spec fn Window.is_at(self, left: Int, width: Int) -> Bool {
  @shift >= 25
    and 8 * @at + 32 - @shift == left + 8 * slack_before
    and every x in 0..side { row_has(@inside, x) == (0 <= left + x < width) }
}

spec fn Window.sees(self, row: [u8], pixels: u32) -> Bool {
  every x in 0..side {
    row_has(pixels, x) == (row_has(@inside, x) and bit_at(row, 8 * @at + 32 - @shift + x))
  }
}

proof fn has_each_byte(bytes: [u8], at: Int, k: Int) {
  require 0 <= at <= bytes.size - 8, bytes.size <= 1 << 48, 0 <= k < 64
  claim has_bit(bytes.load_be64(at), 63 - k) == bit_at(bytes, 8 * at + k)

  unfold bit_at(bytes, 8 * at + k)
}

proof fn shifts_into_place(word: u64, shift: Int, inside: u32) {
  require 0 <= shift <= 32
  claim every x in 0..side {
    row_has(u32.wrap(word >> shift) & inside, x)
      == (row_has(inside, x) and has_bit(word, 31 + shift - x))
  }
}

proof fn loads_bits(window: Window, row: [u8]) {
  require row.size <= 1 << 48
  claim if window.at + 8 <= row.size {
    window.sees(row, u32.wrap(row.load_be64(window.at) >> window.shift) & window.inside)
  }

  if window.at + 8 > row.size { return }
  word = row.load_be64(window.at)
  shifts_into_place(word, window.shift, window.inside)
  prove every x in 0..side {
    has_bit(word, 31 + window.shift - x) == bit_at(row, 8 * window.at + 32 - window.shift + x)
  } by {
    has_each_byte(row, window.at, 32 - window.shift + x)
  }
}

spec fn Cutter.has_row(self, column: Int, y: Int, pixels: u32) -> Bool {
  opaque

  every x in 0..side {
    row_has(pixels, x) == row_pixel(@rows, @width, 28 * column - 4 + x, y)
  }
}

// Whether a tile has this column's pixels, in its first lanes.
spec fn Cutter.has_tile(self, column: Int, ink: Tile, lanes: Int) -> Bool {
  every k in 0..min(lanes, 16) {
    @has_row(column, 2 * k, ink.even[k]) and @has_row(column, 2 * k + 1, ink.odd[k])
  }
}

proof fn cuts_row(cutter: Cutter, column: Int, window: Window, y: Int, pixels: u32) {
  spec at = y * cutter.width.ceil_div(8)

  require window.is_at(28 * column - 4, cutter.width), 0 <= at <= cutter.rows.size
  require window.sees(cutter.rows[at..], pixels), column >= 0

  claim cutter.has_row(column, y, pixels)
}

proof fn cuts_exactly(cutter: Cutter, span: Span) {
  require every i, ink in span.tiles { cutter.has_tile(span.start.column + i, ink, 16) }
  claim every scan: Bitmap {
    if cutter.holds(scan, span.start.band) { span.is_cut_from(scan) }
  } by {
    prove every i, ink in span.tiles { ink.shows(scan, 0, span.place(i), 0) } by {
      place = span.place(i)
      unfold ink.shows(scan, 0, place, 0)
    }
  }
}

spec fn is_within(rows: [u8], at: Int, merged: u8) -> Bool {
  ((rows.get(at) else 0) & ~merged) == 0
}

// Whether `merged` has all the rows' ink, in its first bytes.
spec fn are_merged(rows: [u8], row_bytes: Int, merged: [u8], end: Int) -> Bool {
  every y in 0..side, at in 0..end {
    at < merged.size and is_within(rows, y * row_bytes + at, merged[at])
  }
}

spec fn Cutter.is_merged(self) -> Bool {
  @rows.size >= 1
    and @any_row.size >= 1
    and are_merged(@rows[1..], @width.ceil_div(8), @any_row[1..], @width.ceil_div(8))
}

spec fn Cutter.has_column(self, x: Int) -> Bool { 0 <= x < @width and bit_at(@any_row, 8 + x) }

spec fn Cutter.has_left_seam(self, column: Int) -> Bool {
  any x in 28 * column - 4..28 * column { @has_column(x) }
}

spec fn Cutter.is_blank(self, column: Int) -> Bool {
  opaque

  every x in 28 * column - 4..28 * column + 28 { not @has_column(x) }
}

spec fn Cutter.has_covered(self, spans: [Span], band: Int, end: Int) -> Bool {
  every place: Place {
    if place.band == band and place.column < end { @is_blank(place.column) or cover(spans, place) }
  }
}

proof fn sees_seams(cutter: Cutter, column: Int, window: Window, ink: u32) {
  require window.is_at(28 * column - 4, cutter.width), window.sees(cutter.any_row, ink)
  require 28 * column - 4 < cutter.width
  claim if ink == 0 { cutter.is_blank(column) and not cutter.has_left_seam(column) }
  claim if (ink & tile.right_seam) != 0 { cutter.has_left_seam(column + 1) }
}

proof fn merges_pixel(cutter: Cutter, x: Int, y: Int) {
  require cutter.is_merged(), 0 <= y < side
  claim if row_pixel(cutter.rows, cutter.width, x, y) { cutter.has_column(x) }

  row_bytes = cutter.width.ceil_div(8)
  if not (0 <= x < cutter.width) { return }
  prove x / 8 < cutter.any_row.size - 1
    and is_within(cutter.rows[1..], y * row_bytes + x / 8, cutter.any_row[1..][x / 8])
}

proof fn leaves_out_only_paper(cutter: Cutter, spans: [Span], band: Int, count: Int) {
  spec columns = (cutter.width + 4).ceil_div(28)

  require cutter.is_merged(), count == 0 or cutter.has_left_seam(columns)
  require cutter.has_covered(spans, band, columns - count)

  claim every scan: Bitmap {
    if cutter.holds(scan, band) and are_cut_from(spans, scan) { are_band(spans, scan, band) }
  } by {
    prove every place: Place {
      if place.band == band and place.has_ink(scan) { cover(spans, place) }
    } by {
      prove every x in 2..30, y in 2..30 {
        if scan.is_inked(place.x(x), place.y(y)) { cutter.has_column(place.x(x)) }
      } by {
        merges_pixel(cutter, place.x(x), y)
      }
    }
  }
}
