// Cuts an image into tiles, a band at a time, and leaves out those that are blank.
import cpu/simd512
import ./bitmap { Bitmap, bit_at }
import ./model
import ./tile { Place, Tile, row_has, side }
import ./transfers { fetch, reads_agree_with }

part proofs/cutter

// Tiles side by side, each of which shares ink with the next.
pub data Span { start: Place, tiles: List<Tile> } where start.column + tiles.size <= 1 << 56

pub spec fn Span.place(self, i: Int) -> Place {
  require 0 <= i < @tiles.size

  Place { band: @start.band, column: @start.column + i }
}

pub spec fn Span.is_cut_from(self, scan: Bitmap) -> Bool {
  opaque

  every i, ink in @tiles { ink.shows(scan, 0, @place(i), 0) }
}

pub spec fn Span.has_lines(self, scan: Bitmap) -> Bool {
  opaque

  every i, ink in @tiles { ink.shows_lines(scan, @place(i)) }
}

pub spec fn Span.covers(self, place: Place) -> Bool {
  place.band == @start.band and 0 <= place.column - @start.column < @tiles.size
}

pub spec fn are_cut_from(spans: [Span], scan: Bitmap) -> Bool {
  every span in spans { span.is_cut_from(scan) }
}

pub spec fn have_lines(spans: [Span], scan: Bitmap) -> Bool {
  every span in spans { span.has_lines(scan) }
}

pub spec fn cover(spans: [Span], place: Place) -> Bool {
  any span in spans { span.covers(place) }
}

// Whether these are exact copies of parts of the scan, which include all of a band's ink.
pub spec fn are_band(spans: [Span], scan: Bitmap, band: Int) -> Bool {
  opaque

  are_cut_from(spans, scan) and every place: Place {
    if place.band == band and place.has_ink(scan) { cover(spans, place) }
  }
}

// A tile's row is loaded as eight bytes, which may begin before the image's row or end after it.
const slack_before = 1
const slack_after = 64

pub type Cutter {
  pub readonly width: Size,
  pub readonly height: Size,
  rows: List<u8>,     // the band's 32 rows, with slack around them
  any_row: List<u8>,  // the ink that's in any of them, likewise
}

pub fn Cutter.new(width: Size, height: Size) -> Cutter {
  (row_bytes, slack) = (bitmap.row_bytes(width), slack_before + slack_after)
  Cutter {
    width,
    height,
    rows: List.filled(side * row_bytes + slack, u8(0)),
    any_row: List.filled(row_bytes + slack, u8(0)),
  }
}

simd fn merge_rows(rows: [u8], row_bytes: Size, edit merged: [u8]) {
  claim are_merged(rows, row_bytes, merged, row_bytes)

  simd512.enable()
  for at in 0..row_bytes by 64 {
    var any = [u8(0); 64]
    for y in 0..side {
      invariant every earlier in 0..y, k in 0..64 {
        is_within(rows, earlier * row_bytes + at + k, any[k])
      }

      block = rows[y * row_bytes + at..][..64]
      for k in 0..64 { any[k] |= block[k] }
    }

    merged[at..][..64].copy_from(any)
  }
}

// Where a column of tiles is in a row's bytes, and which of its pixels are inside the image.
data Window { at: Size, shift: Int where 0 <= it <= 32, inside: u32 }

inline fn Cutter.window(self, column: Size) -> Window {
  proved require column < tile.columns_for(@width)
  claim result.is_at(Place { band: 0, column }.x(0), @width)

  left = Place { band: 0, column }.left()
  bit: Size = left + 8 * slack_before
  (before, after) = (max(-left, 0), max(left + side - @width, 0))
  inside = (u32.max_value() >> before) & (u32.max_value() <<% after)
  Window { at: bit / 8, shift: 32 - bit % 8, inside }
}

inline fn Window.of(self, row: [u8]) -> u32 {
  claim @sees(row, result)

  proof loads_bits(self, row)
  u32.wrap(row.load_be64(@at) >> @shift) & @inside
}

fn Cutter.span(self, start: Place, count: Size) -> Span {
  proved require start.column + count <= tile.columns_for(@width)
  claim result.start == start and result.tiles.size == count
  claim every scan: Bitmap {
    if @holds(scan, start.band) { result.is_cut_from(scan) }
  }

  row_bytes = bitmap.row_bytes(@width)
  var tiles = List.filled(count, tile.blank)
  for i in 0..count {
    window = @window(start.column + i)
    edit cut = tiles[i]
    for k in 0..16 {
      cut.even[k] = window.of(@rows[2 * k * row_bytes..])
      cut.odd[k] = window.of(@rows[(2 * k + 1) * row_bytes..])
      proof cuts_row(self, start.column + i, window, 2 * k, cut.even[k])
      proof cuts_row(self, start.column + i, window, 2 * k + 1, cut.odd[k])
    }
  }

  proof cuts_exactly(self, Span { start, tiles })
  Span { start, tiles }
}

// Fills `rows` with a band's, and with paper where those are outside the image.
inline fn Cutter.load<E>(edit self, band: Size, read: fn(Size, edit [u8]) fails E) {
  claim every scan: Bitmap {
    if succeeds and @is_for(scan) and reads_agree_with(scan) { @holds(scan, band) }
  }

  (top, row_bytes) = (Place { band, column: 0 }.top(), bitmap.row_bytes(@width))
  (first, end) = (max(-top, 0), min(@height - top, side))
  edit rows = @rows[slack_before..]
  rows[..first * row_bytes].fill(0)
  fetch(read, (top + first) * row_bytes, edit rows[first * row_bytes..end * row_bytes])
  spec fetched = rows[first * row_bytes..end * row_bytes]
  rows[end * row_bytes..].fill(0)
  proof loads_band(self, band, row_bytes, top, first, end, fetched)
}

fn Cutter.spans(self, band: Size) -> List<Span> {
  proved require @is_merged()
  claim every scan: Bitmap {
    if @holds(scan, band) { are_band(result, scan, band) }
  }

  var spans = List<Span>(), count: Size = 0
  for column in 0..tile.columns_for(@width) {
    invariant count <= column and (count == 0 or @has_left_seam(column))
    invariant @has_covered(spans, band, column - count)
    invariant every scan: Bitmap {
      if @holds(scan, band) { are_cut_from(spans, scan) }
    }

    ink = @window(column).of(@any_row)
    proof sees_seams(self, column, @window(column), ink)
    if ink == 0 { continue }
    count += 1
    if (ink & tile.right_seam) == 0 {
      spans.push(@span(Place { band, column: column + 1 - count }, count))
      count = 0
    }
  }

  proof leaves_out_only_paper(self, spans, band, count)
  spans
}

// Returns a band's spans, from left to right. `read` fills a buffer from this offset in the image's
// rows, which are packed as in a raw PBM file.
pub fn Cutter.cut<E>(edit self, band: Size, read: fn(Size, edit [u8]) fails E) -> List<Span> {
  require band < tile.bands_for(@height)
  claim @width == old @width and @height == old @height
  claim every scan: Bitmap {
    if succeeds and @is_for(scan) and reads_agree_with(scan) { are_band(result, scan, band) }
  }

  @load(band, read)
  merge_rows(@rows[slack_before..], bitmap.row_bytes(@width), edit @any_row[slack_before..])
  @spans(band)
}
