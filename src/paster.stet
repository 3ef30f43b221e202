// Puts thinned tiles together into rows of pixels, from the top. A tile waits here until all of the
// clusters that reach its band are done.
import cpu/simd512
import ./bitmap
import ./cutter { Span }
import ./tile { Place, Tile, core_columns, core_side, margin }

// A tile's row is added to eight bytes, which may begin before the image's row or end after it.
const slack_before = 1
const slack_after = 8

pub type Paster {
  width: Size,
  height: Size,
  next_band: Size = 0,
  waiting: Deque<List<Span>> = Deque(),  // for each band from that one on
  rows: List<u8>,                        // a band's rows, with slack around them
}

pub fn Paster.new(width: Size, height: Size) -> Paster {
  size = min(height.round_up(2), core_side) * bitmap.row_bytes(width)
  Paster { width, height, rows: List.filled(slack_before + size + slack_after, u8(0)) }
}

pub fn Paster.add(edit self, take span: Span) {
  require span.start.band >= @next_band

  ahead = span.start.band - @next_band
  while @waiting.size <= ahead { @waiting.push_back([]) }
  @waiting[ahead].push(span)
}

simd fn paste(edit rows: [u8], row_bytes: Size, spans: [Span]) {
  simd512.enable()
  for span in spans {
    for i, ink in span.tiles {
      bit: Size = Place { ..span.start, column: span.start.column + i }.left() + 8 * slack_before
      var lanes = ink.inked_lanes()
      while lanes != 0 {
        k = lanes.trailing_zeros()
        at = (2 * k - margin) * row_bytes + bit / 8
        paste_row(edit rows, at, bit % 8, ink.even[k])
        paste_row(edit rows, at + row_bytes, bit % 8, ink.odd[k])
        lanes &= lanes - 1
      }
    }
  }
}

inline fn paste_row(edit rows: [u8], at: Size, offset: Int, ink: u32) {
  rows.store_le64(at, rows.load_le64(at) | (u64(ink & core_columns) << (32 - offset)).swap_bytes())
}

// Passes the rows of the bands before `end` to `write`, packed as in a raw PBM file.
pub fn Paster.finish_bands<E>(edit self, end: Size, write: fn([u8]) fails E) {
  row_bytes = bitmap.row_bytes(@width)
  while @next_band < end {
    row_count: Size = min(@height - @next_band * core_side, core_side)
    @rows.fill(0)
    if @waiting.pop_front() is some(spans) { paste(edit @rows, row_bytes, spans) }
    @next_band += 1
    write(@rows[slack_before..][..row_count * row_bytes])
  }
}
