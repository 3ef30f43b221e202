// Puts thinned tiles together into rows of pixels, from the top. A tile waits here until all of the
// clusters that reach its band are done.
import ./bitmap
import ./tile { Place, Tile, core_columns, core_side, margin }

pub data Piece { place: Place, ink: Tile }

// A tile's row is added to eight bytes, which may begin before the image's row or end after it.
const slack_before = 1
const slack_after = 8

pub type Paster {
  width: Size,
  height: Size,
  next_band: Size = 0,
  waiting: Deque<List<Piece>> = Deque(),  // for each band from that one on
  rows: List<u8>,                         // a band's rows, with slack around them
}

pub fn Paster.new(width: Size, height: Size) -> Paster {
  size = min(height, core_side) * bitmap.row_bytes(width)
  Paster { width, height, rows: List.filled(slack_before + size + slack_after, u8(0)) }
}

pub fn Paster.add(edit self, piece: Piece) {
  require piece.place.band >= @next_band

  while @waiting.size <= piece.place.band - @next_band { @waiting.push_back([]) }
  @waiting[piece.place.band - @next_band].push(piece)
}

fn paste(edit rows: [u8], row_bytes: Size, row_count: Size, piece: Piece) {
  bit: Size = piece.place.left() + 8 * slack_before
  for y in 0..row_count {
    at = y * row_bytes + bit / 8
    ink = u64(piece.ink.row(margin + y) & core_columns) << (32 - bit % 8)
    rows.store_be64(at, rows.load_be64(at) | ink)
  }
}

// Passes the rows of the bands before `end` to `write`, packed as in a raw PBM file.
pub fn Paster.finish_bands<E>(edit self, end: Size, write: fn([u8]) fails E) {
  row_bytes = bitmap.row_bytes(@width)
  while @next_band < end {
    row_count: Size = min(@height - @next_band * core_side, core_side)
    @rows.fill(0)
    for piece in @waiting.pop_front() else [] { paste(edit @rows, row_bytes, row_count, piece) }
    @next_band += 1
    write(@rows[slack_before..][..row_count * row_bytes])
  }
}
