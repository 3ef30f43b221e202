// Pasting sets the bit of each pixel in the tiles' cores, and no other. A word that's stored may
// reach into the next row, so this counts bits from the start of all the rows.
part of paster

spec fn adds_row(before: [u8], rows: [u8], start: Int, ink: u32) -> Bool {
  opaque

  rows.size == before.size
    and 0 <= start
    and start + 32 <= 8 * rows.size
    and every bit in 0..8 * rows.size {
      bit_at(rows, bit)
        == (bit_at(before, bit) or (2 <= bit - start < 30 and row_has(ink, bit - start)))
    }
}

spec fn byte_of(word: u64, k: Int) -> u8 {
  require 0 <= k < 8

  u8.wrap(word >> (56 - 8 * k))
}

proof fn byte_has_pixel(byte: u8, ink: u32, offset: Int, k: Int, bit: Int) {
  require 0 <= offset < 8, 0 <= k < 8, 0 <= bit < 8

  spec x = 8 * k + bit - offset
  claim (((byte | byte_of(u64(ink & core_columns) <<% (32 - offset), k)) >> (7 - bit)) & 1 == 1)
    == ((byte >> (7 - bit)) & 1 == 1 or (2 <= x < 30 and row_has(ink, x)))
}

proof fn stores_row(before: [u8], rows: [u8], at: Int, offset: Int, ink: u32, pixels: u64) {
  require 0 <= offset < 8, pixels == u64(ink & core_columns) <<% (32 - offset)
  require rows.size == before.size, 0 <= at <= rows.size - 8
  require every i in 0..rows.size { at <= i < at + 8 or rows[i] == before[i] }
  require every k in 0..8 { rows[at + k] == before[at + k] | byte_of(pixels, k) }
  claim adds_row(before, rows, 8 * at + offset, ink)

  start = 8 * at + offset
  prove every bit in 0..8 * rows.size {
    bit_at(rows, bit)
      == (bit_at(before, bit) or (2 <= bit - start < 30 and row_has(ink, bit - start)))
  } by {
    k = bit / 8 - at
    if 0 <= k < 8 { byte_has_pixel(before[at + k], ink, offset, k, bit % 8) }
  }
}

// Where row y of a tile begins, if its first core row does at `left`.
spec fn row_start(row_bytes: Int, left: Int, y: Int) -> Int { 8 * ((y - 2) * row_bytes) + left }

spec fn is_tile_bit(row_bytes: Int, left: Int, ink: Tile, bit: Int) -> Bool {
  opaque

  any x in 2..30, y in 2..30 { ink.has(x, y) and bit == row_start(row_bytes, left, y) + x }
}

pub spec fn keeps_bits(before: [u8], after: [u8]) -> Bool {
  before.size <= after.size and every bit in 0..8 * before.size {
    if bit_at(before, bit) { bit_at(after, bit) }
  }
}

spec fn adds_only_tile(before: [u8], rows: [u8], row_bytes: Int, left: Int, ink: Tile) -> Bool {
  rows.size == before.size and keeps_bits(before, rows) and every bit in 0..8 * rows.size {
    if bit_at(rows, bit) {
      bit_at(before, bit) or is_tile_bit(row_bytes, left, ink, bit)
    }
  }
}

spec fn is_set(rows: [u8], bit: Int) -> Bool { 0 <= bit < 8 * rows.size and bit_at(rows, bit) }

spec fn has_tile(rows: [u8], row_bytes: Int, left: Int, ink: Tile) -> Bool {
  every x in 2..30, y in 2..30 {
    if ink.has(x, y) { is_set(rows, row_start(row_bytes, left, y) + x) }
  }
}

spec fn has_other_lanes(rows: [u8], row_bytes: Int, left: Int, ink: Tile, lanes: u16) -> Bool {
  not has_bit(lanes, 0) and not has_bit(lanes, 15) and every x in 2..30, y in 2..30 {
    if ink.has(x, y) and not has_bit(lanes, y / 2) {
      is_set(rows, row_start(row_bytes, left, y) + x)
    }
  }
}

proof fn skips_only_paper(rows: [u8], row_bytes: Int, left: Int, ink: Tile, lanes: u16) {
  require every k in 0..16 {
    has_bit(lanes, k) == (((ink.even[k] | ink.odd[k]) & tile.core[k]) != 0)
  }

  claim has_other_lanes(rows, row_bytes, left, ink, lanes)
}

proof fn pastes_row(
  first: [u8],
  before: [u8],
  rows: [u8],
  row_bytes: Int,
  left: Int,
  ink: Tile,
  y: Int,
) {
  require 2 <= y < 30, adds_only_tile(first, before, row_bytes, left, ink)

  spec start = row_start(row_bytes, left, y)
  spec row = if y % 2 == 0 { ink.even[y / 2] } else { ink.odd[y / 2] }

  require adds_row(before, rows, start, row)

  claim adds_only_tile(first, rows, row_bytes, left, ink) and keeps_bits(before, rows)
  claim every x in 2..30 {
    if ink.has(x, y) { is_set(rows, start + x) }
  }
}

proof fn pastes_lane(
  first: [u8],
  before: [u8],
  halfway: [u8],
  rows: [u8],
  row_bytes: Int,
  left: Int,
  ink: Tile,
  lanes: u16,
  k: Int,
  at: Int,
) {
  require lanes != 0,
    k == lanes.trailing_zeros(),
    k < 16,
    left >= 0,
    at == (2 * k - 2) * row_bytes + left / 8
  require adds_only_tile(first, before, row_bytes, left, ink),
    has_other_lanes(before, row_bytes, left, ink, lanes)
  require adds_row(before, halfway, 8 * at + left % 8, ink.even[k])
  require adds_row(halfway, rows, 8 * (at + row_bytes) + left % 8, ink.odd[k])
  claim adds_only_tile(first, rows, row_bytes, left, ink)
  claim has_other_lanes(rows, row_bytes, left, ink, lanes & (lanes -% 1))

  pastes_row(first, before, halfway, row_bytes, left, ink, 2 * k)
  pastes_row(first, halfway, rows, row_bytes, left, ink, 2 * k + 1)
}

// The bit at which tile i of a span begins, counting the slack.
spec fn left_of(span: Span, i: Int) -> Int { 28 * (span.start.column + i) + 4 }

spec fn is_span_bit(row_bytes: Int, spans: [Span], bit: Int) -> Bool {
  opaque

  any span in spans {
    any i, ink in span.tiles { is_tile_bit(row_bytes, left_of(span, i), ink, bit) }
  }
}

spec fn adds_only(before: [u8], rows: [u8], row_bytes: Int, spans: [Span]) -> Bool {
  rows.size == before.size and keeps_bits(before, rows) and every bit in 0..8 * rows.size {
    if bit_at(rows, bit) { bit_at(before, bit) or is_span_bit(row_bytes, spans, bit) }
  }
}

spec fn has_tiles(rows: [u8], row_bytes: Int, span: Span, count: Int) -> Bool {
  every i, ink in span.tiles {
    i >= count or has_tile(rows, row_bytes, left_of(span, i), ink)
  }
}
