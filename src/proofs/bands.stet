// A paster's file has no bit that it shouldn't, and has every bit of the places that it's given.
part of paster

spec fn Paster.file(self) -> [u8] { @sent + @bytes[1..] }

spec fn Paster.is_same_file_as(self, other: Paster) -> Bool {
  @file() == other.file()
    and @row_bytes == other.row_bytes
    and @height == other.height
    and @next_band == other.next_band
}

spec fn bit_of(goal: Goal, x: Int, y: Int) -> Int {
  8 * (goal.header.size + y * goal.row_bytes()) + x
}

spec fn is_line_bit(goal: Goal, bit: Int) -> Bool {
  opaque

  any x in 0..goal.scan.width, y in 0..goal.scan.height {
    survives(goal.scan, x, y) and bit == bit_of(goal, x, y)
  }
}

spec fn has_no_stray_bit(goal: Goal, file: [u8]) -> Bool {
  opaque

  every bit in 0..8 * file.size {
    if bit < 8 * goal.header.size {
      bit_at(file, bit) == bit_at(goal.header, bit)
    } else {
      not bit_at(file, bit) or is_line_bit(goal, bit)
    }
  }
}

spec fn has_lines_at(goal: Goal, file: [u8], place: Place) -> Bool {
  opaque

  every x in 2..30, y in 2..30 {
    if survives(goal.scan, place.x(x), place.y(y)) {
      is_set(file, bit_of(goal, place.x(x), place.y(y)))
    }
  }
}

pub spec fn Paster.is_right(self, goal: Goal) -> Bool {
  @row_bytes == goal.row_bytes()
    and @height == goal.scan.height
    and @file().size == goal.header.size + min(28 * @next_band, @height) * @row_bytes
    and has_no_stray_bit(goal, @file())
}

pub spec fn Paster.has_place(self, goal: Goal, place: Place) -> Bool {
  has_lines_at(goal, @file(), place)
}

pub spec fn are_lines_of_band(spans: [Span], scan: Bitmap, band: Int) -> Bool {
  have_lines(spans, scan) and every span in spans { span.start.band == band }
}

// Whether this is the earlier paster with these spans as its next band.
pub spec fn Paster.has_added(self, earlier: Paster, goal: Goal, spans: [Span]) -> Bool {
  if not (earlier.is_right(goal) and are_lines_of_band(spans, goal.scan, earlier.next_band)) {
    return true
  }

  @is_right(goal) and every place: Place {
    if earlier.has_place(goal, place) or cover(spans, place) { @has_place(goal, place) }
  }
}

proof fn has_same_bit(one: [u8], other: [u8], bit: Int, shift: Int) {
  require bit >= 0, bit + 8 * shift >= 0
  require (one.get(bit / 8) else 0) == (other.get(bit / 8 + shift) else 0)
  claim bit_at(one, bit) == bit_at(other, bit + 8 * shift)
}

// Each bit that's pasted is a pixel of the lines.
proof fn pasted_bit_is_a_line(goal: Goal, spans: [Span], band: Int, bit: Int) {
  require are_lines_of_band(spans, goal.scan, band), is_span_bit(goal.row_bytes(), spans, bit)
  claim is_line_bit(goal, bit_of(goal, bit - 8, 28 * band)) and bit >= 8

  prove every span in spans {
    every i, ink in span.tiles {
      if is_tile_bit(goal.row_bytes(), left_of(span, i), ink, bit) {
        is_line_bit(goal, bit_of(goal, bit - 8, 28 * band)) and bit >= 8
      }
    }
  } by {
    tile_bit_is_a_line(goal, span.place(i), ink, bit)
  }
}

proof fn tile_bit_is_a_line(goal: Goal, place: Place, ink: Tile, bit: Int) {
  spec left = 28 * place.column + 4
  spec in_file = bit_of(goal, bit - 8, 28 * place.band)

  require ink.shows_lines(goal.scan, place), is_tile_bit(goal.row_bytes(), left, ink, bit)

  claim is_line_bit(goal, in_file) and bit >= 8

  prove every x in 2..30, y in 2..30 {
    if ink.has(x, y) and bit == row_start(goal.row_bytes(), left, y) + x {
      is_line_bit(goal, in_file) and bit >= 8
    }
  } by {
    model.adds_no_ink(goal.scan, place.x(x), place.y(y))
  }
}

// Whether `file` is `before` with these rows, whose first byte is the last of `before`, or slack.
spec fn has_new_rows(before: [u8], rows: [u8], file: [u8]) -> Bool {
  opaque

  before.size <= file.size and every bit in 0..8 * file.size {
    at = bit - 8 * before.size + 8
    bit_at(file, bit) == if at < 8 { bit_at(before, bit) } else { is_set(rows, at) }
  }
}

proof fn adds_place(goal: Goal, before: [u8], rows: [u8], file: [u8], span: Span, place: Place) {
  spec (row_bytes, height) = (goal.row_bytes(), goal.scan.height)

  require has_new_rows(before, rows, file), span.covers(place), span.has_lines(goal.scan)
  require has_tiles(rows, row_bytes, span, span.tiles.size)
  require before.size == goal.header.size + min(28 * place.band, height) * row_bytes
  require file.size == goal.header.size + min(28 * place.band + 28, height) * row_bytes

  claim has_lines_at(goal, file, place)

  i = place.column - span.start.column
  ink = span.tiles[i]
  prove span.place(i) == place and has_tile(rows, row_bytes, left_of(span, i), ink)
  prove every x in 2..30, y in 2..30 {
    if survives(goal.scan, place.x(x), place.y(y)) {
      is_set(file, bit_of(goal, place.x(x), place.y(y)))
    }
  } by {
    model.adds_no_ink(goal.scan, place.x(x), place.y(y))
  }
}

spec fn is_band_step(
  earlier: Paster,
  grown: [u8],
  pasted: [u8],
  paster: Paster,
  spans: [Span],
) -> Bool {
  (start, size) = (earlier.bytes.size, paster.bytes.size)
  rows =
    min(28 * earlier.next_band + 28, earlier.height) - min(28 * earlier.next_band, earlier.height)
  size == start + rows * earlier.row_bytes
    and start <= size <= grown.size
    and pasted.size == grown.size
    and grown[..start] == earlier.bytes
    and (every i in start..grown.size { grown[i] == 0 })
    and pasted[..start - 1] == grown[..start - 1]
    and adds_only(grown[start - 1..], pasted[start - 1..], earlier.row_bytes, spans)
    and (every span in spans {
      has_tiles(pasted[start - 1..], earlier.row_bytes, span, span.tiles.size)
    })
    and paster.bytes == pasted[..size]
    and paster.sent == earlier.sent
    and paster.row_bytes == earlier.row_bytes
    and paster.height == earlier.height
    and paster.next_band == earlier.next_band + 1
}

proof fn new_bit(
  goal: Goal,
  earlier: Paster,
  grown: [u8],
  pasted: [u8],
  paster: Paster,
  spans: [Span],
  bit: Int,
) {
  require is_band_step(earlier, grown, pasted, paster, spans), 0 <= bit < 8 * paster.file().size
  require earlier.row_bytes == goal.row_bytes(),
    are_lines_of_band(spans, goal.scan, earlier.next_band)

  spec rows = pasted[earlier.bytes.size - 1..]
  spec at = bit - 8 * earlier.file().size + 8
  claim bit_at(paster.file(), bit)
    == if at < 8 { bit_at(earlier.file(), bit) } else { is_set(rows, at) }
  claim if at >= 8 and is_set(rows, at) {
    is_line_bit(goal, bit_of(goal, at - 8, 28 * earlier.next_band))
  }

  (before, file, blank) = (earlier.file(), paster.file(), grown[earlier.bytes.size - 1..])
  if at < 0 or bit / 8 < earlier.sent.size { return }

  has_same_bit(before, blank, bit, 1 - before.size)
  if is_span_bit(goal.row_bytes(), spans, at) {
    pasted_bit_is_a_line(goal, spans, earlier.next_band, at)
  }
}

proof fn adds_band(earlier: Paster, grown: [u8], pasted: [u8], paster: Paster, spans: [Span]) {
  require is_band_step(earlier, grown, pasted, paster, spans)
  claim every goal: Goal { paster.has_added(earlier, goal, spans) } by {
    if earlier.is_right(goal) and are_lines_of_band(spans, goal.scan, earlier.next_band) {
      adds_band_to(goal, earlier, grown, pasted, paster, spans)
    }
  }
}

proof fn adds_band_to(
  goal: Goal,
  earlier: Paster,
  grown: [u8],
  pasted: [u8],
  paster: Paster,
  spans: [Span],
) {
  require is_band_step(earlier, grown, pasted, paster, spans)
  require earlier.is_right(goal), are_lines_of_band(spans, goal.scan, earlier.next_band)
  claim paster.has_added(earlier, goal, spans)

  (before, rows, file) = (earlier.file(), pasted[earlier.bytes.size - 1..], paster.file())
  prove every bit in 0..8 * file.size {
    at = bit - 8 * before.size + 8
    (bit_at(file, bit) == if at < 8 { bit_at(before, bit) } else { is_set(rows, at) })
      and (at < 8 or not bit_at(file, bit) or is_line_bit(goal, bit))
  } by {
    new_bit(goal, earlier, grown, pasted, paster, spans, bit)
  }

  prove every place: Place {
    every span in spans {
      if span.covers(place) { paster.has_place(goal, place) }
    }
  } by {
    adds_place(goal, before, rows, file, span, place)
  }
}

proof fn has_the_header(goal: Goal, file: [u8]) {
  require has_no_stray_bit(goal, file), goal.header.size <= file.size
  claim goal.header.is_prefix_of(file)

  prove every i, byte in goal.header { file[i] == byte } by {
    prove every k in 0..8 {
      ((file[i] >> (7 - k)) & 1 == 1) == ((byte >> (7 - k)) & 1 == 1)
    } by {
      prove bit_at(file, 8 * i + k) == bit_at(goal.header, 8 * i + k)
    }
  }
}

// A paster that has had every place with ink has written the whole file.
pub proof fn meets_the_goal(goal: Goal, paster: Paster) {
  require paster.is_right(goal), paster.has_written_all()
  require every place: Place {
    if place.band < paster.next_band and place.has_ink(goal.scan) { paster.has_place(goal, place) }
  }

  claim goal.is_met_by(paster.sent)

  file = paster.sent
  has_the_header(goal, file)
  prove every x in 0..8 * goal.row_bytes(), y in 0..goal.scan.height {
    bit_at(file, bit_of(goal, x, y)) == survives(goal.scan, x, y)
  } by {
    if survives(goal.scan, x, y) {
      model.adds_no_ink(goal.scan, x, y)
      place = Place { band: y / 28, column: (x + 2) / 28 }
      (u, v) = ((x + 2) % 28 + 2, y % 28 + 2)
      prove is_set(file, bit_of(goal, place.x(u), place.y(v)))
    }
  }
}
