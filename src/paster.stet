// Puts thinned tiles together into a file's bytes, a band at a time from the top.
import cpu/simd512
import ./bitmap
import ./cutter { Span }
import ./tile { Place, core_columns, core_side, margin }

// The system takes whole blocks of this size about twice as fast as odd pieces.
const block_bytes = 64 * 1024

// A tile's row is added to eight bytes, which may begin before the image's row or end after it.
const slack_before = 1
const slack_after = 8

pub type Paster {
  row_bytes: Size,
  rows_left: Size,
  written: Size = 0,
  bytes: List<u8>,  // the slack, and then what isn't written yet
}

// The file begins with `header`, and then has rows as raw PBM does.
pub fn Paster.new(width: Size, height: Size, header: [u8]) -> Paster {
  row_bytes = bitmap.row_bytes(width)
  var bytes = List.filled(slack_before, u8(0))
  bytes.reserve_exact(block_bytes + (min(height, core_side) + 1) * row_bytes + slack_after)
  bytes.extend(header)
  Paster { row_bytes, rows_left: height, bytes }
}

simd fn paste(edit rows: [u8], row_bytes: Size, spans: [Span]) {
  simd512.enable()
  for span in spans {
    for i, ink in span.tiles {
      bit: Size = Place { ..span.start, column: span.start.column + i }.left() + 8 * slack_before
      var lanes = ink.inked_lanes()
      while lanes != 0 {
        k = lanes.trailing_zeros()
        at = (2 * k - margin) * row_bytes + bit / 8
        paste_row(edit rows, at, bit % 8, ink.even[k])
        paste_row(edit rows, at + row_bytes, bit % 8, ink.odd[k])
        lanes &= lanes - 1
      }
    }
  }
}

inline fn paste_row(edit rows: [u8], at: Size, offset: Int, ink: u32) {
  rows.store_le64(at, rows.load_le64(at) | (u64(ink & core_columns) << (32 - offset)).swap_bytes())
}

// Adds the next band. Each time that there are whole blocks, and at the end, it passes the bytes so
// far to `write`, with their offset in the file.
pub fn Paster.add_band<E>(edit self, spans: [Span], write: fn(Size, [u8]) fails E) {
  (start, row_count) = (@bytes.size, min(@rows_left, core_side))
  @bytes.grow_by(row_count.round_up(2) * @row_bytes + slack_after, 0)
  paste(edit @bytes[start - slack_before..], @row_bytes, spans)
  @bytes.truncate(start + row_count * @row_bytes)
  @rows_left -= row_count

  held = @bytes.size - slack_before
  size = if @rows_left == 0 { held } else { held - held % block_bytes }
  if size == 0 { return }
  write(@written, @bytes[slack_before..][..size])
  @written += size
  @bytes.remove_range(slack_before, slack_before + size)
}
