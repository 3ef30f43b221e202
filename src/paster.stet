// Puts thinned tiles together into a file's bytes, a band at a time from the top.
import cpu/simd512
import ./bitmap { Bitmap, bit_at }
import ./cutter { Span, cover, have_lines }
import ./model { Goal, survives }
import ./tile { Place, Tile, core_columns, core_side, margin, row_has }
import ./transfers { send, writes_make }

part proofs/pasting, proofs/bands

// The system takes whole blocks of this size about twice as fast as odd pieces.
const block_bytes = 64 * 1024

// A tile's row is added to eight bytes, which may begin before the image's row or end after it.
const slack_before = 1
const slack_after = 8

pub type Paster {
  row_bytes: Size,
  height: Size,
  pub readonly next_band: Size = 0,
  written: Size = 0,
  pub readonly sent: ProofOnly<List<u8>> = proof_only([]),
  bytes: List<u8>,  // the slack, and then what isn't written yet
}
  claim @sent.size == @written and @bytes.size >= slack_before

// The file begins with `header`, and then has rows as raw PBM does.
pub fn Paster.new(width: Size, height: Size, header: [u8]) -> Paster {
  claim result.next_band == 0 and result.sent == []
  claim every goal: Goal {
    if goal.is_for(width, height, header) { result.is_right(goal) }
  }

  row_bytes = bitmap.row_bytes(width)
  var bytes = List.filled(slack_before, u8(0))
  bytes.reserve_exact(block_bytes + (min(height, core_side) + 1) * row_bytes + slack_after)
  bytes.extend(header)
  Paster { row_bytes, height, bytes }
}

fn Paster.rows_left(self) -> Size { max(@height - @next_band * core_side, 0) }

pub fn Paster.has_written_all(self) -> Bool { @rows_left() == 0 and @bytes.size == slack_before }

simd fn paste(edit rows: [u8], row_bytes: Size, spans: [Span]) {
  claim adds_only(old rows, rows, row_bytes, spans)
  claim every span in spans { has_tiles(rows, row_bytes, span, span.tiles.size) }

  simd512.enable()
  for done, span in spans {
    for i, ink in span.tiles {
      invariant every earlier in spans[..done] {
        has_tiles(rows, row_bytes, earlier, earlier.tiles.size)
      }

      invariant has_tiles(rows, row_bytes, span, i)

      bit: Size = Place { ..span.start, column: span.start.column + i }.left() + 8 * slack_before
      paste_tile(edit rows, row_bytes, bit, ink)
    }
  }
}

inline fn paste_tile(edit rows: [u8], row_bytes: Size, bit: Size, ink: Tile) {
  claim adds_only_tile(old rows, rows, row_bytes, bit, ink) and has_tile(rows, row_bytes, bit, ink)

  var lanes = ink.inked_lanes()
  proof skips_only_paper(rows, row_bytes, bit, ink, lanes)
  while lanes != 0 {
    k = lanes.trailing_zeros()
    at = (2 * k - margin) * row_bytes + bit / 8
    spec before = rows
    paste_row(edit rows, at, bit % 8, ink.even[k])
    spec halfway = rows
    paste_row(edit rows, at + row_bytes, bit % 8, ink.odd[k])
    proof pastes_lane(old rows, before, halfway, rows, row_bytes, bit, ink, lanes, k, at)
    lanes &= lanes - 1
  }
}

inline fn paste_row(edit rows: [u8], at: Size, offset: Int, ink: u32) {
  proved require 0 <= offset < 8
  claim adds_row(old rows, rows, 8 * at + offset, ink)

  pixels = u64(ink & core_columns) << (32 - offset)
  rows.store_le64(at, rows.load_le64(at) | pixels.swap_bytes())
  proof stores_row(old rows, rows, at, offset, ink, pixels)
}

inline fn Paster.paste_band(edit self, spans: [Span]) {
  claim @next_band == old @next_band + 1 and @sent == old @sent
  claim every goal: Goal { @has_added(old self, goal, spans) }

  (start, row_count) = (@bytes.size, min(@rows_left(), core_side))
  @bytes.grow_by(row_count.round_up(2) * @row_bytes + slack_after, 0)
  spec grown = @bytes
  paste(edit @bytes[start - slack_before..], @row_bytes, spans)
  spec pasted = @bytes
  @bytes.truncate(start + row_count * @row_bytes)
  @next_band += 1
  proof adds_band(old self, grown, pasted, self, spans)
}

inline fn Paster.write_blocks<E>(edit self, write: fn(Size, [u8]) fails E) {
  claim @is_same_file_as(old self) and (old @sent).is_prefix_of(@sent)
  claim if succeeds { writes_make(@sent, old @sent.size) }

  held = @bytes.size - slack_before
  size = if @rows_left() == 0 { held } else { held - held % block_bytes }
  if size == 0 { return }
  send(write, @written, @bytes[slack_before..][..size])
  @written += size
  @sent = proof_only(@sent + @bytes[slack_before..][..size])
  @bytes.remove_range(slack_before, slack_before + size)
}

// Adds the next band. Each time that there are whole blocks, and at the end, it passes the bytes so
// far to `write`, with their offset in the file.
pub fn Paster.add_band<E>(edit self, spans: [Span], write: fn(Size, [u8]) fails E) {
  claim @next_band == old @next_band + 1 and (old @sent).is_prefix_of(@sent)
  claim every goal: Goal { @has_added(old self, goal, spans) }
  claim if succeeds { writes_make(@sent, old @sent.size) }

  @paste_band(spans)
  @write_blocks(write)
}
