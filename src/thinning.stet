// Zhang-Suen thinning in vector instructions, 256 pixels at a time.
import ./bitmap { Bitmap, is_subset, tile_rows, tile_words }
import ./neighbors { Neighbors }
import ./schedule { Schedule }
import ./thinned { Thinned }

// Each of these lines up a word's pixels with the ones beside them. The pixel at the end of the
// word finds its neighbor in the next word.
inline fn west_of(words: [u64], at: Size) -> u64 {
  require 1 <= at < words.size

  (words[at] >> 1) | (words[at - 1] <<% 63)
}

inline fn east_of(words: [u64], at: Size) -> u64 {
  require at + 1 < words.size

  (words[at] <<% 1) | (words[at + 1] >> 63)
}

inline fn neighbors_of(words: [u64], at: Size, stride: Size) -> Neighbors {
  require stride < at, at + stride + 1 < words.size

  Neighbors {
    north: words[at - stride],
    north_east: east_of(words, at - stride),
    east: east_of(words, at),
    south_east: east_of(words, at + stride),
    south: words[at + stride],
    south_west: west_of(words, at + stride),
    west: west_of(words, at),
    north_west: west_of(words, at - stride),
  }
}

// Runs one pass over the tile whose first word is at `corner`, and returns whether it removed any
// ink. What's left of the tile goes in `after`, and the removed pixels that were tips are added to
// `tips`.
simd fn peel_tile(
  before: [u64],
  edit after: [u64],
  edit tips: [u64],
  corner: Size,
  stride: Size,
  is_first_pass: Bool,
) -> Bool {
  require after.size == before.size, tips.size == before.size
  require stride < corner, corner + tile_rows * stride + tile_words < before.size

  // Whatever it writes has only ink that was there before.
  claim every i in 0..after.size { after[i] == (old after)[i] or (after[i] & ~before[i]) == 0 }
  claim every i in 0..tips.size { (tips[i] & ~((old tips)[i] | before[i])) == 0 }

  var all_removed = [u64(0); tile_words]
  for row in 0..tile_rows {
    at = corner + row * stride
    var removed = [u64(0); tile_words], is_tip = [u64(0); tile_words]
    for k in 0..tile_words {
      neighbors = neighbors_of(before, at + k, stride)
      removed[k] = before[at + k] & neighbors.removable(is_first_pass)
      is_tip[k] = neighbors.is_tip()
    }

    for k in 0..tile_words { after[at + k] = before[at + k] & ~removed[k] }
    for k in 0..tile_words { tips[at + k] |= removed[k] & is_tip[k] }
    for k in 0..tile_words { all_removed[k] |= removed[k] }
  }

  all_removed.any(word => word != 0)
}

// Thins a scan until nothing more can go.
pub fn thin(scan: Bitmap) -> Thinned {
  // Thinning never puts ink where the scan had none.
  claim result.lines.width == scan.width and result.lines.height == scan.height
  claim every x: Int, y: Int {
    if result.lines.is_inked(x, y) { scan.is_inked(x, y) }
  }

  // Each pass reads `lines` and writes `spare`, and then they trade places. A tile that's skipped
  // didn't change in the last pass, so it's the same in both.
  var lines = copy scan.words, spare = copy scan.words
  var tips = List.filled(scan.words.size, u64(0))
  var schedule = Schedule(scan.tiles_across(), scan.tiles_down())
  while not schedule.is_finished() {
    invariant is_subset(lines, scan.words) and is_subset(spare, scan.words)

    for row in 0..scan.tiles_down() {
      for column in 0..scan.tiles_across() {
        if not schedule.is_due(column, row) { continue }
        corner = scan.tile_index(column, row)
        if peel_tile(lines, edit spare, edit tips, corner, scan.stride, schedule.is_first_pass()) {
          schedule.note_change(column, row)
        }
      }
    }

    swap(edit lines, edit spare)
    schedule.end_pass()
  }

  Thinned { lines: scan.reduced_to(lines), tips: scan.reduced_to(tips) }
}
