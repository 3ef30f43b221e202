// Which tiles a change wakes, and that each of those is then due once.
part of patch

spec fn Wakeups.has(self, i: Int) -> Bool {
  opaque

  (w, bit) = ((i + 1) / 32, (i + 1) % 32)
  i >= -1
    and w < @words.size
    and (has_bit(@words[w], bit) or (w > 0 and has_bit(@words[w - 1], bit + 32)))
}

spec fn Wakeups.includes(self, earlier: Wakeups) -> Bool {
  @words.size == earlier.words.size and every i in -1..32 * @words.size {
    if earlier.has(i) { @has(i) }
  }
}

// Whether tile i is marked, as far as the list goes.
spec fn Wakeups.wakes(self, i: Int) -> Bool { i + 1 >= 32 * @words.size or @has(i) }

spec fn Wakeups.has_three(self, middle: Int, three: u64) -> Bool {
  (not has_bit(three, 0) or @wakes(middle - 1))
    and (not has_bit(three, 1) or @wakes(middle))
    and (not has_bit(three, 2) or @wakes(middle + 1))
}

proof fn or_has_bits(word: u64, three: u64, shift: Int) {
  require 0 <= shift < 32
  claim every k in 0..64 {
    if has_bit(word, k) { has_bit(word | (three <<% shift), k) }
  }

  claim every k in 0..3 {
    if has_bit(three, k) { has_bit(word | (three <<% shift), shift + k) }
  }
}

proof fn marks_three(before: Wakeups, after: Wakeups, middle: u32, three: u64) {
  require middle / 32 < before.words.size
  require after.words
    == before.words.with_item_at(middle / 32, before.words[middle / 32] | (three <<% (middle % 32)))
  claim after.includes(before) and after.has_three(middle, three)

  or_has_bits(before.words[middle / 32], three, middle % 32)
}

spec fn is_rising(due: [u32]) -> Bool {
  every b in 0..due.size, a in 0..b { due[a] < due[b] }
}

// Whether `due` has the marked tiles before `end`, in order.
spec fn has_listed(wakeups: Wakeups, due: [u32], end: Int) -> Bool {
  opaque

  is_rising(due) and (every i in due { i < end }) and every i in 1..end {
    if wakeups.has(i) { is_listed(due, i) }
  }
}

spec fn is_cleared(wakeups: Wakeups, words: [u64]) -> Bool {
  wakeups.words.size > 0 and words == wakeups.words.with_item_at(0, wakeups.words[0] & ~u64(3))
}

// Whether `all` has a bit for each marked tile of word w.
spec fn has_word(wakeups: Wakeups, w: Int, all: u64) -> Bool {
  opaque

  all < 1 << 32 and every i in max(32 * w - 1, 1)..32 * w + 31 {
    if wakeups.has(i) { has_bit(all, i + 1 - 32 * w) }
  }
}

proof fn joins_halves(wakeups: Wakeups, words: [u64], w: Int, spilled: u64) {
  require is_cleared(wakeups, words), 0 <= w < words.size
  require spilled == if w == 0 { 0 } else { words[w - 1] >> 32 }
  claim has_word(wakeups, w, (words[w] | spilled) & 0xffff_ffff)
}

// Whether `rest` is `all` without its lowest `passed` bits.
spec fn is_rest(all: u64, rest: u64, passed: Int) -> Bool {
  0 <= passed <= 32 and all < 1 << 32 and rest == (all >> passed) <<% passed
}

proof fn takes_lowest(all: u64, rest: u64, passed: Int) {
  require is_rest(all, rest, passed), rest != 0
  claim passed <= rest.trailing_zeros() < 32
  claim is_rest(all, rest & (rest -% 1), rest.trailing_zeros() + 1)
  claim every k in 0..32 {
    if passed <= k < rest.trailing_zeros() { not has_bit(all, k) }
  }
}

proof fn lists_one_more(
  wakeups: Wakeups,
  due: [u32],
  w: Int,
  all: u64,
  passed: Int,
  bit: Int,
  next: u32,
) {
  require has_listed(wakeups, due, 32 * w + passed - 1), has_word(wakeups, w, all)
  require 0 <= passed <= bit < 32, next == 32 * w + bit - 1
  require every k in 0..32 {
    if passed <= k < bit { not has_bit(all, k) }
  }

  claim has_listed(wakeups, due + [next], 32 * w + bit)
}

spec fn Changes.records(self, k: Int, pixels: u32) -> Bool {
  has_bit(@bits, k) == ((pixels & tile.left_seam) != 0)
    and has_bit(@bits, 16 + k) == (pixels != 0)
    and has_bit(@bits, 32 + k) == ((pixels & tile.right_seam) != 0)
}

// Whether tile i is marked, and so is any beside it that also has its column x.
spec fn Wakeups.knows_of_column(self, i: Int, x: Int) -> Bool {
  @wakes(i) and (x >= 4 or @wakes(i - 1)) and (x < 28 or @wakes(i + 1))
}

// Whether every tile that has this pixel of tile i is marked.
spec fn Wakeups.knows_of(self, i: Int, link: Link, x: Int, y: Int) -> Bool {
  @knows_of_column(i, x)
    and (y >= 4 or @knows_of_column(link.above, x))
    and (y < 28 or @knows_of_column(link.below, x))
}

spec fn Wakeups.knows_of_changes(self, i: Int, link: Link, before: Tile, after: Tile) -> Bool {
  every x in 2..30, y in 2..30 {
    if after.has(x, y) != before.has(x, y) { @knows_of(i, link, x, y) }
  }
}

// Whether this patch and these tiles are what `update` makes of the earlier ones.
pub spec fn Patch.has_noted(
  self,
  earlier: Patch,
  before: [Tile],
  tiles: [Tile],
  i: Int,
  after: Tile,
) -> Bool {
  @shape() == earlier.shape()
    and @due == earlier.due
    and i < @links.size
    and is_updated(before, tiles, i, after)
    and @wakeups.includes(earlier.wakeups)
    and @wakeups.knows_of_changes(i, @links[i], before[i], after)
}

pub spec fn Patch.has_woken(self, earlier: Patch, count: Int) -> Bool {
  0 <= count <= @due.size and every i in 1..@links.size - 1 {
    if earlier.wakeups.wakes(i) { is_listed(@due[..count], i) }
  }
}

spec fn has_core_of(before: Tile, after: Tile, kept: Tile) -> Bool {
  opaque

  every x in 0..side, y in 0..side {
    kept.has(x, y) == if tile.is_core(x, y) { after.has(x, y) } else { before.has(x, y) }
  }
}

spec fn is_updated(before: [Tile], tiles: [Tile], i: Int, after: Tile) -> Bool {
  0 <= i < before.size
    and tiles.size == before.size
    and has_core_of(before[i], after, tiles[i])
    and every j in 0..tiles.size { j == i or tiles[j] == before[j] }
}

spec fn are_changes(before: Tile, after: Tile, changes: Lanes) -> Bool {
  changes[15] == 0 and every x in 2..30, y in 2..30 {
    if before.has(x, y) != after.has(x, y) { row_has(changes[y / 2], x) }
  }
}

proof fn row_takes_core(before: u32, after: u32, other: u32) {
  claim every x in 0..32 {
    row_has(before ^ ((before ^ after) & core_columns), x)
      == if 2 <= x < 30 { row_has(after, x) } else { row_has(before, x) }
  }

  claim every x in 2..30 {
    changed = (before ^ after) & core_columns
    if row_has(before, x) != row_has(after, x) {
      row_has(changed | other, x) and row_has(other | changed, x)
    }
  }
}

proof fn takes_core(before: Tile, after: Tile, kept: Tile, changes: Lanes) {
  require every k in 0..16 {
    even = (before.even[k] ^ after.even[k]) & tile.core[k]
    odd = (before.odd[k] ^ after.odd[k]) & tile.core[k]
    changes[k] == even | odd
      and kept.even[k] == before.even[k] ^ even
      and kept.odd[k] == before.odd[k] ^ odd
  }

  claim has_core_of(before, after, kept) and are_changes(before, after, changes)

  prove every x in 0..side, y in 0..side {
    (kept.has(x, y) == if tile.is_core(x, y) { after.has(x, y) } else { before.has(x, y) })
      and (not tile.is_core(x, y)
        or before.has(x, y) == after.has(x, y)
        or row_has(changes[y / 2], x))
  } by {
    k = y / 2
    row_takes_core(before.even[k], after.even[k], (before.odd[k] ^ after.odd[k]) & core_columns)
    row_takes_core(before.odd[k], after.odd[k], (before.even[k] ^ after.even[k]) & core_columns)
  }
}

proof fn is_in_seams(row: u32) {
  claim every x in 0..32 {
    if row_has(row, x) {
      row != 0
        and (x >= 4 or (row & tile.left_seam) != 0)
        and (x < 28 or (row & tile.right_seam) != 0)
    }
  }
}

proof fn last_lane_is_free(bits: u64) {
  require not has_bit(bits, 15), not has_bit(bits, 31), not has_bit(bits, 47)
  claim (bits & 0x8000_8000_8000) == 0
}

proof fn wakes_all_who_see(
  wakeups: Wakeups,
  i: u32,
  link: Link,
  before: Tile,
  after: Tile,
  changes: Lanes,
  changed: Changes,
) {
  require are_changes(before, after, changes), every k in 0..16 { changed.records(k, changes[k]) }
  require wakeups.has_three(i, changed.in_any_lane())
  require wakeups.has_three(link.above, changed.in_lane(1))
  require wakeups.has_three(link.below, changed.in_lane(14))
  claim every x in 2..30, y in 2..30 {
    if after.has(x, y) != before.has(x, y) { wakeups.knows_of(i, link, x, y) }
  } by {
    k = y / 2
    is_in_seams(changes[k])
    last_lane_is_free(changed.bits)
  }
}
