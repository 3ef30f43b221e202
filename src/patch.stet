// A patch is a cluster's tiles, laid out in one list. It tracks which are due to be worked on.
import masks
import ./bitmap { Bitmap }
import ./clusters { Cluster }
import ./cutter { Span }
import ./model { ink_after }
import ./tile { Lanes, Place, Tile, core_columns, margin, row_has, side }

part proofs/layout, proofs/margins, proofs/rounds, proofs/shapes, proofs/wakeups

// The positions in the list of the tiles above and below. With no such tile it's 0, a blank one.
pub data Link { above: u32, below: u32 }

// How a cluster's tiles are laid out: in reading order, between two blank ones. Those beside a tile
// in the list serve as its neighbors: either they are, or else the seam between them is blank, as
// the true one is. A core keeps one patch, and uses it for cluster after cluster.
pub type Patch {
  pub readonly places: List<Place> = [],
  pub readonly links: List<Link> = [],
  pub readonly due: List<u32> = [],
  wakeups: Wakeups = Wakeups { words: [] },
}

pub fn Patch.new() -> Patch { Patch {} }

const nowhere = Place { band: 0, column: 0 }

// Takes on a cluster's shape, and puts its spans in the same order.
pub fn Patch.lay_out(edit self, edit cluster: Cluster) {
  claim is_permutation(cluster.spans, old cluster.spans)
  claim @shape().is_for(cluster.spans)

  cluster.spans.sort_with((a, b) => (a.start.band, a.start.column) < (b.start.band, b.start.column))
  @places.clear()
  @places.push(nowhere)
  for done, span in cluster.spans {
    invariant @places == [nowhere] + places_of(cluster.spans[..done])

    for i in 0..span.tiles.size {
      invariant @places == [nowhere] + places_of(cluster.spans[..done]) + places_in(span)[..i]

      @places.push(Place { ..span.start, column: span.start.column + i })
    }
  }

  @places.push(nowhere)

  @links.clear()
  @links.grow_to(@places.size, Link { above: 0, below: 0 })
  var above: Size = 1
  for i in 1..@places.size - 1 {
    wanted = (@places[i].band - 1, @places[i].column)
    while (@places[above].band, @places[above].column) < wanted { above += 1 }
    if (@places[above].band, @places[above].column) == wanted {
      @links[i].above = u32(above)
      @links[above].below = u32(i)
    }
  }
}

// Whether all of these tiles' ink is in tiles that are linked to their true neighbors. Finding the
// clusters and their links isn't proved, so the proof of thinning rests on this check instead.
pub fn Patch.is_whole(self, tiles: [Tile]) -> Bool {
  claim if result { @shape().is_whole(tiles) }

  end = tiles.size - 1
  if end < 1 or @places.size != tiles.size or @links.size != tiles.size { return false }
  if tiles[0].columns() != 0 or tiles[end].columns() != 0 { return false }
  for i in 0..end {
    invariant every j in 0..i { @shape().meets_next(tiles, j) }

    (place, next) = (@places[i], @places[i + 1])
    if 1 <= i < end - 1 and next.band == place.band and next.column == place.column + 1 { continue }
    if (tiles[i].columns() & tile.right_seam) != 0 { return false }
    if (tiles[i + 1].columns() & tile.left_seam) != 0 { return false }
    proof has_blank_seams(tiles[i])
    proof has_blank_seams(tiles[i + 1])
  }

  for i in 1..end {
    invariant every j in 1..i { @shape().meets_above_and_below(tiles, j) }

    (link, ink) = (@links[i], tiles[i])
    proof has_blank_ends(ink)
    is_top_whole = if link.above == 0 {
      (ink.even[0] | ink.odd[0]) == 0
    } else {
      @are_stacked(link.above, i)
    }

    is_bottom_whole = if link.below == 0 {
      (ink.even[15] | ink.odd[15]) == 0
    } else {
      @are_stacked(i, link.below)
    }

    if not (is_top_whole and is_bottom_whole) { return false }
  }

  true
}

inline fn Patch.are_stacked(self, upper: Size, lower: Size) -> Bool {
  max(upper, lower) < @links.size - 1
    and @links[upper].below == lower
    and @links[lower].above == upper
    and @places[upper].band + 1 == @places[lower].band
    and @places[upper].column == @places[lower].column
}

// Copies the tiles of a cluster that has been laid out into a list, or back from it.
pub fn gather(cluster: Cluster, edit tiles: List<Tile>) {
  claim is_gathered(cluster.spans, tiles)

  tiles.clear()
  tiles.reserve(cluster.tile_count() + 2)
  tiles.push(tile.blank)
  for span in cluster.spans { tiles.extend(span.tiles) }
  tiles.push(tile.blank)
}

pub fn scatter(tiles: [Tile], edit cluster: Cluster) {
  claim is_scattered(tiles, old cluster.spans, cluster.spans)

  var at: Size = 1
  for done, edit span in cluster.spans {
    invariant 1 <= at and (done == 0 or at <= tiles.size)
    invariant tiles_of(cluster.spans[..done]) == if done == 0 { [] } else { tiles[1..at] }
    invariant at == 1 + tiles_of(cluster.spans[..done]).size

    span.tiles.copy_from(tiles[at..][..span.tiles.size])
    at += span.tiles.size
  }
}

// Brings the margins of these tiles up to date. The sides go first, so that the rows that are then
// taken from above and below bring the corners with them.
inline fn refresh_margins(links: [Link], edit tiles: [Tile], due: [u32]) {
  claim is_refreshed(links, old tiles, tiles, due)

  spec stale = tiles
  for at, i in due {
    invariant have_sides(stale, tiles, due[..at])

    tiles[i] = between(tiles[i - 1], tiles[i], tiles[i + 1])
  }

  spec sided = tiles
  for at, i in due {
    invariant have_ends(links, sided, tiles, due[..at])

    spec before = tiles
    link = links[i]
    (tiles[i].even[0], tiles[i].odd[0]) = (tiles[link.above].even[14], tiles[link.above].odd[14])
    (tiles[i].even[15], tiles[i].odd[15]) = (tiles[link.below].even[1], tiles[link.below].odd[1])
    proof takes_ends(before[link.above], before[i], before[link.below], tiles[i])
  }
}

inline fn between(left: Tile, own: Tile, right: Tile) -> Tile {
  claim every x in 0..side, y in 0..side { result.has(x, y) == has_between(left, own, right, x, y) }

  var even = [u32(0); 16], odd = [u32(0); 16]
  for k in 0..16 {
    even[k] = with_sides(left.even[k], own.even[k], right.even[k])
  }

  for k in 0..16 { odd[k] = with_sides(left.odd[k], own.odd[k], right.odd[k]) }
  proof takes_sides(left, own, right, Tile { even, odd })
  Tile { even, odd }
}

inline fn with_sides(left: u32, own: u32, right: u32) -> u32 {
  beside = (left <<% tile.core_side) | (right >> tile.core_side)
  (own & core_columns) | (beside & ~core_columns)
}

// Work goes in rounds. In each, refresh the margins of the tiles that are due, `update` each of
// those, and call `next_round`. This begins the first, and returns how many tiles are due: all.
pub inline fn Patch.first_round(edit self) -> Size {
  claim result <= @due.size and @has_due(result) and @shape() == (old self).shape()
  claim every i in 1..@links.size - 1 { is_listed(@due[..result], i) }

  @wakeups.words.clear()
  @wakeups.words.grow_to(@links.size / 32 + 1, 0)
  @due.clear()
  @due.grow_to(@links.size, 0)
  for i, edit position in @due { position = u32(i + 1) }
  @links.size - 2
}

// A tile is due again if anything in it changed, which includes its margin.
pub inline fn Patch.next_round(edit self) -> Size {
  proved require @has_due(0)
  claim result <= @due.size and @has_due(result) and @shape() == (old self).shape()
  claim @has_woken(old self, result)

  @wakeups.drain(edit @due)
}

pub inline fn Patch.refresh_due_margins(self, edit tiles: [Tile], count: Size) {
  refresh_margins(@links, edit tiles, @due[..count])
}

pub inline fn Patch.refresh_all_margins(edit self, edit tiles: [Tile]) {
  count = @first_round()
  @refresh_due_margins(edit tiles, count)
}

// The tiles that are due next. Tile i is bit (i + 1) % 32 of word (i + 1) / 32, and a word's upper
// half takes what spills over, so that three tiles in a row are marked by one write.
type Wakeups { words: List<u64> }

inline fn Wakeups.mark(edit self, middle: u32, three: u64) {
  claim @includes(old self) and @has_three(middle, three)

  spec before = self
  @words[middle / 32] |= three << (middle % 32)
  proof marks_three(before, self, middle, three)
}

// Lists the marked tiles, apart from the blank ones at the ends, and returns how many there are.
inline fn Wakeups.drain(edit self, edit due: [u32]) -> Size {
  claim result <= due.size and is_rising(due[..result])
  claim every i in 1..due.size - 1 {
    if (old self).has(i) { is_listed(due[..result], i) }
  }

  spec wakeups = self
  var count: Size = 0, spilled: u64 = 0
  @words[0] &= ~u64(3)
  spec words = @words
  for w, edit word in @words {
    var marked = (word | spilled) & 0xffff_ffff
    spec all = marked
    spec var passed = 0
    proof joins_halves(wakeups, words, w, spilled)
    (spilled, word) = (word >> 32, 0)
    while marked != 0 {
      // What's left of the word is all but its lowest `passed` bits.
      invariant 0 <= passed <= 32 and is_rest(all, marked, passed)

      // Each tile up to those bits has been listed, if it was marked.
      invariant count <= due.size and has_listed(wakeups, due[..count], 32 * w + passed - 1)

      spec listed = due[..count]
      proof takes_lowest(all, marked, passed)
      due[count] = u32(32 * w + marked.trailing_zeros() - 1)
      count += 1
      proof lists_one_more(wakeups, listed, w, all, passed, marked.trailing_zeros(), due[count - 1])
      spec passed = marked.trailing_zeros() + 1
      marked &= marked - 1
    }
  }

  if count > 0 and due[count - 1] == due.size - 1 { count - 1 } else { count }
}

// Where a tile's core changed. Each 16 bits have one for each lane: first for the columns that the
// tile on the left has too, then for all columns, and then for those of the tile on the right.
type Changes { bits: u64 }

inline fn Changes.of(pixels: Lanes) -> Changes {
  claim every k in 0..16 { result.records(k, pixels[k]) }
  claim result.bits < 1 << 48

  left = u64(masks.bitmask_x16(k => (pixels[k] & tile.left_seam) != 0))
  middle = u64(masks.bitmask_x16(k => pixels[k] != 0))
  right = u64(masks.bitmask_x16(k => (pixels[k] & tile.right_seam) != 0))
  Changes { bits: left | (middle << 16) | (right << 32) }
}

// Three bits, for the left, the middle and the right. The product moves them next to each other.
inline fn Changes.in_lane(self, lane: masks.Lane16) -> u64 {
  claim every third in 0..3 { has_bit(result, third) == has_bit(@bits, 16 * third + lane) }

  (((@bits >> lane) & 0x1_0001_0001) *% ((1 << 61) | (1 << 46) | (1 << 31))) >> 61
}

// The last lane is all margin, so its bit is free to take a carry from the others.
inline fn Changes.in_any_lane(self) -> u64 {
  claim every third in 0..3, k in 0..16 {
    if (@bits & 0x8000_8000_8000) == 0 and has_bit(@bits, 16 * third + k) { has_bit(result, third) }
  }

  Changes { bits: @bits +% 0x7fff_7fff_7fff }.in_lane(15)
}

// Keeps the core of `after` as tile i, and wakes each tile that has a pixel which that changes.
pub inline fn Patch.update(edit self, edit tiles: [Tile], i: u32, after: Tile) {
  claim @has_noted(old self, old tiles, tiles, i, after)

  var kept = copy tiles[i], changes = [u32(0); 16]
  spec before = kept
  for k in 0..16 {
    even = (kept.even[k] ^ after.even[k]) & tile.core[k]
    odd = (kept.odd[k] ^ after.odd[k]) & tile.core[k]
    changes[k] = even | odd
    kept.even[k] ^= even
    kept.odd[k] ^= odd
  }

  proof takes_core(before, after, kept, changes)
  tiles[i] = kept
  changed = Changes.of(changes)
  link = @links[i]
  @wakeups.mark(i, changed.in_any_lane())
  @wakeups.mark(link.above, changed.in_lane(1))
  @wakeups.mark(link.below, changed.in_lane(14))
  proof wakes_all_who_see(@wakeups, i, link, before, after, changes, changed)
}
