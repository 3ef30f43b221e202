// In a whole cluster, each pixel of a margin is the same pixel of the sheet as the one that it's
// copied from, or else both are paper.
part of patch

pub spec data Shape { places: List<Place>, links: List<Link> }

pub spec fn Patch.shape(self) -> Shape { Shape { places: @places, links: @links } }

// Whether tile i is one of the cluster's, and not a blank one at an end.
pub spec fn Shape.has(self, i: Int) -> Bool {
  1 <= i < @places.size - 1 and @links.size == @places.size
}

spec fn is_blank_in(ink: Tile, left: Int, right: Int, top: Int, bottom: Int) -> Bool {
  every x in left..right, y in top..bottom { not ink.has(x, y) }
}

spec fn Shape.are_side_by_side(self, i: Int) -> Bool {
  @has(i)
    and @has(i + 1)
    and @places[i + 1].band == @places[i].band
    and @places[i + 1].column == @places[i].column + 1
}

spec fn Shape.are_stacked(self, upper: Int, lower: Int) -> Bool {
  @has(upper)
    and @has(lower)
    and @links[upper].below == lower
    and @links[lower].above == upper
    and @places[upper].band + 1 == @places[lower].band
    and @places[upper].column == @places[lower].column
}

spec fn Shape.meets_next(self, tiles: [Tile], i: Int) -> Bool {
  0 <= i < tiles.size - 1
    and (@are_side_by_side(i)
      or (is_blank_in(tiles[i], 28, 32, 0, 32) and is_blank_in(tiles[i + 1], 0, 4, 0, 32)))
}

spec fn Shape.meets_above_and_below(self, tiles: [Tile], i: Int) -> Bool {
  if not (@has(i) and i < tiles.size) { return false }
  link = @links[i]
  (if link.above == 0 { is_blank_in(tiles[i], 0, 32, 0, 2) } else { @are_stacked(link.above, i) })
    and (if link.below == 0 {
      is_blank_in(tiles[i], 0, 32, 30, 32)
    } else {
      @are_stacked(i, link.below)
    })
}

spec fn Shape.has_blank_ends(self, tiles: [Tile]) -> Bool {
  tiles.size == @places.size
    and tiles.size == @links.size
    and tiles.size >= 2
    and is_blank_in(tiles[0], 0, 32, 0, 32)
    and is_blank_in(tiles[tiles.size - 1], 0, 32, 0, 32)
}

pub spec fn Shape.is_whole(self, tiles: [Tile]) -> Bool {
  @has_blank_ends(tiles)
    and (every i in 0..tiles.size - 1 { @meets_next(tiles, i) })
    and every i in 1..tiles.size - 1 { @meets_above_and_below(tiles, i) }
}

proof fn has_blank_seams(ink: Tile) {
  claim every x in 0..32, y in 0..32 {
    if ink.has(x, y) {
      ink.columns() != 0
        and (x >= 4 or (ink.columns() & tile.left_seam) != 0)
        and (x < 28 or (ink.columns() & tile.right_seam) != 0)
    }
  }
}

proof fn has_blank_ends(ink: Tile) {
  claim if (ink.even[0] | ink.odd[0]) == 0 { is_blank_in(ink, 0, 32, 0, 2) }
  claim if (ink.even[15] | ink.odd[15]) == 0 { is_blank_in(ink, 0, 32, 30, 32) }
}

// A pixel of the sheet after some passes, by where it is in tile i.
spec fn Shape.pixel(self, scan: Bitmap, passes: Int, i: Int, x: Int, y: Int) -> Bool {
  @has(i) and ink_after(scan, passes, @places[i].x(x), @places[i].y(y))
}

// Whether these tiles are a whole cluster of the scan.
pub spec fn Shape.is_cut_from(self, scan: Bitmap, tiles: [Tile]) -> Bool {
  opaque

  @is_whole(tiles) and every i in 1..tiles.size - 1 { tiles[i].shows(scan, 0, @places[i], 0) }
}

// A shape, with the tiles that it had at first.
pub spec data Start { shape: Shape, tiles: List<Tile> }

pub spec fn Start.is_of(self, scan: Bitmap) -> Bool { @shape.is_cut_from(scan, @tiles) }

proof fn was_ink(start: Start, scan: Bitmap, passes: Int, i: Int, x: Int, y: Int) {
  require start.is_of(scan), passes >= 0, 0 <= x < 32, 0 <= y < 32
  claim if start.shape.pixel(scan, passes, i, x, y) { has_at(start.tiles, i, x, y) }
}

// The tile whose core columns have column x of tile i, and which column it is there.
spec fn sideways(i: Int, x: Int) -> (Int, Int) {
  if x < 2 { (i - 1, x + 28) } else if x >= 30 { (i + 1, x - 28) } else { (i, x) }
}

// The same for row y.
spec fn Shape.upright(self, i: Int, y: Int) -> (Int, Int) {
  if not @has(i) { return (i, y) }
  if y < 2 {
    (@links[i].above, y + 28)
  } else if y >= 30 {
    (@links[i].below, y - 28)
  } else {
    (i, y)
  }
}

proof fn is_same_sideways(start: Start, scan: Bitmap, passes: Int, i: Int, x: Int, y: Int) {
  require start.is_of(scan), passes >= 0, start.shape.has(i), 0 <= x < 32, 0 <= y < 32
  claim start.shape.pixel(scan, passes, i, x, y)
    == start.shape.pixel(scan, passes, sideways(i, x).0, sideways(i, x).1, y)

  (j, u) = sideways(i, x)
  was_ink(start, scan, passes, i, x, y)
  was_ink(start, scan, passes, j, u, y)
}

proof fn is_same_upright(start: Start, scan: Bitmap, passes: Int, i: Int, x: Int, y: Int) {
  require start.is_of(scan), passes >= 0, start.shape.has(i), 0 <= x < 32, 0 <= y < 32

  spec shape = start.shape
  spec j = shape.upright(i, y).0
  claim shape.pixel(scan, passes, i, x, y) == shape.pixel(scan, passes, j, x, shape.upright(i, y).1)
  claim j == 0 or shape.has(j)
  claim if shape.has(j) and y < 2 { shape.links[j].below == i }
  claim if shape.has(j) and y >= 30 { shape.links[j].above == i }

  was_ink(start, scan, passes, i, x, y)
}
