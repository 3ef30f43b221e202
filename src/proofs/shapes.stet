// In a whole cluster, each pixel of a margin is the same pixel of the sheet as the one that it's
// copied from, or else both are paper.
part of patch

pub spec data Shape { places: List<Place>, links: List<Link> }

pub spec fn Patch.shape(self) -> Shape { Shape { places: @places, links: @links } }

// Whether tile i is one of the cluster's, and not a blank one at an end.
pub spec fn Shape.has(self, i: Int) -> Bool {
  1 <= i < @places.size - 1 and @links.size == @places.size
}

spec fn is_blank_in(ink: Tile, left: Int, right: Int, top: Int, bottom: Int) -> Bool {
  every x in left..right, y in top..bottom { not ink.has(x, y) }
}

spec fn Shape.are_side_by_side(self, i: Int) -> Bool {
  @has(i)
    and @has(i + 1)
    and @places[i + 1].band == @places[i].band
    and @places[i + 1].column == @places[i].column + 1
}

spec fn Shape.are_stacked(self, upper: Int, lower: Int) -> Bool {
  @has(upper)
    and @has(lower)
    and @links[upper].below == lower
    and @links[lower].above == upper
    and @places[upper].band + 1 == @places[lower].band
    and @places[upper].column == @places[lower].column
}

spec fn Shape.meets_next(self, tiles: [Tile], i: Int) -> Bool {
  0 <= i < tiles.size - 1
    and (@are_side_by_side(i)
      or (is_blank_in(tiles[i], 28, 32, 0, 32) and is_blank_in(tiles[i + 1], 0, 4, 0, 32)))
}

spec fn Shape.meets_above_and_below(self, tiles: [Tile], i: Int) -> Bool {
  if not (@has(i) and i < tiles.size) { return false }
  link = @links[i]
  (if link.above == 0 { is_blank_in(tiles[i], 0, 32, 0, 2) } else { @are_stacked(link.above, i) })
    and (if link.below == 0 {
      is_blank_in(tiles[i], 0, 32, 30, 32)
    } else {
      @are_stacked(i, link.below)
    })
}

spec fn Shape.has_blank_ends(self, tiles: [Tile]) -> Bool {
  tiles.size == @places.size
    and tiles.size == @links.size
    and tiles.size >= 2
    and is_blank_in(tiles[0], 0, 32, 0, 32)
    and is_blank_in(tiles[tiles.size - 1], 0, 32, 0, 32)
}

pub spec fn Shape.is_whole(self, tiles: [Tile]) -> Bool {
  @has_blank_ends(tiles)
    and (every i in 0..tiles.size - 1 { @meets_next(tiles, i) })
    and every i in 1..tiles.size - 1 { @meets_above_and_below(tiles, i) }
}

proof fn row_is_within(row: u32, columns: u32) {
  require (row & ~columns) == 0
  claim every x in 0..32 {
    if row_has(row, x) {
      columns != 0
        and (x >= 4 or (columns & tile.left_seam) != 0)
        and (x < 28 or (columns & tile.right_seam) != 0)
    }
  }
}

proof fn has_blank_seams(ink: Tile) {
  claim every x in 0..32, y in 0..32 {
    if ink.has(x, y) {
      ink.columns() != 0
        and (x >= 4 or (ink.columns() & tile.left_seam) != 0)
        and (x < 28 or (ink.columns() & tile.right_seam) != 0)
    }
  } by {
    unfold ink.has(x, y)
    row_is_within(ink.even[y / 2], ink.columns())
    row_is_within(ink.odd[y / 2], ink.columns())
  }
}

proof fn has_blank_ends(ink: Tile) {
  claim if (ink.even[0] | ink.odd[0]) == 0 { is_blank_in(ink, 0, 32, 0, 2) }
  claim if (ink.even[15] | ink.odd[15]) == 0 { is_blank_in(ink, 0, 32, 30, 32) }
}
