// Where each pixel of a margin comes from.
part of patch

spec fn has_between(left: Tile, own: Tile, right: Tile, x: Int, y: Int) -> Bool {
  if x < 2 { left.has(x + 28, y) } else if x >= 30 { right.has(x - 28, y) } else { own.has(x, y) }
}

spec fn has_stacked(above: Tile, own: Tile, below: Tile, x: Int, y: Int) -> Bool {
  if y < 2 { above.has(x, y + 28) } else if y >= 30 { below.has(x, y - 28) } else { own.has(x, y) }
}

proof fn takes_sides(left: Tile, own: Tile, right: Tile, after: Tile) {
  require every k in 0..16 {
    after.even[k] == with_sides(left.even[k], own.even[k], right.even[k])
      and after.odd[k] == with_sides(left.odd[k], own.odd[k], right.odd[k])
  }

  claim every x in 0..side, y in 0..side { after.has(x, y) == has_between(left, own, right, x, y) }
}

proof fn takes_ends(above: Tile, own: Tile, below: Tile, after: Tile) {
  require after.even[0] == above.even[14], after.odd[0] == above.odd[14]
  require after.even[15] == below.even[1], after.odd[15] == below.odd[1]
  require every k in 1..15 { after.even[k] == own.even[k] and after.odd[k] == own.odd[k] }
  claim every x in 0..side, y in 0..side { after.has(x, y) == has_stacked(above, own, below, x, y) }
}

// A pixel of a tile, where there's only paper beyond the list.
spec fn has_at(tiles: [Tile], i: Int, x: Int, y: Int) -> Bool {
  0 <= i < tiles.size and tiles[i].has(x, y)
}

pub spec fn is_listed(due: [u32], i: Int) -> Bool {
  any listed in due { listed == i }
}

spec fn with_sides_has(tiles: [Tile], due: [u32], i: Int, x: Int, y: Int) -> Bool {
  if is_listed(due, i) and x < 2 { return has_at(tiles, i - 1, x + 28, y) }
  if is_listed(due, i) and x >= 30 { return has_at(tiles, i + 1, x - 28, y) }
  has_at(tiles, i, x, y)
}

spec fn have_sides(before: [Tile], after: [Tile], due: [u32]) -> Bool {
  after.size == before.size
    and (every i in due { 1 <= i < before.size - 1 })
    and every i in 0..after.size, x in 0..side, y in 0..side {
      after[i].has(x, y) == with_sides_has(before, due, i, x, y)
    }
}

// The tile that a row of a margin is copied from, and which row it is there.
spec fn row_source(links: [Link], due: [u32], i: Int, y: Int) -> (Int, Int) {
  if not (is_listed(due, i) and 0 <= i < links.size) { return (i, y) }
  if y < 2 { (links[i].above, y + 28) } else if y >= 30 { (links[i].below, y - 28) } else { (i, y) }
}

spec fn have_ends(links: [Link], before: [Tile], after: [Tile], due: [u32]) -> Bool {
  after.size == before.size and every i in 0..after.size, x in 0..side, y in 0..side {
    (source, row) = row_source(links, due, i, y)
    after[i].has(x, y) == has_at(before, source, x, row)
  }
}

spec fn is_refreshed(links: [Link], before: [Tile], after: [Tile], due: [u32]) -> Bool {
  after.size == before.size
    and (every i in due { 1 <= i < before.size - 1 })
    and every i in 0..after.size, x in 0..side, y in 0..side {
      (source, row) = row_source(links, due, i, y)
      after[i].has(x, y) == with_sides_has(before, due, source, x, row)
    }
}
