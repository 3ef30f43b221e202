// Looks around in a patch's tiles, from a pixel of ink. Paper that's far from ink may have no tile.
import ./patch { Link, Patch }
import ./runs { Spot }
import ./tile { Tile, core_side, margin }

// One image in a patch's tiles: the scan, or its lines.
pub data Layer { tiles: [Tile], links: [Link] }

pub fn Layer.of(patch: Patch, tiles: [Tile]) -> Layer { Layer { tiles, links: patch.links } }

// Whether there's ink at an offset from a pixel. The margin reaches two pixels each way.
pub inline fn Layer.has_ink(self, from: Spot, across: Int, down: Int) -> Bool {
  ((@tiles[from.tile].row(from.y + down) <<% (from.x + across)) >> 31) != 0
}

// The pixel at an offset, in this tile or a neighbor. It has to be ink in the scan.
pub inline fn Layer.moved(self, from: Spot, across: Int, down: Int) -> Spot {
  var at = from.tile, x = from.x + across, y = from.y + down
  if x < margin { (at, x) = (at - 1, x + core_side) }
  if x >= margin + core_side { (at, x) = (at + 1, x - core_side) }
  if y < margin { (at, y) = (@links[at].above, y + core_side) }
  if y >= margin + core_side { (at, y) = (@links[at].below, y - core_side) }
  Spot { tile: at, x, y }
}

// The number of steps from an ink pixel to paper in one direction, or `limit` if that's less.
pub inline fn Layer.steps_to_paper(self, from: Spot, across: Int, down: Int, limit: Int) -> Int {
  var at = from
  for steps in 1..limit {
    if not @has_ink(at, across, down) { return steps }
    at = @moved(at, across, down)
  }

  limit
}

// The number of steps from an ink pixel to the nearest paper in its row. It searches a tile at a
// time, from `first` tiles away, and may give up with any answer whose square is at least `enough`.
inline fn Layer.steps_along_row(self, from: Spot, first: Int, enough: Int) -> Int {
  var right = 0, hops = first
  loop {
    columns = u32.max_value() >> (if hops == 0 { from.x } else { 2 * margin })
    paper = ~@tiles[from.tile + hops].row(from.y) & columns
    right = hops * core_side + paper.leading_zeros() - from.x
    if paper != 0 or right * right >= enough { break }
    hops += 1
  }

  hops = first
  loop {
    last = tile.side - 1 - from.x
    columns = u32.max_value() <<% (if hops == 0 { last } else { 2 * margin })
    paper = ~@tiles[from.tile - hops].row(from.y) & columns
    left = hops * core_side + paper.trailing_zeros() - last
    if paper != 0 or left >= right { return min(left, right) }
    hops += 1
  }
}

// The exact distance from an ink pixel to the nearest paper, which is within 2 of `estimate`.
// If it's less than `to_beat`, so is the answer, but that may not be exact.
pub fn Layer.distance_to_paper(self, from: Spot, estimate: F64, to_beat: F64) -> F64 {
  whole = estimate.to_int() else panic("a distance in an image is finite")
  (clear, beaten) = (max(whole - 3, 0), to_beat * to_beat - 0.5)
  var least = (whole + 3) * (whole + 3)
  for down in [-1, 1] {
    var at = from, rows = 0, hops = clear / core_side
    while rows * rows < least and F64(least) > beaten {
      while hops > 0 and (hops * core_side + 1).pow(2) + rows * rows > clear * clear { hops -= 1 }
      steps = @steps_along_row(at, hops, least - rows * rows)
      least = min(least, rows * rows + steps * steps)
      rows += 1
      if @has_ink(at, 0, down) { at = @moved(at, 0, down) } else { least = min(least, rows * rows) }
    }
  }

  F64(least).sqrt()
}

// Whether there's ink within two pixels of one in a tile's core. The margin reaches that far.
pub fn Layer.has_ink_near(self, spot: Spot) -> Bool {
  var columns: u32 = 0
  for y in spot.y - 2..=spot.y + 2 { columns |= @tiles[spot.tile].row(y) }
  ((columns <<% (spot.x - 2)) >> (tile.side - 5)) != 0
}
