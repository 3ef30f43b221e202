// A tile is a window of 32 by 32 pixels, which fills two 512-bit vectors. It stands for the 28 by
// 28 pixels in its middle, its core. The two pixels around that are its margin, a copy of what the
// neighboring tiles have there. That's enough to work out both passes of a round.
import masks
import ./bitmap { Bitmap }
import ./model { ink_after }
import ./plain { Ring }

pub const side = 32
pub const margin = 2
pub const core_side = side - 2 * margin

// A row's highest bit is its leftmost pixel, and a set bit is ink.
pub const core_columns: u32 = 0x3fff_fffc
pub const left_seam: u32 = 0xf000_0000  // the columns that the tile on the left has too
pub const right_seam: u32 = 0x0000_000f

pub type Line = Int where 0 <= it < side  // a row or a column of a tile

// Lane k has rows 2k and 2k + 1. So of the rows above and below each row, one is in the same lane.
pub type Lanes = [u32; 16]
pub data Tile { even: Lanes, odd: Lanes }

// The core's pixels, in either the even rows or the odd ones.
pub const core = core_lanes()

fn core_lanes() -> Lanes {
  var lanes = [core_columns; 16]
  (lanes[0], lanes[15]) = (0, 0)
  lanes
}

pub const blank = Tile { even: [0; 16], odd: [0; 16] }
pub const solid = Tile { even: [0xffff_ffff; 16], odd: [0xffff_ffff; 16] }

pub inline fn Tile.row(self, y: Line) -> u32 {
  if y % 2 == 0 { @even[y / 2] } else { @odd[y / 2] }
}

pub spec fn row_has(row: u32, x: Int) -> Bool { 0 <= x < side and ((row >> (31 - x)) & 1) == 1 }

// What claims mean by a tile's ink.
pub spec fn Tile.has(self, x: Int, y: Int) -> Bool {
  opaque

  0 <= y < side and row_has(if y % 2 == 0 { @even[y / 2] } else { @odd[y / 2] }, x)
}

pub spec fn is_core(x: Int, y: Int) -> Bool {
  margin <= x < side - margin and margin <= y < side - margin
}

pub spec fn Tile.ring(self, x: Int, y: Int) -> Ring {
  [
    @has(x, y - 1),
    @has(x + 1, y - 1),
    @has(x + 1, y),
    @has(x + 1, y + 1),
    @has(x, y + 1),
    @has(x - 1, y + 1),
    @has(x - 1, y),
    @has(x - 1, y - 1),
  ]
}

// Whether a tile has what its place on the sheet does after some passes, apart from a border of
// `inset` pixels.
pub spec fn Tile.shows(self, scan: Bitmap, passes: Int, place: Place, inset: Int) -> Bool {
  opaque

  every x in inset..side - inset, y in inset..side - inset {
    @has(x, y) == ink_after(scan, passes, place.x(x), place.y(y))
  }
}

// Whether a tile has just the pixels that survive at its place.
pub spec fn Tile.shows_lines(self, scan: Bitmap, place: Place) -> Bool {
  opaque

  every x in 0..side, y in 0..side { @has(x, y) == model.survives(scan, place.x(x), place.y(y)) }
}

pub inline fn Tile.without(self, other: Tile) -> Tile {
  var rest = copy self
  for k in 0..16 { rest.even[k] &= ~other.even[k] }
  for k in 0..16 { rest.odd[k] &= ~other.odd[k] }
  rest
}

// A bit for each lane whose core has ink, in an even row or an odd one.
pub inline fn Tile.inked_lanes(self) -> u16 {
  masks.bitmask_x16(k => ((@even[k] | @odd[k]) & core[k]) != 0)
}

// A bit for each column that has ink.
pub inline fn Tile.columns(self) -> u32 {
  claim every k in 0..16 { (@even[k] & ~result) == 0 and (@odd[k] & ~result) == 0 }

  var any_row: u32 = 0
  for k in 0..16 { any_row |= @even[k] | @odd[k] }
  any_row
}

// The rows above the even ones, and those below the odd ones. The tile's ends wrap around.
pub inline fn Tile.above_even(self) -> Lanes {
  var rows = [u32(0); 16]
  for k in 0..16 { rows[k] = @odd[(k + 15) % 16] }
  rows
}

pub inline fn Tile.below_odd(self) -> Lanes {
  var rows = [u32(0); 16]
  for k in 0..16 { rows[k] = @even[(k + 1) % 16] }
  rows
}

// Whether there's ink in the rows that the tile above has too.
pub fn Tile.has_top_seam(self) -> Bool { (@even[0] | @odd[0] | @even[1] | @odd[1]) != 0 }
pub fn Tile.has_bottom_seam(self) -> Bool { (@even[14] | @odd[14] | @even[15] | @odd[15]) != 0 }

// Where a tile is on the sheet. A band is a row of tiles.
pub data Place { band: Size, column: Size }

// The sheet's coordinates of the tile's top left pixel. The columns begin and end outside the
// sheet, so ink in a side seam always has a tile on both sides.
pub fn Place.left(self) -> Int { @column * core_side - 2 * margin }
pub fn Place.top(self) -> Int { @band * core_side - margin }

// The same for any of its pixels, in claims.
pub spec fn Place.x(self, x: Int) -> Int { @column * core_side - 2 * margin + x }
pub spec fn Place.y(self, y: Int) -> Int { @band * core_side - margin + y }

// Whether the scan has ink in the core of the tile that's here.
pub spec fn Place.has_ink(self, scan: Bitmap) -> Bool {
  opaque

  any x in margin..side - margin, y in margin..side - margin { scan.is_inked(@x(x), @y(y)) }
}

pub fn columns_for(width: Size) -> Size { (width + 2 * margin).ceil_div(core_side) }
pub fn bands_for(height: Size) -> Size { height.ceil_div(core_side) }
