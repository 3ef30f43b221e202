// A straight cut from one pixel's center to another's. A dot is a piece whose ends are the same.
import ./bitmap { Bitmap }
import ./pixel { Pixel }

part proofs/piece

pub data Piece { from: Pixel, to: Pixel }

// How far a cut may stray from the center lines, in pixels.
pub type Tolerance = Int where 0 <= it <= 100

// The point that's `taken` of `steps` equal steps along a piece.
pub spec data PointOnPiece { taken: Int, steps: Int }

pub spec fn PointOnPiece.is_between_ends(self) -> Bool { 0 <= @taken <= @steps and @steps > 0 }

// How far the point is past a pixel's center along one axis, times its `steps`.
pub spec fn PointOnPiece.offset(self, from: Int, to: Int, center: Int) -> Int {
  (from - center) * @steps + (to - from) * @taken
}

// Whether one of its points is inside a pixel's square, and not just on the outline.
pub spec fn Piece.passes_through(self, x: Int, y: Int) -> Bool {
  opaque

  any point: PointOnPiece {
    point.is_between_ends()
      and 2 * point.offset(@from.x, @to.x, x).abs() < point.steps
      and 2 * point.offset(@from.y, @to.y, y).abs() < point.steps
  }
}

pub spec fn Piece.cuts_only_ink(self, scan: Bitmap) -> Bool {
  opaque

  every x: Int, y: Int {
    if @passes_through(x, y) { scan.is_inked(x, y) }
  }
}

pub spec fn Piece.is_within_at(self, point: PointOnPiece, distance: Int, x: Int, y: Int) -> Bool {
  (across, down) = (point.offset(@from.x, @to.x, x), point.offset(@from.y, @to.y, y))
  point.is_between_ends()
    and across * across + down * down <= distance * distance * point.steps * point.steps
}

// Whether one of its points is at most this far from a pixel's center.
pub spec fn Piece.comes_within(self, distance: Int, x: Int, y: Int) -> Bool {
  opaque

  any point: PointOnPiece { @is_within_at(point, distance, x, y) }
}

// A squared distance from a piece is a fraction with this denominator.
fn Piece.scale(self) -> i128 { max(@from.squared_distance(@to), 1) }

// The squared distance to the piece's nearest point, times its scale. So ties are exact.
pub fn Piece.scaled_distance(self, at: Pixel) -> i128 {
  (across, down) = (@to.x - @from.x, @to.y - @from.y)
  (x, y) = (at.x - @from.x, at.y - @from.y)
  along = x * across + y * down
  if along <= 0 { return @from.squared_distance(at) * @scale() }
  if along >= @scale() { return @to.squared_distance(at) * @scale() }
  aside = i128(x * down - y * across)
  aside * aside
}

pub fn Piece.is_near(self, at: Pixel, tolerance: Tolerance) -> Bool {
  claim if result { @comes_within(tolerance, at.x, at.y) }

  proof has_nearest_point(self, at, tolerance)
  @scaled_distance(at) <= tolerance * tolerance * @scale()
}

// Whether every pixel that it passes through is ink. Touching only a corner doesn't count.
pub fn Piece.is_on_ink(self, scan: Bitmap) -> Bool {
  claim if result { @cuts_only_ink(scan) }

  (across, down) = (@to.x - @from.x, @to.y - @from.y)
  var x: Int = @from.x, y: Int = @from.y

  // This is positive if the piece gets to the next column before the next row, and 0 at a corner.
  var lead = across.abs() - down.abs()
  while scan.has_ink(x, y) {
    // Each pixel that the piece passes through before this one is ink.
    invariant @is_walked_to(scan, x, y, lead)

    proof walks_on(self, scan, x, y, lead)
    if x == @to.x and y == @to.y { return true }
    (changes_column, changes_row) = (lead >= 0, lead <= 0)
    if changes_column { (x, lead) = (x + across.sign(), lead - 2 * down.abs()) }
    if changes_row { (y, lead) = (y + down.sign(), lead + 2 * across.abs()) }
  }

  false
}
