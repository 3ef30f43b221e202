// A straight cut from one pixel's center to another's. A dot is a piece whose ends are the same.
import ./bitmap { Bitmap }
import ./pixel { Pixel }

pub data Piece { from: Pixel, to: Pixel }

// How far a cut may stray from the center lines, in pixels.
pub type Tolerance = Int where 0 <= it <= 100

// A squared distance from a piece is a fraction with this denominator.
fn Piece.scale(self) -> i128 { max(@from.squared_distance(@to), 1) }

// The squared distance to the piece's nearest point, times its scale. So ties are exact.
pub fn Piece.scaled_distance(self, at: Pixel) -> i128 {
  (across, down) = (@to.x - @from.x, @to.y - @from.y)
  (x, y) = (at.x - @from.x, at.y - @from.y)
  along = x * across + y * down
  if along <= 0 { return @from.squared_distance(at) * @scale() }
  if along >= @scale() { return @to.squared_distance(at) * @scale() }
  aside = i128(x * down - y * across)
  aside * aside
}

pub fn Piece.is_near(self, at: Pixel, tolerance: Tolerance) -> Bool {
  @scaled_distance(at) <= tolerance * tolerance * @scale()
}

// Whether every pixel that it passes through is ink. Touching only a corner doesn't count.
pub fn Piece.is_on_ink(self, scan: Bitmap) -> Bool {
  (across, down) = (@to.x - @from.x, @to.y - @from.y)
  var x: Int = @from.x, y: Int = @from.y

  // This is positive if the piece gets to the next column before the next row, and 0 at a corner.
  var lead = across.abs() - down.abs()
  while scan.has_ink(x, y) {
    if x == @to.x and y == @to.y { return true }
    (changes_column, changes_row) = (lead >= 0, lead <= 0)
    if changes_column { (x, lead) = (x + across.sign(), lead - 2 * down.abs()) }
    if changes_row { (y, lead) = (y + down.sign(), lead + 2 * across.abs()) }
  }

  false
}
