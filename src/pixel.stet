// A pixel's place, from 0 at the top left.
import ./bitmap { Bitmap }

// The row is compared before the column, so the least pixel is the first: topmost, then leftmost.
pub data Pixel { y: Size, x: Size }

pub Pixel is Ordered

pub fn Pixel.squared_distance(self, other: Pixel) -> i128 {
  (across, down) = (i128(other.x - @x), i128(other.y - @y))
  across * across + down * down
}

// Passes each ink pixel to `visit`, first to last.
pub fn for_each(image: Bitmap, visit: fn(Pixel)) {
  for y in 0..image.height {
    var from: Size = 0
    while image.find_ink(from, image.width, y) is some(x) {
      visit(Pixel { x, y })
      from = x + 1
    }
  }
}
