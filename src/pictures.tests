// Helpers that make images for the other tests.
import random
import ./bitmap { Bitmap }
import ./pixel { Pixel }

// Makes an image from rows of text, in which # is ink.
pub fn picture(rows: [Str]) -> Bitmap {
  var image = Bitmap.blank(rows[0].size, rows.size)
  for y, row in rows {
    for x, cell in row.bytes {
      if cell == '#' { image.paint(x, y) }
    }
  }

  image
}

pub fn painted_where(width: Size, height: Size, is_ink: fn(Int, Int) -> Bool) -> Bitmap {
  var image = Bitmap.blank(width, height)
  for y in 0..height {
    for x in 0..width {
      if is_ink(x, y) { image.paint(x, y) }
    }
  }

  image
}

// Each pixel is ink with this probability.
pub fn noise(width: Size, height: Size, density: F64, seed: Int) -> Bitmap {
  var rng = random.new(seed)
  painted_where(width, height, (_, _) => rng.chance(density))
}

// Overlapping discs, boxes and diagonal bands, which take different numbers of rounds to thin. They
// gather around the column `middle`, and may run off the edges.
pub fn blots(width: Size, height: Size, middle: Int, seed: Int) -> Bitmap {
  var rng = random.new(seed), image = Bitmap.blank(width, height)
  for _ in 0..rng.between(1, 6) {
    (center_x, center_y) = (middle + rng.between(-20, 20), rng.below(height))
    (reach, thickness, shape) = (rng.between(1, 20), rng.between(1, 8), rng.below(4))
    for y in max(center_y - reach, 0)..min(center_y + reach, height) {
      for x in max(center_x - reach, 0)..min(center_x + reach, width) {
        (dx, dy) = (x - center_x, y - center_y)
        is_ink = match shape {
          0 => dx * dx + dy * dy < reach * reach
          1 => dx.abs() < thickness
          2 => 0 <= dx + dy < thickness
          else => 0 <= dx - dy < thickness
        }

        if is_ink { image.paint(x, y) }
      }
    }
  }

  image
}

// Columns of blots, so that clusters of many heights begin and end in different bands.
pub fn scattered(seed: Int) -> Bitmap {
  (left, right, dust) =
    (blots(100, 200, 25, seed), blots(100, 200, 75, seed + 1), noise(100, 200, 0.001, seed))
  painted_where(100, 200, (x, y) => left.has_ink(x, y) or right.has_ink(x, y) or dust.has_ink(x, y))
}

// Reads pixels such as "2,2 8,2".
pub fn pixels(text: Str) -> List<Pixel> {
  text.words().map(word => {
    [some(x), some(y)] = word.split(',').map(part => part.to_int()) else panic("a pixel is x,y")
    Pixel { x, y }
  })
}

// Whether a pixel is within `radius` of the segment from a to b, as a round brush would ink it.
pub fn is_brushed(x: Int, y: Int, a: (Int, Int), b: (Int, Int), radius: Int) -> Bool {
  (across, down) = (b.0 - a.0, b.1 - a.1)
  whole = max(across * across + down * down, 1)
  share = ((x - a.0) * across + (y - a.1) * down).clamp(0, whole)
  (u, v) = ((x - a.0) * whole - across * share, (y - a.1) * whole - down * share)
  u * u + v * v <= (radius * whole).pow(2)
}

// An x in a brush 48 thick. Its upper left arm is short, and the others reach this far from 60,60.
pub fn thick_x(reach: Int) -> Bitmap {
  (near, far) = (60 - reach, 60 + reach)
  painted_where(120, 120, (x, y) => {
    is_brushed(x, y, (43, 43), (far, far), 24) or is_brushed(x, y, (near, far), (far, near), 24)
  })
}
