// Paints smooth strokes with a round brush.
import math { pi }
import ./bitmap { Bitmap }

// In pixels, from the top left corner.
pub data Point { x: F64, y: F64 }

// Presses the brush down once. Ink that misses the sheet is lost.
pub fn dab(edit sheet: Bitmap, center: Point, radius: F64) {
  (top, bottom) = pixels_within(center.y, radius, sheet.height)
  for y in top..bottom {
    rise = F64(y) - center.y
    half_width = max(radius * radius - rise * rise, 0.0).sqrt()
    (left, right) = pixels_within(center.x, half_width, sheet.width)
    for x in left..right { sheet.paint(x, y) }
  }
}

// Returns the first pixel that's within `reach` of `center`, and the one after the last.
fn pixels_within(center: F64, reach: F64, limit: Size) -> (Int, Int) {
  first = (center - reach).ceil().to_int_clamped(0, limit)
  end = ((center + reach).floor() + 1.0).to_int_clamped(0, limit)
  (first, end)
}

// One coordinate of a Catmull-Rom curve, which goes from b to c as t goes from 0 to 1.
fn curve(a: F64, b: F64, c: F64, d: F64, t: F64) -> F64 {
  cubic = 3.0 * (b - c) + d - a
  square = 2.0 * a - 5.0 * b + 4.0 * c - d
  b + 0.5 * t * (c - a + t * (square + t * cubic))
}

// Draws a curve through the points. As with a real brush, it's heavier on the way down the sheet,
// and lighter where it lands and lifts. Its thickness stays between 0.6 and 1 times `thickness`.
pub fn stroke(edit sheet: Bitmap, points: [Point], thickness: F64) {
  require points.size >= 2

  last = points.size - 1
  var downward = 0.0
  for i in 0..last {
    (a, b, c, d) = (points[max(i - 1, 0)], points[i], points[i + 1], points[min(i + 2, last)])
    length = (c.x - b.x).hypot(c.y - b.y)
    steps = (length / 2.0).ceil().to_int() else panic("a stroke's points are finite")
    for step in 0..steps {
      t = F64(step) / F64(steps)
      center = Point { x: curve(a.x, b.x, c.x, d.x, t), y: curve(a.y, b.y, c.y, d.y, t) }
      downward += 0.03 * ((c.y - b.y) / length - downward)
      swell = (pi * (F64(i) + t) / F64(last)).sin()
      pressure = 0.74 + 0.14 * downward + 0.12 * swell
      dab(edit sheet, center, pressure * thickness / 2.0)
    }
  }
}
