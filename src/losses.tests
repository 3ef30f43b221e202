import random
import ./bitmap { Bitmap }
import ./brush { Point }
import ./pictures { is_brushed, noise, painted_where, picture, thick_x }
import ./plain
import ./plain_losses
import ./thinning

fn losses_of(scan: Bitmap) -> List<Loss> {
  losses = thinning.thin(scan).losses
  expect losses == plain_losses.find(scan, plain.thin(scan))
  losses
}

test "a dot that's erased is reported, and those that leave a point aren't" {
  scan = picture(["#..##..###", "...##..###", ".......###"])
  expect losses_of(scan) == [Loss(:erased_mark, Bounds { left: 3, top: 0, right: 4, bottom: 1 })]
}

test "a round dot of any size is reported exactly when nothing is left of it" {
  var erased = 0
  for size in 1..=24 {
    dot = painted_where(size, size, (x, y) => {
      (2 * x + 1 - size).pow(2) + (2 * y + 1 - size).pow(2) <= size * size
    })

    if thinning.thin(dot).lines.ink_count() == 0 {
      erased += 1
      whole = Bounds { left: 0, top: 0, right: size - 1, bottom: size - 1 }
      expect losses_of(dot) == [Loss(:erased_mark, whole)]
    } else {
      expect losses_of(dot) == []
    }
  }

  expect erased > 1
}

// The dot's cluster is only searched if its Euler number fell. The frame puts another mark and a
// hole in that cluster, and is thinned too.
test "an erased dot inside a frame is reported, wherever it lies among the tiles" {
  top = each(14..42)
  for left in 14..42 {
    scan = painted_where(50, 50, (x, y) => {
      max((2 * (x - left) - 1).abs(), (2 * (y - top) - 1).abs()) is 1 | 5 | 7
    })

    dot = Bounds { left, top, right: left + 1, bottom: top + 1 }
    expect thinning.thin(scan).losses == [Loss(:erased_mark, dot)]
  }
}

test "an arm that wears away is reported, though the rest of its letter stays" {
  scan = picture([
    "#.......",
    "#.......",
    "###.....",
    "#.##....",
    "#..##...",
    "#...##..",
    "#....##.",
    "#.....##",
  ])

  expect losses_of(scan) == [Loss(:worn_diagonal, Bounds { left: 2, top: 3, right: 7, bottom: 7 })]
}

// A straight stroke through the middle of a sheet. Its center line is 60 pixels long.
data Stroke { degrees: F64, radius: F64, has_square_ends: Bool }

// Returns how far a pixel is along the stroke from its middle, and how far to the side.
fn Stroke.position(self, x: Int, y: Int) -> (F64, F64) {
  (dx, dy, angle) = (F64(x) - 49.7, F64(y) - 49.9, @degrees.to_radians())
  (dx * angle.cos() + dy * angle.sin(), dy * angle.cos() - dx * angle.sin())
}

fn Stroke.image(self) -> Bitmap {
  painted_where(100, 100, (x, y) => {
    (along, aside) = @position(x, y)
    past_end = max(along.abs() - 30.0, 0.0)
    distance = if @has_square_ends { max(past_end, aside.abs()) } else { past_end.hypot(aside) }
    distance <= @radius
  })
}

// Measures how much of the center line is missing, at whichever end has lost more.
fn Stroke.missing_length(self, lines: Bitmap) -> F64 {
  var first = 30.0, last = -30.0
  for y in 0..lines.height {
    for x in 0..lines.width {
      if not lines.has_ink(x, y) { continue }
      (along, _) = @position(x, y)
      (first, last) = (min(first, along), max(last, along))
    }
  }

  max(first + 30.0, 30.0 - last)
}

test "a stroke at any angle gets a warning if its line comes out 12 pixels short" {
  has_square_ends = each(true, false)
  degrees = each(0.0, 20.0, 44.0, 45.0, 46.0, 90.0, 133.0, 135.0)
  var warnings = 0
  for radius in [1.5, 2.0, 5.0, 5.5, 11.0, 11.5] {
    stroke = Stroke { degrees, radius, has_square_ends }
    scan = stroke.image()
    thinned = thinning.thin(scan)
    has_warning = not losses_of(scan).is_empty()
    if stroke.missing_length(thinned.lines) >= 12.0 { expect has_warning }
    warnings += Int(has_warning)
  }

  if degrees == 45.0 { expect warnings > 0 }
}

test "the square corners of a thick stroke get no warning" {
  stroke = Stroke {
    degrees: each(0.0, 2.0, 5.0, 10.0, 84.0, 93.0),
    radius: 16.0,
    has_square_ends: true,
  }

  expect losses_of(stroke.image()) == []
}

// A brush stroke through the middle of a sheet. Its radius changes evenly, and its heading turns by
// `bend` degrees from end to end.
data Flick { degrees: F64, bend: F64, length: Int, first_radius: F64, last_radius: F64 }

// Its center line, a pixel at a time.
fn Flick.path(self, offset: F64) -> List<Point> {
  (reach, heading) = (F64(@length) / 2.0, @degrees.to_radians())
  var at = Point { x: 55.0 + offset - reach * heading.cos(), y: 55.0 - reach * heading.sin() }
  List.filled_by(@length + 1, i => {
    (here, angle) = (at, (@degrees + @bend * (F64(i) / F64(@length) - 0.5)).to_radians())
    at = Point { x: at.x + angle.cos(), y: at.y + angle.sin() }
    here
  })
}

fn is_near(point: Point, loss: Loss) -> Bool {
  bounds = loss.bounds
  F64(bounds.left - 2) <= point.x <= F64(bounds.right + 2)
    and F64(bounds.top - 2) <= point.y <= F64(bounds.bottom + 2)
}

// Expects a warning at each end whose line is 12 or more pixels short, and counts those ends.
fn Flick.short_ends(self, offset: F64) -> Int {
  path = @path(offset)
  var scan = Bitmap.blank(110, 110)
  for i, point in path {
    radius = @first_radius + (@last_radius - @first_radius) * F64(i) / F64(@length)
    brush.dab(edit scan, point, radius)
  }

  thinned = thinning.thin(scan)
  var first = path.size, last = -1
  for y in 0..scan.height {
    for x in 0..scan.width {
      if not thinned.lines.has_ink(x, y) { continue }
      nearest = path.find_min_by(point => (point.x - F64(x)).hypot(point.y - F64(y)))
        else panic("it has points")
      (first, last) = (min(first, nearest), max(last, nearest))
    }
  }

  var count = 0
  for missing in [path[..first], path[last + 1..]] {
    if missing.size < 12 { continue }
    count += 1
    expect losses_of(scan).any(loss => missing.any(point => is_near(point, loss)))
  }

  count
}

// At a slope of 0.4, the stroke's edges meet at just under 50 degrees. Whether a stroke wears away
// depends on just where its edges fall between pixels, and most of these don't.
test "a tapered stroke gets a warning where its line comes out 12 pixels short" {
  degrees = each(45.0, 135.0, 225.0, 315.0)
  starts = [
    (1.0, 0.0),
    (1.0, 0.5),
    (1.8, 0.5),
    (2.2, 0.5),
    (3.0, 0.75),
    (3.5, 0.0),
    (3.5, 0.5),
    (4.5, 0.75),
  ]
  var short_ends = 0
  for slope in [0.05, 0.1, 0.25, 0.4] {
    for (first_radius, offset) in starts {
      last_radius = first_radius + 40.0 * slope
      flick = Flick { degrees, bend: 0.0, length: 40, first_radius, last_radius }
      short_ends += flick.short_ends(offset)
    }
  }

  expect short_ends > 0
}

test "a curved stroke gets a warning where its line comes out 12 pixels short" {
  diagonal = each(45.0, 135.0)
  var short_ends = 0
  for bend in [-40.0, -10.0, -3.0, 3.0, 10.0, 40.0] {
    // It sets off along the diagonal, and curves away.
    degrees = diagonal + 0.4 * bend
    for radius in [1.0, 1.5, 2.0, 2.7, 5.0, 5.5] {
      flick = Flick { degrees, bend, length: 70, first_radius: radius, last_radius: radius }
      short_ends += flick.short_ends(0.5)
    }
  }

  expect short_ends > 0
}

test "an arm that wears away to the middle of a thick stroke is reported" {
  scan = painted_where(170, 170, (x, y) => {
    (u, v) = (x - 85, 85 - y)
    (u + v).abs() <= 35 or (-2 <= u - v < 2 and 0 <= u + v <= 67)
  })

  expect losses_of(scan).any(loss => is_near(Point { x: 115.0, y: 55.0 }, loss))
}

// Thins a figure in each of its four mirror images. It has a stroke along its diagonal, from (0, 0)
// in the middle of the sheet. Wherever 9 of the steps `first..=last` get no line, which is 12
// pixels, this expects a warning among them. It returns how often that was.
fn short_diagonals(first: Int, last: Int, is_ink: fn(Int, Int) -> Bool) -> Int {
  var count = 0
  for (across, down) in [(1, 1), (1, -1), (-1, 1), (-1, -1)] {
    scan = painted_where(140, 140, (x, y) => is_ink(across * (x - 70), down * (y - 70)))
    lines = thinning.thin(scan).lines
    var missing = List<Point>()
    for step in first..=last {
      (x, y) = (70 + across * step, 70 + down * step)
      if lines.find_ink(x - 4, x + 5, y) is none {  // The widest stroke reaches this far.
        missing.push(Point { x: F64(x), y: F64(y) })
      }
    }

    if missing.size < 9 { continue }
    count += 1
    expect losses_of(scan).any(loss => missing.any(point => is_near(point, loss)))
  }

  count
}

type Body = ball | upright | slanted

test "an arm gets a warning if its line comes out 12 pixels short, whatever it's joined to" {
  (body, radius) = (each(Body.all), each(12, 25, 40))
  edge = if body is :upright { radius } else { radius * 5 / 7 }
  var short_arms = 0
  for half_width in [1, 2, 4] {
    for steps in [9, 14, 20] {
      short_arms += short_diagonals(edge + 1, edge + steps, (u, v) => {
        is_arm = -half_width <= u - v < half_width and 0 <= u + v <= 2 * (edge + steps) + half_width
        is_arm or match body {
          :ball => u * u + v * v <= radius * radius
          :upright => u.abs() <= edge
          :slanted => (u + v).abs() <= 2 * edge
        }
      })
    }
  }

  expect short_arms > 0
}

test "a ball end that wears away through its neck is reported" {
  scan = painted_where(120, 120, (x, y) => {
    (u, v) = (60 - x, y - 60)
    u * (u + 1) + v * v < 400
      or (-2 <= u - v < 2 and 0 <= v <= 16)
      or (15 <= v <= 17 and 16 <= u < 55)
  })

  expect losses_of(scan).any(loss => is_near(Point { x: 55.0, y: 65.0 }, loss))
}

// The neck turns into a level stroke, which stops the wear. Whether there's any depends on where
// the ball's center falls between pixels.
test "a ball end gets a warning if its line comes out 12 pixels short, whatever its neck" {
  (radius, neck_steps) = (each(14, 20, 30), each(1, 5, 12))
  bend = radius * 5 / 7 + neck_steps
  var short_ends = 0
  for half_width in [1, 2, 4] {
    for (across, down) in [(1, 0), (0, 1), (1, 1)] {
      short_ends += short_diagonals(0, bend, (u, v) => {
        u * (u + across) + v * (v + down) < radius * radius
          or (-half_width <= u - v < half_width and 0 <= v <= bend)
          or ((v - bend).abs() <= half_width and bend <= u < 65)
      })
    }
  }

  expect short_ends > 0
}

// The distance from a pixel to the nearest one that's sought, up to `limit`.
fn distance_to(x: Int, y: Int, limit: Int, is_sought: fn(Int, Int) -> Bool) -> F64 {
  var least = limit * limit
  for down in -limit..=limit {
    for across in -limit..=limit {
      if is_sought(x + across, y + down) { least = min(least, across * across + down * down) }
    }
  }

  F64(least).sqrt()
}

// An arm runs along the diagonal from `end` to `joint`. If NOTES.md promises it a warning, this
// expects one, and returns true. That's judged from the scan and its lines alone, and not from how
// thinning went. If the arm has its line, this expects no warning.
fn check_arm(scan: Bitmap, end: (Int, Int), joint: (Int, Int), radius: Int) -> Bool {
  thinned = thinning.thin(scan)
  (across, down) = ((joint.0 - end.0).sign(), (joint.1 - end.1).sign())
  steps = (joint.0 - end.0).abs()
  gap = distance_to(end.0, end.1, 2 * steps, (x, y) => thinned.lines.has_ink(x, y))
  warnings = thinned.losses.count(loss => is_near(Point { x: F64(end.0), y: F64(end.1) }, loss))
  if gap < 2.0 { expect warnings == 0 }

  depths = List.filled_by(min((gap / 1.41).to_int_clamped(0, steps), 20) + 1, step => {
    at = (end.0 + across * step, end.1 + down * step)
    distance_to(at.0, at.1, radius + 2 * step + 2, (x, y) => not scan.has_ink(x, y))
  })

  for lost in 8..depths.size {
    if 3.0 * (depths[lost] - depths[0]) < 2.0 * F64(lost) {
      expect warnings > 0
      return true
    }
  }

  false
}

// What an arm is joined to.
type Joint = long_arms | short_opposite_arm | short_arms | side_of_stroke | side_of_thicker_stroke

test "a thick arm gets the warning that's promised, whatever its thickness, length and joint" {
  set_time_limit(120s)
  joint = each(Joint.all)
  var promised = 0
  for radius in [12, 13, 15, 18, 24, 25, 30, 41, 60] {
    // The longest of these keep their lines, and the shortest are only bumps.
    for steps in radius / 2..radius * 5 / 7 + 3 {
      body = if joint is :side_of_thicker_stroke { 2 * radius } else { radius }
      arm = steps + (body - radius) * 5 / 7
      (opposite, sideways) = match joint {
        :long_arms => (2 * body, 2 * body)
        :short_opposite_arm => (arm, 2 * body)
        :short_arms => (arm, arm)
        :side_of_stroke | :side_of_thicker_stroke => (0, 2 * body)
      }

      // It's mirrored, and lies differently among the tiles, from one length to the next.
      (across, down) = [(1, 1), (1, -1), (-1, 1), (-1, -1)][steps % 4]
      (middle_x, middle_y) = (3 * body + steps % 3, 3 * body)
      scan = painted_where(6 * body + 3, 6 * body + 1, (x, y) => {
        (u, v) = (across * (x - middle_x), down * (y - middle_y))
        is_brushed(u, v, (-arm, -arm), (opposite, opposite), radius)
          or is_brushed(u, v, (-sideways, sideways), (sideways, -sideways), body)
      })

      if radius <= 18 { _ = losses_of(scan) }
      end = (middle_x - across * arm, middle_y - down * arm)
      promised += Int(check_arm(scan, end, (middle_x, middle_y), radius))
    }
  }

  expect promised >= 10
}

test "a square corner gets no warning, even where it sticks out of a diagonal stroke" {
  (half_side, shift) = (each(12, 20, 31, 45), each(0, 1))
  for stroke in [half_side / 2, half_side, 3 * half_side / 2] {
    scan = painted_where(200, 200, (x, y) => {
      (u, v) = (x - 100 - shift, y - 100)
      max(u.abs(), v.abs()) <= half_side or (u + v).abs() <= stroke
    })

    expect losses_of(scan) == []
  }
}

test "both versions find the same arms in a skewed or ragged crossing" (seed: u32) {
  var rng = random.new(seed)
  radius = rng.between(11, 20)
  (arm, middle_x, middle_y) = (radius * 5 / 7, rng.between(40, 68), rng.between(40, 68))
  a = (-arm - rng.below(2), rng.below(4) - arm)
  b = (rng.between(arm, 25), -rng.between(arm, 25))
  flaws = noise(108, 108, [0.0, 0.02, 0.2][rng.below(3)], seed)
  _ = losses_of(painted_where(108, 108, (x, y) => {
    (u, v, reach) = (x - middle_x, y - middle_y, radius - Int(flaws.has_ink(x, y)))
    is_brushed(u, v, a, (arm, arm), reach) or is_brushed(u, v, b, (-b.0, -b.1), reach)
  }))
}

test "a lost arm's warning runs from the center of its end to the crossing" {
  arm = Bounds { left: 43, top: 43, right: 61, bottom: 61 }
  expect losses_of(thick_x(32)) == [Loss(:worn_diagonal, arm)]
}

// The search for paper passes over whole tiles here.
test "both versions find the four arms of a very thick x" {
  scan = painted_where(260, 260, (x, y) => {
    is_brushed(x, y, (81, 81), (179, 179), 70) or is_brushed(x, y, (81, 179), (179, 81), 70)
  })

  expect losses_of(scan).size == 4
}
