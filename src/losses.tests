import ./bitmap { Bitmap }
import ./pictures { painted_where, picture }
import ./plain
import ./plain_losses
import ./thinning

fn losses_of(scan: Bitmap) -> List<Loss> {
  losses = thinning.thin(scan).losses
  expect losses == plain_losses.find(scan, plain.thin(scan))
  losses
}

test "a dot that's erased is reported, and those that leave a point aren't" {
  scan = picture(["#..##..###", "...##..###", ".......###"])
  expect losses_of(scan) == [:erased_mark(Bounds { left: 3, top: 0, right: 4, bottom: 1 })]
}

test "a round dot of any size is reported exactly when nothing is left of it" {
  var erased = 0
  for size in 1..=24 {
    dot = painted_where(size, size, (x, y) => {
      (2 * x + 1 - size).pow(2) + (2 * y + 1 - size).pow(2) <= size * size
    })

    if thinning.thin(dot).lines.ink_count() == 0 {
      erased += 1
      whole = Bounds { left: 0, top: 0, right: size - 1, bottom: size - 1 }
      expect losses_of(dot) == [:erased_mark(whole)]
    } else {
      expect losses_of(dot) == []
    }
  }

  expect erased > 1
}

test "an arm that wears away is reported, though the rest of its letter stays" {
  scan = picture([
    "#.......",
    "#.......",
    "###.....",
    "#.##....",
    "#..##...",
    "#...##..",
    "#....##.",
    "#.....##",
  ])

  expect losses_of(scan) == [:worn_diagonal(Bounds { left: 2, top: 3, right: 7, bottom: 7 })]
}

// A straight stroke through the middle of a sheet. Its center line is 60 pixels long.
data Stroke { degrees: F64, radius: F64, has_square_ends: Bool }

// Returns how far a pixel is along the stroke from its middle, and how far to the side.
fn Stroke.position(self, x: Int, y: Int) -> (F64, F64) {
  (dx, dy, angle) = (F64(x) - 49.7, F64(y) - 49.9, @degrees.to_radians())
  (dx * angle.cos() + dy * angle.sin(), dy * angle.cos() - dx * angle.sin())
}

fn Stroke.image(self) -> Bitmap {
  painted_where(100, 100, (x, y) => {
    (along, aside) = @position(x, y)
    past_end = max(along.abs() - 30.0, 0.0)
    distance = if @has_square_ends { max(past_end, aside.abs()) } else { past_end.hypot(aside) }
    distance <= @radius
  })
}

// Measures how much of the center line is missing, at whichever end has lost more.
fn Stroke.missing_length(self, lines: Bitmap) -> F64 {
  var first = 30.0, last = -30.0
  for y in 0..lines.height {
    for x in 0..lines.width {
      if not lines.has_ink(x, y) { continue }
      (along, _) = @position(x, y)
      (first, last) = (min(first, along), max(last, along))
    }
  }

  max(first + 30.0, 30.0 - last)
}

test "a stroke at any angle gets a warning if its line comes out 12 pixels short" {
  has_square_ends = each(true, false)
  degrees = each(0.0, 20.0, 44.0, 45.0, 46.0, 90.0, 133.0, 135.0)
  var warnings = 0
  for radius in [1.5, 2.0, 5.0, 5.5, 11.0, 11.5] {
    stroke = Stroke { degrees, radius, has_square_ends }
    scan = stroke.image()
    thinned = thinning.thin(scan)
    has_warning = not losses_of(scan).is_empty()
    if stroke.missing_length(thinned.lines) >= 12.0 { expect has_warning }
    warnings += Int(has_warning)
  }

  if degrees == 45.0 { expect warnings > 0 }
}

test "the square corners of a thick stroke get no warning" {
  stroke = Stroke {
    degrees: each(0.0, 2.0, 5.0, 10.0, 84.0, 93.0),
    radius: 16.0,
    has_square_ends: true,
  }

  expect losses_of(stroke.image()) == []
}
