// Finds the losses a pixel at a time, on the whole image. This is what inspection.stet is checked
// against, so the two must not share any of their logic.
import ./bitmap { Bitmap }
import ./losses { Loss }
import ./marks { Bounds, Run }
import ./plain { Thinned }
import ./plain_arms

// Nearly every stroke loses a few pixels at its ends. This is how many it takes to be worth a
// warning, in a stroke whose middle is this far from paper.
fn notable_length(middle_depth: Int) -> Int { min(middle_depth + 2, 8) }

// Whether eight points on a circle around this pixel are all ink.
fn is_ringed(scan: Bitmap, x: Size, y: Size, radius: Int) -> Bool {
  slant = radius * 5 / 7  // about radius / √2
  [-1, 1].all(sign => {
    scan.has_ink(x + sign * radius, y)
      and scan.has_ink(x, y + sign * radius)
      and scan.has_ink(x + sign * slant, y - slant)
      and scan.has_ink(x + sign * slant, y + slant)
  })
}

// Roughly how far it is from this pixel to paper.
fn depth(scan: Bitmap, x: Size, y: Size) -> Int {
  var radius = 1
  while is_ringed(scan, x, y, radius) { radius += 1 }
  radius
}

// A diagonal that thins to two pixels thick is then eaten from its end, which leaves a trail of
// removed tips. So does a stroke's square corner, but that trail only leads from the edge to the
// middle, and is no loss. So a trail is judged by its length, less the depth that it gains.
// A tapered stroke's trail gains depth too, but more slowly than a corner's pixel for each step.
fn is_long_enough(trail: [Run], depths: [Int]) -> Bool {
  bounds = marks.bounds_of(trail)
  diagonal_steps = min(bounds.width(), bounds.height())
  (some(shallowest), some(deepest)) = (depths.min(), depths.max()) else panic("a trail has runs")
  (length, gain) = (max(bounds.width(), bounds.height()), deepest - shallowest)
  is_long_taper = diagonal_steps >= 8 and 3 * gain < 2 * length
  is_long_taper or min(diagonal_steps, length - gain) >= notable_length(deepest)
}

fn is_beside(lines: Bitmap, run: Run) -> Bool {
  offsets = [-2, -1, 0, 1, 2]
  offsets.any(across => offsets.any(down => lines.has_ink(run.left + across, run.y + down)))
}

// An arm's trail goes on into the stroke that it's joined to, and the depth that it gains there
// mustn't make up for the arm. So a trail is judged at each step from its shallower end.
fn is_notable(scan: Bitmap, lines: Bitmap, trail: [Run]) -> Bool {
  bounds = marks.bounds_of(trail)
  diagonal_steps = min(bounds.width(), bounds.height())
  if diagonal_steps < notable_length(1) { return false }  // Most trails need no measuring.

  var runs = trail.sorted_by(run => (run.y, run.left))
  var depths = runs.map(run => depth(scan, run.left, run.y))
  if depths[depths.size - 1] < depths[0] {
    runs.reverse()
    depths.reverse()
  }

  // A ball end wears the other way, from its middle out through its neck, so it's no corner.
  wore_outward = is_beside(lines, runs[0]) and not is_beside(lines, runs[runs.size - 1])
  if wore_outward and diagonal_steps >= 8 { return true }

  for count in 1..=runs.size {
    if is_long_enough(runs[..count], depths[..count]) { return true }
  }

  false
}

pub fn find(scan: Bitmap, thinned: Thinned) -> List<Loss> {
  var losses = List<Loss>()
  marks.for_each(marks.untouched_by(scan, thinned.lines), mark => {
    losses.push(Loss(:erased_mark, marks.bounds_of(mark)))
  })

  // Each diagonal comes with the column that it's listed by.
  var worn = List<(Bounds, Size)>(), reported = Bitmap.blank(scan.width, scan.height)
  marks.for_each(thinned.tips, trail => {
    if not is_notable(scan, thinned.lines, trail) { return }
    worn.push((marks.bounds_of(trail), trail[0].left))
    for run in trail {
      for x in run.left..=run.right { reported.paint(x, run.y) }
    }
  })

  plain_arms.for_each(scan, thinned.lines, reported, arm => worn.push((arm, arm.left)))
  worn.sort_by(((bounds, column)) => (bounds.top, column))
  for (bounds, _) in worn { losses.push(Loss(:worn_diagonal, bounds)) }
  losses
}
