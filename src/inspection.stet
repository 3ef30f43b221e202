// Finds what thinning one patch erased that the engraver would miss. plain_losses.stet has the same
// rules in a simpler form, and the reasons for them.
import cpu/simd512
import ./arms
import ./losses { Kind, Loss }
import ./marks { Bounds }
import ./patch { Patch }
import ./pixel { Pixel }
import ./probe { Layer }
import ./runs { Run, Spot }
import ./tile { Tile }

// A loss, and the pixel that gives it its place among the others of its kind.
pub data Finding { loss: Loss, listed_by: Pixel }

// An erased mark or a worn trail is listed by its first pixel.
fn Finding.of_runs(kind: Kind, lost: [Run]) -> Finding {
  Finding { loss: Loss(kind, bounds_of(lost)), listed_by: Pixel { x: lost[0].left, y: lost[0].y } }
}

// An arm has no runs, so it's listed by the top left corner of its bounds.
fn Finding.of_arm(bounds: Bounds) -> Finding {
  Finding { loss: Loss(:worn_diagonal, bounds), listed_by: Pixel { x: bounds.left, y: bounds.top } }
}

pub fn in_order(take findings: List<Finding>) -> List<Loss> {
  findings.sort_by(finding => (Int(finding.loss.kind), finding.listed_by))
  findings.map(finding => finding.loss)
}

fn bounds_of(mark: [Run]) -> Bounds {
  var left = mark[0].left, right = mark[0].right
  for run in mark { (left, right) = (min(left, run.left), max(right, run.right)) }
  Bounds { left, top: mark[0].y, right, bottom: mark[mark.size - 1].y }
}

inline fn widened(row: u32) -> u32 { row | (row <<% 1) | (row >> 1) }

// The ink in a row that touches `near`. A carry takes that on to the left end of each run.
inline fn touched(ink: u32, near: u32) -> u32 {
  seeds = ink & widened(near)
  seeds | (ink & ~(ink +% seeds))
}

// Spreads through a tile's ink, as far as that's connected.
inline fn flooded(start: Tile, ink: Tile) -> Tile {
  var reached = copy start
  loop {
    before = reached
    above = reached.above_even()
    for k in 0..16 {
      near = reached.even[k] | reached.odd[k] | (if k == 0 { 0 } else { above[k] })
      reached.even[k] = touched(ink.even[k], near)
    }

    below = reached.below_odd()
    for k in 0..16 {
      near = reached.even[k] | reached.odd[k] | (if k == 15 { 0 } else { below[k] })
      reached.odd[k] = touched(ink.odd[k], near)
    }

    if reached.without(before).inked_lanes() == 0 { return reached }
  }
}

// The runs of the scan's ink that isn't connected to any of the lines.
simd fn erased_runs(edit patch: Patch, scan: [Tile], edit reached: [Tile]) -> List<Run> {
  simd512.enable()
  var count = patch.first_round()
  while count > 0 {
    patch.refresh_due_margins(edit reached, count)
    for at in 0..count {
      i = patch.due[at]
      patch.update(edit reached, i, flooded(reached[i], scan[i]))
    }

    count = patch.next_round()
  }

  var found = List<Run>()
  for i, ink in scan {
    runs.add_core(edit found, ink.without(reached[i]), i, patch.places[i])
  }

  found
}

// Finds the marks that have no line. It uses up `lines`.
pub fn find_erased(
  edit patch: Patch,
  scan: [Tile],
  edit lines: [Tile],
  edit findings: List<Finding>,
) {
  runs.for_each_mark(erased_runs(edit patch, scan, edit lines), mark => {
    findings.push(Finding.of_runs(:erased_mark, mark))
  })
}

// The pixels of a row that have at least two ink neighbors.
inline fn crowded(above: u32, row: u32, below: u32) -> u32 {
  var one = above | below, two = above & below
  for near in [above <<% 1, above >> 1, row <<% 1, row >> 1, below <<% 1, below >> 1] {
    two |= one & near
    one |= near
  }

  row & two
}

// Leaves out the marks of one or two pixels, which most tips are.
inline fn without_specks(ink: Tile) -> Tile {
  var middles = tile.blank, kept = tile.blank
  (above, below) = (ink.above_even(), ink.below_odd())
  for k in 0..16 {
    middles.even[k] = crowded(above[k], ink.even[k], ink.odd[k])
    middles.odd[k] = crowded(ink.even[k], ink.odd[k], below[k])
  }

  (middles_above, middles_below) = (middles.above_even(), middles.below_odd())
  for k in 0..16 {
    both = middles.even[k] | middles.odd[k]
    kept.even[k] = ink.even[k] & widened(both | middles_above[k])
    kept.odd[k] = ink.odd[k] & widened(both | middles_below[k])
  }

  kept
}

// The runs of the tips that may be part of a notable trail.
pub simd fn trail_runs(edit patch: Patch, edit tips: [Tile]) -> List<Run> {
  simd512.enable()
  patch.refresh_all_margins(edit tips)
  var found = List<Run>()
  for i, ink in tips {
    runs.add_core(edit found, without_specks(ink), i, patch.places[i])
  }

  found
}

// The smallest radius at which one of eight points around a pixel is paper. As the radius grows,
// each point walks away from the pixel, and the diagonal ones take five steps in seven.
fn depth(scan: Layer, from: Spot) -> Int {
  var radius = 1 << 56  // more than any image's side
  for (x, y) in [(0, -1), (0, 1), (-1, 0), (1, 0)] {
    radius = scan.steps_to_paper(from, x, y, radius)
  }

  for (x, y) in [(-1, -1), (1, 1), (-1, 1), (1, -1)] {
    radius = min(radius, (7 * scan.steps_to_paper(from, x, y, radius)).ceil_div(5))
  }

  radius
}

fn is_long_enough(width: Int, height: Int, shallowest: Int, deepest: Int) -> Bool {
  (diagonal_steps, length, gain) = (min(width, height), max(width, height), deepest - shallowest)
  min(diagonal_steps, length - gain) >= min(deepest + 2, 8)
    or (diagonal_steps >= 8 and 3 * gain < 2 * length)
}

fn is_notable(scan: Layer, lines: Layer, trail: [Run]) -> Bool {
  bounds = bounds_of(trail)
  diagonal_steps = min(bounds.width(), bounds.height())
  if diagonal_steps < 3 { return false }

  last = trail.size - 1
  is_upward = depth(scan, trail[last].start) < depth(scan, trail[0].start)
  (shallow_end, deep_end) = if is_upward {
    (trail[last], trail[0])
  } else {
    (trail[0], trail[last])
  }

  wore_outward = lines.has_ink_near(shallow_end.start) and not lines.has_ink_near(deep_end.start)
  if wore_outward and diagonal_steps >= 8 { return true }

  var left = shallow_end.left, right = shallow_end.right, shallowest = Int.max_value(), deepest = 0
  for i in 0..=last {
    run = trail[if is_upward { last - i } else { i }]
    here = depth(scan, run.start)
    (left, right) = (min(left, run.left), max(right, run.right))
    (shallowest, deepest) = (min(shallowest, here), max(deepest, here))
    height = (run.y - shallow_end.y).abs() + 1
    if is_long_enough(right - left + 1, height, shallowest, deepest) { return true }
  }

  false
}

// Finds the trails that are worth a warning, and returns their runs.
pub fn find_worn_trails(
  scan: Layer,
  lines: Layer,
  take trails: List<Run>,
  edit findings: List<Finding>,
) -> List<Run> {
  var reported = List<Run>()
  runs.for_each_mark(trails, trail => {
    if is_notable(scan, lines, trail) {
      findings.push(Finding.of_runs(:worn_diagonal, trail))
      reported.extend(trail)
    }
  })

  reported
}

// Finds the arms that got no line and left no trail. `reported` is what `find_worn_trails` gave.
pub fn find_lost_arms(
  patch: Patch,
  scan: Layer,
  lines: Layer,
  reported: [Run],
  edit findings: List<Finding>,
) {
  for arm in arms.find(patch, scan, lines, reported) { findings.push(Finding.of_arm(arm)) }
}
