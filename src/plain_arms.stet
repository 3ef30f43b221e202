// Finds the lost arms a pixel at a time, on the whole image. This is what arms.stet is checked
// against, so the two must not share any of their logic, or even their constants.
//
// Thinning peels in squares. So a diagonal arm that's about as long as it is wide fits in the
// corner of a square, and is peeled away as that corner, with no line and no trail of tips. The
// only way to find it is by its shape: go in from its end, and follow its middle.
import ./bitmap { Bitmap }
import ./marks { Bounds, Run }
import ./pixel { Pixel }

// The loss that's worth a warning, in diagonal steps. NOTES.md has the rule.
const notable_steps = 8

// How far the center of an arm's end has to be from paper. A thinner arm can't lose 8 steps without
// leaving a trail.
const least_depth = 9.0

// At that depth, there's only ink this far from the center, both across and down. A line or an
// earlier warning that's as near as that already stands for the arm.
const solid_reach = 6

// A walk into the ink has met a line once that's this near, both across and down. So it can't slip
// past one.
const sight = 2

// It takes about this many diagonal steps to get from the thinnest arm's end to the center of that
// end. The loss is only counted from there, so a line that's seen any sooner doesn't stop a walk.
const steps_to_center = 6

// So the shortest arm that's worth a warning has this many steps before a line comes in sight.
const shortest_arm = steps_to_center + notable_steps - sight

// How many steps in from an end its width is first measured.
const first_place = 2

// How many steps wider than expected a side has to be to flare. One can be due to rounding.
const least_flare = 2

// How much depth a walk can lose before it has passed the deepest ink. A diagonal step is 1.41
// pixels, so being one step off the true middle can cost nearly this much.
const depth_slack = 1.5

// A pixel, and the diagonal that leads from it into the ink.
data Ray { x: Int, y: Int, across: Int, down: Int }

// Moves by diagonal steps: some along the ray, and some at right angles to it.
fn Ray.moved(self, along: Int, aside: Int) -> Ray {
  Ray { ..self, x: @x + @across * (along + aside), y: @y + @down * (along - aside) }
}

fn Ray.is_on(self, image: Bitmap) -> Bool { image.has_ink(@x, @y) }

fn Ray.is_within(self, distance: Int, image: Bitmap) -> Bool {
  for y in @y - distance..=@y + distance {
    for x in @x - distance..=@x + distance {
      if image.has_ink(x, y) { return true }
    }
  }

  false
}

// The distance to the nearest paper.
fn Ray.depth(self, scan: Bitmap) -> F64 {
  var least = (scan.width + scan.height).pow(2), radius = 0
  while radius * radius < least {
    for other in -radius..=radius {
      for (x, y) in [(other, -radius), (other, radius), (-radius, other), (radius, other)] {
        if not scan.has_ink(@x + x, @y + y) { least = min(least, x * x + y * y) }
      }
    }

    radius += 1
  }

  F64(least).sqrt()
}

// If no ink beside this pixel sticks out farther, returns the middle of the ink one step in. Of
// several pixels that stick out equally, only the first counts.
fn middle_of_end(scan: Bitmap, outermost: Ray) -> Ray? {
  if outermost.moved(-1, 0).is_on(scan) or not outermost.moved(1, 0).is_on(scan) { return none }
  var first = 0, last = 0
  while outermost.moved(1, first - 1).is_on(scan) {
    first -= 1
    if outermost.moved(0, first).is_on(scan) { return none }
  }

  while outermost.moved(1, last + 1).is_on(scan) {
    last += 1
    if outermost.moved(0, last).is_on(scan) and outermost.moved(-1, last).is_on(scan) {
      return none
    }
  }

  outermost.moved(1, (first + last).floor_div(2))
}

// Where to measure the width after this place. The places grow by half, so a long arm has only a
// few, and each is far enough from the last that rounding doesn't hide which way the edge is going.
fn place_after(along: Int) -> Int { along * 3 / 2 + 1 }

// The most steps to count aside, so as not to follow the whole stroke that an arm joins. A square
// corner gains one for each step in, so this allows twice that, and 8 more for a blunt end. It's a
// straight line, so widths that all reach it don't look like a flare.
fn widest(along: Int) -> Int { 2 * along + 8 }

// Whether the ink on one side flares out before the ray meets a line, as it does where an arm joins
// a stroke. The edge of a round end, a bend or a corner never turns outward.
fn flares(scan: Bitmap, lines: Bitmap, end: Ray, side: Int) -> Bool {
  var length = 0
  while end.moved(length, 0).is_on(scan) {
    if length >= steps_to_center and end.moved(length, 0).is_within(sight, lines) { break }
    length += 1
  }

  if length < shortest_arm { return false }
  var places: List<Int> = [first_place]
  while places[places.size - 1] < length - 1 {
    places.push(min(place_after(places[places.size - 1]), length - 1))
  }

  widths = places.map(along => {
    var width = 0
    while width < widest(along) and end.moved(along, side * (width + 1)).is_on(scan) { width += 1 }
    width
  })

  // Each two widths in a row say what to expect of the next two.
  for i in 1..places.size {
    for later in i + 1..min(i + 3, places.size) {
      growth = (widths[i] - widths[i - 1]) * (places[later] - places[i])
      expected = widths[i] + growth.ceil_div(places[i] - places[i - 1])
      if widths[later] >= expected + least_flare { return true }
    }
  }

  false
}

// Follows the deepest way in, until it has met a line or passed the deepest ink. A line is seen
// from two pixels away, so that takes two more steps.
fn middle_from(scan: Bitmap, lines: Bitmap, end: Ray) -> List<Ray> {
  var middle: List<Ray> = [end], deepest = end.depth(scan)
  while middle.size <= steps_to_center
      or not middle[middle.size - 1 - sight].is_within(sight, lines) {
    choices = [0, 1, -1].map(aside => middle[middle.size - 1].moved(1, aside))
    next = choices.min_by(choice => -choice.depth(scan)) else panic("there are three")
    depth = next.depth(scan)
    if depth == 0.0 or depth < deepest - depth_slack { break }
    deepest = max(deepest, depth)
    middle.push(next)
  }

  middle
}

// The part of the middle that should have had a line, if that's worth a warning. It starts where
// the depth stops gaining a pixel for each step, which is the center of a round end. From there
// it's judged as a trail of tips is, so long as it keeps near the diagonal, which means that it
// goes at most twice as far one way as the other.
fn notable_part(scan: Bitmap, middle: [Ray]) -> List<Ray>? {
  depths = middle.map(at => at.depth(scan))
  leads = List.filled_by(depths.size, step => depths[step] - F64(step))
  for last in 0..middle.size {
    first = leads[..=last].find_min_by(lead => -lead) else panic("it includes the last")
    (from, to) = (middle[first], middle[last])
    (length, gain) = (F64(last - first + 1), depths[last] - depths[first])
    (across, down) = ((to.x - from.x).abs(), (to.y - from.y).abs())
    (shorter, longer) = (min(across, down), max(across, down))
    is_diagonal =
      last - first >= notable_steps and shorter + 1 >= notable_steps and longer <= 2 * shorter
    is_taper = 3.0 * gain < 2.0 * length
    if is_diagonal and (is_taper or length - gain >= F64(notable_steps)) {
      return if depths[first] >= least_depth { copy middle[first..] } else { none }
    }
  }

  none
}

// Passes each lost arm's bounds to `visit`. `trails` has the ones that are reported already.
pub fn for_each(scan: Bitmap, lines: Bitmap, take trails: Bitmap, visit: fn(Bounds)) {
  pixel.for_each(scan, at => {
    // An end is several pixels wide, so it's enough to try every other one.
    if (at.x + at.y) % 2 == 1 { return }
    for (across, down) in [(1, 1), (-1, 1), (1, -1), (-1, -1)] {
      end = middle_of_end(scan, Ray { x: at.x, y: at.y, across, down }) else continue
      if not (flares(scan, lines, end, -1) and flares(scan, lines, end, 1)) { continue }
      arm = notable_part(scan, middle_from(scan, lines, end)) else continue
      if arm[0].is_within(solid_reach, lines) or arm[0].is_within(solid_reach, trails) { continue }
      trails.paint(arm[0].x, arm[0].y)  // A ragged end can be found more than once.
      visit(marks.bounds_of(arm.map(step => Run { left: step.x, right: step.x, y: step.y })))
    }
  })
}
