// Finds the short diagonal arms of one patch that got no line. plain_arms.stet has the same rules
// in a simpler form, and the reasons for them. Each test here is slower than the one before it, and
// is reached far less often.
import cpu/simd512
import ./ends { Heading }
import ./marks { Bounds }
import ./patch { Patch }
import ./pixel { Pixel }
import ./probe { Layer }
import ./runs { Run, Spot }
import ./tile { Tile }

// plain_arms.stet explains each of these, under the same name. It checks this module, so it has
// its own copies.
const notable_steps = 8    // the loss that's worth a warning
const least_depth = 9.0    // from the center of an arm's end to paper, in pixels
const solid_reach = 6      // how far around that center there's only ink
const sight = 2            // how far `has_ink_near` looks for a line
const steps_to_center = 6  // A line that's seen any sooner doesn't stop a walk.
const shortest_arm = 12    // in steps, from its end to where a line comes in sight
const first_place = 2      // how many steps in the width is first measured
const least_flare = 2      // in steps aside
const depth_slack = 1.5    // how much depth a walk can lose, in pixels

// An ink pixel, and the way that it faces.
data Walker { scan: Layer, at: Spot, heading: Heading }

inline fn Walker.has_ink(self, along: Int, aside: Int) -> Bool {
  (across, down) = @heading.offset(along, aside)
  @scan.has_ink(@at, across, down)
}

inline fn Walker.moved(self, along: Int, aside: Int) -> Walker {
  (across, down) = @heading.offset(along, aside)
  Walker { ..self, at: @scan.moved(@at, across, down) }
}

inline fn middle_of_end(outermost: Walker) -> Walker? {
  var first = outermost.moved(1, 0), last = first, width = 0
  while first.has_ink(0, -1) {
    (first, width) = (first.moved(0, -1), width + 1)
    if first.has_ink(-1, 0) { return none }
  }

  while last.has_ink(0, 1) {
    (last, width) = (last.moved(0, 1), width + 1)
    if last.has_ink(-1, 0) and last.has_ink(-2, 0) { return none }
  }

  for _ in 0..width / 2 { first = first.moved(0, 1) }
  first
}

// How many pixels lie straight ahead, up to paper or a line.
inline fn length_ahead(end: Walker, lines: Layer) -> Int {
  var walker = end, length = 1
  while walker.has_ink(1, 0) {
    walker = walker.moved(1, 0)
    if length >= steps_to_center and lines.has_ink_near(walker.at) { break }
    length += 1
  }

  length
}

// How far it is to paper on one side, this many steps in from an end.
data Width { along: Int, aside: Int }

// Whether this is at least `least_flare` wider than two earlier widths were heading for.
inline fn Width.outgrows(self, first: Width, second: Width) -> Bool {
  first.along > 0
    and (@aside - second.aside - least_flare) * (second.along - first.along)
      >= (second.aside - first.aside) * (@along - second.along)
}

// The places where the width is measured grow by half, so a long arm has only a few.
inline fn place_after(along: Int) -> Int { max(along * 3 / 2 + 1, first_place) }

// Where to stop looking for paper, so as not to follow the whole stroke that an arm joins. This is
// one more than in plain_arms.stet, since a width here includes the step onto paper.
inline fn widest(along: Int) -> Int { 2 * along + 9 }

inline fn flares(end: Walker, length: Int, side: Int) -> Bool {
  (across, down) = end.heading.offset(0, side)
  var walker = end, last = [Width { along: 0, aside: 0 }; 3]
  while last[2].along < length - 1 {
    along = min(place_after(last[2].along), length - 1)
    for _ in last[2].along..along { walker = walker.moved(1, 0) }
    width = Width { along, aside: end.scan.steps_to_paper(walker.at, across, down, widest(along)) }
    if width.outgrows(last[1], last[2]) or width.outgrows(last[0], last[1]) { return true }
    last = [last[1], last[2], width]
  }

  false
}

// An end whose sides both flare out, and the pixel that it was found from.
data Suspect { outermost: Pixel, heading: Heading, end: Spot }

inline fn add_suspects(
  edit found: List<Suspect>,
  patch: Patch,
  scan: Layer,
  lines: Layer,
  position: Size,
  heading: Heading,
) {
  ends.for_each(scan.tiles[position], position, heading, at => {
    end = middle_of_end(Walker { scan, at, heading }) else return
    length = length_ahead(end, lines)
    if length >= shortest_arm and flares(end, length, -1) and flares(end, length, 1) {
      found.push(Suspect { outermost: pixel_at(patch, at), heading, end: end.at })
    }
  })
}

// Whether a tile may have a solid square of 8 by 8. By `solid_reach`, an arm's middle has one of 13
// by 13, and some tile shows at least 9 by 9 of that.
inline fn is_thick(ink: Tile) -> Bool {
  var solid = [u32(0); 16], any_square: u32 = 0
  for k in 0..16 {
    both = ink.even[k] & ink.odd[k]
    twos = both & (both >> 1)
    fours = twos & (twos >> 2)
    solid[k] = fours & (fours >> 4)
  }

  for k in 0..16 {
    any_square |= solid[k] & solid[(k + 1) % 16] & solid[(k + 2) % 16] & solid[(k + 3) % 16]
  }

  any_square != 0
}

simd fn suspects(patch: Patch, scan: Layer, lines: Layer) -> List<Suspect> {
  simd512.enable()

  var found = List<Suspect>()
  if not scan.tiles.any(ink => is_thick(ink)) { return found }

  for i, ink in scan.tiles {
    if tile.solid.without(ink).columns() == 0 { continue }

    // Each heading gets code of its own, in which the shifts are constants.
    add_suspects(edit found, patch, scan, lines, i, :down_right)
    add_suspects(edit found, patch, scan, lines, i, :down_left)
    add_suspects(edit found, patch, scan, lines, i, :up_right)
    add_suspects(edit found, patch, scan, lines, i, :up_left)
  }

  found.sort_by(suspect => suspect.outermost)
  found
}

fn pixel_at(patch: Patch, at: Spot) -> Pixel {
  Pixel { x: patch.places[at.tile].left() + at.x, y: patch.places[at.tile].top() + at.y }
}

// A pixel on an arm's middle, its distance from paper, and how far aside it is from the end.
data Step { at: Spot, depth: F64, aside: Int }

// The deepest of the three pixels that are one step farther in, if any is ink.
fn step_after(last: Step, scan: Layer, heading: Heading) -> Step? {
  walker = Walker { scan, at: last.at, heading }
  var best: Step? = none
  for aside in [0, 1, -1] {
    if not walker.has_ink(1, aside) { continue }
    at = walker.moved(1, aside).at
    to_beat = best?.depth else 0.0
    depth = scan.distance_to_paper(at, last.depth, to_beat)
    if depth > to_beat { best = Step { at, depth, aside: last.aside + aside } }
  }

  best
}

fn middle_from(suspect: Suspect, scan: Layer, lines: Layer) -> List<Step> {
  var deepest = scan.distance_to_paper(suspect.end, 1.0, 0.0)  // There's paper two steps out.
  var middle: List<Step> = [Step { at: suspect.end, depth: deepest, aside: 0 }]
  while middle.size <= steps_to_center
      or not lines.has_ink_near(middle[middle.size - 1 - sight].at) {
    next = step_after(middle[middle.size - 1], scan, suspect.heading) else break
    if next.depth < deepest - depth_slack { break }
    deepest = max(deepest, next.depth)
    middle.push(next)
  }

  middle
}

// Whether a part of the middle is long enough, and keeps near the diagonal. It goes `steps` along
// its heading and `drift` aside, so it covers `steps - drift` pixels one way and `steps + drift`
// the other. The claim is the rule as `plain_arms.notable_part` words it, in those terms.
inline fn is_long_diagonal(steps: Int, drift: Int) -> Bool {
  spec shorter = steps - drift
  spec longer = steps + drift
  claim result == (steps >= 8 and shorter + 1 >= 8 and longer <= 2 * shorter)

  steps >= max(max(notable_steps, notable_steps - 1 + drift), 3 * drift)
}

// Where the part that's worth a warning starts, if there is one.
fn notable_start(middle: [Step]) -> Size? {
  var first: Size = 0
  for last, step in middle {
    if step.depth - F64(last) > middle[first].depth - F64(first) { first = last }
    drift = (step.aside - middle[first].aside).abs()
    if not is_long_diagonal(last - first, drift) { continue }
    (length, gain) = (F64(last - first + 1), step.depth - middle[first].depth)
    is_taper = 3.0 * gain < 2.0 * length  // It gains less than 2 pixels of depth in 3 steps.
    if is_taper or length - gain >= F64(notable_steps) {
      return if middle[first].depth >= least_depth { first } else { none }
    }
  }

  none
}

// Whether a line or a reported pixel is within `solid_reach` of this one, which has only ink that
// near.
fn is_covered(patch: Patch, lines: Layer, reported: Set<Pixel>, at: Spot) -> Bool {
  for down in -solid_reach..=solid_reach {
    for across in -solid_reach..=solid_reach {
      near = lines.moved(at, across, down)
      if lines.has_ink(near, 0, 0) or reported.has(pixel_at(patch, near)) { return true }
    }
  }

  false
}

// Returns the bounds of each lost arm. `trails` has the runs of those that are reported already.
pub fn find(patch: Patch, scan: Layer, lines: Layer, trails: [Run]) -> List<Bounds> {
  var found = List<Bounds>(), reported = Set<Pixel>()
  candidates = suspects(patch, scan, lines)
  if candidates.is_empty() { return found }

  for run in trails {
    for x in run.left..=run.right { reported.add(Pixel { x, y: run.y }) }
  }

  for suspect in candidates {
    middle = middle_from(suspect, scan, lines)
    first = notable_start(middle) else continue
    if is_covered(patch, lines, reported, middle[first].at) { continue }

    // The middle never turns back, so its ends are opposite corners.
    (a, b) = (pixel_at(patch, middle[first].at), pixel_at(patch, middle[middle.size - 1].at))
    reported.add(a)
    found.push(Bounds {
      left: min(a.x, b.x),
      top: min(a.y, b.y),
      right: max(a.x, b.x),
      bottom: max(a.y, b.y),
    })
  }

  found
}
