// Tries each threshold that NOTES.md gives for a worn diagonal, from both sides. Real strokes don't
// wear away by a chosen amount, so these trails are drawn by hand.
import ./bitmap { Bitmap }
import ./clusters { Cluster }
import ./cutter { Cutter }
import ./patch { gather }
import ./pictures { painted_where }
import ./plain { Thinned }
import ./plain_losses
import ./tile { Place }

fn tile_at(image: Bitmap, place: Place) -> Tile {
  var ink = tile.blank
  for y in 0..tile.side {
    edit row = if y % 2 == 0 { ink.even[y / 2] } else { ink.odd[y / 2] }
    for x in 0..tile.side {
      if image.has_ink(place.left() + x, place.top() + y) { row |= u32(1) << (31 - x) }
    }
  }

  ink
}

// The warnings that both versions give if thinning removed these tips, and left these lines.
fn worn_diagonals(scan: Bitmap, lines: Bitmap, tips: Bitmap) -> List<Loss> {
  var cutter = Cutter(scan.width, scan.height), cluster = Cluster { spans: [], first_band: 0 }
  for band in 0..tile.bands_for(scan.height) {
    cluster.spans.append(cutter.cut(band, (at, edit into) => scan.read(at, edit into)))
  }

  var patch = Patch(), tiles = List<Tile>(), findings = List<Finding>()
  patch.lay_out(edit cluster)
  gather(cluster, edit tiles)
  var tip_tiles = patch.places.map(place => tile_at(tips, place))
  trails = trail_runs(edit patch, edit tip_tiles)
  line_tiles = patch.places.map(place => tile_at(lines, place))
  (scan_layer, line_layer) = (Layer.of(patch, tiles), Layer.of(patch, line_tiles))
  reported = find_worn_trails(scan_layer, line_layer, trails, edit findings)
  find_lost_arms(patch, scan_layer, line_layer, reported, edit findings)

  losses = in_order(findings)
  expect losses == plain_losses.find(scan, Thinned { lines, tips })
  losses
}

// How many pixels a diagonal stroke has on each side of its middle, in a row, to be this deep.
table half_width(depth: Int) -> Int {
  1    => 0
  2    => 1
  3    => 3
  5    => 5
  6    => 7
  7    => 9
  28   => 39
  else => panic("no case has another depth")
}

// Whether there's a warning for losing this many steps from the middle of a diagonal stroke. A
// pinhole beside the first step makes it shallower than the others by `gain`. After the last, the
// trail goes straight down for `tail` more. The line is left in the sheet's corner, and at the
// steps in `line_at`. It's tried in two places among the tiles.
fn is_reported(steps: Int, depth: Int, gain: Int = 0, tail: Int = 0, line_at: [Int] = []) -> Bool {
  answers = [40, 51].map(first => {
    last = first + steps - 1
    scan = painted_where(112, 112, (x, y) => {
      (x - y).abs() <= half_width(depth) and (x, y) != (first - (depth - gain), first)
    })

    tips = painted_where(112, 112, (x, y) => first <= y <= last + tail and x == min(y, last))
    lines = painted_where(112, 112, (x, y) => x == y and (y == 0 or line_at.has(y - first)))
    losses = worn_diagonals(scan, lines, tips)
    whole = Bounds { left: first, top: first, right: last, bottom: last + tail }
    expect losses == [] or losses == [Loss(:worn_diagonal, whole)]
    not losses.is_empty()
  })

  expect answers[0] == answers[1]
  answers[0]
}

test "a warning takes 8 steps, or 2 more than a thin stroke's depth" {
  (depth, steps) = each((1, 3), (2, 4), (3, 5), (5, 7), (6, 8), (7, 8), (28, 8))
  expect is_reported(steps, depth)
  expect not is_reported(steps - 1, depth)
}

test "only diagonal steps count" {
  expect is_reported(steps: 8, depth: 28, tail: 6)
  expect not is_reported(steps: 7, depth: 28, tail: 6)
}

test "the depth that a trail gains is taken off its length" {
  (depth, gain, steps) = each((2, 1, 5), (3, 1, 6), (3, 2, 7), (28, 22, 30))
  expect is_reported(steps, depth, gain)
  expect not is_reported(steps - 1, depth, gain)
}

test "8 steps are enough if they gain less than 2 pixels in 3" {
  (steps, gain) = each((8, 5), (9, 5), (10, 6), (20, 13), (21, 13))
  expect is_reported(steps, 28, gain)
  expect not is_reported(steps, 28, gain + 1)
  expect not is_reported(steps: 7, depth: 28, gain: 1)
}

test "8 steps are enough if only their shallower end has a line within 2 pixels" {
  expect is_reported(steps: 8, depth: 28, gain: 20, line_at: [-2, 10])
  expect not is_reported(steps: 8, depth: 28, gain: 20, line_at: [-3, 10])
  expect not is_reported(steps: 8, depth: 28, gain: 20, line_at: [-2, 9])
  expect not is_reported(steps: 7, depth: 28, gain: 20, line_at: [-2, 10])
}
