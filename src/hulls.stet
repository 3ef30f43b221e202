// Finds the pixel that's farthest from a piece, in any part of a path. A zigzag or a spiral is
// split one bend at a time, so trying every pixel at each split would take quadratic time.
//
// Among any pixels, the farthest is a corner of their convex hull, and so is the first of several
// that are tied. So a block of the path only needs its corners tried.
import ./piece { Piece }
import ./pixel { Pixel }

const smallest_block = 16

// Positions in the path.
type Corners = List<Size>

// Level k has the corners of each whole block of `smallest_block << k` pixels.
pub type Hulls { path: [Pixel], levels: List<List<Corners>> }

fn turns_right(a: Pixel, b: Pixel, c: Pixel) -> Bool {
  (b.x - a.x) * (c.y - b.y) > (b.y - a.y) * (c.x - b.x)
}

// One side of the hull, by Andrew's monotone chain. Its last corner is left for the other side.
fn side_of_hull(path: [Pixel], in_order: [Size]) -> Corners {
  var side = List<Size>()
  for next in in_order {
    while side is [.., a, b] and not turns_right(path[a], path[b], path[next]) { _ = side.pop() }
    side.push(next)
  }

  _ = side.pop()
  side
}

fn corners_of(path: [Pixel], take positions: List<Size>) -> Corners {
  positions.sort_by(at => path[at])
  side_of_hull(path, positions) + side_of_hull(path, positions.reversed())
}

pub fn Hulls.of(path: [Pixel]) -> Hulls {
  var levels = List<List<Corners>>()
  var blocks = List.filled_by(path.size / smallest_block, block => {
    corners_of(path, List.filled_by(smallest_block, i => Size(block * smallest_block + i)))
  })

  while blocks.size > 0 {
    doubled =
      List.filled_by(blocks.size / 2, i => corners_of(path, blocks[2 * i] + blocks[2 * i + 1]))
    levels.push(replace(edit blocks, doubled))
  }

  Hulls { path, levels }
}

// The level of the largest block that starts at `from`, and ends by `to`.
fn largest_block(from: Size, to: Size) -> Size? {
  var count = 0, size = smallest_block
  while from % size == 0 and from + size <= to { (count, size) = (count + 1, 2 * size) }
  Size.of(count - 1)
}

// Of the positions `from..to`, the one whose pixel is farthest from the piece. A tie goes to the
// first pixel on the sheet, wherever that is in the path.
pub fn Hulls.farthest(self, from: Size, to: Size, piece: Piece) -> Size? {
  var candidates = List<Size>(), next = from
  while next < to {
    if largest_block(next, to) is some(level) {
      size = smallest_block << level
      candidates.extend(@levels[level][next / size])
      next += size
    } else {
      candidates.push(next)
      next += 1
    }
  }

  candidates.min_by(at => (-piece.scaled_distance(@path[at]), @path[at]))
}
