// Replaces a path's pixel steps with straight pieces.
import ./bitmap { Bitmap }
import ./hulls { Hulls }
import ./piece { Piece, PointOnPiece, Tolerance }
import ./pixel { Pixel }

fn can_replace(piece: Piece, part: [Pixel], scan: Bitmap, tolerance: Tolerance) -> Bool {
  claim if result { piece.cuts_only_ink(scan) }
  claim if result {
    every at in part { piece.comes_within(tolerance, at.x, at.y) }
  }

  piece.from != piece.to and piece.is_on_ink(scan) and part.all(at => piece.is_near(at, tolerance))
}

// Returns the pieces from the path's start to its end. The path has to be on the scan's ink.
pub fn straighten(path: [Pixel], scan: Bitmap, tolerance: Tolerance) -> List<Piece> {
  require path.size > 0
  claim every cut in result { cut.cuts_only_ink(scan) }
  claim every at in path {
    any cut in result { cut.comes_within(tolerance, at.x, at.y) }
  }

  if path.size == 1 {
    dot = Piece { from: path[0], to: path[0] }
    if not dot.is_on_ink(scan) { panic("a path is on ink") }
    prove dot.is_within_at(PointOnPiece { taken: 0, steps: 1 }, tolerance, path[0].x, path[0].y)
    return [dot]
  }

  hulls = Hulls.of(path)

  // The parts that are left each start where the one before ends. The next is on top of this stack.
  var pieces = List<Piece>(), start: Size = 0, ends: List<Size> = [path.size - 1]
  while ends.last() is some(end) {
    invariant (ends.first() else start) == path.size - 1
    invariant start == 0 or every i in 0..path.size {
      if i <= start {
        any cut in pieces { cut.comes_within(tolerance, path[i].x, path[i].y) }
      }
    }

    piece = Piece { from: path[start], to: path[end] }
    farthest = hulls.farthest(start + 1, end, piece)

    // That one pixel rules out most parts, which saves going through them again at each split.
    is_too_far = farthest is some(at) and not piece.is_near(path[at], tolerance)
    if not is_too_far and can_replace(piece, path[start..=end], scan, tolerance) {
      pieces.push(piece)
      start = end
      _ = ends.pop()
    } else {
      ends.push(farthest else panic("a single link is always straight and on ink"))
    }
  }

  pieces
}
