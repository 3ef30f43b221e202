// Replaces a path's pixel steps with straight pieces.
import ./bitmap { Bitmap }
import ./piece { Piece, Tolerance }
import ./pixel { Pixel }

fn can_replace(piece: Piece, part: [Pixel], scan: Bitmap, tolerance: Tolerance) -> Bool {
  piece.from != piece.to and part.all(at => piece.is_near(at, tolerance)) and piece.is_on_ink(scan)
}

// Of the positions `from..to`, the one whose pixel is farthest from the piece. A tie goes to the
// first pixel on the sheet, wherever that is in the path.
fn farthest(path: [Pixel], from: Size, to: Size, piece: Piece) -> Size {
  offset = path[from..to].find_min_by(at => (-piece.scaled_distance(at), at))
  from + (offset else panic("a single link is always straight and on ink"))
}

// Returns the pieces from the path's start to its end. The path has to be on the scan's ink.
pub fn straighten(path: [Pixel], scan: Bitmap, tolerance: Tolerance) -> List<Piece> {
  require path.size > 0, scan.has_ink(path[0].x, path[0].y)

  if path is [dot] { return [Piece { from: dot, to: dot }] }

  // The parts that are left each start where the one before ends. The next is on top of this stack.
  var pieces = List<Piece>(), start: Size = 0, ends: List<Size> = [path.size - 1]
  while ends.last() is some(end) {
    piece = Piece { from: path[start], to: path[end] }
    if can_replace(piece, path[start..=end], scan, tolerance) {
      pieces.push(piece)
      start = end
      _ = ends.pop()
    } else {
      ends.push(farthest(path, start + 1, end, piece))
    }
  }

  pieces
}
