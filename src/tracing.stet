// Turns center lines into the cuts that the machine makes.
import ./bitmap { Bitmap }
import ./dots
import ./ordering
import ./paths
import ./piece { Piece, Tolerance }
import ./straightening { straighten }

// Returns the pieces in cutting order. `lines` is the scan, thinned.
pub fn cuts(scan: Bitmap, lines: Bitmap, tolerance: Tolerance) -> List<Piece> {
  // The tool never cuts where the scan had no ink.
  claim every cut in result { cut.cuts_only_ink(scan) }

  // Every pixel of the center lines is within the tolerance of a cut.
  claim every x: Int, y: Int {
    if lines.is_inked(x, y) {
      any cut in result { cut.comes_within(tolerance, x, y) }
    }
  }

  var all = paths.find(lines), pieces = List<Piece>()
  for dot in dots.for_erased_marks(scan, lines) { all.push([dot]) }
  order = ordering.cutting_order(all, scan.width, scan.height)
  for done, approach in order {
    invariant every i in 0..done {
      order[i].path < all.size and every at in all[order[i].path] {
        any cut in pieces { cut.comes_within(tolerance, at.x, at.y) }
      }
    }

    path = if approach.is_reversed { all[approach.path].reversed() } else { all[approach.path] }
    pieces.append(straighten(path, scan, tolerance))
  }

  pieces
}
