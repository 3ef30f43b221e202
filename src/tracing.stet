// Turns center lines into the cuts that the machine makes.
import ./bitmap { Bitmap }
import ./dots
import ./ordering
import ./paths
import ./piece { Piece, Tolerance }
import ./straightening { straighten }

// Returns the pieces in cutting order. `lines` is the scan, thinned.
pub fn cuts(scan: Bitmap, lines: Bitmap, tolerance: Tolerance) -> List<Piece> {
  // The tool never cuts where the scan had no ink.
  claim every cut in result { cut.cuts_only_ink(scan) }

  var all = paths.find(lines), pieces = List<Piece>()
  for dot in dots.for_erased_marks(scan, lines) { all.push([dot]) }
  for approach in ordering.cutting_order(all, scan.width, scan.height) {
    path = if approach.is_reversed { all[approach.path].reversed() } else { all[approach.path] }
    pieces.append(straighten(path, scan, tolerance))
  }

  pieces
}
