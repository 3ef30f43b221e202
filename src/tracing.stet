// Turns center lines into the cuts that the machine makes.
import ./bitmap { Bitmap }
import ./dots
import ./losses { Loss }
import ./marks { Bounds }
import ./ordering
import ./paths
import ./piece { Piece, Tolerance }
import ./straightening { straighten }

pub data Traced {
  cuts: List<Piece>,     // in cutting order
  erased: List<Bounds>,  // each mark of the scan that has no line, and so is cut as a dot
  gap_groups: List<Bounds> = [],
}

// All that `trace` warns of, in order. Thinning only saw the filled scan, so the marks that it
// erased give way to those that tracing found in the scan itself.
pub fn Traced.losses(self, by_thinning: [Loss]) -> List<Loss> {
  claim every mark in @erased { result.has(Loss(:erased_mark, mark)) }
  claim every loss in by_thinning {
    if loss.kind == :worn_diagonal { result.has(loss) }
  }

  claim every group in @gap_groups { result.has(Loss(:gap_group, group)) }

  @erased.map(mark => Loss(:erased_mark, mark))
    + by_thinning.filter(loss => loss.kind == :worn_diagonal)
    + @gap_groups.map(group => Loss(:gap_group, group))
}

// `lines` is the scan, thinned.
pub fn along_lines(scan: Bitmap, lines: Bitmap, tolerance: Tolerance) -> Traced {
  // The tool never cuts where the scan had no ink.
  claim every cut in result.cuts { cut.cuts_only_ink(scan) }

  // Every pixel of the center lines is within the tolerance of a cut.
  claim every x: Int, y: Int {
    if lines.is_inked(x, y) {
      any cut in result.cuts { cut.comes_within(tolerance, x, y) }
    }
  }

  var all = paths.find(lines), pieces = List<Piece>()
  erased = dots.for_erased_marks(scan, lines)
  for dot in erased { all.push([dot.at]) }
  order = ordering.cutting_order(all, scan.width, scan.height)
  for done, approach in order {
    invariant every i in 0..done {
      order[i].path < all.size and every at in all[order[i].path] {
        any cut in pieces { cut.comes_within(tolerance, at.x, at.y) }
      }
    }

    path = if approach.is_reversed { all[approach.path].reversed() } else { all[approach.path] }
    pieces.append(straighten(path, scan, tolerance))
  }

  Traced { cuts: pieces, erased: erased.map(dot => dot.mark) }
}

// Whether the cuts stay on the scan's ink, and each of its marks gets one.
fn suits_scan(pieces: [Piece], scan: Bitmap) -> Bool {
  claim if result {
    every cut in pieces { cut.cuts_only_ink(scan) }
  }

  if not pieces.all(cut => cut.is_on_ink(scan)) { return false }
  var starts = Bitmap.blank(scan.width, scan.height)
  for cut in pieces { starts.paint(cut.from.x, cut.from.y) }
  marks.untouched_by(scan, starts).ink_count() == 0
}

// The engraver would notice the loss of this many pixels, in gaps that are at most this far apart.
const noticeable_pixels = 8
const group_reach = 8

fn noticeable_groups(gaps: Bitmap) -> List<Bounds> {
  var found = List<Bounds>()
  marks.for_each_group(gaps, group_reach, group => {
    pixels = group.sum(run => run.right - run.left + 1)
    if pixels >= noticeable_pixels { found.push(marks.bounds_of(group)) }
  })

  found
}

// Like `along_lines`, but `lines` is thinned from `filled`, which is the scan with its pinholes
// filled. The tool still mustn't cut in a pinhole, so a line that runs through one may get a gap
// there.
pub fn sparing_pinholes(
  scan: Bitmap,
  filled: Bitmap,
  lines: Bitmap,
  tolerance: Tolerance,
) -> Traced {
  // The tool never cuts where the scan had no ink, even in a pinhole.
  claim every cut in result.cuts { cut.cuts_only_ink(scan) }

  // Every pixel of the center lines that's ink in the scan is within the tolerance of a cut.
  claim every x: Int, y: Int {
    if lines.is_inked(x, y) and scan.is_inked(x, y) {
      any cut in result.cuts { cut.comes_within(tolerance, x, y) }
    }
  }

  if lines.is_within(scan) { return along_lines(scan, lines, tolerance) }

  // Straightening may take the cuts clear of the pinholes, and then no gap is needed. If that
  // suits the scan, each of its marks with no line has a dot, so it's erased from `filled` too.
  unbroken = along_lines(filled, lines, tolerance)
  if suits_scan(unbroken.cuts, scan) { return unbroken }

  gaps = lines.without(scan)
  Traced {
    ..along_lines(scan, lines.without(gaps), tolerance),
    gap_groups: noticeable_groups(gaps),
  }
}
