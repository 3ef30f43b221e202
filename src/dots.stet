// Brings back each mark that's left with no line, as a dot.
import ./bitmap { Bitmap }
import ./marks { Bounds, Run }
import ./pixel { Pixel }

// A mark's own pixel that's nearest the middle of its bounds, or the first of several.
fn middle_pixel(mark: [Run]) -> Pixel {
  // The middle may be halfway between pixels, so this measures in half pixels.
  bounds = marks.bounds_of(mark)
  middle = Pixel { x: bounds.left + bounds.right, y: bounds.top + bounds.bottom }
  best_of_runs = mark.map(run => Pixel { x: (middle.x / 2).clamp(run.left, run.right), y: run.y })
  best_of_runs.min_by(at => (middle.squared_distance(Pixel { x: 2 * at.x, y: 2 * at.y }), at))
    else panic("a mark has runs")
}

pub data Dot { at: Pixel, mark: Bounds }

// In the order of the marks' first pixels.
pub fn for_erased_marks(scan: Bitmap, lines: Bitmap) -> List<Dot> {
  var dots = List<Dot>()
  marks.for_each(marks.untouched_by(scan, lines), mark => {
    dots.push(Dot { at: middle_pixel(mark), mark: marks.bounds_of(mark) })
  })

  dots
}
