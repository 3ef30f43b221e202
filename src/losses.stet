// Finds what Zhang-Suen thinning erased that the engraver would miss.
import ./bitmap { Bitmap }
import ./marks { Bounds }

pub type Loss = erased_mark(Bounds)

pub fn find(scan: Bitmap, lines: Bitmap) -> List<Loss> {
  marks.list(marks.untouched_by(scan, lines)).map(bounds => Loss.erased_mark(bounds))
}

pub fn Loss.message(self) -> Text {
  match self {
    :erased_mark(bounds) => "a dot or stroke was erased completely, {location(bounds)}"
  }
}

fn location(bounds: Bounds) -> Text {
  "at x {bounds.left} to {bounds.right}, y {bounds.top} to {bounds.bottom}"
}
