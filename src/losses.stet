// What Zhang-Suen thinning erased, or tracing left out, that the engraver would miss.
import ./marks { Bounds }

pub type Loss = erased_mark(Bounds) | worn_diagonal(Bounds) | long_gap(Bounds)

pub fn Loss.message(self) -> Text {
  match self {
    :erased_mark(bounds) => "a dot or stroke was erased completely, {location(bounds)}"
    :worn_diagonal(bounds) => "the line of a diagonal stroke wore away, {location(bounds)}"
    :long_gap(bounds) => "a line has a gap where the scan has no ink, {location(bounds)}"
  }
}

fn location(bounds: Bounds) -> Text {
  "at x {bounds.left} to {bounds.right}, y {bounds.top} to {bounds.bottom}"
}
