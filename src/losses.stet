// What Zhang-Suen thinning erased, or tracing left out, that the engraver would miss.
import ./marks { Bounds }

// Warnings are listed in the order of these rows.
pub table Kind  | wording: Str {
  erased_mark   | "a dot or stroke was erased completely"
  worn_diagonal | "the line of a diagonal stroke wore away"
  gap_group     | "a line has a gap where the scan has no ink"
}

pub data Loss { kind: Kind, bounds: Bounds }

pub fn Loss.new(kind: Kind, bounds: Bounds) -> Loss { Loss { kind, bounds } }

pub fn Loss.message(self) -> Text {
  Bounds { left, top, right, bottom } = @bounds
  "{@kind.wording}, at x {left} to {right}, y {top} to {bottom}"
}
