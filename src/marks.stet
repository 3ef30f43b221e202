// A mark is a patch of ink whose pixels touch, by their sides or their corners.
import ./bitmap { Bitmap }

// The smallest rectangle around a mark. It includes all four of these edges.
pub data Bounds { left: Size, top: Size, right: Size, bottom: Size }

pub fn Bounds.width(self) -> Int { @right - @left + 1 }
pub fn Bounds.height(self) -> Int { @bottom - @top + 1 }

fn Bounds.joined(self, other: Bounds) -> Bounds {
  Bounds {
    left: min(@left, other.left),
    top: min(@top, other.top),
    right: max(@right, other.right),
    bottom: max(@bottom, other.bottom),
  }
}

// Erases the unbroken run of ink that this pixel is part of, within its row.
fn erase_run(edit image: Bitmap, x: Size, y: Size) -> Bounds {
  var left = x, right = x
  while image.has_ink(left - 1, y) { left -= 1 }
  while image.has_ink(right + 1, y) { right += 1 }
  for column in left..=right { image.erase(column, y) }
  Bounds { left, top: y, right, bottom: y }
}

// Erases the mark that this pixel is part of.
fn erase_mark(edit image: Bitmap, x: Size, y: Size) -> Bounds {
  var bounds = erase_run(edit image, x, y)
  var unexplored: List<Bounds> = [bounds]
  while unexplored.pop() is some(run) {
    bounds = bounds.joined(run)
    for row in [run.top - 1, run.top + 1] {
      if not (0 <= row < image.height) { continue }
      var from: Size = max(run.left - 1, 0)
      while image.find_ink(from, min(run.right + 2, image.width), row) is some(column) {
        unexplored.push(erase_run(edit image, column, row))
        from = column
      }
    }
  }

  bounds
}

// Lists an image's marks, in the reading order of their first pixels.
pub fn list(take image: Bitmap) -> List<Bounds> {
  var marks = List<Bounds>()
  for y in 0..image.height {
    var from: Size = 0
    while image.find_ink(from, image.width, y) is some(x) {
      marks.push(erase_mark(edit image, x, y))
      from = x
    }
  }

  marks
}

// Returns the image without the marks that share a pixel with `probe`.
pub fn untouched_by(take image: Bitmap, probe: Bitmap) -> Bitmap {
  for y in 0..probe.height {
    var from: Size = 0
    while probe.find_ink(from, probe.width, y) is some(x) {
      if image.has_ink(x, y) { _ = erase_mark(edit image, x, y) }
      from = x + 1
    }
  }

  image
}
