// Decides which path the tool cuts next, and from which end.
import ./paths { PixelPath }
import ./pixel { Pixel }
import ./quadtree { Quadtree }

// A way to cut the path that's at this position in the list.
pub data Approach { path: Size, is_reversed: Bool }

data End { start: Pixel, second: Pixel, approach: Approach }

// Both ends of each path, in the order that settles ties. A dot is its own second pixel.
fn sorted_ends(all: [PixelPath]) -> List<End> {
  var ends = List<End>()
  for i, path in all {
    (last, step) = (path.size - 1, Int(path.size > 1))
    (forward, back) =
      (Approach { path: i, is_reversed: false }, Approach { path: i, is_reversed: true })
    ends.push(End { start: path[0], second: path[step], approach: forward })
    ends.push(End { start: path[last], second: path[last - step], approach: back })
  }

  ends.sort_by(end => (end.start, end.second))
  ends
}

fn first_uncut(ends: [End], start: Pixel, is_cut: [Bool]) -> Approach? {
  claim if result is some(next) { is_cut.get(next.path) == false }

  for end in ends[ends.partition_point(end => end.start < start)..] {
    if end.start != start { break }
    if not is_cut[end.approach.path] { return end.approach }
  }

  none
}

// The tool starts at 0,0 on a sheet of this size, and always goes to the nearest uncut end.
pub fn cutting_order(all: [PixelPath], width: Size, height: Size) -> List<Approach> {
  // Each path is cut once.
  claim result.size == all.size
  claim every i in 0..all.size {
    any approach in result { approach.path == i }
  }

  ends = sorted_ends(all)
  var starts = Quadtree(width, height)
  for end in ends { starts.add(end.start) }

  var order = List<Approach>(), is_cut = List.filled(all.size, false), tool = Pixel { x: 0, y: 0 }

  // The next path often starts right at the tool, so that's tried before any search.
  var start = tool
  while order.size < all.size {
    invariant is_cut.size == all.size and order.size == is_cut.count(it => it)
    invariant every i in 0..all.size {
      if is_cut[i] {
        any approach in order { approach.path == i }
      }
    }

    if first_uncut(ends, start, is_cut) is some(next) {
      order.push(next)
      is_cut[next.path] = true
      path = all[next.path]
      tool = path[if next.is_reversed { 0 } else { path.size - 1 }]
      start = tool
    } else {
      starts.remove(start)
      start = starts.nearest(tool) else panic("an uncut path's ends are still in the tree")
    }
  }

  order
}
