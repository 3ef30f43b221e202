// Gathers spans into clusters, as the bands go by from the top. Tiles that share ink are in the
// same cluster, so no cluster's ink touches another's, and each can be thinned by itself.
import graph { UnionFind }
import ./bitmap { Bitmap }
import ./cutter { Span, are_cut_from, cover, have_lines }
import ./tile { Place, Tile }

// Usually a letter, or a speck of dust. Its spans are in no particular order.
pub data Cluster { spans: List<Span>, first_band: Size }

pub fn Cluster.tile_count(self) -> Size { @spans.sum(span => span.tiles.size) }

// Whether this cluster has the lines of whichever scan the other was cut from, in all of its
// places.
pub spec fn Cluster.is_thinning_of(self, cut: Cluster) -> Bool {
  (every scan: Bitmap {
    if are_cut_from(cut.spans, scan) { have_lines(@spans, scan) }
  })
    and every place: Place {
      if cover(cut.spans, place) { cover(@spans, place) }
    }
}

pub spec fn are_all_cut_from(clusters: [Cluster], scan: Bitmap) -> Bool {
  every cluster in clusters { are_cut_from(cluster.spans, scan) }
}

pub spec fn some_cover(clusters: [Cluster], place: Place) -> Bool {
  any cluster in clusters { cover(cluster.spans, place) }
}

// Whether some clusters have only the spans of earlier clusters and of a list, and all their
// places.
pub spec fn regroup(clusters: [Cluster], earlier: [Cluster], spans: [Span]) -> Bool {
  (every scan: Bitmap {
    if are_all_cut_from(earlier, scan) and are_cut_from(spans, scan) {
      are_all_cut_from(clusters, scan)
    }
  })
    and every place: Place {
      if some_cover(earlier, place) or cover(spans, place) { some_cover(clusters, place) }
    }
}

// The columns from the first to the last in which a span shares ink with the next band, up or down.
data Seam { first: Size, last: Size, cluster: Size }

fn seam_of(span: Span, cluster: Size, is_shared: fn(Tile) -> Bool) -> Seam? {
  (first, last) = (try span.tiles.find_where(is_shared), try span.tiles.find_last_where(is_shared))
  Seam { first: span.start.column + first, last: span.start.column + last, cluster }
}

pub type Finder {
  pub readonly growing: List<Cluster> = [],  // those that go on into the next band, oldest first
  seams: List<Seam> = [],                    // where they do so, from left to right
}

pub fn Finder.new() -> Finder { Finder {} }

// The first band of the clusters that haven't been returned yet.
pub fn Finder.first_open_band(self) -> Size? { @growing.first()?.first_band }

// Numbers the spans after the growing clusters, and joins each to those that it meets.
fn Finder.join(self, spans: [Span]) -> UnionFind {
  var sets = UnionFind.new(), passed: Size = 0
  for i, span in spans {
    top = seam_of(span, @growing.size + i, tile => tile.has_top_seam()) else continue
    while passed < @seams.size and @seams[passed].last < top.first { passed += 1 }
    for seam in @seams[passed..] {
      if seam.first > top.last { break }
      _ = sets.union(seam.cluster, top.cluster)
    }
  }

  sets
}

// Takes the next band's spans, from left to right, and returns the clusters that are now complete.
// After the last band, call it with no spans.
pub fn Finder.add(edit self, take spans: List<Span>) -> List<Cluster> {
  // No span is lost or changed. That those which touch are in one cluster is for `Patch.is_whole`.
  claim regroup(@growing + result, old @growing, spans)

  var sets = @join(spans), clusters = @growing.take()
  older = clusters.size
  for i in 0..older {
    invariant regroup(clusters, old @growing, [])

    root = sets.find(i)
    if root == i { continue }
    var moved = clusters[i].spans.take()

    // Moving the shorter list keeps a large cluster from being moved again and again.
    if moved.size > clusters[root].spans.size { swap(edit moved, edit clusters[root].spans) }
    clusters[root].spans.append(moved)
  }

  @seams.clear()
  var goes_on = List.filled(older + spans.size, false)
  for done, span in take spans {
    invariant regroup(clusters, old @growing, (old spans)[..done])

    root = sets.find(clusters.size)
    clusters.push(Cluster { spans: [], first_band: span.start.band })
    if seam_of(span, root, tile => tile.has_bottom_seam()) is some(seam) {
      @seams.push(seam)
      goes_on[root] = true
    }

    clusters[root].spans.push(span)
  }

  var renumbered = List.filled(clusters.size, Size(0)), complete = List<Cluster>()
  spec all = clusters
  for i, cluster in take clusters {
    invariant every place: Place {
      if some_cover(all[..i], place) { some_cover(@growing, place) or some_cover(complete, place) }
    }

    if goes_on[i] {
      renumbered[i] = @growing.size
      @growing.push(cluster)
    } else if not cluster.spans.is_empty() {
      complete.push(cluster)
    }
  }

  for edit seam in @seams { seam.cluster = renumbered[seam.cluster] }
  complete
}
