// Moving spans between clusters loses none.
part of clusters

proof fn merging_regroups(before: [Cluster], after: [Cluster], from: Int, to: Int) {
  require after.size == before.size, 0 <= from < after.size, 0 <= to < after.size, from != to
  require every i in 0..after.size { i == from or i == to or after[i].spans == before[i].spans }
  require after[from].spans == []
  require after[to].spans == before[from].spans + before[to].spans
    or after[to].spans == before[to].spans + before[from].spans
  claim regroup(after, before, [])

  prove every place: Place {
    if cover(before[from].spans, place) or cover(before[to].spans, place) {
      cover(after[to].spans, place)
    }
  }
}

proof fn adding_regroups(before: [Cluster], after: [Cluster], to: Int, span: Span) {
  require after.size == before.size + 1, 0 <= to < after.size
  require every i in 0..after.size {
    had = if i < before.size { before[i].spans[..] } else { [] }
    after[i].spans == if i == to { had + [span] } else { had }
  }

  claim regroup(after, before, [span])

  prove every place: Place {
    if span.covers(place) { cover(after[to].spans, place) }
  }

  prove every place: Place {
    every i in 0..before.size {
      if cover(before[i].spans, place) { cover(after[i].spans, place) }
    }
  }
}
