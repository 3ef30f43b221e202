// Each tile keeps its place on the way from a cluster's spans to a patch's list, and back.
part of patch

spec fn places_in(span: Span) -> [Place] {
  claim result.size == span.tiles.size and every i in 0..result.size { result[i] == span.place(i) }

  range_list(0, span.tiles.size).map(i => span.place(i))
}

spec fn places_of(spans: [Span]) -> [Place] { spans.flat_map(span => places_in(span)) }
spec fn tiles_of(spans: [Span]) -> [Tile] { spans.flat_map(span => span.tiles) }

pub spec fn Shape.is_for(self, spans: [Span]) -> Bool {
  @places == [nowhere] + places_of(spans) + [nowhere]
}

pub spec fn is_gathered(spans: [Span], tiles: [Tile]) -> Bool {
  tiles == [tile.blank] + tiles_of(spans) + [tile.blank]
}

spec fn have_same_places(before: [Span], after: [Span]) -> Bool {
  after.size == before.size and every k in 0..after.size {
    after[k].start == before[k].start and after[k].tiles.size == before[k].tiles.size
  }
}

pub spec fn is_scattered(tiles: [Tile], before: [Span], after: [Span]) -> Bool {
  have_same_places(before, after)
    and every i, ink in tiles_of(after) { i + 1 < tiles.size and ink == tiles[i + 1] }
}

proof fn keeps_places(before: [Span], after: [Span]) {
  require have_same_places(before, after)
  claim places_of(after) == places_of(before) and tiles_of(after).size == places_of(after).size

  if after.size == 0 { return }
  last = after.size - 1
  keeps_places(before[..last], after[..last])
}

proof fn each_tile_is_cut(scan: Bitmap, spans: [Span]) {
  require cutter.are_cut_from(spans, scan)
  claim tiles_of(spans).size == places_of(spans).size
    and every i, ink in tiles_of(spans) { ink.shows(scan, 0, places_of(spans)[i], 0) }

  if spans.size == 0 { return }
  each_tile_is_cut(scan, spans[..spans.size - 1])
}

proof fn each_span_has_lines(scan: Bitmap, spans: [Span]) {
  require tiles_of(spans).size == places_of(spans).size
  require every i, ink in tiles_of(spans) { ink.shows_lines(scan, places_of(spans)[i]) }
  claim cutter.have_lines(spans, scan)

  if spans.size == 0 { return }
  (earlier, last) = (spans[..spans.size - 1], spans[spans.size - 1])
  each_span_has_lines(scan, earlier)
}

pub proof fn is_whole_cluster(spans: [Span], start: Start) {
  require start.shape.is_for(spans),
    is_gathered(spans, start.tiles),
    start.shape.is_whole(start.tiles)
  claim every scan: Bitmap {
    if cutter.are_cut_from(spans, scan) { start.is_of(scan) }
  } by {
    each_tile_is_cut(scan, spans)
  }
}

pub proof fn returns_the_lines(shape: Shape, tiles: [Tile], before: [Span], after: [Span]) {
  require shape.is_for(before), is_scattered(tiles, before, after)
  claim every place: Place {
    if cutter.cover(before, place) { cutter.cover(after, place) }
  }

  claim every scan: Bitmap {
    if shape.has_lines(scan, tiles) { cutter.have_lines(after, scan) }
  } by {
    keeps_places(before, after)

    each_span_has_lines(scan, after)
  }
}
