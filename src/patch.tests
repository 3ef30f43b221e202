import ./cutter { Cutter, Span }
import ./pictures { painted_where }

// The spans of a ring of ink that passes through nine tiles.
fn ring_spans() -> List<Span> {
  image = painted_where(70, 70, (x, y) => x == 5 or x == 65 or y == 5 or y == 65)
  var cutter = Cutter(70, 70), spans = List<Span>()
  for band in 0..3 {
    spans.append(cutter.cut(band, (at, edit into) => image.read(at, edit into)))
  }

  spans
}

fn passes_the_check(take spans: List<Span>) -> Bool {
  var patch = Patch(), cluster = Cluster { spans, first_band: 0 }, tiles = List<Tile>()
  patch.lay_out(edit cluster)
  gather(cluster, edit tiles)
  patch.is_whole(tiles)
}

test "a cluster is whole, but not with a span missing, repeated or cut short" {
  spans = ring_spans()
  expect passes_the_check(spans)
  for i, span in spans {
    var changed = copy spans
    _ = changed.remove(i)
    expect not passes_the_check(changed)
    expect not passes_the_check(spans + [span])
    changed.push(Span { ..span, tiles: copy span.tiles[..span.tiles.size - 1] })
    expect not passes_the_check(changed)
  }
}
