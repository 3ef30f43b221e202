import ./bitmap { Bitmap }
import ./cutter { Cutter }
import ./marks
import ./pictures { noise, painted_where }
import ./tile { Place }

// Returns each cluster's places, in the order that the clusters are completed.
fn places_in(image: Bitmap) -> List<List<Place>> {
  var cutter = Cutter(image.width, image.height), finder = Finder(), found = List<Cluster>()
  for band in 0..tile.bands_for(image.height) {
    (open_from, known) = (finder.first_open_band() else band, found.size)
    spans = cutter.cut(band, (at, edit into) => image.read(at, edit into))
    found.append(finder.add(spans))
    expect found[known..].all(cluster => cluster.first_band >= open_from)
  }

  found.append(finder.add([]))
  expect finder.first_open_band() is none
  found.map(cluster => {
    expect cluster.spans.map(span => span.start.band).min() == cluster.first_band
    cluster.spans.flat_map(span => {
      List.filled_by(span.tiles.size, i => Place { ..span.start, column: span.start.column + i })
    })
  })
}

test "the arms of a U are one cluster, and a dot between them is another" {
  image = painted_where(80, 100, (x, y) => x == 10 or x == 70 or y == 99 or (x, y) == (40, 10))
  expect places_in(image).map(places => places.size) == [1, 9]
}

test "a mark is never divided between clusters" (density: u8, seed: u32) {
  image = noise(150, 120, 0.02 * F64(density) / 255.0, seed)
  var owners = Map<(Int, Int), Int>()
  for number, places in places_in(image) {
    for place in places {
      expect not owners.has((place.band, place.column))
      owners[(place.band, place.column)] = number
    }
  }

  marks.for_each(image, runs => {
    owner = owners.get((runs[0].y / 28, (runs[0].left + 2) / 28))
    expect owner is not none
    for run in runs {
      for x in run.left..=run.right { expect owners.get((run.y / 28, (x + 2) / 28)) == owner }
    }
  })
}
