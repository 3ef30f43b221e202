// Thins a whole image, a cluster at a time.
import ./bitmap { Bitmap }
import ./clusters { Cluster, Finder }
import ./cutter { Cutter }
import ./patch { Patch }
import ./peeling
import ./thinned { Thinned }
import ./tile { Place, Tile }

fn paint_core(edit image: Bitmap, place: Place, ink: Tile) {
  for y in tile.margin..tile.side - tile.margin {
    var row = ink.row(y) & tile.core_columns
    while row != 0 {
      image.paint(place.left() + 31 - row.trailing_zeros(), place.top() + y)
      row &= row - 1
    }
  }
}

fn thin_cluster(take cluster: Cluster, edit thinned: Thinned) {
  scan = Patch(cluster)
  peeled = peeling.thin(scan)
  for i in 1..scan.tiles.size - 1 {
    paint_core(edit thinned.lines, scan.places[i], peeled.lines[i])
    paint_core(edit thinned.tips, scan.places[i], peeled.tips[i])
  }
}

// Thins a scan until nothing more can go.
pub fn thin(scan: Bitmap) -> Thinned {
  // Thinning never puts ink where the scan had none.
  tested claim result.lines.width == scan.width and result.lines.height == scan.height
  tested claim every x in 0..scan.width, y in 0..scan.height {
    if result.lines.is_inked(x, y) { scan.is_inked(x, y) }
  }

  (packed, blank) = (scan.packed(), Bitmap.blank(scan.width, scan.height))
  var thinned = Thinned { lines: blank, tips: blank }
  var cutter = Cutter(scan.width, scan.height), finder = Finder()
  for band in 0..tile.bands_for(scan.height) {
    spans = cutter.cut(band, (at, edit into) => into.copy_from(packed[at..at + into.size]))
    finder.add(spans, cluster => thin_cluster(cluster, edit thinned))
  }

  finder.add([], cluster => thin_cluster(cluster, edit thinned))
  thinned
}
