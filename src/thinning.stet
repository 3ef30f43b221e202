// Thins a whole image, a cluster at a time.
import ./bitmap { Bitmap }
import ./clusters { Cluster, Finder }
import ./cutter { Cutter }
import ./inspection { Finding }
import ./losses { Loss }
import ./patch { Patch }
import ./peeling
import ./tile { Place, Tile }

pub data Outcome { lines: Bitmap, losses: List<Loss> }

fn paint_core(edit image: Bitmap, place: Place, ink: Tile) {
  for y in tile.margin..tile.side - tile.margin {
    var row = ink.row(y) & tile.core_columns
    while row != 0 {
      image.paint(place.left() + 31 - row.trailing_zeros(), place.top() + y)
      row &= row - 1
    }
  }
}

fn thin_cluster(take cluster: Cluster, edit lines: Bitmap, edit findings: List<Finding>) {
  scan = Patch(cluster)
  peeled = peeling.thin(scan)
  for i in 1..scan.tiles.size - 1 { paint_core(edit lines, scan.places[i], peeled.lines[i]) }

  inspection.inspect(scan, peeled, edit findings)
}

// Thins a scan until nothing more can go.
pub fn thin(scan: Bitmap) -> Outcome {
  // Thinning never puts ink where the scan had none.
  tested claim result.lines.width == scan.width and result.lines.height == scan.height
  tested claim every x in 0..scan.width, y in 0..scan.height {
    if result.lines.is_inked(x, y) { scan.is_inked(x, y) }
  }

  packed = scan.packed()
  var lines = Bitmap.blank(scan.width, scan.height), findings = List<Finding>()
  var cutter = Cutter(scan.width, scan.height), finder = Finder()
  for band in 0..tile.bands_for(scan.height) {
    spans = cutter.cut(band, (at, edit into) => into.copy_from(packed[at..at + into.size]))
    finder.add(spans, cluster => thin_cluster(cluster, edit lines, edit findings))
  }

  finder.add([], cluster => thin_cluster(cluster, edit lines, edit findings))
  Outcome { lines, losses: inspection.in_order(findings) }
}
