// Thins an image as it streams by, so that only a few lines of lettering are in memory at a time.
// Rows are cut into tiles, each cluster of those is thinned by itself, and the results are pasted
// back.
import ./bitmap { Bitmap }
import ./clusters { Cluster, Finder }
import ./cutter { Cutter }
import ./inspection { Finding }
import ./losses { Loss }
import ./paster { Paster, Piece }
import ./patch { Patch }
import ./peeling
import ./tile

fn thin_cluster(take cluster: Cluster, edit paster: Paster, edit findings: List<Finding>) {
  scan = Patch(cluster)
  peeled = peeling.thin(scan)
  for i, ink in peeled.lines {
    if ink.inked_lanes() != 0 { paster.add(Piece { place: scan.places[i], ink }) }
  }

  inspection.inspect(scan, peeled, edit findings)
}

// Thins an image until nothing more can go, and returns what was lost. `read` fills a buffer from
// an offset in the scan's rows, and `write` gets the rows of the result in order.
pub fn stream<E>(
  width: Size,
  height: Size,
  read: fn(Size, edit [u8]) fails E,
  write: fn([u8]),
) -> List<Loss> {
  var cutter = Cutter(width, height), finder = Finder(), paster = Paster(width, height)
  var findings = List<Finding>()
  for band in 0..tile.bands_for(height) {
    finder.add(cutter.cut(band, read), cluster => thin_cluster(cluster, edit paster, edit findings))
    paster.finish_bands(finder.first_open_band() else band, write)
  }

  finder.add([], cluster => thin_cluster(cluster, edit paster, edit findings))
  paster.finish_bands(tile.bands_for(height), write)
  inspection.in_order(findings)
}

pub data Outcome { lines: Bitmap, losses: List<Loss> }

// Thins an image that's in memory.
pub fn thin(scan: Bitmap) -> Outcome {
  require scan.width > 0

  // Thinning never puts ink where the scan had none.
  tested claim result.lines.width == scan.width and result.lines.height == scan.height
  tested claim every x in 0..scan.width, y in 0..scan.height {
    if result.lines.is_inked(x, y) { scan.is_inked(x, y) }
  }

  var rows = List<u8>()
  rows.reserve_exact(scan.rows.size)
  losses = stream(
    scan.width,
    scan.height,
    (at, edit into) => scan.read(at, edit into),
    more => rows.extend(more),
  )
  Outcome { lines: Bitmap.of_rows(scan.width, scan.height, rows), losses }
}
