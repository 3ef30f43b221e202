// Thins an image as it streams by, so that only a few lines of lettering are in memory at a time.
// Rows are cut into tiles, each cluster of those is thinned by itself, and the results are pasted
// back.
import cores
import ./bitmap { Bitmap }
import ./clusters { Cluster, Finder }
import ./cutter { Cutter }
import ./inspection { Finding }
import ./losses { Loss }
import ./paster { Paster, Piece }
import ./patch { Patch }
import ./peeling
import ./tile

// Clusters for one core to thin. Once this job and those before it are done, so is every band
// before `bands_done`.
data Job { clusters: List<Cluster>, bands_done: Size }

// Specks are handed out many to a job, so that each job is worth passing to another core.
const min_job_tiles = 256

type Feed {
  cutter: Cutter,
  finder: Finder = Finder(),
  ready: Deque<Cluster> = Deque(),
  next_band: Size = 0,
  bands: Size,
  bands_done: Size = 0,  // as of the last job
}

fn Feed.next_cluster<E>(edit self, read: fn(Size, edit [u8]) fails E) -> Cluster? {
  while @ready.is_empty() and @next_band < @bands {
    @finder.add(@cutter.cut(@next_band, read), cluster => @ready.push_back(cluster))
    @next_band += 1
    if @next_band == @bands { @finder.add([], cluster => @ready.push_back(cluster)) }
  }

  @ready.pop_front()
}

fn Feed.next_job<E>(edit self, read: fn(Size, edit [u8]) fails E) -> Job? {
  if @bands_done == @bands { return none }
  var clusters = List<Cluster>(), tiles = 0
  while tiles < min_job_tiles and @next_cluster(read) is some(cluster) {
    tiles += cluster.tile_count()
    clusters.push(cluster)
  }

  @bands_done = @finder.first_open_band() else @next_band
  for cluster in @ready { @bands_done = min(@bands_done, cluster.first_band) }
  Job { clusters, bands_done: @bands_done }
}

data Done { pieces: List<Piece>, findings: List<Finding>, bands_done: Size }

fn Job.run(take self) -> Done {
  var done = Done { pieces: [], findings: [], bands_done: @bands_done }
  done.pieces.reserve_exact(@clusters.sum(cluster => cluster.tile_count()))
  for cluster in take @clusters {
    scan = Patch(cluster)
    peeled = peeling.thin(scan)
    for i, ink in peeled.lines {
      if ink.inked_lanes() != 0 { done.pieces.push(Piece { place: scan.places[i], ink }) }
    }

    inspection.inspect(scan, peeled, edit done.findings)
  }

  done
}

type Collector<S> { paster: Paster, findings: List<Finding>, sink: S }

fn Collector.add<S>(edit self, take done: Done, write: fn(edit S, [u8])) {
  for piece in done.pieces { @paster.add(piece) }
  @findings.append(take done.findings)
  @paster.finish_bands(done.bands_done, rows => write(edit @sink, rows))
}

// Thins an image until nothing more can go, and returns the sink and what was lost. `read` fills a
// buffer from an offset in the scan's rows, and `write` gives the sink the result's rows in order.
pub fn stream<S: Owned, E: Copy>(
  width: Size,
  height: Size,
  read: concurrent fn(Size, edit [u8]) fails E,
  take sink: S,
  write: concurrent fn(edit S, [u8]),
) -> (S, List<Loss>) {
  (collector, _) = cores.fold_stream(
    Feed { cutter: Cutter(width, height), bands: tile.bands_for(height) },
    (edit feed) => feed.next_job(read),
    :in_order,
    Collector { paster: Paster(width, height), findings: [], sink },
    (take job) => job.run(),
    (edit collector, take done) => collector.add(done, write),
  )

  (take collector.sink, inspection.in_order(take collector.findings))
}

pub data Outcome { lines: Bitmap, losses: List<Loss> }

// Thins an image that's in memory.
pub fn thin(scan: Bitmap) -> Outcome {
  require scan.width > 0

  // Thinning never puts ink where the scan had none.
  tested claim result.lines.width == scan.width and result.lines.height == scan.height
  tested claim every x in 0..scan.width, y in 0..scan.height {
    if result.lines.is_inked(x, y) { scan.is_inked(x, y) }
  }

  var empty = List<u8>()
  empty.reserve_exact(scan.rows.size)
  (rows, losses) = stream(
    scan.width,
    scan.height,
    (at, edit into) => scan.read(at, edit into),
    empty,
    (edit so_far, more) => so_far.extend(more),
  )

  Outcome { lines: Bitmap.of_rows(scan.width, scan.height, rows), losses }
}
