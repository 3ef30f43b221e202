// Thins an image as it streams by, so that only a few lines of lettering are in memory at a time.
// Rows are cut into tiles, each cluster of those is thinned by itself, and the results are pasted
// back.
import cores
import ./bitmap { Bitmap }
import ./clusters { Cluster, Finder }
import ./cutter { Cutter }
import ./inspection { Finding }
import ./losses { Loss }
import ./paster { Paster }
import ./patch { Patch }
import ./peeling
import ./tile

// Clusters for one core to thin. Once this job and those before it are done, so is every band
// before `bands_done`.
data Job { clusters: List<Cluster>, number: Size, bands_done: Size }

// Specks are handed out many to a job, so that each job is worth passing to another core.
const min_job_tiles = 256

type Feed {
  cutter: Cutter,
  finder: Finder = Finder(),
  ready: Deque<Cluster> = Deque(),
  next_band: Size = 0,
  bands: Size,
  jobs: Size = 0,
  bands_done: Size = 0,  // as of the last job
}

// Returns the number of tiles that it cut.
fn Feed.cut_band<E>(edit self, read: fn(Size, edit [u8]) fails E) -> Size {
  spans = @cutter.cut(@next_band, read)
  tiles = spans.sum(span => span.tiles.size)
  @finder.add(spans, cluster => @ready.push_back(cluster))
  @next_band += 1
  if @next_band == @bands { @finder.add([], cluster => @ready.push_back(cluster)) }
  tiles
}

fn Feed.next_job<E>(edit self, read: fn(Size, edit [u8]) fails E) -> Job? {
  if @bands_done == @bands { return none }
  var clusters = List<Cluster>(), tiles = 0, cut = 0
  while tiles < min_job_tiles {
    if @ready.pop_front() is some(cluster) {
      tiles += cluster.tile_count()
      clusters.push(cluster)
    } else if @next_band < @bands {
      cut += @cut_band(read)
    } else {
      break
    }
  }

  // Reading keeps pace with the jobs, or the other cores would wait here for each line of
  // lettering. The first few jobs go out at once, since those cores have nothing to do yet.
  while @jobs >= 4 and cut < tiles and @next_band < @bands { cut += @cut_band(read) }

  @bands_done = @finder.first_open_band() else @next_band
  for cluster in @ready { @bands_done = min(@bands_done, cluster.first_band) }
  @jobs += 1
  Job { clusters, number: @jobs - 1, bands_done: @bands_done }
}

// A job whose clusters now hold their lines.
data Done { clusters: List<Cluster>, findings: List<Finding>, number: Size, bands_done: Size }

fn Job.run(take self) -> Done {
  var findings = List<Finding>()
  for edit cluster in @clusters {
    scan = Patch(edit cluster)
    peeled = peeling.thin(scan)
    var at: Size = 1
    for edit span in cluster.spans {
      span.tiles.copy_from(peeled.lines[at..][..span.tiles.size])
      at += span.tiles.size
    }

    inspection.inspect(scan, peeled, edit findings)
  }

  Done { clusters: take @clusters, findings, number: @number, bands_done: @bands_done }
}

type Collector<S> {
  paster: Paster,
  findings: List<Finding>,
  sink: S,
  in_turn: Size = 0,              // the first job that isn't done
  early: Map<Int, Size> = Map(),  // for each later job that is, its `bands_done`
}

fn Collector.add<S>(edit self, take done: Done, write: fn(edit S, [u8])) {
  for cluster in take done.clusters {
    for span in take cluster.spans { @paster.add(span) }
  }

  @findings.append(take done.findings)
  @early[done.number] = done.bands_done
  while @early.swap_remove(@in_turn) is some(bands_done) {
    @paster.finish_bands(bands_done, rows => write(edit @sink, rows))
    @in_turn += 1
  }
}

// Thins an image until nothing more can go, and returns the sink and what was lost. `read` fills a
// buffer from an offset in the scan's rows, and `write` gives the sink the result's rows in order.
pub fn stream<S: Owned, E: Copy>(
  width: Size,
  height: Size,
  read: concurrent fn(Size, edit [u8]) fails E,
  take sink: S,
  write: concurrent fn(edit S, [u8]),
) -> (S, List<Loss>) {
  (collector, _) = cores.fold_stream(
    Feed { cutter: Cutter(width, height), bands: tile.bands_for(height) },
    (edit feed) => feed.next_job(read),
    :any_order,
    Collector { paster: Paster(width, height), findings: [], sink },
    (take job) => job.run(),
    (edit collector, take done) => collector.add(done, write),
  )

  (take collector.sink, inspection.in_order(take collector.findings))
}

pub data Outcome { lines: Bitmap, losses: List<Loss> }

// Thins an image that's in memory.
pub fn thin(scan: Bitmap) -> Outcome {
  require scan.width > 0

  // Thinning never puts ink where the scan had none.
  tested claim result.lines.width == scan.width and result.lines.height == scan.height
  tested claim every x in 0..scan.width, y in 0..scan.height {
    if result.lines.is_inked(x, y) { scan.is_inked(x, y) }
  }

  var empty = List<u8>()
  empty.reserve_exact(scan.rows.size)
  (rows, losses) = stream(
    scan.width,
    scan.height,
    (at, edit into) => scan.read(at, edit into),
    empty,
    (edit so_far, more) => so_far.extend(more),
  )

  Outcome { lines: Bitmap.of_rows(scan.width, scan.height, rows), losses }
}
