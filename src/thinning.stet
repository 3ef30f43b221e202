// Thins an image as it streams by, on several cores.
import cores
import tasks
import ./agenda { Agenda, Pace, Report }
import ./bitmap { Bitmap }
import ./inspection
import ./losses { Loss }
import ./model { Goal }
import ./paster { Paster }
import ./tile
import ./transfers { reads_agree_with }
import ./turns { has_written, take_turns }
import ./workbench { TornCluster }
import ./worker { Worker }

locked port Jobs = Agenda { next, finish }

// What each core does.
fn work<E>(
  take worker: Worker,
  read: fn(Size, edit [u8]) fails E,
  write: fn(Size, [u8]) fails E,
  sync: fn() fails E,
) {
  var report = Report.idle
  loop {
    job = Jobs.next(report)
    if job is :stop { return }
    if job is :wait and tasks.sleep(10us) is not :woke { return }  // Another core has failed.
    report = worker.do(job, read, write, sync)
  }
}

// Cores are started one after another, each in about the time that it takes to thin this many
// pixels.
const pixels_per_start = 400_000

// Uses as many cores as are worth starting, and gives each job some tens of microseconds of work.
pub fn pace_for(width: Size, height: Size) -> Pace {
  require width > 0

  useful_cores = min((width * height / pixels_per_start).isqrt(), 64)
  core_count = if useful_cores < 2 { 1 } else { min(useful_cores, cores.count()) }
  Pace {
    cores: core_count,
    bands_per_job: (24 * 1024).ceil_div(tile.core_side * bitmap.row_bytes(width)),
    tiles_per_job: 48,
    bands_per_sync: max(tile.bands_for(height), 1).ceil_div(if core_count == 1 { 1 } else { 10 }),
  }
}

// Thins an image until nothing more can go, and returns what was lost. `read` fills a buffer from
// an offset in the scan's rows. `write` gets `header` and then the result's rows, in order, in
// pieces that come with their offsets. `sync` is called now and then, to start those on their way
// to the disk. If the scan changes meanwhile, this may fail with `TornCluster`.
pub fn stream<E: Copy>(
  width: Size,
  height: Size,
  pace: Pace,
  header: [u8],
  read: concurrent fn(Size, edit [u8]) fails E,
  write: concurrent fn(Size, [u8]) fails E,
  sync: concurrent fn() fails E,
) -> List<Loss> {
  // Whichever scan was read, what's written is the header and then that scan's center lines. For
  // more cores, see turns.stet.
  claim every goal: Goal {
    is_its_goal = goal.is_for(width, height, header) and reads_agree_with(goal.scan)
    if pace.cores == 1 and succeeds and is_its_goal { has_written(goal) }
  }

  if pace.cores == 1 {
    return inspection.in_order(take_turns(width, height, pace, [], header, read, write, sync))
  }

  with Jobs = Agenda(height, pace, Paster(width, height, header)) {
    cores.each(pace.cores, _ => work(Worker(width, height), read, write, sync))
    inspection.in_order(Jobs.finish())
  }
}

type Rows { bytes: List<u8> }
fn Rows.add(edit self, more: [u8]) { @bytes.extend(more) }
fn Rows.take_all(edit self) -> List<u8> { @bytes.take() }

locked port Lines = Rows { add, take_all }

pub data Outcome { lines: Bitmap, losses: List<Loss> }

// Thins an image that's in memory.
pub fn thin(scan: Bitmap, pace: Pace? = none) -> Outcome {
  require scan.width > 0

  // Thinning never puts ink where the scan had none. That's proved of what `stream` writes, but
  // here the rows come back through a lock, so it's checked again at the end.
  claim result.lines.width == scan.width and result.lines.height == scan.height
  claim every x in 0..scan.width, y in 0..scan.height {
    if result.lines.is_inked(x, y) { scan.is_inked(x, y) }
  }

  var bytes = List<u8>()
  bytes.reserve_exact(scan.rows.size)
  with Lines = Rows { bytes } {
    losses = stream(
      scan.width,
      scan.height,
      pace else pace_for(scan.width, scan.height),
      header: [],
      read: (at, edit into) => scan.read(at, edit into),
      write: (_, more) => Lines.add(more),
      sync: () => {},
    ) catch TornCluster(_) {
      panic("an image in memory doesn't change, so each cluster is whole")
    }

    lines = Bitmap.of_rows(scan.width, scan.height, Lines.take_all())
    if not lines.is_within(scan) { panic("thinning only removes ink") }
    Outcome { lines, losses }
  }
}
