// Decides what each core does next, as an image streams by. Bands are cut into tiles, each cluster
// of those is thinned by itself, and a band is pasted and written once all that reaches it is
// thinned. Later stages go first, so only about a line of lettering is in memory at a time.
import ./clusters { Cluster, Finder }
import ./cutter { Span }
import ./inspection { Finding }
import ./paster { Paster }
import ./tile

pub type Job =
  | cut(first: Size, end: Size)  // these bands
  | thin(List<Cluster>)
  | paste(Paster, List<List<Span>>)  // the next bands
  | sync                             // what has been written so far
  | wait                             // for what other cores are doing
  | stop

pub type Report =
  | idle
  | cut(first: Size, List<List<Span>>)
  | thinned(List<Cluster>, List<Finding>)  // with their lines in place of the scan
  | pasted(Paster)
  | synced

type Count = Int where 1 <= it <= 1 << 16

// How the work is shared out, which doesn't affect the result.
pub data Pace {
  cores: Int where 1 <= it <= 64,
  bands_per_job: Count,
  tiles_per_job: Count,
  bands_per_sync: Size,
}

// A band that has been cut and isn't yet pasted.
type Band {
  lines: List<Span> = [],
  unthinned: Size = 0,  // the number of complete clusters that begin here and aren't thinned yet
}

pub type Agenda {
  band_count: Size,
  pace: Pace,
  next_to_cut: Size = 0,
  cut_early: Map<Int, List<List<Span>>> = Map(),  // by their first band, until it's their turn
  finder: Finder = Finder(),
  to_thin: Deque<Cluster> = Deque(),
  next_to_paste: Size = 0,
  bands: Deque<Band> = Deque(),  // from that one to the last that the finder has seen
  paster: Paster?,               // none while a core is using it
  written: Size = 0,             // the number of bands whose pasting is over
  next_to_sync: Size = 0,
  is_syncing: Bool = false,
  findings: List<Finding> = [],
}

pub fn Agenda.new(height: Size, pace: Pace, take paster: Paster) -> Agenda {
  Agenda { band_count: tile.bands_for(height), pace, paster }
}

fn Agenda.next_to_find(self) -> Size { @next_to_paste + @bands.size }

fn Agenda.find_clusters(edit self, take spans: List<Span>) {
  for cluster in take @finder.add(spans) {
    @bands[cluster.first_band - @next_to_paste].unthinned += 1
    @to_thin.push_back(cluster)
  }
}

fn Agenda.accept(edit self, take report: Report) {
  match take report {
    :idle => {}
    :synced => @is_syncing = false
    :cut(first, cut) => {
      @cut_early[first] = cut
      while @cut_early.swap_remove(@next_to_find()) is some(in_turn) {
        for spans in take in_turn {
          @bands.push_back(Band {})
          @find_clusters(spans)
        }
      }

      if @next_to_find() == @band_count { @find_clusters([]) }
    }
    :thinned(clusters, findings) => {
      @findings.append(findings)
      for cluster in take clusters {
        @bands[cluster.first_band - @next_to_paste].unthinned -= 1
        for span in take cluster.spans { @bands[span.start.band - @next_to_paste].lines.push(span) }
      }
    }
    :pasted(paster) => {
      @paster = paster
      @written = @next_to_paste
    }
  }
}

// The number of bands, from the next to paste, that have all of their lines.
fn Agenda.finished_bands(self, at_most: Size) -> Size {
  closed = (@finder.first_open_band() else @next_to_find()) - @next_to_paste
  var count: Size = 0
  while count < min(closed, at_most) and @bands[count].unthinned == 0 { count += 1 }
  count
}

fn Agenda.paste_job(edit self) -> Job? {
  if @paster is none { return none }

  // Taking only a few lets another core sync those while this one pastes the next.
  count = @finished_bands(at_most: 4 * @pace.bands_per_job)
  if count == 0 or count < min(@pace.bands_per_job, @band_count - @next_to_paste) { return none }
  var lines = List<List<Span>>()
  while lines.size < count and @bands.pop_front() is some(band) { lines.push(take band.lines) }
  @next_to_paste += count
  :paste(try @paster.take(), lines)
}

// One core at a time waits for the disk while the others work, which leaves less for the last sync.
fn Agenda.sync_job(edit self) -> Job? {
  is_due = @written - @next_to_sync >= @pace.bands_per_sync and @written < @band_count
  if not is_due or @is_syncing { return none }
  (@next_to_sync, @is_syncing) = (@written, true)
  :sync
}

// Takes what a core has just done, and returns its next job.
pub fn Agenda.next(edit self, take report: Report) -> Job {
  @accept(report)
  if (@paste_job() else @sync_job()) is some(job) { return job }

  var clusters = List<Cluster>(), tiles = 0
  while tiles < @pace.tiles_per_job and @to_thin.pop_front() is some(cluster) {
    tiles += cluster.tile_count()
    clusters.push(cluster)
  }

  if not clusters.is_empty() { return :thin(clusters) }
  if @next_to_cut < @band_count {
    first = @next_to_cut
    @next_to_cut = min(first + @pace.bands_per_job, @band_count)
    return :cut(first, @next_to_cut)
  }

  // The cores that are still thinning or pasting will paste whatever is left. So this one is only
  // needed for the clusters in bands that are still being cut, or to sync what's being pasted.
  is_much_left = @band_count - @next_to_paste > @pace.bands_per_sync
  may_sync = @paster is none and is_much_left and not @is_syncing
  if @next_to_find() < @band_count or may_sync { :wait } else { :stop }
}

pub fn Agenda.take_findings(edit self) -> List<Finding> { @findings.take() }
