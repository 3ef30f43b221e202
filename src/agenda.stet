// Decides what each core does next, as an image streams by. Bands are cut into tiles, each cluster
// of those is thinned by itself, and a band is pasted and written once all that reaches it is
// thinned. Later stages go first, so only about a line of lettering is in memory at a time.
import ./bitmap { Bitmap }
import ./clusters { Cluster, Finder, are_all_cut_from, regroup, some_cover }
import ./cutter { Span, are_band, cover, have_lines }
import ./inspection { Finding }
import ./paster { Paster, are_lines_of_band }
import ./tile { Place }

part proofs/agenda

pub type Job =
  | cut(first: Size, end: Size)  // these bands
  | thin(List<Cluster>)
  | paste(Paster, List<List<Span>>)  // the next bands
  | sync                             // what has been written so far
  | wait                             // for what other cores are doing
  | stop

pub type Report =
  | idle
  | cut(first: Size, List<List<Span>>)
  | thinned(List<Cluster>, List<Finding>)  // with their lines in place of the scan
  | pasted(Paster)
  | synced

type Count = Int where 1 <= it <= 1 << 16

// How the work is shared out, which doesn't affect the result.
pub data Pace {
  cores: Int where 1 <= it <= 64,
  bands_per_job: Count,
  tiles_per_job: Count,
  bands_per_sync: Size where it >= 1,  // With 0, a sync would always be due.
}

// A band that has been cut and isn't yet pasted.
type Band {
  lines: List<Span> = [],
  unthinned: Size = 0,  // the number of complete clusters that begin here and aren't thinned yet
}

pub type Agenda {
  band_count: Size,
  pace: Pace,
  next_to_cut: Size = 0,
  cut_early: Map<Int, List<List<Span>>> = Map(),  // by their first band, until it's their turn
  finder: Finder = Finder(),
  to_thin: Deque<Cluster> = Deque(),
  pub readonly next_to_paste: Size = 0,
  bands: Deque<Band> = Deque(),  // from that one to the last that the finder has seen
  pub readonly paster: Paster?,  // none while a core is using it
  written: Size = 0,             // the number of bands whose pasting is over
  next_to_sync: Size = 0,
  is_syncing: Bool = false,
  findings: List<Finding> = [],
}

pub fn Agenda.new(height: Size, pace: Pace, take paster: Paster) -> Agenda {
  claim result.has_nothing_in_hand()
    and result.next_to_paste == 0
    and identical(result.paster, some(paster))
  claim every scan: Bitmap { result.is_right(scan) }

  Agenda { band_count: tile.bands_for(height), pace, paster }
}

fn Agenda.next_to_find(self) -> Size { @next_to_paste + @bands.size }

fn Agenda.find_clusters(edit self, take spans: List<Span>) {
  claim @has_same_bands_as(old self) and identical(@cut_early, old @cut_early)
  claim regroup(@unthinned(), (old self).unthinned(), spans)

  complete = @finder.add(spans)
  spec found = complete
  for done, cluster in take complete {
    invariant @has_same_bands_as(old self)
      and @to_thin.items() == (old @to_thin).items() + found[..done]

    @bands[cluster.first_band - @next_to_paste].unthinned += 1
    @to_thin.push_back(cluster)
  }
}

fn Agenda.add_band(edit self, take spans: List<Span>) {
  claim @found() == (old self).found() + 1 and @has_same_pasting_as(old self)
  claim identical(@cut_early, old @cut_early)
  claim every scan: Bitmap {
    if (old self).is_right(scan) and are_band(spans, scan, (old self).found()) {
      @follows(old self, scan)
    }
  }

  @bands.push_back(Band {})
  @find_clusters(spans)
}

fn Agenda.accept_cut(edit self, first: Size, take cut: List<List<Span>>) {
  claim @has_same_pasting_as(old self)
  claim every scan: Bitmap {
    if (old self).is_right(scan) and are_bands(cut, scan, first) { @follows(old self, scan) }
  }

  spec is_given = cut
  @cut_early[first] = cut
  while @cut_early.swap_remove(@next_to_find()) is some(in_turn) {
    invariant every scan: Bitmap {
      if (old self).is_right(scan) and are_bands(is_given, scan, first) { @follows(old self, scan) }
    }

    spec (bands, from) = (in_turn, @found())
    for done, spans in take in_turn {
      invariant @has_same_pasting_as(old self) and @found() == from + done
      invariant every scan: Bitmap {
        if (old self).is_right(scan) and are_bands(is_given, scan, first) {
          @follows(old self, scan) and are_bands(bands, scan, from)
        }
      }

      @add_band(spans)
    }
  }

  spec before = self
  if @next_to_find() == @band_count {
    @find_clusters([])
    proof closing_keeps_all(before, self)
  }
}

// If a span came back after its band was pasted, this would panic, and not lose it.
fn Agenda.accept_lines(edit self, take span: Span) {
  claim @has_only_new_lines(old self)
  claim every scan: Bitmap {
    if (old self).has_right_lines(scan) and span.has_lines(scan) { @has_right_lines(scan) }
  }

  claim every place: Place {
    if (old self).has_lines_at(place) or span.covers(place) { @has_lines_at(place) }
  }

  @bands[span.start.band - @next_to_paste].lines.push(span)
}

fn Agenda.accept_thinned(edit self, take clusters: List<Cluster>) {
  claim @has_only_new_lines(old self)
  claim every scan: Bitmap {
    if (old self).has_right_lines(scan) and all_have_lines(clusters, scan) {
      @has_right_lines(scan)
    }
  }

  claim every place: Place {
    if (old self).has_lines_at(place) or some_cover(clusters, place) { @has_lines_at(place) }
  }

  for done, cluster in take clusters {
    invariant every scan: Bitmap {
      if (old self).has_right_lines(scan) and all_have_lines(old clusters, scan) {
        @has_right_lines(scan)
      }
    }

    invariant every place: Place {
      if (old self).has_lines_at(place) or some_cover((old clusters)[..done], place) {
        @has_lines_at(place)
      }
    }

    spec spans = cluster.spans
    @bands[cluster.first_band - @next_to_paste].unthinned -= 1
    for filed, span in take cluster.spans {
      invariant every scan: Bitmap {
        if (old self).has_right_lines(scan) and all_have_lines(old clusters, scan) {
          @has_right_lines(scan)
        }
      }

      invariant every place: Place {
        if (old self).has_lines_at(place)
            or some_cover((old clusters)[..done], place)
            or cover(spans[..filed], place) {
          @has_lines_at(place)
        }
      }

      @accept_lines(span)
    }
  }
}

fn Agenda.accept(edit self, take report: Report) {
  claim @next_to_paste == old @next_to_paste
    and identical(@paster, report.paster() else old @paster)
  claim every scan: Bitmap {
    if (old self).is_right(scan) and report.is_right(scan) { @follows(old self, scan) }
  }

  claim every place: Place {
    if report.has(place) { @has(place) }
  }

  match take report {
    :idle => {}
    :synced => @is_syncing = false
    :cut(first, cut) => @accept_cut(first, cut)
    :thinned(clusters, findings) => {
      @findings.append(findings)
      @accept_thinned(clusters)
    }
    :pasted(paster) => {
      @paster = paster
      @written = @next_to_paste
    }
  }
}

// The number of bands, from the next to paste, that have all of their lines.
fn Agenda.finished_bands(self, at_most: Size) -> Size {
  closed = (@finder.first_open_band() else @next_to_find()) - @next_to_paste
  var count: Size = 0
  while count < min(closed, at_most) and @bands[count].unthinned == 0 { count += 1 }
  count
}

fn Agenda.paste_job(edit self) -> Job? {
  claim if result is some(job) { @has_handed_out(old self, job) } else { identical(self, old self) }

  if @paster is none { return none }

  // Taking only a few lets another core sync those while this one pastes the next.
  count = @finished_bands(at_most: 4 * @pace.bands_per_job)
  if count == 0 or count < min(@pace.bands_per_job, @band_count - @next_to_paste) { return none }
  var lines = List<List<Span>>()
  while lines.size < count and @bands.pop_front() is some(band) { lines.push(take band.lines) }

  @next_to_paste += count
  proof pastes_the_first_bands(old self, self, lines)
  :paste(try @paster.take(), lines)
}

// One core at a time waits for the disk while the others work, which leaves less for the last sync.
fn Agenda.sync_job(edit self) -> Job? {
  is_due = @written - @next_to_sync >= @pace.bands_per_sync and @written < @band_count
  if not is_due or @is_syncing { return none }
  (@next_to_sync, @is_syncing) = (@written, true)
  :sync
}

fn Agenda.thin_job(edit self) -> Job? {
  claim @has_handed_out(old self, result else :wait)

  var clusters = List<Cluster>(), tiles = 0
  while tiles < @pace.tiles_per_job and @to_thin.pop_front() is some(cluster) {
    invariant clusters + @to_thin.items() == (old @to_thin).items()

    tiles += cluster.tile_count()
    clusters.push(cluster)
  }

  if clusters.is_empty() { none } else { :thin(clusters) }
}

fn Agenda.next_job(edit self) -> Job {
  claim @has_handed_out(old self, result)

  if (@paste_job() else @sync_job() else @thin_job()) is some(job) { return job }
  if @next_to_cut < @band_count {
    first = @next_to_cut
    @next_to_cut = min(first + @pace.bands_per_job, @band_count)
    return :cut(first, @next_to_cut)
  }

  // The cores that are still thinning or pasting will paste whatever is left. So this one is only
  // needed for the clusters in bands that are still being cut, or to sync what's being pasted.
  is_much_left = @band_count - @next_to_paste > @pace.bands_per_sync
  may_sync = @paster is none and is_much_left and not @is_syncing
  if @next_to_find() < @band_count or may_sync { :wait } else { :stop }
}

// Takes what a core has just done, and returns its next job.
pub fn Agenda.next(edit self, take report: Report) -> Job {
  // There's only ever one paster, which is given the bands in order.
  claim @passes_on(report.paster() else old @paster, old @next_to_paste, result)

  // Given right work, it hands out right work, and none of the scan's ink goes missing.
  claim every scan: Bitmap {
    if (old self).is_right(scan) and report.is_right(scan) {
      @carries_on(old self, report, result, scan)
    }
  }

  @accept(report)
  @next_job()
}

// Returns the findings, once every core has stopped. It panics unless the whole image was written.
pub fn Agenda.finish(edit self) -> List<Finding> {
  claim (old self).has_nothing_in_hand()
    and (old @paster) is some(paster)
    and paster.has_written_all()

  is_idle = @bands.is_empty() and @to_thin.is_empty() and @finder.growing.is_empty()
  if not (is_idle and @paster is some(paster) and paster.has_written_all()) {
    panic("the cores only stop when every band is written")
  }

  @findings.take()
}
