// The agenda only holds right work, and each place with ink stays in its hands until a job takes
// it.
part of agenda

pub spec fn are_bands(cut: [List<Span>], scan: Bitmap, first: Int) -> Bool {
  every i, spans in cut { are_band(spans, scan, first + i) }
}

pub spec fn all_have_lines(clusters: [Cluster], scan: Bitmap) -> Bool {
  every cluster in clusters { have_lines(cluster.spans, scan) }
}

pub spec fn are_lines_of_bands(lines: [List<Span>], scan: Bitmap, first: Int) -> Bool {
  every i, spans in lines { are_lines_of_band(spans, scan, first + i) }
}

pub spec fn Report.is_right(self, scan: Bitmap) -> Bool {
  match self {
    :cut(first, cut) => are_bands(cut, scan, first)
    :thinned(clusters, _) => all_have_lines(clusters, scan)
    :idle | :pasted(_) | :synced => true
  }
}

pub spec fn Report.has(self, place: Place) -> Bool {
  self is :thinned(clusters, _) and some_cover(clusters, place)
}

pub spec fn Report.paster(self) -> Paster? {
  if self is :pasted(paster) { some(paster) } else { none }
}

pub spec fn Job.is_right(self, scan: Bitmap, next_to_paste: Int) -> Bool {
  match self {
    :thin(clusters) => are_all_cut_from(clusters, scan)
    :paste(_, lines) => are_lines_of_bands(lines, scan, next_to_paste)
    :cut(_, _) | :sync | :wait | :stop => true
  }
}

pub spec fn Job.has(self, place: Place) -> Bool {
  match self {
    :thin(clusters) => some_cover(clusters, place)
    :paste(_, lines) => any spans in lines { cover(spans, place) }
    :cut(_, _) | :sync | :wait | :stop => false
  }
}

spec fn Agenda.unthinned(self) -> [Cluster] { @finder.growing + @to_thin.items() }

pub spec fn Agenda.found(self) -> Int { @next_to_paste + @bands.items().size }

spec fn Agenda.has_right_lines(self, scan: Bitmap) -> Bool {
  every i, band in @bands.items() { are_lines_of_band(band.lines, scan, @next_to_paste + i) }
}

spec fn Agenda.has_lines_at(self, place: Place) -> Bool {
  any band in @bands.items() { cover(band.lines, place) }
}

pub spec fn Agenda.is_right(self, scan: Bitmap) -> Bool {
  (every first, cut in @cut_early { are_bands(cut, scan, first) })
    and are_all_cut_from(@unthinned(), scan)
    and @has_right_lines(scan)
}

pub spec fn Agenda.has(self, place: Place) -> Bool {
  some_cover(@unthinned(), place) or @has_lines_at(place)
}

pub spec fn Agenda.has_nothing_in_hand(self) -> Bool {
  @found() == @next_to_paste and @unthinned() == []
}

pub spec fn Agenda.has_newly_found(self, earlier: Agenda, scan: Bitmap, place: Place) -> Bool {
  earlier.found() <= place.band < @found() and place.has_ink(scan)
}

// Whether it's still right, has all that it had, and has the ink of the bands that it has taken in.
spec fn Agenda.follows(self, earlier: Agenda, scan: Bitmap) -> Bool {
  @is_right(scan) and every place: Place {
    if earlier.has(place) or @has_newly_found(earlier, scan, place) { @has(place) }
  }
}

pub spec fn Agenda.carries_on(
  self,
  earlier: Agenda,
  report: Report,
  job: Job,
  scan: Bitmap,
) -> Bool {
  @is_right(scan) and job.is_right(scan, earlier.next_to_paste) and every place: Place {
    if earlier.has(place) or report.has(place) or @has_newly_found(earlier, scan, place) {
      @has(place) or job.has(place)
    }
  }
}

spec fn Agenda.has_same_pasting_as(self, earlier: Agenda) -> Bool {
  @next_to_paste == earlier.next_to_paste and identical(@paster, earlier.paster)
}

spec fn Agenda.has_same_bands_as(self, earlier: Agenda) -> Bool {
  @has_same_pasting_as(earlier)
    and @found() == earlier.found()
    and every i, band in @bands.items() { band.lines == earlier.bands.items()[i].lines }
}

spec fn Agenda.has_only_new_lines(self, earlier: Agenda) -> Bool {
  @has_same_pasting_as(earlier)
    and @found() == earlier.found()
    and @unthinned() == earlier.unthinned()
    and identical(@cut_early, earlier.cut_early)
}

// Whether the paster is either still here, or in this job with the bands from `first` on.
pub spec fn Agenda.passes_on(self, paster: Paster?, first: Int, job: Job) -> Bool {
  if job is :paste(given, lines) {
    identical(paster, some(given)) and @paster is none and @next_to_paste == first + lines.size
  } else {
    identical(@paster, paster) and @next_to_paste == first
  }
}

spec fn Agenda.has_split_with(self, earlier: Agenda, job: Job) -> Bool {
  @found() == earlier.found()
    and (every scan: Bitmap {
      if earlier.is_right(scan) {
        @is_right(scan) and job.is_right(scan, earlier.next_to_paste)
      }
    })
    and every place: Place {
      if earlier.has(place) { @has(place) or job.has(place) }
    }
}

spec fn Agenda.has_handed_out(self, earlier: Agenda, job: Job) -> Bool {
  @passes_on(earlier.paster, earlier.next_to_paste, job) and @has_split_with(earlier, job)
}

proof fn joins_clusters(one: [Cluster], other: [Cluster]) {
  claim every scan: Bitmap {
    are_all_cut_from(one + other, scan)
      == (are_all_cut_from(one, scan) and are_all_cut_from(other, scan))
  }

  claim every place: Place {
    some_cover(one + other, place) == (some_cover(one, place) or some_cover(other, place))
  }
}

proof fn queuing_regroups(
  were_growing: [Cluster],
  queued: [Cluster],
  spans: [Span],
  growing: [Cluster],
  complete: [Cluster],
) {
  require regroup(growing + complete, were_growing, spans)
  claim regroup(growing + (queued + complete), were_growing + queued, spans)

  joins_clusters(growing, complete)
  joins_clusters(queued, complete)
  joins_clusters(growing, queued + complete)
  joins_clusters(were_growing, queued)
}

proof fn band_is_in_hand(earlier: Agenda, agenda: Agenda, spans: [Span]) {
  require regroup(agenda.unthinned(), earlier.unthinned(), spans),
    identical(agenda.cut_early, earlier.cut_early)
  require agenda.next_to_paste == earlier.next_to_paste, agenda.found() == earlier.found() + 1
  require every i, band in agenda.bands.items() {
    band.lines
      == if i < earlier.bands.items().size { earlier.bands.items()[i].lines[..] } else { [] }
  }

  claim every scan: Bitmap {
    if earlier.is_right(scan) and are_band(spans, scan, earlier.found()) {
      agenda.follows(earlier, scan)
    }
  } by {
    unfold are_band(spans, scan, earlier.found())
    prove every i, band in earlier.bands.items() { agenda.bands.items()[i].lines == band.lines }
  }
}

proof fn closing_keeps_all(earlier: Agenda, agenda: Agenda) {
  require regroup(agenda.unthinned(), earlier.unthinned(), []),
    identical(agenda.cut_early, earlier.cut_early)
  require agenda.has_same_bands_as(earlier)
  claim every scan: Bitmap {
    if earlier.is_right(scan) { agenda.follows(earlier, scan) }
  }

  prove every i, band in earlier.bands.items() { agenda.bands.items()[i].lines == band.lines }
}

proof fn files_the_span(earlier: Agenda, agenda: Agenda, span: Span) {
  spec at = span.start.band - earlier.next_to_paste

  require agenda.has_only_new_lines(earlier), 0 <= at < agenda.bands.items().size
  require every i, band in earlier.bands.items() {
    agenda.bands.items()[i].lines == if i == at { band.lines + [span] } else { band.lines }
  }

  claim every scan: Bitmap {
    if earlier.has_right_lines(scan) and span.has_lines(scan) { agenda.has_right_lines(scan) }
  }

  claim every place: Place {
    if earlier.has_lines_at(place) or span.covers(place) { agenda.has_lines_at(place) }
  }

  prove every place: Place {
    if span.covers(place) or cover(earlier.bands.items()[at].lines, place) {
      cover(agenda.bands.items()[at].lines, place)
    }
  }
}

proof fn pastes_the_first_bands(earlier: Agenda, agenda: Agenda, lines: [List<Span>]) {
  require lines.size <= earlier.bands.items().size,
    agenda.next_to_paste == earlier.next_to_paste + lines.size
  require agenda.bands.items() == earlier.bands.items()[lines.size..]
  require every i, spans in lines { spans == earlier.bands.items()[i].lines }
  claim every scan: Bitmap {
    if earlier.has_right_lines(scan) {
      agenda.has_right_lines(scan) and are_lines_of_bands(lines, scan, earlier.next_to_paste)
    }
  }

  claim every place: Place {
    if earlier.has_lines_at(place) {
      agenda.has_lines_at(place) or any spans in lines { cover(spans, place) }
    }
  }

  prove every i, band in earlier.bands.items() {
    band.lines == if i < lines.size { lines[i] } else { agenda.bands.items()[i - lines.size].lines }
  }
}

proof fn thins_the_first_clusters(earlier: Agenda, agenda: Agenda, clusters: [Cluster]) {
  require clusters + agenda.to_thin.items() == earlier.to_thin.items(),
    agenda.finder.growing == earlier.finder.growing
  claim every scan: Bitmap {
    if are_all_cut_from(earlier.unthinned(), scan) {
      are_all_cut_from(agenda.unthinned(), scan) and are_all_cut_from(clusters, scan)
    }
  }

  claim every place: Place {
    if some_cover(earlier.unthinned(), place) {
      some_cover(agenda.unthinned(), place) or some_cover(clusters, place)
    }
  }

  joins_clusters(clusters, agenda.to_thin.items())
  joins_clusters(agenda.finder.growing, agenda.to_thin.items())
  joins_clusters(earlier.finder.growing, earlier.to_thin.items())
}
