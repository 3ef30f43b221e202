// The agenda only holds right work, and each place with ink stays in its hands until a job takes
// it.
part of agenda

pub spec fn are_bands(cut: [List<Span>], scan: Bitmap, first: Int) -> Bool {
  every i, spans in cut { are_band(spans, scan, first + i) }
}

pub spec fn all_have_lines(clusters: [Cluster], scan: Bitmap) -> Bool {
  every cluster in clusters { have_lines(cluster.spans, scan) }
}

pub spec fn are_lines_of_bands(lines: [List<Span>], scan: Bitmap, first: Int) -> Bool {
  every i, spans in lines { are_lines_of_band(spans, scan, first + i) }
}

pub spec fn Report.is_right(self, scan: Bitmap) -> Bool {
  match self {
    :cut(first, cut) => are_bands(cut, scan, first)
    :thinned(clusters, _) => all_have_lines(clusters, scan)
    :idle | :pasted(_) | :synced => true
  }
}

pub spec fn Report.has(self, place: Place) -> Bool {
  self is :thinned(clusters, _) and some_cover(clusters, place)
}

pub spec fn Report.paster(self) -> Paster? {
  if self is :pasted(paster) { some(paster) } else { none }
}

pub spec fn Job.is_right(self, scan: Bitmap, next_to_paste: Int) -> Bool {
  match self {
    :thin(clusters) => are_all_cut_from(clusters, scan)
    :paste(_, lines) => are_lines_of_bands(lines, scan, next_to_paste)
    :cut(_, _) | :sync | :wait | :stop => true
  }
}

pub spec fn Job.has(self, place: Place) -> Bool {
  match self {
    :thin(clusters) => some_cover(clusters, place)
    :paste(_, lines) => any spans in lines { cover(spans, place) }
    :cut(_, _) | :sync | :wait | :stop => false
  }
}

spec fn Agenda.unthinned(self) -> [Cluster] { @finder.growing + @to_thin.items() }

pub spec fn Agenda.found(self) -> Int { @next_to_paste + @bands.items().size }

spec fn Agenda.has_right_lines(self, scan: Bitmap) -> Bool {
  every i, band in @bands.items() { are_lines_of_band(band.lines, scan, @next_to_paste + i) }
}

spec fn Agenda.has_lines_at(self, place: Place) -> Bool {
  any band in @bands.items() { cover(band.lines, place) }
}

pub spec fn Agenda.is_right(self, scan: Bitmap) -> Bool {
  (every first, cut in @cut_early { are_bands(cut, scan, first) })
    and are_all_cut_from(@unthinned(), scan)
    and @has_right_lines(scan)
}

pub spec fn Agenda.has(self, place: Place) -> Bool {
  some_cover(@unthinned(), place) or @has_lines_at(place)
}

pub spec fn Agenda.has_nothing_in_hand(self) -> Bool {
  @found() == @next_to_paste and @unthinned() == []
}

pub spec fn Agenda.has_newly_found(self, earlier: Agenda, scan: Bitmap, place: Place) -> Bool {
  earlier.found() <= place.band < @found() and place.has_ink(scan)
}

// Whether it's still right, has all that it had, and has the ink of the bands that it has taken in.
spec fn Agenda.follows(self, earlier: Agenda, scan: Bitmap) -> Bool {
  @is_right(scan) and every place: Place {
    if earlier.has(place) or @has_newly_found(earlier, scan, place) { @has(place) }
  }
}

pub spec fn Agenda.carries_on(
  self,
  earlier: Agenda,
  report: Report,
  job: Job,
  scan: Bitmap,
) -> Bool {
  @is_right(scan) and job.is_right(scan, earlier.next_to_paste) and every place: Place {
    if earlier.has(place) or report.has(place) or @has_newly_found(earlier, scan, place) {
      @has(place) or job.has(place)
    }
  }
}

spec fn Agenda.has_same_pasting_as(self, earlier: Agenda) -> Bool {
  @next_to_paste == earlier.next_to_paste and identical(@paster, earlier.paster)
}

spec fn Agenda.has_same_bands_as(self, earlier: Agenda) -> Bool {
  @has_same_pasting_as(earlier)
    and @found() == earlier.found()
    and every i, band in @bands.items() { band.lines == earlier.bands.items()[i].lines }
}

spec fn Agenda.has_only_new_lines(self, earlier: Agenda) -> Bool {
  @has_same_pasting_as(earlier)
    and @found() == earlier.found()
    and @unthinned() == earlier.unthinned()
    and identical(@cut_early, earlier.cut_early)
}

// Whether the paster is either still here, or in this job with the bands from `first` on.
pub spec fn Agenda.passes_on(self, paster: Paster?, first: Int, job: Job) -> Bool {
  if job is :paste(given, lines) {
    identical(paster, some(given)) and @paster is none and @next_to_paste == first + lines.size
  } else {
    identical(@paster, paster) and @next_to_paste == first
  }
}

spec fn Agenda.has_split_with(self, earlier: Agenda, job: Job) -> Bool {
  @found() == earlier.found()
    and (every scan: Bitmap {
      if earlier.is_right(scan) {
        @is_right(scan) and job.is_right(scan, earlier.next_to_paste)
      }
    })
    and every place: Place {
      if earlier.has(place) { @has(place) or job.has(place) }
    }
}

spec fn Agenda.has_handed_out(self, earlier: Agenda, job: Job) -> Bool {
  @passes_on(earlier.paster, earlier.next_to_paste, job) and @has_split_with(earlier, job)
}

proof fn closing_keeps_all(earlier: Agenda, agenda: Agenda) {
  require regroup(agenda.unthinned(), earlier.unthinned(), []),
    identical(agenda.cut_early, earlier.cut_early)
  require agenda.has_same_bands_as(earlier)
  claim every scan: Bitmap {
    if earlier.is_right(scan) { agenda.follows(earlier, scan) }
  }
}

proof fn pastes_the_first_bands(earlier: Agenda, agenda: Agenda, lines: [List<Span>]) {
  require lines.size <= earlier.bands.items().size,
    agenda.next_to_paste == earlier.next_to_paste + lines.size
  require agenda.bands.items() == earlier.bands.items()[lines.size..]
  require every i, spans in lines { spans == earlier.bands.items()[i].lines }
  claim every scan: Bitmap {
    if earlier.has_right_lines(scan) {
      agenda.has_right_lines(scan) and are_lines_of_bands(lines, scan, earlier.next_to_paste)
    }
  }

  claim every place: Place {
    if earlier.has_lines_at(place) {
      agenda.has_lines_at(place) or any spans in lines { cover(spans, place) }
    }
  }
}
