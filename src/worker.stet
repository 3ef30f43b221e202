// Does the agenda's jobs. Each core has a worker.
import ./agenda { Job, Report, all_have_lines, are_bands, are_lines_of_bands }
import ./bitmap { Bitmap }
import ./clusters { Cluster, are_all_cut_from, some_cover }
import ./cutter { Cutter, Span, cover }
import ./inspection { Finding }
import ./model { Goal }
import ./paster { Paster }
import ./tile { Place }
import ./transfers { reads_agree_with, send, writes_make }
import ./workbench { Workbench }

pub type Worker { cutter: Cutter, bench: Workbench }

pub fn Worker.new(width: Size, height: Size) -> Worker {
  claim result.size() == (width, height)

  Worker { cutter: Cutter(width, height), bench: Workbench() }
}

pub spec fn Worker.size(self) -> (Int, Int) { (@cutter.width, @cutter.height) }

fn cut<E>(
  edit cutter: Cutter,
  first: Size,
  end: Size,
  read: fn(Size, edit [u8]) fails E,
) -> List<List<Span>> {
  claim cutter.width == old cutter.width and cutter.height == old cutter.height
  claim every scan: Bitmap {
    if succeeds and cutter.is_for(scan) and reads_agree_with(scan) {
      are_bands(result, scan, first)
    }
  }

  var bands = List<List<Span>>()
  for band in first..end { bands.push(cutter.cut(band, read)) }

  bands
}

fn thin(edit bench: Workbench, take clusters: List<Cluster>) -> Report {
  claim if succeeds {
    result is :thinned(thinned, _)
      and thinned.size == clusters.size
      and every i, cluster in clusters { thinned[i].is_thinning_of(cluster) }
  }

  var findings = List<Finding>()
  for edit cluster in clusters { bench.thin(edit cluster, edit findings) }

  :thinned(clusters, findings)
}

// Whether a paster is an earlier one with these bands added.
pub spec fn has_pasted(paster: Paster, earlier: Paster, bands: [List<Span>]) -> Bool {
  paster.next_band == earlier.next_band + bands.size
    and earlier.sent.is_prefix_of(paster.sent)
    and every goal: Goal {
      if earlier.is_right(goal) and are_lines_of_bands(bands, goal.scan, earlier.next_band) {
        paster.is_right(goal) and every place: Place {
          if earlier.has_place(goal, place) or (any spans in bands { cover(spans, place) }) {
            paster.has_place(goal, place)
          }
        }
      }
    }
}

fn paste<E>(
  take paster: Paster,
  take bands: List<List<Span>>,
  write: fn(Size, [u8]) fails E,
) -> Paster {
  claim if succeeds {
    has_pasted(result, paster, bands) and writes_make(result.sent, paster.sent.size)
  }

  for spans in take bands { paster.add_band(spans, write) }

  paster
}

pub fn Worker.do<E>(
  edit self,
  take job: Job,
  read: fn(Size, edit [u8]) fails E,
  write: fn(Size, [u8]) fails E,
  sync: fn() fails E,
) -> Report {
  claim @size() == (old self).size()
  claim every scan: Bitmap, first: Size {
    if succeeds
        and @size() == (scan.width, scan.height)
        and reads_agree_with(scan)
        and job.is_right(scan, first) {
      result.is_right(scan)
    }
  }

  claim if succeeds {
    if job is :paste(paster, bands) {
      result is :pasted(after)
        and has_pasted(after, paster, bands)
        and writes_make(after.sent, paster.sent.size)
    } else {
      result.paster() is none and send never called and every place: Place {
        if job.has(place) { result.has(place) }
      }
    }
  }

  match take job {
    :cut(first, end) => :cut(first, cut(edit @cutter, first, end, read))
    :thin(clusters) => thin(edit @bench, clusters)
    :paste(paster, bands) => :pasted(paste(paster, bands, write))
    :sync => {
      sync()
      :synced
    }
    :wait | :stop => :idle
  }
}
