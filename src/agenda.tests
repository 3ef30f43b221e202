import ./cutter { Cutter }
import ./pictures { painted_where }

// Does every job on one core, and returns a letter for each.
fn jobs_for(height: Size, is_ink: fn(Int, Int) -> Bool) -> Text {
  scan = painted_where(20, height, is_ink)
  pace = Pace { cores: 1, bands_per_job: 1, tiles_per_job: 1, bands_per_sync: 2 }
  var agenda = Agenda(height, pace, Paster(20, height, [])), cutter = Cutter(20, height)
  var report = Report.idle, letters = ""
  loop {
    (letter, done) = match take agenda.next(report) {
      :cut(band, _) =>
        ("c", Report.cut(band, [cutter.cut(band, (at, edit into) => scan.read(at, edit into))]))
      :thin(clusters) => ("t", Report.thinned(clusters, []))
      :paste(paster, bands) => ("p".repeat(bands.size), Report.pasted(paster))
      :sync => ("s", Report.synced)
      :wait => panic("there's no other core to wait for")
      :stop => return letters
    }

    letters.add(letter)
    report = done
  }
}

test "each band is written as soon as it's finished, and synced while there's more to do" {
  expect jobs_for(4 * 28, (x, y) => x == 10 and y % 28 == 10) == "ctpctpsctpctp"
}

test "a band waits for every cluster that reaches it" {
  expect jobs_for(4 * 28, (x, y) => x == 10 and 40 < y < 100) == "cpccctppp"
}
