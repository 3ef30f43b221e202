import ./pbm
import ./pictures { scattered }
import ./plain

// The claim leaves out runs that panic, so this is what shows that workers finish in any order.
test "in any order of turns, the file is written once, from start to end" (turns: [u8], seed: u32) {
  scan = scattered(seed)
  pace = Pace { cores: 1 + seed % 5, bands_per_job: 1, tiles_per_job: 1, bands_per_sync: 2 }
  var file = List<u8>()
  _ = take_turns(
    scan.width,
    scan.height,
    pace,
    turns,
    pbm.raw_header(scan.width, scan.height),
    read: (at, edit into) => scan.read(at, edit into),
    write: (at, bytes) => {
      expect at == file.size
      file.extend(bytes)
    },
    sync: () => {},
  )

  expect file == pbm.encode(plain.thin(scan).lines)
}
