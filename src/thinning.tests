import ./pictures { blots, noise, painted_where, scattered }
import ./plain
import ./plain_losses

fn expect_the_rules(scan: Bitmap) {
  thinned = thin(scan)
  lines = thinned.lines
  expected = plain.thin(scan)
  expect lines == expected.lines
  expect thinned.losses == plain_losses.find(scan, expected)
  expect thin(lines).lines == lines
  for i, byte in lines.rows { expect (byte & ~scan.rows[i]) == 0 }
}

test "solid ink, at sizes around the edges of words and tiles" {
  (width, height) =
    (each(1, 2, 24, 25, 26, 27, 63, 64, 65, 255, 256, 257), each(1, 2, 15, 16, 17, 28, 29, 31))
  expect_the_rules(painted_where(width, height, (_, _) => true))
}

test "noise of any density" (width: u8, height: u8, density: u8, seed: u32) {
  expect_the_rules(noise(1 + Int(width), 1 + height % 64, F64(density) / 255.0, seed))
}

test "blots where tiles meet" (seed: u32) { expect_the_rules(blots(280, 70, 256, seed)) }

// The diagonal has one free end, and wears away a pixel at a time from there. So the change travels
// into tiles where nothing has happened for many passes.
test "a change wakes the tiles that it moves into" {
  (step_x, step_y, offset) = (each(-1, 1), each(-1, 1), each(-2, 0, 1, 7))
  var scan = Bitmap.blank(300, 64)
  for i in -24..24 {
    (x, y) = (256 + offset + i * step_x, 32 + i * step_y)
    scan.paint(x, y)
    if i < 20 { scan.paint(x + step_x, y) }
  }

  expect thin(scan).lines.ink_count() < 10
  expect_the_rules(scan)
}

test "several cores give the same answer, however they take turns" (seed: u32) {
  scan = scattered(seed)
  alone = thin(scan)
  pace = Pace {
    cores: 2 + seed % 3,
    bands_per_job: 1 + seed / 3 % 3,
    tiles_per_job: 1,
    bands_per_sync: 2,
  }

  simulate(() => { expect thin(scan, pace) == alone })
}

type Unreadable {}

test "every core stops if one can't read" {
  (scan, bad_band) = (scattered(1), each(0, 3, 7))
  pace = Pace { cores: 3, bands_per_job: 1, tiles_per_job: 1, bands_per_sync: 2 }
  simulate(() => {
    expect stream(
      scan.width,
      scan.height,
      pace,
      header: [],
      read: (at, edit into) => {
        if (at / 13 + 2) / 28 == bad_band { fail Unreadable {} }
        scan.read(at, edit into)
      },
      write: (_, _) => {},
      sync: () => {},
    ) fails Unreadable {}
  })
}

type Unwritable {}

const busy_pace = Pace { cores: 3, bands_per_job: 1, tiles_per_job: 1, bands_per_sync: 1 }

test "every core stops if one can't write" {
  scan = scattered(1)
  simulate(() => {
    expect stream(
      scan.width,
      scan.height,
      busy_pace,
      header: [],
      read: (at, edit into) => scan.read(at, edit into),
      write: (_, _) => fail Unwritable {},
      sync: () => {},
    ) fails Unwritable {}
  })
}

type Tally { count: Int = 0 }
fn Tally.add(edit self) { @count += 1 }
fn Tally.total(self) -> Int { @count }

locked port Syncs = Tally { add, total }

// Streams to a disk whose syncs fail, and returns how many were tried and whether the stream
// failed.
fn with_failing_syncs(scan: Bitmap) -> (Int, Bool) {
  with Syncs = Tally {} {
    has_failed = {
      _ = stream(
        scan.width,
        scan.height,
        busy_pace,
        header: [],
        read: (at, edit into) => scan.read(at, edit into),
        write: (_, _) => {},
        sync: () => {
          Syncs.add()
          fail Unwritable {}
        },
      )

      false
    } catch Unwritable(_) {
      true
    }

    (Syncs.total(), has_failed)
  }
}

test "every core stops if one can't sync" {
  scan = scattered(1)
  expect with_failing_syncs(scan) == (1, true)

  // Pasting comes first. So in a few orders, one core pastes it all before any is free to sync.
  simulate(() => {
    (syncs, has_failed) = with_failing_syncs(scan)
    expect syncs <= 1 and has_failed == (syncs == 1)
  })
}

// A file's time can miss a change, so `stream` has to cope with one by itself.
test "a scan that changes between bands never causes a panic" (seed: u32, changes: u8) {
  scans = [scattered(seed), noise(100, 200, F64(seed % 10) / 9.0, seed)]
  var size = 0
  _ = take_turns(
    100,
    200,
    busy_pace,
    turns: [],
    header: [],
    read: (at, edit into) => scans[(changes >> ((at / 13 + 2) / 28)) & 1].read(at, edit into),
    write: (_, bytes) => { size += bytes.size },
    sync: () => {},
  ) catch TornCluster(_) {
    expect changes != 0 and changes != 255
    return
  }

  expect size == 13 * 200
}

test "an image that fills several blocks of output is written in order" {
  scan = painted_where(each(2048, 2100), 600, (x, y) => x == y or x + y == 2000)
  expect thin(scan).lines == scan
}
