// A scan that changes during a run is refused. test/rewritten.py tries that on a real disk.
import file_details
import io
import sim
import server/scenarios { CommandResult, read_file_bytes, run_command, write_file }
import /src/bitmap { Bitmap }
import /src/main { with_tool }
import /src/pbm
import /src/pictures { painted_where }
import ./helpers { expect_to_keep, large_lines, large_with_dot, refusal, with_large_scan }

// The header has been checked by the tenth file operation, and there are then 72 bands to read.
test "a raw scan that's cut short while several cores read it is refused" with scenarios {
  set_time_limit(120s)
  with_large_scan(() => {
    (operation, lost_bytes) = (each(10, 35, 70), each(1, 100_000))
    (run, _) = sim.pause_at_file_operation(
      operation,
      1m,
      () => run_command("thin scan.pbm lines.pbm"),
      _ => write_file("scan.pbm", large_with_dot[..large_with_dot.size - lost_bytes]),
    )

    expect run == refusal(2, "\"scan.pbm\": it's busy")
    expect_to_keep("earlier")
  })
}

// Bands that are read before and after the change disagree about the rows that they share.
test "a raw scan that's rewritten while several cores read it is refused" with scenarios {
  set_time_limit(120s)
  with_large_scan(() => {
    // One has a line down its left edge. The other differs only by its dot.
    var ruled = Bitmap.blank(2000, 2000)
    for y in 0..2000 { ruled.paint(0, y) }
    (operation, rescanned) = (each(20, 50), each(pbm.encode(ruled), large_lines))
    (run, _) = sim.pause_at_file_operation(
      operation,
      1m,
      () => run_command("thin scan.pbm lines.pbm"),
      _ => write_file("scan.pbm", rescanned),
    )

    expect run == refusal(2, "\"scan.pbm\": it's busy")
    expect_to_keep("earlier")
  })
}

// Rewrites the scan in place, and puts its time back, as `cp -p` can.
fn rewrite_keeping_time(contents: [u8]) {
  before = io.stat("scan.pbm") else panic("the scan is there")
  write_file("scan.pbm", contents)
  file_details.set_times("scan.pbm", before.modified, before.modified)
}

test "a raw scan that's rewritten with the same size and time is refused" with scenarios {
  set_time_limit(120s)
  with_large_scan(() => {
    (run, _) = sim.pause_at_file_operation(
      50,
      1m,
      () => run_command("thin scan.pbm lines.pbm"),
      _ => rewrite_keeping_time(large_lines),
    )

    expect run == refusal(2, "\"scan.pbm\": it's busy")
    expect_to_keep("earlier")
  })
}

// Three bands, with a speck in the first and in the last. It's its own center lines.
fn specks(column: Size) -> List<u8> {
  pbm.encode(painted_where(8, 70, (x, y) => x == column and y is 0 | 69))
}

test "whenever a scan is rewritten, the lines are of one scan or aren't written" with scenarios {
  with_tool(() => {
    write_file("scan.pbm", specks(0))
    (version, operation) = (each("", "--plain"), each(1..=30))
    (run, rewrite) = sim.pause_at_file_operation(
      operation,
      1m,
      () => run_command("thin scan.pbm lines.pbm {version}"),
      _ => rewrite_keeping_time(specks(7)),
    )

    if operation == 30 { expect rewrite is none }  // So no operation was left out.
    if read_file_bytes("lines.pbm") is some(lines) {
      expect run == CommandResult {} and (lines == specks(0) or lines == specks(7))
    } else {
      expect rewrite is not none and run == refusal(2, "\"scan.pbm\": it's busy")
    }
  })
}
