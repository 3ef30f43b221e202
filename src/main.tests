// These tests run the real main on a simulated machine.
import server/scenarios {
  CommandResult, check_all_or_nothing, main_host, power_loss, read_file, read_file_bytes,
  run_command, write_file,
}
import sim
import ./pictures { blots, painted_where }

const bar = "P1 8 3 11111111 11111111 11111111"
const bar_lines = "P4\n8 3\n\0\u{7c}\0"

fn with_tool(scene: fn()) {
  scenarios.run(main, autostart: false, files: [("bar.pbm", bar)], scene)
}

fn refusal(exit_code: Int, message: Str) -> CommandResult {
  CommandResult { exit_code, stderr: "centerline: {message}\n" }
}

test "thins a file, by either version" with scenarios {
  with_tool(() => {
    expect run_command("thin bar.pbm lines.pbm {each("", "--plain")}") == CommandResult {}
    expect read_file("lines.pbm") == bar_lines
  })
}

test "thins from standard input to standard output, and the result stays as it is" with scenarios {
  with_tool(() => {
    expect run_command("thin - -", input: bar) == CommandResult { stdout: bar_lines }
    expect run_command("thin - -", input: bar_lines) == CommandResult { stdout: bar_lines }
  })
}

test "the scan is never overwritten" with scenarios {
  with_tool(() => {
    expect run_command("thin bar.pbm ./bar.pbm")
      == refusal(2, "the lines would overwrite the original")
    expect read_file("bar.pbm") == bar
  })
}

test "a damaged scan is refused, and earlier lines are left alone" with scenarios {
  with_tool(() => {
    write_file("lines.pbm", "earlier")
    expect run_command("thin - lines.pbm", input: "P1 8 3 1111")
      == refusal(1, "the file ends before the image does")
    expect read_file("lines.pbm") == "earlier"
  })
}

test "a file that can't be read or written is named" with scenarios {
  with_tool(() => {
    expect run_command("thin x lines.pbm") == refusal(2, "\"x\": no such file or folder")
    expect run_command("thin bar.pbm x/lines.pbm")
      == refusal(3, "couldn't write the image: \"x/lines.pbm\": no such file or folder")
  })
}

test "whatever fails, the lines are the old ones or the new ones" with scenarios {
  with_tool(() => {
    write_file("lines.pbm", "earlier")
    check_all_or_nothing("thin bar.pbm lines.pbm")
  })
}

test "an erased dot gets a warning, and the lines are still written" with scenarios {
  with_tool(() => {
    expect run_command("thin - -", input: "P1 5 2 01100 01101") == CommandResult {
      stdout: "P4\n5 2\n\0\u{8}",
      stderr: "centerline: warning: a dot or stroke was erased completely, at x 1 to 2, y 0 to 1\n",
    }
  })
}

test "a diagonal that wears away gets a warning, from either version" with scenarios {
  with_tool(() => {
    scan = "P1 6 6 100000 110000 011000 001100 000110 000001"
    expect run_command("thin - lines.pbm {each("", "--plain")}", input: scan) == CommandResult {
      stderr: "centerline: warning: the line of a diagonal stroke wore away, at x 0 to 3, y 0 to 3\n",
    }
  })
}

test "a raw file gives the same lines and warnings by either version" (seed: u32) with scenarios {
  with_tool(() => {
    write_file("scan.pbm", pbm.encode(blots(60, 70, 30, seed)))
    expected = run_command("thin scan.pbm plain.pbm --plain")
    expect run_command("thin scan.pbm lines.pbm") == expected
    expect read_file_bytes("lines.pbm") == read_file_bytes("plain.pbm")
  })
}

// Two rows of "##......", padded as given.
fn raw_dot(comment: Str = "", ending: Str = "") -> List<u8> {
  concat(["P4\n#{comment}\n8 2\n", [u8(0xc0), 0xc0], ending])
}

const dot_warning =
  "centerline: warning: a dot or stroke was erased completely, at x 0 to 1, y 0 to 1\n"

test "a raw file may have a header or an ending of any length" with scenarios {
  with_tool(() => {
    write_file("dot.pbm", raw_dot("x".repeat(each(0, 4087, 4088)), "\n".repeat(each(0, 1, 4097))))
    expect run_command("thin dot.pbm lines.pbm") == CommandResult { stderr: dot_warning }
    expect read_file("lines.pbm") == "P4\n8 2\n\0\0"
    expect run_command("thin dot.pbm -")
      == CommandResult { stdout: "P4\n8 2\n\0\0", stderr: dot_warning }
  })
}

test "a damaged raw file is refused before anything is written" with scenarios {
  with_tool(() => {
    write_file("lines.pbm", "earlier")
    write_file("dot.pbm", raw_dot()[..10])
    expect run_command("thin dot.pbm lines.pbm")
      == refusal(1, "the file ends before the image does")
    write_file("dot.pbm", raw_dot(ending: " ".repeat(each(0, 4096)) + "x"))
    expect run_command("thin dot.pbm lines.pbm")
      == refusal(1, "there's more data after the image, such as a second page")
    expect read_file("lines.pbm") == "earlier"
  })
}

test "a raw file's warnings are given even if its lines can't be written" with scenarios {
  with_tool(() => {
    write_file("dot.pbm", raw_dot())
    problem = refusal(3, "couldn't write the image: \"x/lines.pbm\": no such file or folder")
    expect run_command("thin dot.pbm x/lines.pbm")
      == CommandResult { exit_code: 3, stderr: dot_warning + problem.stderr }
  })
}

test "whatever fails as a raw file streams by, the lines are the old or the new" with scenarios {
  with_tool(() => {
    write_file("scan.pbm", pbm.encode(blots(20, 60, 10, 1)))
    write_file("lines.pbm", "earlier")
    check_all_or_nothing("thin scan.pbm lines.pbm")
  })
}

// Large enough for several cores, and for syncs on the way. Its dashes are already thin.
fn large_scan(has_dot: Bool) -> List<u8> {
  var image = Bitmap.blank(2000, 2000)
  for y in 10..2000 by 40 {
    for x in 0..3 { image.paint(y + x, y) }
  }

  if has_dot {
    for i in 0..4 { image.paint(i % 2, i / 2) }
  }

  pbm.encode(image)
}

const large_with_dot = large_scan(true)
const large_lines = large_scan(false)

fn with_large_scan(scene: fn()) {
  scenarios.run(
    main,
    autostart: false,
    settings: ["STET_CORES=3"],
    files: [("lines.pbm", "earlier")],
    () => {
      write_file("scan.pbm", large_with_dot)
      scene()
    },
  )
}

// Expects these lines after a power cut, and no draft beside them.
fn expect_to_keep(lines: [u8]) {
  expect main_host().edit_disk(disk => disk.files.keys().sorted()) == ["lines.pbm", "scan.pbm"]
  power_loss()
  expect read_file_bytes("lines.pbm") is some(kept) and kept == lines
}

// The header has been checked by the tenth file operation, and there are then 72 bands to read.
test "a raw scan that's cut short while several cores read it is refused" with scenarios {
  set_time_limit(120s)
  with_large_scan(() => {
    (operation, lost_bytes) = (each(10, 35, 70), each(1, 100_000))
    (run, _) = sim.pause_at_file_operation(
      operation,
      1m,
      () => run_command("thin scan.pbm lines.pbm"),
      _ => write_file("scan.pbm", large_with_dot[..large_with_dot.size - lost_bytes]),
    )

    expect run == refusal(2, "\"scan.pbm\": it's busy")
    expect_to_keep("earlier")
  })
}

// A sync that fails loses its writes, though later ones succeed. So the draft can't be used.
test "if one sync fails while several cores are at work, the lines are written afresh"
    with scenarios {
  set_time_limit(120s)
  with_large_scan(() => {
    (run, failure) = sim.pause_at_file_operation(
      each(10, 50),
      1m,
      () => run_command("thin scan.pbm lines.pbm"),
      _ => main_host().edit_disk(disk => { disk.failing_syncs = 1 }),
    )

    expect failure is not none and main_host().edit_disk(disk => disk.failing_syncs) == 0
    expect run == CommandResult { stderr: dot_warning }
    expect_to_keep(large_lines)
  })
}

// One core would only sync twice in all, so this also shows that the scene has several.
test "if syncs keep failing while several cores are at work, the earlier lines stay"
    with scenarios {
  set_time_limit(120s)
  with_large_scan(() => {
    good_syncs = each(0, 3)
    main_host().edit_disk(disk => { disk.syncs_before_failure = good_syncs })
    problem = refusal(3, "couldn't write the image: \"lines.pbm\": the system reported an error")
    expect run_command("thin scan.pbm lines.pbm")
      == CommandResult { exit_code: 3, stderr: dot_warning + problem.stderr }
    expect_to_keep("earlier")
  })
}

// Bands that are read before and after the change disagree about the rows that they share.
test "a raw scan that's rewritten while several cores read it is refused" with scenarios {
  set_time_limit(120s)
  with_large_scan(() => {
    // One has a line down its left edge. The other differs only by its dot.
    var ruled = Bitmap.blank(2000, 2000)
    for y in 0..2000 { ruled.paint(0, y) }
    (operation, rescanned) = (each(20, 50), each(pbm.encode(ruled), large_lines))
    (run, _) = sim.pause_at_file_operation(
      operation,
      1m,
      () => run_command("thin scan.pbm lines.pbm"),
      _ => write_file("scan.pbm", rescanned),
    )

    expect run == refusal(2, "\"scan.pbm\": it's busy")
    expect_to_keep("earlier")
  })
}

// Rewrites the scan in place, and puts its time back, as `cp -p` can.
fn rewrite_keeping_time(contents: [u8]) {
  before = io.stat("scan.pbm") else panic("the scan is there")
  write_file("scan.pbm", contents)
  file_details.set_times("scan.pbm", before.modified, before.modified)
}

test "a raw scan that's rewritten with the same size and time is refused" with scenarios {
  set_time_limit(120s)
  with_large_scan(() => {
    (run, _) = sim.pause_at_file_operation(
      50,
      1m,
      () => run_command("thin scan.pbm lines.pbm"),
      _ => rewrite_keeping_time(large_lines),
    )

    expect run == refusal(2, "\"scan.pbm\": it's busy")
    expect_to_keep("earlier")
  })
}

// Three bands, with a speck in the first and in the last. It's its own center lines.
fn specks(column: Size) -> List<u8> {
  pbm.encode(painted_where(8, 70, (x, y) => x == column and y is 0 | 69))
}

test "whenever a scan is rewritten, the lines are of one scan or aren't written" with scenarios {
  with_tool(() => {
    write_file("scan.pbm", specks(0))
    (version, operation) = (each("", "--plain"), each(1..=30))
    (run, rewrite) = sim.pause_at_file_operation(
      operation,
      1m,
      () => run_command("thin scan.pbm lines.pbm {version}"),
      _ => rewrite_keeping_time(specks(7)),
    )

    if operation == 30 { expect rewrite is none }  // So no operation was left out.
    if read_file_bytes("lines.pbm") is some(lines) {
      expect run == CommandResult {} and (lines == specks(0) or lines == specks(7))
    } else {
      expect rewrite is not none and run == refusal(2, "\"scan.pbm\": it's busy")
    }
  })
}
