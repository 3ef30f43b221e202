// These tests run the real main on a simulated machine.
import file_details
import server/scenarios {
  CommandResult, check_all_or_nothing, main_host, power_loss, read_file, read_file_bytes,
  run_command, write_file,
}
import sim
import ./losses { Loss }
import ./pictures { blots, noise, painted_where, pixels, thick_x }
import ./slow_tracing

const bar = "P1 8 3 11111111 11111111 11111111"
const bar_lines = "P4\n8 3\n\0\u{7c}\0"

fn with_tool(scene: fn()) {
  scenarios.run(main, autostart: false, files: [("bar.pbm", bar)], scene)
}

fn refusal(exit_code: Int, message: Str) -> CommandResult {
  CommandResult { exit_code, stderr: "centerline: {message}\n" }
}

fn warning(words: Str, place: Str) -> Text { "centerline: warning: {words}, at {place}\n" }

fn erased_warning(place: Str) -> Text { warning("a dot or stroke was erased completely", place) }
fn worn_warning(place: Str) -> Text { warning("the line of a diagonal stroke wore away", place) }
fn gap_warning(place: Str) -> Text { warning("a line has a gap where the scan has no ink", place) }

test "thins a file, by either version" with scenarios {
  with_tool(() => {
    expect run_command("thin bar.pbm lines.pbm {each("", "--plain")}") == CommandResult {}
    expect read_file("lines.pbm") == bar_lines
  })
}

test "thins from standard input to standard output, and the result stays as it is" with scenarios {
  with_tool(() => {
    expect run_command("thin - -", input: bar) == CommandResult { stdout: bar_lines }
    expect run_command("thin - -", input: bar_lines) == CommandResult { stdout: bar_lines }
  })
}

test "the scan is never overwritten" with scenarios {
  with_tool(() => {
    expect run_command("thin bar.pbm ./bar.pbm")
      == refusal(2, "the lines would overwrite the original")
    expect read_file("bar.pbm") == bar
  })
}

test "a damaged scan is refused, and earlier lines are left alone" with scenarios {
  with_tool(() => {
    write_file("lines.pbm", "earlier")
    expect run_command("thin - lines.pbm", input: "P1 8 3 1111")
      == refusal(1, "the file ends before the image does")
    expect read_file("lines.pbm") == "earlier"
  })
}

test "a file that can't be read or written is named" with scenarios {
  with_tool(() => {
    expect run_command("thin x lines.pbm") == refusal(2, "\"x\": no such file or folder")
    expect run_command("thin bar.pbm x/lines.pbm")
      == refusal(3, "couldn't write the image: \"x/lines.pbm\": no such file or folder")
  })
}

test "whatever fails, the lines are the old ones or the new ones" with scenarios {
  with_tool(() => {
    write_file("lines.pbm", "earlier")
    check_all_or_nothing("thin bar.pbm lines.pbm")
  })
}

test "an erased dot gets a warning, and the lines are still written" with scenarios {
  with_tool(() => {
    expect run_command("thin - -", input: "P1 5 2 01100 01101")
      == CommandResult { stdout: "P4\n5 2\n\0\u{8}", stderr: erased_warning("x 1 to 2, y 0 to 1") }
  })
}

test "a diagonal that wears away gets a warning, from either version" with scenarios {
  with_tool(() => {
    scan = "P1 6 6 100000 110000 011000 001100 000110 000001"
    expect run_command("thin - lines.pbm {each("", "--plain")}", input: scan)
      == CommandResult { stderr: worn_warning("x 0 to 3, y 0 to 3") }
  })
}

test "a raw file gives the same lines and warnings by either version" (seed: u32) with scenarios {
  with_tool(() => {
    write_file("scan.pbm", pbm.encode(blots(60, 70, 30, seed)))
    expected = run_command("thin scan.pbm plain.pbm --plain")
    expect run_command("thin scan.pbm lines.pbm") == expected
    expect read_file_bytes("lines.pbm") == read_file_bytes("plain.pbm")
  })
}

// Two rows of "##......", padded as given.
fn raw_dot(comment: Str = "", ending: Str = "") -> List<u8> {
  concat(["P4\n#{comment}\n8 2\n", [u8(0xc0), 0xc0], ending])
}

test "a raw file may have a header or an ending of any length" with scenarios {
  with_tool(() => {
    write_file("dot.pbm", raw_dot("x".repeat(each(0, 4087, 4088)), "\n".repeat(each(0, 1, 4097))))
    expect run_command("thin dot.pbm lines.pbm")
      == CommandResult { stderr: erased_warning("x 0 to 1, y 0 to 1") }
    expect read_file("lines.pbm") == "P4\n8 2\n\0\0"
    expect run_command("thin dot.pbm -")
      == CommandResult { stdout: "P4\n8 2\n\0\0", stderr: erased_warning("x 0 to 1, y 0 to 1") }
  })
}

test "a damaged raw file is refused before anything is written" with scenarios {
  with_tool(() => {
    write_file("lines.pbm", "earlier")
    write_file("dot.pbm", raw_dot()[..10])
    expect run_command("thin dot.pbm lines.pbm")
      == refusal(1, "the file ends before the image does")
    write_file("dot.pbm", raw_dot(ending: " ".repeat(each(0, 4096)) + "x"))
    expect run_command("thin dot.pbm lines.pbm")
      == refusal(1, "there's more data after the image, such as a second page")
    expect read_file("lines.pbm") == "earlier"
  })
}

test "a raw file's warnings are given even if its lines can't be written" with scenarios {
  with_tool(() => {
    write_file("dot.pbm", raw_dot())
    problem = refusal(3, "couldn't write the image: \"x/lines.pbm\": no such file or folder")
    expect run_command("thin dot.pbm x/lines.pbm") == CommandResult {
      exit_code: 3,
      stderr: erased_warning("x 0 to 1, y 0 to 1") + problem.stderr,
    }
  })
}

test "whatever fails as a raw file streams by, the lines are the old or the new" with scenarios {
  with_tool(() => {
    write_file("scan.pbm", pbm.encode(blots(20, 60, 10, 1)))
    write_file("lines.pbm", "earlier")
    check_all_or_nothing("thin scan.pbm lines.pbm")
  })
}

// Large enough for several cores, and for syncs on the way. Its dashes are already thin.
fn large_scan(has_dot: Bool) -> List<u8> {
  var image = Bitmap.blank(2000, 2000)
  for y in 10..2000 by 40 {
    for x in 0..3 { image.paint(y + x, y) }
  }

  if has_dot {
    for i in 0..4 { image.paint(i % 2, i / 2) }
  }

  pbm.encode(image)
}

const large_with_dot = large_scan(true)
const large_lines = large_scan(false)

fn with_large_scan(scene: fn()) {
  scenarios.run(
    main,
    autostart: false,
    settings: ["STET_CORES=3"],
    files: [("lines.pbm", "earlier")],
    () => {
      write_file("scan.pbm", large_with_dot)
      scene()
    },
  )
}

// Expects these lines after a power cut, and no draft beside them.
fn expect_to_keep(lines: [u8]) {
  expect main_host().edit_disk(disk => disk.files.keys().sorted()) == ["lines.pbm", "scan.pbm"]
  power_loss()
  expect read_file_bytes("lines.pbm") is some(kept) and kept == lines
}

// The header has been checked by the tenth file operation, and there are then 72 bands to read.
test "a raw scan that's cut short while several cores read it is refused" with scenarios {
  set_time_limit(120s)
  with_large_scan(() => {
    (operation, lost_bytes) = (each(10, 35, 70), each(1, 100_000))
    (run, _) = sim.pause_at_file_operation(
      operation,
      1m,
      () => run_command("thin scan.pbm lines.pbm"),
      _ => write_file("scan.pbm", large_with_dot[..large_with_dot.size - lost_bytes]),
    )

    expect run == refusal(2, "\"scan.pbm\": it's busy")
    expect_to_keep("earlier")
  })
}

// A sync that fails loses its writes, though later ones succeed. So the draft can't be used.
test "if one sync fails while several cores are at work, the lines are written afresh"
    with scenarios {
  set_time_limit(120s)
  with_large_scan(() => {
    (run, failure) = sim.pause_at_file_operation(
      each(10, 50),
      1m,
      () => run_command("thin scan.pbm lines.pbm"),
      _ => main_host().edit_disk(disk => { disk.failing_syncs = 1 }),
    )

    expect failure is not none and main_host().edit_disk(disk => disk.failing_syncs) == 0
    expect run == CommandResult { stderr: erased_warning("x 0 to 1, y 0 to 1") }
    expect_to_keep(large_lines)
  })
}

// One core would only sync twice in all, so this also shows that the scene has several.
test "if syncs keep failing while several cores are at work, the earlier lines stay"
    with scenarios {
  set_time_limit(120s)
  with_large_scan(() => {
    good_syncs = each(0, 3)
    main_host().edit_disk(disk => { disk.syncs_before_failure = good_syncs })
    problem = refusal(3, "couldn't write the image: \"lines.pbm\": the system reported an error")
    expect run_command("thin scan.pbm lines.pbm") == CommandResult {
      exit_code: 3,
      stderr: erased_warning("x 0 to 1, y 0 to 1") + problem.stderr,
    }

    expect_to_keep("earlier")
  })
}

// Bands that are read before and after the change disagree about the rows that they share.
test "a raw scan that's rewritten while several cores read it is refused" with scenarios {
  set_time_limit(120s)
  with_large_scan(() => {
    // One has a line down its left edge. The other differs only by its dot.
    var ruled = Bitmap.blank(2000, 2000)
    for y in 0..2000 { ruled.paint(0, y) }
    (operation, rescanned) = (each(20, 50), each(pbm.encode(ruled), large_lines))
    (run, _) = sim.pause_at_file_operation(
      operation,
      1m,
      () => run_command("thin scan.pbm lines.pbm"),
      _ => write_file("scan.pbm", rescanned),
    )

    expect run == refusal(2, "\"scan.pbm\": it's busy")
    expect_to_keep("earlier")
  })
}

// Rewrites the scan in place, and puts its time back, as `cp -p` can.
fn rewrite_keeping_time(contents: [u8]) {
  before = io.stat("scan.pbm") else panic("the scan is there")
  write_file("scan.pbm", contents)
  file_details.set_times("scan.pbm", before.modified, before.modified)
}

test "a raw scan that's rewritten with the same size and time is refused" with scenarios {
  set_time_limit(120s)
  with_large_scan(() => {
    (run, _) = sim.pause_at_file_operation(
      50,
      1m,
      () => run_command("thin scan.pbm lines.pbm"),
      _ => rewrite_keeping_time(large_lines),
    )

    expect run == refusal(2, "\"scan.pbm\": it's busy")
    expect_to_keep("earlier")
  })
}

// Three bands, with a speck in the first and in the last. It's its own center lines.
fn specks(column: Size) -> List<u8> {
  pbm.encode(painted_where(8, 70, (x, y) => x == column and y is 0 | 69))
}

test "whenever a scan is rewritten, the lines are of one scan or aren't written" with scenarios {
  with_tool(() => {
    write_file("scan.pbm", specks(0))
    (version, operation) = (each("", "--plain"), each(1..=30))
    (run, rewrite) = sim.pause_at_file_operation(
      operation,
      1m,
      () => run_command("thin scan.pbm lines.pbm {version}"),
      _ => rewrite_keeping_time(specks(7)),
    )

    if operation == 30 { expect rewrite is none }  // So no operation was left out.
    if read_file_bytes("lines.pbm") is some(lines) {
      expect run == CommandResult {} and (lines == specks(0) or lines == specks(7))
    } else {
      expect rewrite is not none and run == refusal(2, "\"scan.pbm\": it's busy")
    }
  })
}

fn svg_text(width: Str, height: Str, pixels: Str, polylines: [Str]) -> Text {
  "<svg xmlns=\"http://www.w3.org/2000/svg\" width=\"{width}mm\" height=\"{height}mm\" "
    + "viewBox=\"-0.5 -0.5 {pixels}\" fill=\"none\" stroke=\"black\" stroke-linecap=\"round\">\n"
    + polylines.map(points => "<polyline points=\"{points}\"/>\n").join("")
    + "</svg>\n"
}

fn expect_traced(options: Str, scan: Str, drawing: Str, warnings: Str = "") {
  with_tool(() => {
    expect run_command("trace {options} - -", input: scan)
      == CommandResult { stdout: drawing, stderr: warnings }

    write_file("scan.pbm", each(copy scan.bytes, pbm.encode(pbm.decode(scan))))
    expect run_command("trace {options} scan.pbm -")
      == CommandResult { stdout: drawing, stderr: warnings }
    expect run_command("trace {options} scan.pbm out.svg") == CommandResult { stderr: warnings }
    expect read_file("out.svg") == drawing
  })
}

test "traces a thick bar as one cut, at true size" with scenarios {
  scan = "P1 12 5 000000000000 011111111110 011111111110 011111111110 000000000000"
  expect_traced("--dpi 300", scan, svg_text("1.016", "0.423", "12 5", ["2,2 8,2"]))
}

test "traces a junction and a ring at tolerance 0" with scenarios {
  scan = "P1 15 5 111111100001110 000100000010001 000100000010001 000100000010001 000100000001110"
  cuts = ["0,0 3,0 6,0", "3,0 3,4", "11,0 13,0 14,1 14,3 13,4 11,4 10,3 10,1 11,0"]
  expect_traced("--dpi 400 --tolerance 0", scan, svg_text("0.953", "0.318", "15 5", cuts))
}

test "traces an erased mark as a dot, and still warns of it" with scenarios {
  expect_traced(
    "--dpi 254",
    "P1 10 6 0000000010 0110000000 0110000000 0000000000 0000000000 0100011110",
    svg_text("1.000", "0.600", "10 6", ["1,1 1,1", "1,5 1,5", "5,5 8,5", "8,0 8,0"]),
    erased_warning("x 1 to 2, y 1 to 2"),
  )
}

test "traces an arch, at tolerance 1 by default" with scenarios {
  scan = """
    P1 20 11
    00000000000000000000
    00000001111110000000
    00000111111111100000
    00001111111111110000
    00011111000011111000
    00111100000000111100
    00111000000000011100
    01111000000000011110
    01110000000000001110
    01110000000000001110
    00000000000000000000
    """
  expect_traced("--dpi 600", scan, svg_text("0.847", "0.466", "20 11", ["2,8 3,5 7,2 14,3 16,7"]))
}

test "traces only over ink at the largest tolerance" with scenarios {
  scan = "P1 14 5 11000000010000 00110000010000 00000000010000 11000000010000 00100000001111"
  cuts = ["0,0 3,1", "2,4 1,3 0,3", "9,0 9,3 10,4 13,4"]
  expect_traced("--dpi 100 --tolerance 100", scan, svg_text("3.556", "1.270", "14 5", cuts))
}

test "traces a loop and its tail without lifting the tool" with scenarios {
  scan = "P1 5 8 01110 10001 10001 10001 01110 00100 00100 00100"
  cuts = ["2,4 1,4 0,3 0,1 1,0 3,0 4,1 4,3 3,4 2,4 2,7"]
  expect_traced("--dpi 300", scan, svg_text("0.423", "0.677", "5 8", cuts))
}

test "traces a blank scan, and a dot where the tool starts" with scenarios {
  expect_traced("--dpi 1", "P1 1 1 0", svg_text("25.400", "25.400", "1 1", []))
  expect_traced("--dpi 9600", "P1 1 1 1", svg_text("0.003", "0.003", "1 1", ["0,0 0,0"]))
}

test "each short arm that's lost where thick diagonals cross gets a warning" with scenarios {
  with_tool(() => {
    (reach, lost_arms, cuts) = each(
      (32, 1, ["61,61 61,59 92,28", "61,61 59,61 28,92", "61,61 92,92"][..]),
      (17, 4, ["60,60 60,60"][..]),
    )

    write_file("x.pbm", pbm.encode(thick_x(reach)))
    traced = run_command("trace --dpi 300 x.pbm -")
    expect traced.exit_code == 0 and traced.stdout == svg_text("10.160", "10.160", "120 120", cuts)
    expect traced.stderr.count("wore away") == lost_arms == traced.stderr.lines().size
    expect run_command("thin x.pbm lines.pbm {each("", "--plain")}")
      == CommandResult { stderr: traced.stderr }
  })
}

// A bar with a margin of one pixel, and paper at each of `specks`.
fn speckled_bar(width: Size, height: Size, specks: Str) -> Text {
  paper = pixels(specks)
  var text = "P1\n{width} {height}\n"
  for y in 0..height {
    for x in 0..width {
      is_in_bar = 0 < x < width - 1 and 0 < y < height - 1
      text.add(if is_in_bar and not paper.any(at => (at.x, at.y) == (x, y)) { "1" } else { "0" })
    }

    text.add("\n")
  }

  text
}

test "a pinhole gets a loop unless it's filled" with scenarios {
  scan = speckled_bar(24, 9, "11,2")
  (options, cuts) = each(
    ("--pinholes 1", ["4,4 18,4"][..]),
    (each("", "--pinholes 0"), ["4,4 10,3 10,1 12,1 12,3 10,3", "12,3 18,4"][..]),
  )

  expect_traced("--dpi 300 {options}", scan, svg_text("2.032", "0.762", "24 9", cuts))
}

test "a hole that's larger than a pinhole keeps its loop" with scenarios {
  scan = speckled_bar(32, 11, "9,2 10,2 19,8 20,8 21,8")
  cuts = ["5,5 15,5 25,4 25,6 22,9 18,9 15,5"]
  expect_traced("--dpi 300 --pinholes 2", scan, svg_text("2.709", "0.931", "32 11", cuts))
}

test "holes that share only a corner are separate pinholes" with scenarios {
  scan = speckled_bar(32, 11, "9,2 10,3 20,8 21,9")
  drawing = svg_text("2.709", "0.931", "32 11", ["5,5 25,5"])
  expect_traced("--dpi 300 --tolerance 0 --pinholes 1", scan, drawing)
}

test "a notch at the scan's edge isn't a pinhole" with scenarios {
  scan = """
    P1 24 8
    011111110111111111111110
    011111110111111111111110
    011111111111111111111110
    011111111111111111111110
    011111111111111111111110
    011111111111111011111110
    011111111111111111111110
    000000000000000000000000
    """
  expect_traced("--dpi 300 --pinholes 1000", scan, svg_text("2.032", "0.677", "24 8", ["4,3 18,3"]))
}

test "a letter's eye is kept when its pinholes are filled" with scenarios {
  scan = speckled_bar(19, 19, "9,2 16,12 8,8 9,8 10,8 8,9 9,9 10,9 8,10 9,10 10,10")
  cuts = ["4,4 14,4 14,13 4,14 4,4"]
  expect_traced("--dpi 300 --pinholes 8", scan, svg_text("1.609", "1.609", "19 19", cuts))
}

test "the tool lifts over a pinhole that's on the center line" with scenarios {
  drawing = svg_text("2.032", "0.762", "24 9", ["4,4 10,4", "12,4 18,4"])
  expect_traced("--dpi 300 --pinholes 1", speckled_bar(24, 9, "11,4"), drawing)
}

test "a gap of 8 pixels in a line gets a warning" with scenarios {
  expect_traced(
    "--dpi 300 --pinholes 8",
    speckled_bar(24, 9, "8,4 9,4 10,4 11,4 12,4 13,4 14,4 15,4"),
    svg_text("2.032", "0.762", "24 9", ["4,4 7,4", "16,4 18,4"]),
    gap_warning("x 8 to 15, y 4 to 4"),
  )
}

// The pixels from `first` to `last` in row 4, for `speckled_bar`.
fn streak(first: Int, last: Int) -> Text {
  List.filled_by(last - first + 1, i => "{first + i},4 ").join("")
}

test "short gaps that take most of a line get one warning between them" with scenarios {
  expect_traced(
    "--dpi 300 --pinholes 30",
    speckled_bar(24, 9, streak(3, 10) + streak(12, 20)),
    svg_text("2.032", "0.762", "24 9", ["11,4 11,4"]),
    gap_warning("x 4 to 18, y 4 to 4"),
  )
}

test "gaps are grouped if they're 8 apart" with scenarios {
  expect_traced(
    "--dpi 300 --pinholes 4",
    speckled_bar(36, 9, streak(8, 11) + streak(19, 22)),
    svg_text("3.048", "0.762", "36 9", ["4,4 7,4", "12,4 18,4", "23,4 30,4"]),
    gap_warning("x 8 to 22, y 4 to 4"),
  )
}

test "gaps aren't grouped if they're 9 apart" with scenarios {
  expect_traced(
    "--dpi 300 --pinholes 8",
    speckled_bar(36, 9, streak(8, 15) + "24,4"),
    svg_text("3.048", "0.762", "36 9", ["4,4 7,4", "16,4 23,4", "25,4 30,4"]),
    gap_warning("x 8 to 15, y 4 to 4"),
  )
}

test "a chain of gaps along a diagonal is one group" with scenarios {
  scan = painted_where(64, 64, (x, y) => {
    is_pinhole = x == y and 10 <= x <= 54 and x % 8 != 1
    (x - y).abs() <= 4 and 2 <= min(x, y) and max(x, y) <= 61 and not is_pinhole
  })

  dots = [17, 25, 33, 41, 49].map(i => "{i},{i} {i},{i}").join(";")
  with_tool(() => {
    write_file("scan.pbm", pbm.encode(scan))
    expect run_command("trace --dpi 300 --pinholes 1 scan.pbm -") == CommandResult {
      stdout: svg_text("5.419", "5.419", "64 64", "4,4 9,9;{dots};55,55 58,58".split(';').list()),
      stderr: gap_warning("x 10 to 54, y 10 to 54"),
    }
  })
}

test "a small o that vanishes once its eye is filled is reported as erased, and gets a dot"
    with scenarios {
  expect_traced(
    "--dpi 254 --pinholes 4",
    "P1 6 6 000000 001100 010010 010010 001100 000000",
    svg_text("0.600", "0.600", "6 6", ["2,1 2,1"]),
    erased_warning("x 1 to 4, y 1 to 4"),
  )
}

test "an o whose whole line is in its filled eye is reported as erased" with scenarios {
  ring = painted_where(44, 44, (x, y) => 17 * 17 <= (x - 22).pow(2) + (y - 22).pow(2) <= 19 * 19)
  with_tool(() => {
    write_file("scan.pbm", pbm.encode(ring))
    expect run_command("trace --dpi 300 --pinholes 1000 scan.pbm -") == CommandResult {
      stdout: svg_text("3.725", "3.725", "44 44", ["22,5 22,5"]),
      stderr: erased_warning("x 3 to 41, y 3 to 41"),
    }
  })
}

test "a speck inside a pinhole is reported as erased" with scenarios {
  expect_traced(
    "--dpi 300 --pinholes 8",
    speckled_bar(32, 15, "14,2 15,2 16,2 14,3 16,3 14,4 15,4 16,4"),
    svg_text("2.709", "1.270", "32 15", ["7,7 23,7", "15,3 15,3"]),
    erased_warning("x 15 to 15, y 3 to 3"),
  )
}

test "trace warns once of each mark with no line, and of all that thinning the filled scan lost" (
  density: u8,
  seed: u32,
) with scenarios {
  scan = noise(24, 16, F64(30 + density % 50) / 100.0, seed)
  largest = each(0, 4, 1000)
  thinned = thin_plainly(slow_tracing.filled(scan, largest))
  erased = slow_tracing.marks_of(scan)
    .filter(mark => not mark.any(at => thinned.lines.has_ink(at.x, at.y)))
    .map(mark => Loss(:erased_mark, slow_tracing.bounds_of(mark)))
  expected = erased + thinned.losses.filter(loss => loss.kind == :worn_diagonal)
  expect thinned.losses.all(loss => expected.has(loss))

  with_tool(() => {
    write_file("scan.pbm", pbm.encode(scan))
    run = run_command("trace --dpi 300 --pinholes {largest} scan.pbm out.svg")
    warnings = run.stderr.lines()
    expect warnings.first_items(expected.size).join("\n")
      == expected.map(loss => "centerline: warning: {loss.message()}").join("\n")
    expect run.exit_code == 0 and warnings[expected.size..].all(line => line.contains("has a gap"))
  })
}

test "only trace takes --pinholes" with scenarios {
  with_tool(() => {
    run = run_command(each("thin --pinholes 1 bar.pbm -", "trial --pinholes 1"))
    expect run.exit_code == 2 and run.stdout == "" and run.stderr.contains("--pinholes")
  })
}

test "trace refuses a wrong option, and names it" with scenarios {
  with_tool(() => {
    (options, name) = each(
      ("", "--dpi"),
      ("--dpi {each("0", "9601", "-300", "300.5", "x")}", "--dpi"),
      ("--dpi 300 --tolerance {each("-1", "101", "0.5")}", "--tolerance"),
      ("--dpi 300 --pinholes {each("-1", "1001", "0.5", "x")}", "--pinholes"),
      ("--dpi 300 --plain", "--plain"),
    )

    run = run_command("trace {options} bar.pbm -")
    expect run.exit_code == 2 and run.stdout == "" and run.stderr.contains(name)
  })
}

test "trace refuses what thin does, and leaves the files alone" with scenarios {
  with_tool(() => {
    write_file("out.svg", "earlier")
    expect run_command("trace --dpi 300 bar.pbm {each("bar.pbm", "./bar.pbm")}")
      == refusal(2, "the lines would overwrite the original")
    expect run_command("trace --dpi 300 - out.svg", input: "P1 8 3 1111")
      == refusal(1, "the file ends before the image does")
    expect run_command("trace --dpi 300 x out.svg") == refusal(2, "\"x\": no such file or folder")
    expect run_command("trace --dpi 300 bar.pbm x/out.svg")
      == refusal(3, "couldn't write the image: \"x/out.svg\": no such file or folder")
    expect read_file("bar.pbm") == bar and read_file("out.svg") == "earlier"
  })
}

test "whatever fails in a trace, the drawing is the old one or the new one" with scenarios {
  with_tool(() => {
    write_file("out.svg", "earlier")
    check_all_or_nothing("trace --dpi 300 bar.pbm out.svg")
  })
}
