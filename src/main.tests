// These tests run the real main on a simulated machine, as do those in commands/.
import server/scenarios { CommandResult, read_file, read_file_bytes, run_command, write_file }
import ./losses { Loss }
import ./pictures { blots, noise, painted_where, pixels, thick_x }
import ./slow_tracing
import ./commands/helpers { bar_lines, erased_warning, gap_warning, raw_dot, refusal, worn_warning }

pub const bar = "P1 8 3 11111111 11111111 11111111"

pub fn with_tool(scene: fn()) {
  scenarios.run(main, autostart: false, files: [("bar.pbm", bar)], scene)
}

// This machine has no files.
pub fn with_cores(count: Int, scene: fn()) {
  scenarios.run(main, autostart: false, settings: ["STET_CORES={count}"], scene)
}

test "thins a file, by either version" with scenarios {
  with_tool(() => {
    expect run_command("thin bar.pbm lines.pbm {each("", "--plain")}") == CommandResult {}
    expect read_file("lines.pbm") == bar_lines
  })
}

test "thins from standard input to standard output, and the result stays as it is" with scenarios {
  with_tool(() => {
    expect run_command("thin - -", input: bar) == CommandResult { stdout: bar_lines }
    expect run_command("thin - -", input: bar_lines) == CommandResult { stdout: bar_lines }
  })
}

test "an erased dot gets a warning, and the lines are still written" with scenarios {
  with_tool(() => {
    expect run_command("thin - -", input: "P1 5 2 01100 01101")
      == CommandResult { stdout: "P4\n5 2\n\0\u{8}", stderr: erased_warning("x 1 to 2, y 0 to 1") }
  })
}

test "a diagonal that wears away gets a warning, from either version" with scenarios {
  with_tool(() => {
    scan = "P1 6 6 100000 110000 011000 001100 000110 000001"
    expect run_command("thin - lines.pbm {each("", "--plain")}", input: scan)
      == CommandResult { stderr: worn_warning("x 0 to 3, y 0 to 3") }
  })
}

test "a raw file gives the same lines and warnings by either version" (seed: u32) with scenarios {
  with_tool(() => {
    write_file("scan.pbm", pbm.encode(blots(60, 70, 30, seed)))
    expected = run_command("thin scan.pbm plain.pbm --plain")
    expect run_command("thin scan.pbm lines.pbm") == expected
    expect read_file_bytes("lines.pbm") == read_file_bytes("plain.pbm")
  })
}

test "a raw file's warnings are given even if its lines can't be written" with scenarios {
  with_tool(() => {
    write_file("dot.pbm", raw_dot())
    problem = refusal(3, "couldn't write the image: \"x/lines.pbm\": no such file or folder")
    expect run_command("thin dot.pbm x/lines.pbm") == CommandResult {
      exit_code: 3,
      stderr: erased_warning("x 0 to 1, y 0 to 1") + problem.stderr,
    }
  })
}

fn svg_text(width: Str, height: Str, pixels: Str, polylines: [Str]) -> Text {
  "<svg xmlns=\"http://www.w3.org/2000/svg\" width=\"{width}mm\" height=\"{height}mm\" "
    + "viewBox=\"-0.5 -0.5 {pixels}\" fill=\"none\" stroke=\"black\" stroke-linecap=\"round\">\n"
    + polylines.map(points => "<polyline points=\"{points}\"/>\n").join("")
    + "</svg>\n"
}

fn expect_traced(options: Str, scan: Str, drawing: Str, warnings: Str = "") {
  with_tool(() => {
    expect run_command("trace {options} - -", input: scan)
      == CommandResult { stdout: drawing, stderr: warnings }

    write_file("scan.pbm", each(copy scan.bytes, pbm.encode(pbm.decode(scan))))
    expect run_command("trace {options} scan.pbm -")
      == CommandResult { stdout: drawing, stderr: warnings }
    expect run_command("trace {options} scan.pbm out.svg") == CommandResult { stderr: warnings }
    expect read_file("out.svg") == drawing
  })
}

test "traces a thick bar as one cut, at true size" with scenarios {
  scan = "P1 12 5 000000000000 011111111110 011111111110 011111111110 000000000000"
  expect_traced("--dpi 300", scan, svg_text("1.016", "0.423", "12 5", ["2,2 8,2"]))
}

test "traces a junction and a ring at tolerance 0" with scenarios {
  scan = "P1 15 5 111111100001110 000100000010001 000100000010001 000100000010001 000100000001110"
  cuts = ["0,0 3,0 6,0", "3,0 3,4", "11,0 13,0 14,1 14,3 13,4 11,4 10,3 10,1 11,0"]
  expect_traced("--dpi 400 --tolerance 0", scan, svg_text("0.953", "0.318", "15 5", cuts))
}

test "traces an erased mark as a dot, and still warns of it" with scenarios {
  expect_traced(
    "--dpi 254",
    "P1 10 6 0000000010 0110000000 0110000000 0000000000 0000000000 0100011110",
    svg_text("1.000", "0.600", "10 6", ["1,1 1,1", "1,5 1,5", "5,5 8,5", "8,0 8,0"]),
    erased_warning("x 1 to 2, y 1 to 2"),
  )
}

test "traces an arch, at tolerance 1 by default" with scenarios {
  scan = """
    P1 20 11
    00000000000000000000
    00000001111110000000
    00000111111111100000
    00001111111111110000
    00011111000011111000
    00111100000000111100
    00111000000000011100
    01111000000000011110
    01110000000000001110
    01110000000000001110
    00000000000000000000
    """
  expect_traced("--dpi 600", scan, svg_text("0.847", "0.466", "20 11", ["2,8 3,5 7,2 14,3 16,7"]))
}

test "traces only over ink at the largest tolerance" with scenarios {
  scan = "P1 14 5 11000000010000 00110000010000 00000000010000 11000000010000 00100000001111"
  cuts = ["0,0 3,1", "2,4 1,3 0,3", "9,0 9,3 10,4 13,4"]
  expect_traced("--dpi 100 --tolerance 100", scan, svg_text("3.556", "1.270", "14 5", cuts))
}

test "traces a loop and its tail without lifting the tool" with scenarios {
  scan = "P1 5 8 01110 10001 10001 10001 01110 00100 00100 00100"
  cuts = ["2,4 1,4 0,3 0,1 1,0 3,0 4,1 4,3 3,4 2,4 2,7"]
  expect_traced("--dpi 300", scan, svg_text("0.423", "0.677", "5 8", cuts))
}

test "traces a blank scan, and a dot where the tool starts" with scenarios {
  expect_traced("--dpi 1", "P1 1 1 0", svg_text("25.400", "25.400", "1 1", []))
  expect_traced("--dpi 9600", "P1 1 1 1", svg_text("0.003", "0.003", "1 1", ["0,0 0,0"]))
}

test "each short arm that's lost where thick diagonals cross gets a warning" with scenarios {
  with_tool(() => {
    (reach, lost_arms, cuts) = each(
      (32, 1, ["61,61 61,59 92,28", "61,61 59,61 28,92", "61,61 92,92"][..]),
      (17, 4, ["60,60 60,60"][..]),
    )

    write_file("x.pbm", pbm.encode(thick_x(reach)))
    traced = run_command("trace --dpi 300 x.pbm -")
    expect traced.exit_code == 0 and traced.stdout == svg_text("10.160", "10.160", "120 120", cuts)
    expect traced.stderr.count("wore away") == lost_arms == traced.stderr.lines().size
    expect run_command("thin x.pbm lines.pbm {each("", "--plain")}")
      == CommandResult { stderr: traced.stderr }
  })
}

// A bar with a margin of one pixel, and paper at each of `specks`.
fn speckled_bar(width: Size, height: Size, specks: Str) -> Text {
  paper = pixels(specks)
  var text = "P1\n{width} {height}\n"
  for y in 0..height {
    for x in 0..width {
      is_in_bar = 0 < x < width - 1 and 0 < y < height - 1
      text.add(if is_in_bar and not paper.any(at => (at.x, at.y) == (x, y)) { "1" } else { "0" })
    }

    text.add("\n")
  }

  text
}

test "a pinhole gets a loop unless it's filled" with scenarios {
  scan = speckled_bar(24, 9, "11,2")
  (options, cuts) = each(
    ("--pinholes 1", ["4,4 18,4"][..]),
    (each("", "--pinholes 0"), ["4,4 10,3 10,1 12,1 12,3 10,3", "12,3 18,4"][..]),
  )

  expect_traced("--dpi 300 {options}", scan, svg_text("2.032", "0.762", "24 9", cuts))
}

test "a hole that's larger than a pinhole keeps its loop" with scenarios {
  scan = speckled_bar(32, 11, "9,2 10,2 19,8 20,8 21,8")
  cuts = ["5,5 15,5 25,4 25,6 22,9 18,9 15,5"]
  expect_traced("--dpi 300 --pinholes 2", scan, svg_text("2.709", "0.931", "32 11", cuts))
}

test "holes that share only a corner are separate pinholes" with scenarios {
  scan = speckled_bar(32, 11, "9,2 10,3 20,8 21,9")
  drawing = svg_text("2.709", "0.931", "32 11", ["5,5 25,5"])
  expect_traced("--dpi 300 --tolerance 0 --pinholes 1", scan, drawing)
}

test "a notch at the scan's edge isn't a pinhole" with scenarios {
  scan = """
    P1 24 8
    011111110111111111111110
    011111110111111111111110
    011111111111111111111110
    011111111111111111111110
    011111111111111111111110
    011111111111111011111110
    011111111111111111111110
    000000000000000000000000
    """
  expect_traced("--dpi 300 --pinholes 1000", scan, svg_text("2.032", "0.677", "24 8", ["4,3 18,3"]))
}

test "a letter's eye is kept when its pinholes are filled" with scenarios {
  scan = speckled_bar(19, 19, "9,2 16,12 8,8 9,8 10,8 8,9 9,9 10,9 8,10 9,10 10,10")
  cuts = ["4,4 14,4 14,13 4,14 4,4"]
  expect_traced("--dpi 300 --pinholes 8", scan, svg_text("1.609", "1.609", "19 19", cuts))
}

test "the tool lifts over a pinhole that's on the center line" with scenarios {
  drawing = svg_text("2.032", "0.762", "24 9", ["4,4 10,4", "12,4 18,4"])
  expect_traced("--dpi 300 --pinholes 1", speckled_bar(24, 9, "11,4"), drawing)
}

test "a gap of 8 pixels in a line gets a warning" with scenarios {
  expect_traced(
    "--dpi 300 --pinholes 8",
    speckled_bar(24, 9, "8,4 9,4 10,4 11,4 12,4 13,4 14,4 15,4"),
    svg_text("2.032", "0.762", "24 9", ["4,4 7,4", "16,4 18,4"]),
    gap_warning("x 8 to 15, y 4 to 4"),
  )
}

// The pixels from `first` to `last` in row 4, for `speckled_bar`.
fn streak(first: Int, last: Int) -> Text {
  List.filled_by(last - first + 1, i => "{first + i},4 ").join("")
}

test "short gaps that take most of a line get one warning between them" with scenarios {
  expect_traced(
    "--dpi 300 --pinholes 30",
    speckled_bar(24, 9, streak(3, 10) + streak(12, 20)),
    svg_text("2.032", "0.762", "24 9", ["11,4 11,4"]),
    gap_warning("x 4 to 18, y 4 to 4"),
  )
}

test "gaps are grouped if they're 8 apart" with scenarios {
  expect_traced(
    "--dpi 300 --pinholes 4",
    speckled_bar(36, 9, streak(8, 11) + streak(19, 22)),
    svg_text("3.048", "0.762", "36 9", ["4,4 7,4", "12,4 18,4", "23,4 30,4"]),
    gap_warning("x 8 to 22, y 4 to 4"),
  )
}

test "gaps aren't grouped if they're 9 apart" with scenarios {
  expect_traced(
    "--dpi 300 --pinholes 8",
    speckled_bar(36, 9, streak(8, 15) + "24,4"),
    svg_text("3.048", "0.762", "36 9", ["4,4 7,4", "16,4 23,4", "25,4 30,4"]),
    gap_warning("x 8 to 15, y 4 to 4"),
  )
}

test "a chain of gaps along a diagonal is one group" with scenarios {
  scan = painted_where(64, 64, (x, y) => {
    is_pinhole = x == y and 10 <= x <= 54 and x % 8 != 1
    (x - y).abs() <= 4 and 2 <= min(x, y) and max(x, y) <= 61 and not is_pinhole
  })

  dots = [17, 25, 33, 41, 49].map(i => "{i},{i} {i},{i}").join(";")
  with_tool(() => {
    write_file("scan.pbm", pbm.encode(scan))
    expect run_command("trace --dpi 300 --pinholes 1 scan.pbm -") == CommandResult {
      stdout: svg_text("5.419", "5.419", "64 64", "4,4 9,9;{dots};55,55 58,58".split(';').list()),
      stderr: gap_warning("x 10 to 54, y 10 to 54"),
    }
  })
}

test "a small o that vanishes once its eye is filled is reported as erased, and gets a dot"
    with scenarios {
  expect_traced(
    "--dpi 254 --pinholes 4",
    "P1 6 6 000000 001100 010010 010010 001100 000000",
    svg_text("0.600", "0.600", "6 6", ["2,1 2,1"]),
    erased_warning("x 1 to 4, y 1 to 4"),
  )
}

test "an o whose whole line is in its filled eye is reported as erased" with scenarios {
  ring = painted_where(44, 44, (x, y) => 17 * 17 <= (x - 22).pow(2) + (y - 22).pow(2) <= 19 * 19)
  with_tool(() => {
    write_file("scan.pbm", pbm.encode(ring))
    expect run_command("trace --dpi 300 --pinholes 1000 scan.pbm -") == CommandResult {
      stdout: svg_text("3.725", "3.725", "44 44", ["22,5 22,5"]),
      stderr: erased_warning("x 3 to 41, y 3 to 41"),
    }
  })
}

test "a speck inside a pinhole is reported as erased" with scenarios {
  expect_traced(
    "--dpi 300 --pinholes 8",
    speckled_bar(32, 15, "14,2 15,2 16,2 14,3 16,3 14,4 15,4 16,4"),
    svg_text("2.709", "1.270", "32 15", ["7,7 23,7", "15,3 15,3"]),
    erased_warning("x 15 to 15, y 3 to 3"),
  )
}

test "trace warns once of each mark with no line, and of all that thinning the filled scan lost" (
  density: u8,
  seed: u32,
) with scenarios {
  scan = noise(24, 16, F64(30 + density % 50) / 100.0, seed)
  largest = each(0, 4, 1000)
  thinned = thin_plainly(slow_tracing.filled(scan, largest))
  erased = slow_tracing.marks_of(scan)
    .filter(mark => not mark.any(at => thinned.lines.has_ink(at.x, at.y)))
    .map(mark => Loss(:erased_mark, slow_tracing.bounds_of(mark)))
  expected = erased + thinned.losses.filter(loss => loss.kind == :worn_diagonal)
  expect thinned.losses.all(loss => expected.has(loss))

  with_tool(() => {
    write_file("scan.pbm", pbm.encode(scan))
    run = run_command("trace --dpi 300 --pinholes {largest} scan.pbm out.svg")
    warnings = run.stderr.lines()
    expect warnings.first_items(expected.size).join("\n")
      == expected.map(loss => "centerline: warning: {loss.message()}").join("\n")
    expect run.exit_code == 0 and warnings[expected.size..].all(line => line.contains("has a gap"))
  })
}

test "only trace takes --pinholes" with scenarios {
  with_tool(() => {
    run = run_command(each("thin --pinholes 1 bar.pbm -", "trial --pinholes 1"))
    expect run.exit_code == 2 and run.stdout == "" and run.stderr.contains("--pinholes")
  })
}

test "trace refuses a wrong option, and names it" with scenarios {
  with_tool(() => {
    (options, name) = each(
      ("", "--dpi"),
      ("--dpi {each("0", "9601", "-300", "300.5", "x")}", "--dpi"),
      ("--dpi 300 --tolerance {each("-1", "101", "0.5")}", "--tolerance"),
      ("--dpi 300 --pinholes {each("-1", "1001", "0.5", "x")}", "--pinholes"),
      ("--dpi 300 --plain", "--plain"),
    )

    run = run_command("trace {options} bar.pbm -")
    expect run.exit_code == 2 and run.stdout == "" and run.stderr.contains(name)
  })
}
