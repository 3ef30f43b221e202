// What the commands warn of: erased marks, then worn diagonals, and then gaps.
import server/scenarios { CommandResult, run_command, write_file }
import /src/main { with_tool }
import /src/pbm
import /src/plain
import /src/plain_losses
import /src/losses { Loss }
import /src/pictures { noise, painted_where, thick_x }
import /src/slow_tracing
import ./helpers {
  erased_warning, expect_traced, gap_warning, raw_dot, refusal, speckled_bar, svg_text,
  worn_warning,
}

test "an erased dot gets a warning, and the lines are still written" with scenarios {
  with_tool(() => {
    expect run_command("thin - -", input: "P1 5 2 01100 01101")
      == CommandResult { stdout: "P4\n5 2\n\0\u{8}", stderr: erased_warning("x 1 to 2, y 0 to 1") }
  })
}

test "a raw file's warnings are given even if its lines can't be written" with scenarios {
  with_tool(() => {
    write_file("dot.pbm", raw_dot())
    problem = refusal(3, "couldn't write the image: \"x/lines.pbm\": no such file or folder")
    expect run_command("thin dot.pbm x/lines.pbm") == CommandResult {
      exit_code: 3,
      stderr: erased_warning("x 0 to 1, y 0 to 1") + problem.stderr,
    }
  })
}

test "a small o that vanishes once its eye is filled is reported as erased, and gets a dot"
    with scenarios {
  expect_traced(
    "--dpi 254 --pinholes 4",
    "P1 6 6 000000 001100 010010 010010 001100 000000",
    svg_text("0.600", "0.600", "6 6", ["2,1 2,1"]),
    erased_warning("x 1 to 4, y 1 to 4"),
  )
}

test "an o whose whole line is in its filled eye is reported as erased" with scenarios {
  ring = painted_where(44, 44, (x, y) => 17 * 17 <= (x - 22).pow(2) + (y - 22).pow(2) <= 19 * 19)
  with_tool(() => {
    write_file("scan.pbm", pbm.encode(ring))
    expect run_command("trace --dpi 300 --pinholes 1000 scan.pbm -") == CommandResult {
      stdout: svg_text("3.725", "3.725", "44 44", ["22,5 22,5"]),
      stderr: erased_warning("x 3 to 41, y 3 to 41"),
    }
  })
}

test "a speck inside a pinhole is reported as erased" with scenarios {
  expect_traced(
    "--dpi 300 --pinholes 8",
    speckled_bar(32, 15, "14,2 15,2 16,2 14,3 16,3 14,4 15,4 16,4"),
    svg_text("2.709", "1.270", "32 15", ["7,7 23,7", "15,3 15,3"]),
    erased_warning("x 15 to 15, y 3 to 3"),
  )
}

test "a diagonal that wears away gets a warning, from either version" with scenarios {
  with_tool(() => {
    (scan, place) = each(
      ("P1 6 6 100000 110000 011000 001100 000110 000001", "x 0 to 3, y 0 to 3"),
      (
        "P1 8 8 10000000 11000000 01100000 00110000 00011000 00001100 00000110 00000001",
        "x 0 to 5, y 0 to 5",
      ),
    )

    expect run_command("thin - lines.pbm {each("", "--plain")}", input: scan)
      == CommandResult { stderr: worn_warning(place) }
  })
}

test "each short arm that's lost where thick diagonals cross gets a warning" with scenarios {
  with_tool(() => {
    (reach, lost_arms, cuts) = each(
      (32, 1, ["61,61 61,59 92,28", "61,61 59,61 28,92", "61,61 92,92"][..]),
      (17, 4, ["60,60 60,60"][..]),
    )

    write_file("x.pbm", pbm.encode(thick_x(reach)))
    traced = run_command("trace --dpi 300 x.pbm -")
    expect traced.exit_code == 0 and traced.stdout == svg_text("10.160", "10.160", "120 120", cuts)
    expect traced.stderr.count("wore away") == lost_arms == traced.stderr.lines().size
    expect run_command("thin x.pbm lines.pbm {each("", "--plain")}")
      == CommandResult { stderr: traced.stderr }
  })
}

test "a gap of 8 pixels in a line gets a warning" with scenarios {
  expect_traced(
    "--dpi 300 --pinholes 8",
    speckled_bar(24, 9, "8,4 9,4 10,4 11,4 12,4 13,4 14,4 15,4"),
    svg_text("2.032", "0.762", "24 9", ["4,4 7,4", "16,4 18,4"]),
    gap_warning("x 8 to 15, y 4 to 4"),
  )
}

// The pixels from `first` to `last` in row 4, for `speckled_bar`.
fn streak(first: Int, last: Int) -> Text {
  List.filled_by(last - first + 1, i => "{first + i},4 ").join("")
}

test "short gaps that take most of a line get one warning between them" with scenarios {
  expect_traced(
    "--dpi 300 --pinholes 30",
    speckled_bar(24, 9, streak(3, 10) + streak(12, 20)),
    svg_text("2.032", "0.762", "24 9", ["11,4 11,4"]),
    gap_warning("x 4 to 18, y 4 to 4"),
  )
}

test "gaps are grouped if they're 8 apart" with scenarios {
  expect_traced(
    "--dpi 300 --pinholes 4",
    speckled_bar(36, 9, streak(8, 11) + streak(19, 22)),
    svg_text("3.048", "0.762", "36 9", ["4,4 7,4", "12,4 18,4", "23,4 30,4"]),
    gap_warning("x 8 to 22, y 4 to 4"),
  )
}

test "gaps aren't grouped if they're 9 apart" with scenarios {
  expect_traced(
    "--dpi 300 --pinholes 8",
    speckled_bar(36, 9, streak(8, 15) + "24,4"),
    svg_text("3.048", "0.762", "36 9", ["4,4 7,4", "16,4 23,4", "25,4 30,4"]),
    gap_warning("x 8 to 15, y 4 to 4"),
  )
}

test "a chain of gaps along a diagonal is one group" with scenarios {
  scan = painted_where(64, 64, (x, y) => {
    is_pinhole = x == y and 10 <= x <= 54 and x % 8 != 1
    (x - y).abs() <= 4 and 2 <= min(x, y) and max(x, y) <= 61 and not is_pinhole
  })

  dots = [17, 25, 33, 41, 49].map(i => "{i},{i} {i},{i}").join(";")
  with_tool(() => {
    write_file("scan.pbm", pbm.encode(scan))
    expect run_command("trace --dpi 300 --pinholes 1 scan.pbm -") == CommandResult {
      stdout: svg_text("5.419", "5.419", "64 64", "4,4 9,9;{dots};55,55 58,58".split(';').list()),
      stderr: gap_warning("x 10 to 54, y 10 to 54"),
    }
  })
}

test "trace warns once of each mark with no line, and of all that thinning the filled scan lost" (
  density: u8,
  seed: u32,
) with scenarios {
  scan = noise(24, 16, F64(30 + density % 50) / 100.0, seed)
  largest = each(0, 4, 1000)
  filled = slow_tracing.filled(scan, largest)
  thinned = plain.thin(filled)
  losses = plain_losses.find(filled, thinned)
  erased = slow_tracing.marks_of(scan)
    .filter(mark => not mark.any(at => thinned.lines.has_ink(at.x, at.y)))
    .map(mark => Loss(:erased_mark, slow_tracing.bounds_of(mark)))
  expected = erased + losses.filter(loss => loss.kind == :worn_diagonal)
  expect losses.all(loss => expected.has(loss))

  with_tool(() => {
    write_file("scan.pbm", pbm.encode(scan))
    run = run_command("trace --dpi 300 --pinholes {largest} scan.pbm out.svg")
    warnings = run.stderr.lines()
    expect warnings.first_items(expected.size).join("\n")
      == expected.map(loss => "centerline: warning: {loss.message()}").join("\n")
    expect run.exit_code == 0 and warnings[expected.size..].all(line => line.contains("has a gap"))
  })
}
