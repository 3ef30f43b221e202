// What the tests in this folder share. They run the real main on a simulated machine.
import server/scenarios {
  CommandResult, main_host, power_loss, read_file, read_file_bytes, run_command, write_file,
}
import /src/bitmap { Bitmap }
import /src/main { with_tool, with_cores }
import /src/pbm
import /src/pictures { pixels }

pub const bar_lines = "P4\n8 3\n\0\u{7c}\0"

pub fn refusal(exit_code: Int, message: Str) -> CommandResult {
  CommandResult { exit_code, stderr: "centerline: {message}\n" }
}

fn warning(words: Str, place: Str) -> Text { "centerline: warning: {words}, at {place}\n" }

pub fn erased_warning(place: Str) -> Text {
  warning("a dot or stroke was erased completely", place)
}

pub fn worn_warning(place: Str) -> Text {
  warning("the line of a diagonal stroke wore away", place)
}

pub fn gap_warning(place: Str) -> Text {
  warning("a line has a gap where the scan has no ink", place)
}

// Two rows of "##......", padded as given.
pub fn raw_dot(comment: Str = "", ending: Str = "") -> List<u8> {
  concat(["P4\n#{comment}\n8 2\n", [u8(0xc0), 0xc0], ending])
}

// Large enough for several cores, and for syncs on the way. Its dashes are already thin.
fn large_scan(has_dot: Bool) -> List<u8> {
  var image = Bitmap.blank(2000, 2000)
  for y in 10..2000 by 40 {
    for x in 0..3 { image.paint(y + x, y) }
  }

  if has_dot {
    for i in 0..4 { image.paint(i % 2, i / 2) }
  }

  pbm.encode(image)
}

pub const large_with_dot = large_scan(true)
pub const large_lines = large_scan(false)

pub fn with_large_scan(scene: fn()) {
  with_cores(3, () => {
    write_file("scan.pbm", large_with_dot)
    write_file("lines.pbm", "earlier")
    scene()
  })
}

// Expects these lines after a power cut, and no draft beside them.
pub fn expect_to_keep(lines: [u8]) {
  expect main_host().edit_disk(disk => disk.files.keys().sorted()) == ["lines.pbm", "scan.pbm"]
  power_loss()
  expect read_file_bytes("lines.pbm") is some(kept) and kept == lines
}

pub fn svg_text(width: Str, height: Str, pixels: Str, polylines: [Str]) -> Text {
  "<svg xmlns=\"http://www.w3.org/2000/svg\" width=\"{width}mm\" height=\"{height}mm\" "
    + "viewBox=\"-0.5 -0.5 {pixels}\" fill=\"none\" stroke=\"black\" stroke-linecap=\"round\">\n"
    + polylines.map(points => "<polyline points=\"{points}\"/>\n").join("")
    + "</svg>\n"
}

pub fn expect_traced(options: Str, scan: Str, drawing: Str, warnings: Str = "") {
  with_tool(() => {
    expect run_command("trace {options} - -", input: scan)
      == CommandResult { stdout: drawing, stderr: warnings }

    write_file("scan.pbm", each(copy scan.bytes, pbm.encode(pbm.decode(scan))))
    expect run_command("trace {options} scan.pbm -")
      == CommandResult { stdout: drawing, stderr: warnings }
    expect run_command("trace {options} scan.pbm out.svg") == CommandResult { stderr: warnings }
    expect read_file("out.svg") == drawing
  })
}

// A bar with a margin of one pixel, and paper at each of `specks`.
pub fn speckled_bar(width: Size, height: Size, specks: Str) -> Text {
  paper = pixels(specks)
  var text = "P1\n{width} {height}\n"
  for y in 0..height {
    for x in 0..width {
      is_in_bar = 0 < x < width - 1 and 0 < y < height - 1
      text.add(if is_in_bar and not paper.any(at => (at.x, at.y) == (x, y)) { "1" } else { "0" })
    }

    text.add("\n")
  }

  text
}
