// The lines that `thin` writes, by each way in and out.
import server/scenarios { CommandResult, read_file, read_file_bytes, run_command, write_file }
import /src/main { bar, with_tool }
import /src/pbm
import /src/pictures { blots }
import ./helpers { bar_lines }

test "thins a file, by either version" with scenarios {
  with_tool(() => {
    expect run_command("thin bar.pbm lines.pbm {each("", "--plain")}") == CommandResult {}
    expect read_file("lines.pbm") == bar_lines
  })
}

test "thins from standard input to standard output, and the result stays as it is" with scenarios {
  with_tool(() => {
    expect run_command("thin - -", input: bar) == CommandResult { stdout: bar_lines }
    expect run_command("thin - -", input: bar_lines) == CommandResult { stdout: bar_lines }
  })
}

test "a raw file gives the same lines and warnings by either version" (seed: u32) with scenarios {
  with_tool(() => {
    write_file("scan.pbm", pbm.encode(blots(60, 70, 30, seed)))
    expected = run_command("thin scan.pbm plain.pbm --plain")
    expect run_command("thin scan.pbm lines.pbm") == expected
    expect read_file_bytes("lines.pbm") == read_file_bytes("plain.pbm")
  })
}

test "thins an o from a plain file with comments" with scenarios {
  with_tool(() => {
    scan =
      "P1\n# an o\n8 6\n00111000\n01000111\n01000111\n01000111\n01000111\n00111000\n# the end\n"
    expect run_command("thin {each("", "--plain")} - -", input: scan)
      == CommandResult { stdout: "P4\n8 6\n8DBDD8" }
  })
}

test "the bits that pad a raw row are ignored, and are written blank" with scenarios {
  with_tool(() => {
    write_file("scan.pbm", "P4\n5 7\nCC\{\{\{CC")
    expect run_command("thin scan.pbm -") == CommandResult { stdout: "P4\n5 7\n@@@@@@@" }
  })
}
