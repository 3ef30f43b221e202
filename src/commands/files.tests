// Which scans and outputs are accepted, and what's said of the others.
import server/scenarios { CommandResult, read_file, run_command, write_file }
import /src/main { bar, with_tool }
import ./helpers { erased_warning, raw_dot, refusal }

test "a raw file may have a header or an ending of any length" with scenarios {
  with_tool(() => {
    write_file("dot.pbm", raw_dot("x".repeat(each(0, 4087, 4088)), "\n".repeat(each(0, 1, 4097))))
    expect run_command("thin dot.pbm lines.pbm")
      == CommandResult { stderr: erased_warning("x 0 to 1, y 0 to 1") }
    expect read_file("lines.pbm") == "P4\n8 2\n\0\0"
    expect run_command("thin dot.pbm -")
      == CommandResult { stdout: "P4\n8 2\n\0\0", stderr: erased_warning("x 0 to 1, y 0 to 1") }
  })
}

test "a damaged scan is refused, and earlier lines are left alone" with scenarios {
  with_tool(() => {
    write_file("lines.pbm", "earlier")
    expect run_command("thin - lines.pbm", input: "P1 8 3 1111")
      == refusal(1, "the file ends before the image does")
    expect read_file("lines.pbm") == "earlier"
  })
}

test "a damaged raw file is refused before anything is written" with scenarios {
  with_tool(() => {
    write_file("lines.pbm", "earlier")
    write_file("dot.pbm", raw_dot()[..10])
    expect run_command("thin dot.pbm lines.pbm")
      == refusal(1, "the file ends before the image does")
    write_file("dot.pbm", raw_dot(ending: " ".repeat(each(0, 4096)) + "x"))
    expect run_command("thin dot.pbm lines.pbm")
      == refusal(1, "there's more data after the image, such as a second page")
    expect read_file("lines.pbm") == "earlier"
  })
}

test "nothing is printed for a scan that has a second page, or is cut short" with scenarios {
  with_tool(() => {
    expect run_command("thin - -", input: "{bar}\n{bar}\n")
      == refusal(1, "there's more data after the image, such as a second page")
    write_file("scan.pbm", "P4\n8 3\n~~")
    expect run_command("trace --dpi 300 scan.pbm -")
      == refusal(1, "the file ends before the image does")
  })
}

test "the scan is never overwritten" with scenarios {
  with_tool(() => {
    expect run_command("thin bar.pbm ./bar.pbm")
      == refusal(2, "the lines would overwrite the original")
    expect read_file("bar.pbm") == bar
  })
}

test "a file that can't be read or written is named" with scenarios {
  with_tool(() => {
    expect run_command("thin x lines.pbm") == refusal(2, "\"x\": no such file or folder")
    expect run_command("thin bar.pbm x/lines.pbm")
      == refusal(3, "couldn't write the image: \"x/lines.pbm\": no such file or folder")
    expect run_command("trace --dpi 300 - missing/drawing.svg", input: bar)
      == refusal(3, "couldn't write the image: \"missing/drawing.svg\": no such file or folder")
  })
}

test "trace refuses what thin does, and leaves the files alone" with scenarios {
  with_tool(() => {
    write_file("out.svg", "earlier")
    expect run_command("trace --dpi 300 bar.pbm {each("bar.pbm", "./bar.pbm")}")
      == refusal(2, "the lines would overwrite the original")
    expect run_command("trace --dpi 300 - out.svg", input: "P1 8 3 1111")
      == refusal(1, "the file ends before the image does")
    expect run_command("trace --dpi 300 x out.svg") == refusal(2, "\"x\": no such file or folder")
    expect run_command("trace --dpi 300 bar.pbm x/out.svg")
      == refusal(3, "couldn't write the image: \"x/out.svg\": no such file or folder")
    expect read_file("bar.pbm") == bar and read_file("out.svg") == "earlier"
  })
}
