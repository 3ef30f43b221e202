// The drawings that `trace` writes.
import server/scenarios { CommandResult, run_command, write_file }
import /src/main { with_tool }
import ./helpers { erased_warning, expect_traced, svg_text }

test "traces a thick bar as one cut, at true size" with scenarios {
  scan = "P1 12 5 000000000000 011111111110 011111111110 011111111110 000000000000"
  expect_traced("--dpi 300", scan, svg_text("1.016", "0.423", "12 5", ["2,2 8,2"]))
}

test "traces a junction and a ring at tolerance 0" with scenarios {
  scan = "P1 15 5 111111100001110 000100000010001 000100000010001 000100000010001 000100000001110"
  cuts = ["0,0 3,0 6,0", "3,0 3,4", "11,0 13,0 14,1 14,3 13,4 11,4 10,3 10,1 11,0"]
  expect_traced("--dpi 400 --tolerance 0", scan, svg_text("0.953", "0.318", "15 5", cuts))
}

test "traces an erased mark as a dot, and still warns of it" with scenarios {
  expect_traced(
    "--dpi 254",
    "P1 10 6 0000000010 0110000000 0110000000 0000000000 0000000000 0100011110",
    svg_text("1.000", "0.600", "10 6", ["1,1 1,1", "1,5 1,5", "5,5 8,5", "8,0 8,0"]),
    erased_warning("x 1 to 2, y 1 to 2"),
  )
}

test "traces an arch, at tolerance 1 by default" with scenarios {
  scan = """
    P1 20 11
    00000000000000000000
    00000001111110000000
    00000111111111100000
    00001111111111110000
    00011111000011111000
    00111100000000111100
    00111000000000011100
    01111000000000011110
    01110000000000001110
    01110000000000001110
    00000000000000000000
    """
  expect_traced("--dpi 600", scan, svg_text("0.847", "0.466", "20 11", ["2,8 3,5 7,2 14,3 16,7"]))
}

test "traces only over ink at the largest tolerance" with scenarios {
  scan = "P1 14 5 11000000010000 00110000010000 00000000010000 11000000010000 00100000001111"
  cuts = ["0,0 3,1", "2,4 1,3 0,3", "9,0 9,3 10,4 13,4"]
  expect_traced("--dpi 100 --tolerance 100", scan, svg_text("3.556", "1.270", "14 5", cuts))
}

test "traces a loop and its tail without lifting the tool" with scenarios {
  scan = "P1 5 8 01110 10001 10001 10001 01110 00100 00100 00100"
  cuts = ["2,4 1,4 0,3 0,1 1,0 3,0 4,1 4,3 3,4 2,4 2,7"]
  expect_traced("--dpi 300", scan, svg_text("0.423", "0.677", "5 8", cuts))
}

test "traces a blank scan, and a dot where the tool starts" with scenarios {
  expect_traced("--dpi 1", "P1 1 1 0", svg_text("25.400", "25.400", "1 1", []))
  expect_traced("--dpi 9600", "P1 1 1 1", svg_text("0.003", "0.003", "1 1", ["0,0 0,0"]))
}

test "traces the lines that thin wrote, without the dot that it erased" with scenarios {
  scan = """
    P1 18 10
    000000000000000000
    011111111111000110
    011111111111000110
    011111111111000000
    000001110000000000
    000001110000000000
    000001110000000000
    000001110000000000
    000001110000000000
    000000000000000000
    """
  drawing = svg_text("1.524", "0.847", "18 10", ["2,2 6,2 9,2", "6,2 6,6"])
  with_tool(() => {
    write_file("scan.pbm", scan)
    expect run_command("thin scan.pbm lines.pbm")
      == CommandResult { stderr: erased_warning("x 15 to 16, y 1 to 2") }
    expect run_command("trace --dpi 300 --tolerance 0 lines.pbm -")
      == CommandResult { stdout: drawing }
  })
}
