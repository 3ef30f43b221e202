// Tests the command line, and starts the real main on a simulated machine for the tests in
// commands/.
import server/scenarios { run_command }

pub const bar = "P1 8 3 11111111 11111111 11111111"

pub fn with_tool(scene: fn()) {
  scenarios.run(main, autostart: false, files: [("bar.pbm", bar)], scene)
}

// This machine has no files.
pub fn with_cores(count: Int, scene: fn()) {
  scenarios.run(main, autostart: false, settings: ["STET_CORES={count}"], scene)
}

test "only trace takes --pinholes" with scenarios {
  with_tool(() => {
    run = run_command(each("thin --pinholes 1 bar.pbm -", "trial --pinholes 1"))
    expect run.exit_code == 2 and run.stdout == "" and run.stderr.contains("--pinholes")
  })
}

test "trace refuses a wrong option, and names it" with scenarios {
  with_tool(() => {
    (options, name) = each(
      ("", "--dpi"),
      ("--dpi {each("0", "9601", "-300", "300.5", "x")}", "--dpi"),
      ("--dpi 300 --tolerance {each("-1", "101", "0.5")}", "--tolerance"),
      ("--dpi 300 --pinholes {each("-1", "1001", "0.5", "x")}", "--pinholes"),
      ("--dpi 300 --plain", "--plain"),
    )

    run = run_command("trace {options} bar.pbm -")
    expect run.exit_code == 2 and run.stdout == "" and run.stderr.contains(name)
  })
}
