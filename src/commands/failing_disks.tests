// An output is replaced whole or not at all, whatever the disk does.
import sim
import server/scenarios { CommandResult, check_all_or_nothing, main_host, run_command, write_file }
import /src/main { with_tool }
import /src/pbm
import /src/pictures { blots }
import ./helpers { erased_warning, expect_to_keep, large_lines, refusal, with_large_scan }

test "whatever fails, the lines are the old ones or the new ones" with scenarios {
  with_tool(() => {
    write_file("lines.pbm", "earlier")
    check_all_or_nothing("thin bar.pbm lines.pbm")
  })
}

test "whatever fails as a raw file streams by, the lines are the old or the new" with scenarios {
  with_tool(() => {
    write_file("scan.pbm", pbm.encode(blots(20, 60, 10, 1)))
    write_file("lines.pbm", "earlier")
    check_all_or_nothing("thin scan.pbm lines.pbm")
  })
}

test "whatever fails in a trace, the drawing is the old one or the new one" with scenarios {
  with_tool(() => {
    write_file("out.svg", "earlier")
    check_all_or_nothing("trace --dpi 300 bar.pbm out.svg")
  })
}

// A sync that fails loses its writes, though later ones succeed. So the draft can't be used.
test "if one sync fails while several cores are at work, the lines are written afresh"
    with scenarios {
  set_time_limit(120s)
  with_large_scan(() => {
    (run, failure) = sim.pause_at_file_operation(
      each(10, 50),
      1m,
      () => run_command("thin scan.pbm lines.pbm"),
      _ => main_host().edit_disk(disk => { disk.failing_syncs = 1 }),
    )

    expect failure is not none and main_host().edit_disk(disk => disk.failing_syncs) == 0
    expect run == CommandResult { stderr: erased_warning("x 0 to 1, y 0 to 1") }
    expect_to_keep(large_lines)
  })
}

// One core would only sync twice in all, so this also shows that the scene has several.
test "if syncs keep failing while several cores are at work, the earlier lines stay"
    with scenarios {
  set_time_limit(120s)
  with_large_scan(() => {
    good_syncs = each(0, 3)
    main_host().edit_disk(disk => { disk.syncs_before_failure = good_syncs })
    problem = refusal(3, "couldn't write the image: \"lines.pbm\": the system reported an error")
    expect run_command("thin scan.pbm lines.pbm") == CommandResult {
      exit_code: 3,
      stderr: erased_warning("x 0 to 1, y 0 to 1") + problem.stderr,
    }

    expect_to_keep("earlier")
  })
}
