// These tests run the real main on a simulated machine.
import server/scenarios { CommandResult, becomes_true, run_command, start_command }

fn with_tool(scene: fn()) { scenarios.run(main, autostart: false, scene) }

const arc_at_45 = """
  arc 4984944.37797803 m at 45°00'00.0000000"N on WGS 84
    order 4, truncation ≤ 0.0000015 m, rounding ≤ 0.0000032 m

  """

test "piped lines are answered, up to quit" with scenarios {
  with_tool(() => {
    expect run_command("") == CommandResult {}
    expect run_command("", input: "\n45\r\n45 0 0 N")
      == CommandResult { stdout: arc_at_45.repeat(2) }
    expect run_command("", input: "45\nquit\n46\n") == CommandResult { stdout: arc_at_45 }
    expect run_command("", input: "ellipsoid\n").stdout.lines()
      == session.preset_rows().map(row => row[..])
  })
}

test "a refused line is named, the rest are answered, and the exit code is 1" with scenarios {
  with_tool(() => {
    expect run_command("", input: "\n45 0 60\n45\n") == CommandResult {
      exit_code: 1,
      stdout: arc_at_45,
      stderr: "meridian: line 2: seconds must be below 60\n",
    }

    expect run_command("", input: ['4', '5', 0xb0]).exit_code == 1
  })
}

test "each answer comes before the next line is read" with scenarios {
  with_tool(() => {
    process = start_command("")
    process.type_text("45\n")
    expect becomes_true(1s, () => process.stdout() == arc_at_45)
    process.close_input()
    expect process.wait_for_exit(1s) == 0
  })
}

test "it takes no arguments but --help" with scenarios {
  with_tool(() => {
    expect run_command("--help").stdout.contains("usage")
    expect run_command("45").exit_code == 2
  })
}
