// These tests run the real main on a simulated machine.
import server/scenarios { CommandResult, run_command, start_command }

const evening: [u8] = embed "../examples/evening.txt"

const evening_output = """
  2027-01-07T18:00:25Z outage picked battery=28 (25s old), load=1650 (10s old), grid=0 (25s old)
  2027-01-07T18:00:27Z outage committed run-generator
  2027-01-07T18:01:00Z recheck waiting
  2027-01-07T18:01:10Z recheck picked battery=29 (10s old), grid=0 (9s old)
  2027-01-07T18:01:12Z recheck expired grid=0 (11s old)
  2027-01-07T18:01:12Z recheck waiting
  2027-01-07T18:01:15Z recheck picked battery=29 (15s old), grid=221.5 (0s old)
  2027-01-07T18:01:17Z recheck committed stop-generator
  2027-01-07T19:01:15Z cleanup removed 4 readings, kept 5

  """

fn with_tool(scene: fn()) {
  scenarios.run(main, autostart: false, files: [("evening", evening)], scene)
}

test "the example, from a file or from standard input" with scenarios {
  with_tool(() => {
    result = if each(true, false) {
      run_command("run evening")
    } else {
      run_command("run", input: evening)
    }

    expect result == CommandResult { stdout: evening_output }
  })
}

test "each exit code" with scenarios {
  with_tool(() => {
    expect run_command("run", input: "wait 1s\nat 1970-01-01T00:00:00Z") == CommandResult {
      exit_code: 1,
      stderr: "fresh: line 2: the clock is at 1970-01-01T00:00:01.000Z, and can't go back\n",
    }

    expect run_command("run x")
      == CommandResult { exit_code: 2, stderr: "fresh: \"x\": no such file or folder\n" }

    process = start_command("run evening")
    process.close_output()
    expect process.wait_for_exit(1m) == 3
  })
}
