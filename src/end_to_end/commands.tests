// The command line, the exit codes, and what each command prints.
import server/scenarios { CommandResult, run_command, start_command }
import ./tool {
  block, cut_off_at, evening, evening_output, mistake_at, reads, run_script, with_tool,
}

test "the evening's example, from a file or from standard input" with scenarios {
  with_tool([("evening", evening)], () => {
    result = if each(true, false) {
      run_command("run home evening")
    } else {
      run_command("run home", input: evening)
    }

    expect result == CommandResult { stdout: evening_output }
  })
}

const readme: [u8] = embed "../../README.md"
const generator: [u8] = embed "../../examples/generator.txt"

// Whether the README has just these lines in one of its indented blocks.
fn readme_shows(text: Str) -> Bool {
  indented = text.lines().map(line => if line.is_empty() { "\n" } else { "    {line}\n" })
  readme.contains("\n\n{indented.join("")}\n")
}

test "the README's example runs as it's shown" with scenarios {
  expect readme_shows(generator.utf8_lossy())
  with_tool([("generator", generator)], () => {
    for arguments in ["run home generator", "switches home", "decisions home gen#1"] {
      result = run_command(arguments)
      expect result.exit_code == 0 and readme_shows(result.stdout)
    }
  })
}

test "each exit code" with scenarios {
  with_tool([("evening", evening)], () => {
    expect run_command("run home", input: "wait 1s\nat 1970-01-01T00:00:00Z\n")
      == mistake_at(2, "the clock is at 1970-01-01T00:00:01Z, and can't go back")

    expect run_command("run home x")
      == CommandResult { exit_code: 2, stderr: "fresh: \"x\": no such file or folder\n" }

    process = start_command("run home evening")
    process.close_output()
    expect process.wait_for_exit(1m) == 3
  })
}

test "a command that only reads says that a folder is missing" with scenarios {
  with_tool(() => {
    expect run_command("status elsewhere")
      == CommandResult { exit_code: 2, stderr: "fresh: \"elsewhere/\": no such file or folder\n" }
  })
}

const outage_evidence = """
  outage: run-generator, committed 2027-01-07T18:00:27Z
    battery 28 taken 2027-01-07T18:00:00Z, 27s old, limit 300s
    load 1650 taken 2027-01-07T18:00:15Z, 12s old, limit 60s
    grid 0 taken 2027-01-07T18:00:00Z, 27s old, limit 30s
    15s apart, limit 20s
    if grid >= 180 then use-grid
    if battery < 30 and load > 1000 then run-generator
    otherwise use-battery

  """

test "decisions are printed with their evidence" with scenarios {
  with_tool([("evening", evening)], () => {
    _ = run_command("run home evening")
    expect run_command("decisions home outage") == CommandResult { stdout: outage_evidence }
    expect run_command("decisions home").stdout
      == outage_evidence + run_command("decisions home recheck").stdout
    expect run_command("decisions home dawn")
      == CommandResult { exit_code: 1, stderr: "fresh: no decision is named dawn\n" }
    expect run_command("decisions elsewhere").exit_code == 2
  })
}

test "readings are printed by sensor and time" with scenarios {
  with_tool(() => {
    _ = run_script(
      "wait 1.5s\nreading load 5\nreading grid 0\nreading load -2.25 taken 1970-01-01T00:00:01Z\n"
    )
    loads = "load -2.25 taken 1970-01-01T00:00:01Z\nload 5 taken 1970-01-01T00:00:01.5Z\n"
    expect run_command("readings home load") == CommandResult { stdout: loads }
    expect run_command("readings home").stdout == "grid 0 taken 1970-01-01T00:00:01.5Z\n" + loads
    expect run_command("readings home battery") == CommandResult {}
  })
}

test "switches are printed for all watches or one, even one that has stopped" with scenarios {
  watch = block("watch gen", "every 1m\n")
  (gen, fan) = ("gen switched to run on gen#1\n", "fan switched to run on fan#1\n")
  with_tool(() => {
    _ = run_script(
      watch.replace("gen", "idle") + "unwatch idle\nreading grid 0\n" + block("decide d")
    )
    _ = run_script(watch + watch.replace("gen", "fan") + "unwatch gen\n")
    expect run_command("switches home")
      == CommandResult { stdout: "1970-01-01T00:00:00Z {gen}1970-01-01T00:00:00Z {fan}" }
    expect run_command("switches home gen")
      == CommandResult { stdout: "1970-01-01T00:00:00Z {gen}" }
    expect run_command("switches home idle") == CommandResult {}
    expect run_command("switches home d")
      == CommandResult { exit_code: 1, stderr: "fresh: no watch has ever been named d\n" }
  })
}

test "status shows the open transactions, until they end" with scenarios {
  working = block("decide a", takes: 5s, timeout: 1m)
  waiting = block("decide b", sensor: "load", timeout: 1m)
  with_tool(() => {
    _ = run_script("reading grid 0\n{working}{waiting}wait 1s\n")
    expect run_command("status home").stdout.lines() == [
      "clock 1970-01-01T00:00:01Z",
      "readings 1",
      "decisions 0",
      "open a: working on grid=0 (1s old), times out 1970-01-01T00:01:00Z",
      "open b: waiting, times out 1970-01-01T00:01:00Z",
    ]
    expect run_script("wait 2m\n")
      == "1970-01-01T00:00:05Z a committed run\n1970-01-01T00:01:00Z b timed out\n"
    expect run_command("status home").stdout
      == "clock 1970-01-01T00:02:01Z\nreadings 1\ndecisions 1\n"
  })
}

test "a cleanup of a thousand readings prints its count in plain digits" with scenarios {
  thousand = List.filled_by(1000, n => "reading s{n} 1\n").join("")
  rest = "wait 2s\nreading grid 0\ncleanup 1s\nwait 2s\ncleanup 1s\n"
  with_tool(() => {
    expect run_script("at 2027-01-07T18:00:00Z\n{thousand}{rest}").lines() == [
      "2027-01-07T18:00:02Z cleanup removed 1000 readings, kept 1",
      "2027-01-07T18:00:04Z cleanup removed 1 reading, kept 0",
    ]
  })
}

test "every count and line number is in plain digits, past a thousand too" with scenarios {
  script = List.filled_by(1234, n => {
    "reading grid 0\n{block("decide d{n}")}wait 1s\nreading load 0\n"
  })

  with_tool(() => {
    expect run_command("run home", input: script.join("") + "wait 1") == cut_off_at(11107)
    _ = run_script(script.join(""))
    expect run_command("status home").stdout.lines()[1..] == ["readings 2468", "decisions 1234"]
    expect run_script("wait 1s\ncleanup 0s\n")
      .ends_with(" cleanup removed 1234 readings, kept 1234\n")
  })
}
