// How a script may move the clock, and how meters that send their own readings share it.
import server/scenarios { CommandResult, check_concurrent, run_command }
import ./tool { block, mistake_at, reads, run_script, with_tool }

test "a reading can't be kept fresh by waits that are too short to count" with scenarios {
  with_tool(() => {
    waits = "wait 999ns\n".repeat(2000)
    script = "reading grid 0\nwait 1m\n{waits}{block("decide late", within: 1m)}"
    expect run_command("run home", input: script)
      == mistake_at(3, "a duration can't be finer than a microsecond")
  })
}

test "a watch that starts before the clock is set is a mistake" with scenarios {
  input = block("watch gen", "every 1m\n") + "at 2027-01-07T19:00:00+01:00\n"
  with_tool(() => {
    expect run_command("run home", input: input)
      == mistake_at(8, "that would begin over 100000 rounds of gen")
  })
}

fn too_far_at(line: Int, now: Str) -> CommandResult {
  limit = "`at` can't move it forward by more than 90 days"
  mistake_at(line, "the clock is at {now}, and {limit}. If you mean to, use `wait`")
}

test "a wrong year is a mistake, so the right time still works and the readings stay"
    with scenarios {
  with_tool(() => {
    _ = run_script("at 2027-01-07T19:00:00Z\nreading grid 0\n")
    expect run_command("run home", input: "at 2072-01-07T19:01:00Z\n")
      == too_far_at(1, "2027-01-07T19:00:00Z")
    expect run_script("at 2027-01-07T19:01:00Z\ncleanup 30d\n")
      == "2027-01-07T19:01:00Z cleanup removed 0 readings, kept 1\n"
  })
}

test "`at` may go any distance from 1970 and then 90 days, and `wait` may go further"
    with scenarios {
  with_tool(() => {
    expect run_script("""
      wait 5s
      at 2027-01-07T19:00:00Z
      reading grid 0
      at 2027-04-07T19:00:00Z
      wait 100d
      reading grid 220
      cleanup 200d

      """)
      == "2027-07-16T19:00:00Z cleanup removed 0 readings, kept 2\n"

    input = "reading load 900\nat 2027-10-14T19:00:00.000001Z\ncleanup 30d\n"
    expect run_command("run home", input: input) == too_far_at(2, "2027-07-16T19:00:00Z")
  })
}

test "`at least` moves the clock only forward, and no further than `at` may" with scenarios {
  script = "at least 2027-07-16T19:00:02Z\nreading grid 0 taken 2027-07-16T19:00:02Z\n"
    + block("decide gen", "need load within 10s\napart 5s\n", within: 10s, takes: 2s, timeout: 1m)
    + "at least 2027-07-16T19:00:01Z\nreading load 1650 taken 2027-07-16T19:00:01Z\n"
    + "at least 2027-07-16T19:00:02Z\nat least 2027-07-16T20:00:05+01:00\ncleanup 200d\n"
  with_tool(() => {
    _ = run_script("at 2027-04-07T19:00:00Z\nreading grid 0\nwait 100d\nreading grid 220\n")
    expect run_script(script) == """
      2027-07-16T19:00:02Z gen waiting
      2027-07-16T19:00:02Z gen picked load=1650 (1s old), grid=0 (0s old)
      2027-07-16T19:00:04Z gen committed run
      2027-07-16T19:00:05Z cleanup removed 0 readings, kept 4

      """

    wrong_year = "at least 2072-07-16T19:00:06Z\nreading grid 0 taken 2072-07-16T19:00:06Z\n"
    expect run_command("run home", input: wrong_year) == too_far_at(1, "2027-07-16T19:00:05Z")
    expect run_command("run home", input: "at 2027-07-16T19:00:04Z\n").stderr
      .ends_with("can't go back\n")
  })
}

// What a meter sends, for a reading that's taken so many seconds after 19:00.
fn meter_script(sensor: Str, seconds: Int) -> Text {
  time = "2027-01-07T19:00:{seconds.zero_pad(2)}Z"
  "at least {time}\nreading {sensor} 1 taken {time}\n"
}

type Seconds = Int where 0 <= it < 60

test "meters that send their own readings lose none, in whatever order they get their turns" (
  times: List<Seconds>,
) with scenarios {
  with_tool(() => {
    for meter, seconds in times {
      expect run_command("run home", input: meter_script("m{meter}", seconds)).exit_code == 0
    }

    latest = times.max() else return
    expect run_command("status home").stdout.lines()[..2]
      == ["clock 2027-01-07T19:00:{latest.zero_pad(2)}Z", "readings {times.size}"]
  })
}

test "two meters can send their readings at once" with scenarios {
  (grid, load) = (meter_script("grid", 2), meter_script("load", each(1, 3)))
  with_tool(() => {
    _ = run_script(
      "at 2027-01-07T18:00:00Z\nreading grid 0\nreading load 700\n"
        + block("decide first")
        + block("decide second", sensor: "battery")
    )
    check_concurrent("run home", "run home", reads: reads, first_input: grid, second_input: load)
  })
}
