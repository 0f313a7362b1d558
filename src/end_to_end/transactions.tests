// What a transaction picks, when it starts again, and what it commits.
import server/scenarios { CommandResult, run_command }
import ./tool { block, mistake_at, run_script, with_tool }

const dusk = """
  at 2027-01-07T19:00:00+01:00
  reading battery 28
  reading load 1400
  wait 5s
  reading load 1650.50
  wait 10s
  reading load 1700
  decide gen
    need battery within 1m
    need load within 20s
    apart 5s
    takes 5s
    timeout 1m
    if battery >= 30 then rest
    if battery <= 28 and load > 1650 then run
    otherwise shed
  end
  decide fan
    need solar within 1s
    timeout 2s
    otherwise spin
  end
  wait 10s
  reading solar 0
  decide fan  # The timeout has freed this name.
    need solar within 0s
    timeout 0s
    if solar = 0 then stop
    otherwise spin
  end
  cleanup 0s

  """

test "a decision commits exactly at its limits, and a timeout frees its name" with scenarios {
  with_tool(() => {
    expect run_script(dusk) == """
      2027-01-07T18:00:15Z gen picked battery=28 (15s old), load=1650.5 (10s old)
      2027-01-07T18:00:15Z fan waiting
      2027-01-07T18:00:17Z fan timed out
      2027-01-07T18:00:20Z gen committed run
      2027-01-07T18:00:25Z fan picked solar=0 (0s old)
      2027-01-07T18:00:25Z fan committed stop
      2027-01-07T18:00:25Z cleanup removed 2 readings, kept 3

      """

    expect run_command("decisions home").stdout == """
      gen: run, committed 2027-01-07T18:00:20Z
        battery 28 taken 2027-01-07T18:00:00Z, 20s old, limit 60s
        load 1650.5 taken 2027-01-07T18:00:05Z, 15s old, limit 20s
        5s apart, limit 5s
        if battery >= 30 then rest
        if battery <= 28 and load > 1650 then run
        otherwise shed
      fan: stop, committed 2027-01-07T18:00:25Z
        solar 0 taken 2027-01-07T18:00:25Z, 0s old, limit 0s
        0s apart, limit 0s
        if solar = 0 then stop
        otherwise spin

      """

    expect run_command("switches home gen")
      == CommandResult { exit_code: 1, stderr: "fresh: no watch has ever been named gen\n" }
  })
}

test "a cited reading can be repeated and picked after a range, but not given another value"
    with scenarios {
  with_tool(() => {
    _ = run_script(dusk)
    expect run_script("""
      reading load 1650.5 taken 2027-01-07T18:00:05Z
      reading load 9 taken 2027-01-07T18:00:10Z
      cleanup load from 2027-01-07T18:00:00Z to 2027-01-07T18:00:25Z
      decide again
        need load within 20s
        timeout 0s
        otherwise check
      end

      """)
      == """
        2027-01-07T18:00:25Z cleanup removed 1 reading, kept 3
        2027-01-07T18:00:25Z again picked load=1650.5 (20s old)
        2027-01-07T18:00:25Z again committed check

        """

    input = "reading load 800\nreading load 1600 taken 2027-01-07T18:00:05Z\n"
    expect run_command("run home", input: input)
      == mistake_at(2, "this sensor already has another value at that time")

    expect run_command("readings home load").stdout == "load 1650.5 taken 2027-01-07T18:00:05Z\n"
  })
}

test "one reading restarts and wakes transactions in the order in which they began" with scenarios {
  script = "at 2027-01-07T19:00:00Z\nreading grid 0\nreading battery 40\nwait 5s\n"
    + block("decide first", within: 10s, takes: 6s, timeout: 1m)
    + block("decide waits", within: 4s, timeout: 1m)
    + block("decide lasts", within: 10s, takes: 5s, timeout: 1m)
    + block("decide late", within: 10s, takes: 6s, timeout: 8s)
    + block(
      "decide both",
      "need battery within 10s\napart 10s\n",
      within: 10s,
      takes: 6s,
      timeout: 1m,
    )
    + "wait 3s\nreading grid 1 taken 2027-01-07T19:00:03Z\n"
  with_tool(() => {
    expect run_script(script) == """
      2027-01-07T19:00:05Z first picked grid=0 (5s old)
      2027-01-07T19:00:05Z waits waiting
      2027-01-07T19:00:05Z lasts picked grid=0 (5s old)
      2027-01-07T19:00:05Z late picked grid=0 (5s old)
      2027-01-07T19:00:05Z both picked battery=40 (5s old), grid=0 (5s old)

      """

    expect run_script("reading grid 220 taken 2027-01-07T19:00:04Z\nwait 10s\n") == """
      2027-01-07T19:00:08Z first picked grid=220 (4s old)
      2027-01-07T19:00:08Z waits picked grid=220 (4s old)
      2027-01-07T19:00:08Z late picked grid=220 (4s old)
      2027-01-07T19:00:08Z waits committed rest
      2027-01-07T19:00:10Z lasts committed run
      2027-01-07T19:00:11Z both expired battery=40 (11s old), grid=0 (11s old)
      2027-01-07T19:00:11Z both waiting
      2027-01-07T19:00:13Z late timed out
      2027-01-07T19:00:14Z first committed rest

      """
  })
}

test "a block that takes longer than a reading may be old is a mistake" with scenarios {
  input = "at 2027-01-07T19:00:00Z\nreading grid 0\nreading battery 40\n" + block(
    "decide never",
    "need battery within 5m\napart 20s\n",
    within: 10s,
    takes: 11s,
    timeout: 1m,
  )
  with_tool(() => {
    expect run_command("run home", input: input)
      == mistake_at(12, "this `decide` takes longer than its `within` for grid")
  })
}
