// A watch's rounds, and the actions that they switch to, hold and fall back on.
import server/scenarios { run_command }
import ./tool { block, mistake_at, run_script, with_tool }

// The lines about the action in force, with the hours, minutes and seconds of their times.
fn actions(printed: Str) -> List<Text> {
  printed.lines().filter(line => line.contains(" gen ")).map(line => line[11..].replace("Z", ""))
}

test "a watch's rounds go on in a later run" with scenarios {
  with_tool(() => {
    expect run_script(block("watch gen", "every 1m\n")) == "1970-01-01T00:00:00Z gen#1 waiting\n"
    expect run_script("wait 1m\n")
      == "1970-01-01T00:00:50Z gen#1 timed out\n1970-01-01T00:01:00Z gen#2 waiting\n"
    expect run_command("status home").stdout.lines()[3..] == [
      "open gen#2: waiting, times out 1970-01-01T00:01:50Z",
      "watch gen: no action yet, next round 1970-01-01T00:02:00Z",
    ]
  })
}

test "two watches take turns, and cleanup keeps what a running one could use" with scenarios {
  with_tool(() => {
    expect run_script("""
      at 2027-01-07T19:00:00+01:00
      watch pump
        every 10s
        need tank within 5s
        timeout 10s
        otherwise off
      end
      reading load 900
      watch fan
        every 10s
        need load within 8s
        timeout 0s
        otherwise spin
      end
      wait 1s
      reading load 950
      reading solar 3
      wait 4s
      reading load 1000
      wait 1s
      cleanup 0s
      wait 4s
      reading tank 40
      unwatch fan
      cleanup 0s

      """)
      == """
        2027-01-07T18:00:00Z pump#1 waiting
        2027-01-07T18:00:00Z fan#1 picked load=900 (0s old)
        2027-01-07T18:00:00Z fan#1 committed spin
        2027-01-07T18:00:00Z fan switched to spin on fan#1
        2027-01-07T18:00:06Z cleanup removed 1 reading, kept 3
        2027-01-07T18:00:10Z pump#1 timed out
        2027-01-07T18:00:10Z pump#2 waiting
        2027-01-07T18:00:10Z fan#2 picked load=1000 (5s old)
        2027-01-07T18:00:10Z fan#2 committed spin
        2027-01-07T18:00:10Z pump#2 picked tank=40 (0s old)
        2027-01-07T18:00:10Z pump#2 committed off
        2027-01-07T18:00:10Z pump switched to off on pump#2
        2027-01-07T18:00:10Z cleanup removed 1 reading, kept 3

        """
  })
}

const out_of_step = "at 2027-01-07T19:00:00Z\nreading grid 0\nwait 5s\n"
  + block("watch gen", "every 1m\nfallback rest after 3\n", within: 10s, takes: 6s)
  + "wait 1s\n"

test "a round whose reading can't last takes the next one that can" with scenarios {
  with_tool(() => {
    expect run_script(out_of_step + "reading grid 0\nwait 6s\n".repeat(2)) == """
      2027-01-07T19:00:05Z gen#1 picked grid=0 (5s old)
      2027-01-07T19:00:06Z gen#1 picked grid=0 (0s old)
      2027-01-07T19:00:12Z gen#1 committed run
      2027-01-07T19:00:12Z gen switched to run on gen#1

      """
  })
}

test "with a healthy meter, all of an hour's rounds commit" with scenarios {
  with_tool(() => {
    printed = run_script(out_of_step + "reading grid 0\nwait 6s\n".repeat(599))
    expect printed.count("committed run") == 60
    expect actions(printed) == ["19:00:12 gen switched to run on gen#1"]
  })
}

test "a hold outlasts the run and the watch that gave it" with scenarios {
  with_tool(() => {
    _ = run_script("reading grid 0\n" + block("watch gen", "every 1m\nhold run 61s\n"))
    _ = run_script("wait 1s\nunwatch gen\nreading grid 220\n")
    expect run_script(block("watch gen", "every 1m\n"))
      .ends_with("gen#2 committed rest\n1970-01-01T00:00:01Z gen holds run\n")
    expect run_command("status home").stdout
      .ends_with("watch gen: run since 1970-01-01T00:00:00Z, next round 1970-01-01T00:01:01Z\n")
    expect run_script("wait 1m\nreading grid 220\n")
      .ends_with("1970-01-01T00:01:01Z gen switched to rest on gen#3\n")
  })
}

test "a hold for an action that the watch never gives is a mistake" with scenarios {
  input = "at 2027-01-07T19:00:00+01:00\n" + block("watch gen", "every 1m\nhold runn 15m\n")
  with_tool(() => {
    expect run_command("run home", input: input)
      == mistake_at(9, "this `watch` holds runn, but never gives it")
  })
}

test "a fallback is called for at each timeout from its count on, but waits for a hold"
    with scenarios {
  script = "reading grid 0\n" + block("watch gen", "every 1m\nhold run 4m\nfallback rest after 2\n")
  with_tool(() => {
    expect actions(run_script(script + "wait 1h\n")) == [
      "00:00:00 gen switched to run on gen#1",
      "00:02:50 gen holds run",
      "00:03:50 gen holds run",
      "00:04:50 gen switched to rest on fallback",
    ]
    expect run_command("status home").stdout.lines()[2] == "decisions 1"
  })
}

test "a fallback switches as the hold ends, and a stopped watch's round calls for nothing"
    with scenarios {
  with_tool(() => {
    expect run_script("""
      at 2027-01-07T19:00:00+01:00
      reading grid 0
      watch gen
        need grid within 30s
        timeout 10s
        if grid < 180 then run
        otherwise rest
        every 1m
        hold run 2m10s
        fallback rest after 1
      end
      wait 3m
      unwatch gen
      reading grid 0
      wait 5m

      """)
      == """
        2027-01-07T18:00:00Z gen#1 picked grid=0 (0s old)
        2027-01-07T18:00:00Z gen#1 committed run
        2027-01-07T18:00:00Z gen switched to run on gen#1
        2027-01-07T18:01:00Z gen#2 waiting
        2027-01-07T18:01:10Z gen#2 timed out
        2027-01-07T18:01:10Z gen holds run
        2027-01-07T18:02:00Z gen#3 waiting
        2027-01-07T18:02:10Z gen#3 timed out
        2027-01-07T18:02:10Z gen switched to rest on fallback
        2027-01-07T18:03:00Z gen#4 waiting
        2027-01-07T18:03:00Z gen#4 picked grid=0 (0s old)
        2027-01-07T18:03:00Z gen#4 committed run

        """
  })
}

test "a commit or a restart makes timeouts count from zero, and a stopped watch's don't count"
    with scenarios {
  watch = block("watch gen", "every 1m\nfallback idle after 2\n")
  with_tool(() => {
    expect actions(run_script(watch + "wait 1m\nunwatch gen\n" + watch + "wait 1m\n")).is_empty()
    expect actions(run_script("reading grid 0\nwait 3m\n"))
      == ["00:02:00 gen switched to run on gen#4", "00:04:50 gen switched to idle on fallback"]
  })
}

test "a watch holds, falls back and is restarted, and each command then shows it" with scenarios {
  with_tool(() => {
    expect run_script("""
      at 2027-01-07T19:00:00+01:00
      reading grid 0
      watch gen
        need grid within 30s
        timeout 50s
        if grid < 180 then run
        otherwise rest
        every 1m
        hold run 2m
        fallback run after 2
      end
      wait 50s
      reading grid 220
      wait 1m
      reading grid 221
      wait 1m20s

      """)
      == """
        2027-01-07T18:00:00Z gen#1 picked grid=0 (0s old)
        2027-01-07T18:00:00Z gen#1 committed run
        2027-01-07T18:00:00Z gen switched to run on gen#1
        2027-01-07T18:01:00Z gen#2 picked grid=220 (10s old)
        2027-01-07T18:01:00Z gen#2 committed rest
        2027-01-07T18:01:00Z gen holds run
        2027-01-07T18:02:00Z gen#3 picked grid=221 (10s old)
        2027-01-07T18:02:00Z gen#3 committed rest
        2027-01-07T18:02:00Z gen switched to rest on gen#3
        2027-01-07T18:03:00Z gen#4 waiting

        """

    expect run_script("""
      wait 2m
      unwatch gen
      watch gen
        need grid within 30s
        timeout 50s
        if grid < 180 then run
        otherwise rest
        every 2m
      end
      reading grid 222

      """)
      == """
        2027-01-07T18:03:50Z gen#4 timed out
        2027-01-07T18:04:00Z gen#5 waiting
        2027-01-07T18:04:50Z gen#5 timed out
        2027-01-07T18:04:50Z gen switched to run on fallback
        2027-01-07T18:05:00Z gen#6 waiting
        2027-01-07T18:05:10Z gen#7 waiting
        2027-01-07T18:05:10Z gen#6 picked grid=222 (0s old)
        2027-01-07T18:05:10Z gen#7 picked grid=222 (0s old)
        2027-01-07T18:05:10Z gen#6 committed rest
        2027-01-07T18:05:10Z gen#7 committed rest
        2027-01-07T18:05:10Z gen holds run

        """

    expect run_command("switches home gen").stdout == """
      2027-01-07T18:00:00Z gen switched to run on gen#1
      2027-01-07T18:02:00Z gen switched to rest on gen#3
      2027-01-07T18:04:50Z gen switched to run on fallback

      """

    expect run_command("status home").stdout == """
      clock 2027-01-07T18:05:10Z
      readings 4
      decisions 5
      watch gen: run since 2027-01-07T18:04:50Z, next round 2027-01-07T18:07:10Z

      """

    expect run_command("decisions home gen#2").stdout == """
      gen#2: rest, committed 2027-01-07T18:01:00Z
        grid 220 taken 2027-01-07T18:00:50Z, 10s old, limit 30s
        0s apart, limit 0s
        if grid < 180 then run
        otherwise rest

      """
  })
}
