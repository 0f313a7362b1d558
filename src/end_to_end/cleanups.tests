// Cleanups by age, and then cleanups of a range.
import server/scenarios { read_file_bytes, run_command }
import ./tool { block, evening, mistake_at, run_script, with_tool }

test "cleanup removes readings from the files, and a later run still keeps the cited ones"
    with scenarios {
  with_tool(() => {
    _ = run_script(evening.utf8_lossy().replace("cleanup 10m", ""))
    before = read_file_bytes("home/readings-0") else panic("the run wrote it")

    expect run_script("cleanup 0s\n").ends_with("cleanup removed 4 readings, kept 5\n")
    expect read_file_bytes("home/readings-0") is none
    expect read_file_bytes("home/readings-1") is some(after) and after.size < before.size
    expect run_script("reading grid 1\nwait 1s\ncleanup 0s\n")
      .ends_with("removed 1 reading, kept 5\n")
  })
}

test "a cleanup may remove everything, and a removed reading may come again" with scenarios {
  with_tool(() => {
    _ = run_script("reading grid 1\nwait 1s\n")
    expect run_script("cleanup 0s\n").ends_with("removed 1 reading, kept 0\n")
    _ = run_script("reading grid 1 taken 1970-01-01T00:00:00Z\n")
    expect run_script("cleanup 1s\n").ends_with("removed 0 readings, kept 1\n")
  })
}

test "a cleanup that removes nothing doesn't undo an earlier one in the same script"
    with scenarios {
  with_tool(() => {
    _ = run_script("reading grid 1\nwait 1s\n")
    _ = run_script("reading load 2\ncleanup 0s\ncleanup 0s\n")
    expect run_command("readings home").stdout == "load 2 taken 1970-01-01T00:00:01Z\n"
  })
}

test "a range of false readings is removed, and right ones can take their place" with scenarios {
  with_tool(() => {
    expect run_script("""
      at 2027-01-07T19:00:00+01:00
      reading battery 61
      wait 1m
      reading battery 0
      wait 1m
      reading battery 0
      reading grid 220
      wait 1m
      reading battery 0
      wait 10s
      cleanup battery from 2027-01-07T19:01:00+01:00 to 2027-01-07T18:03:00Z
      decide gen
        need battery within 5m
        timeout 1m
        if battery < 30 then run
        otherwise rest
      end

      """)
      == """
        2027-01-07T18:03:10Z cleanup removed 3 readings, kept 2
        2027-01-07T18:03:10Z gen picked battery=61 (190s old)
        2027-01-07T18:03:10Z gen committed rest

        """

    expect run_script("""
      reading battery 6 taken 2027-01-07T18:02:00Z
      cleanup battery from 2027-01-07T18:02:00Z to 2027-01-07T18:02:00Z
      reading battery 60 taken 2027-01-07T18:02:00Z
      cleanup solar from 2027-01-07T18:00:00Z to 2027-01-07T18:30:00Z
      cleanup grid from 2027-01-07T18:02:00.000001Z to 2027-01-07T18:30:00Z
      reading grid 221

      """)
      == """
        2027-01-07T18:03:10Z cleanup removed 1 reading, kept 2
        2027-01-07T18:03:10Z cleanup removed 0 readings, kept 3
        2027-01-07T18:03:10Z cleanup removed 0 readings, kept 3

        """

    backward = """
      cleanup grid from 2027-01-07T18:00:00Z to 2027-01-07T18:05:00Z
      cleanup battery from 2027-01-07T18:02:00Z to 2027-01-07T18:01:00Z

      """

    expect run_command("run home", input: backward)
      == mistake_at(2, "`from` can't be later than `to`")

    expect run_command("readings home").stdout == """
      battery 61 taken 2027-01-07T18:00:00Z
      battery 60 taken 2027-01-07T18:02:00Z
      grid 220 taken 2027-01-07T18:02:00Z
      grid 221 taken 2027-01-07T18:03:10Z

      """
  })
}

test "a range leaves a cited reading as evidence, and a later run can't pick a removed one"
    with scenarios {
  with_tool(() => {
    _ = run_script("reading grid 0\n" + block("decide a") + "wait 1s\nreading grid 5\n")
    told = run_command("decisions home a")
    expect run_script("cleanup grid from 1970-01-01T00:00:00Z to 9999-12-31T23:59:59Z\n")
      == "1970-01-01T00:00:01Z cleanup removed 1 reading, kept 1\n"
    expect run_command("decisions home a") == told
    expect run_script(block("decide b")).contains("b picked grid=0 (1s old)")
  })
}

test "transactions that lose a reading start again, and end in a later run" with scenarios {
  with_tool(() => {
    expect run_script("""
      at 2027-01-07T19:00:00+01:00
      reading battery 61
      wait 30s
      reading battery 0
      reading grid 220
      decide a
        need battery within 10s
        takes 5s
        timeout 1m
        if battery < 30 then run
        otherwise rest
      end
      decide b
        need grid within 1m
        takes 5s
        timeout 1m
        if grid < 30 then run
        otherwise rest
      end
      decide c
        need battery within 5m
        takes 5s
        timeout 1m
        if battery < 30 then run
        otherwise rest
      end
      decide d
        need battery within 5m
        takes 5s
        timeout 6s
        if battery < 30 then run
        otherwise rest
      end
      wait 3s
      cleanup battery from 2027-01-07T18:00:30Z to 2027-01-07T18:00:30Z

      """)
      == """
        2027-01-07T18:00:30Z a picked battery=0 (0s old)
        2027-01-07T18:00:30Z b picked grid=220 (0s old)
        2027-01-07T18:00:30Z c picked battery=0 (0s old)
        2027-01-07T18:00:30Z d picked battery=0 (0s old)
        2027-01-07T18:00:33Z cleanup removed 1 reading, kept 2
        2027-01-07T18:00:33Z a waiting
        2027-01-07T18:00:33Z c picked battery=61 (33s old)
        2027-01-07T18:00:33Z d picked battery=61 (33s old)

        """

    expect run_script("""
      wait 1s
      reading battery 60 taken 2027-01-07T18:00:30Z
      wait 10s

      """)
      == """
        2027-01-07T18:00:34Z a picked battery=60 (4s old)
        2027-01-07T18:00:35Z b committed rest
        2027-01-07T18:00:36Z d timed out
        2027-01-07T18:00:38Z c committed rest
        2027-01-07T18:00:39Z a committed rest

        """
  })
}

test "a range takes what a watch could use, and its round starts again" with scenarios {
  with_tool(() => {
    expect run_script("""
      at 2027-01-07T19:00:00+01:00
      reading battery 0
      watch gen
        need battery within 5m
        takes 5s
        timeout 20s
        if battery < 30 then run
        otherwise rest
        every 1m
        fallback rest after 1
      end
      wait 2s
      cleanup battery from 2027-01-07T18:00:00Z to 2027-01-07T18:10:00Z
      wait 28s
      reading battery 0
      cleanup 0s
      wait 10s
      cleanup 0s
      cleanup battery from 2027-01-07T18:00:00Z to 2027-01-07T18:10:00Z
      wait 20s

      """)
      == """
        2027-01-07T18:00:00Z gen#1 picked battery=0 (0s old)
        2027-01-07T18:00:02Z cleanup removed 1 reading, kept 0
        2027-01-07T18:00:02Z gen#1 waiting
        2027-01-07T18:00:20Z gen#1 timed out
        2027-01-07T18:00:20Z gen switched to rest on fallback
        2027-01-07T18:00:30Z cleanup removed 0 readings, kept 1
        2027-01-07T18:00:40Z cleanup removed 0 readings, kept 1
        2027-01-07T18:00:40Z cleanup removed 1 reading, kept 0
        2027-01-07T18:01:00Z gen#2 waiting

        """

    expect run_command("status home").stdout == """
      clock 2027-01-07T18:01:00Z
      readings 0
      decisions 0
      open gen#2: waiting, times out 2027-01-07T18:01:20Z
      watch gen: rest since 2027-01-07T18:00:20Z, next round 2027-01-07T18:02:00Z

      """
  })
}
