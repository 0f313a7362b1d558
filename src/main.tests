// These tests run the real main on a simulated machine.
import codec
import server/scenarios {
  CommandResult, read_file_bytes, remove_file, run_command, start_command, write_file,
}
import ./end_to_end/tool { block, cut_off_at, evening, mistake_at, run_script, with_tool }

const evening_output = """
  2027-01-07T18:00:25Z outage picked battery=28 (25s old), load=1650 (10s old), grid=0 (25s old)
  2027-01-07T18:00:27Z outage committed run-generator
  2027-01-07T18:01:00Z recheck waiting
  2027-01-07T18:01:10Z recheck picked battery=29 (10s old), grid=0 (9s old)
  2027-01-07T18:01:12Z recheck expired grid=0 (11s old)
  2027-01-07T18:01:12Z recheck waiting
  2027-01-07T18:01:15Z recheck picked battery=29 (15s old), grid=221.5 (0s old)
  2027-01-07T18:01:17Z recheck committed stop-generator
  2027-01-07T19:01:15Z cleanup removed 4 readings, kept 5

  """

test "the example, from a file or from standard input" with scenarios {
  with_tool([("evening", evening)], () => {
    result = if each(true, false) {
      run_command("run home evening")
    } else {
      run_command("run home", input: evening)
    }

    expect result == CommandResult { stdout: evening_output }
  })
}

test "each exit code" with scenarios {
  with_tool([("evening", evening)], () => {
    expect run_command("run home", input: "wait 1s\nat 1970-01-01T00:00:00Z\n")
      == mistake_at(2, "the clock is at 1970-01-01T00:00:01Z, and can't go back")

    expect run_command("run home x")
      == CommandResult { exit_code: 2, stderr: "fresh: \"x\": no such file or folder\n" }

    process = start_command("run home evening")
    process.close_output()
    expect process.wait_for_exit(1m) == 3
  })
}

test "a script does the same when it's split between two runs, after any step" with scenarios {
  lines = evening.utf8_lossy().lines().map(line => "{line}\n")
  ends = List.filled_by(lines.size, i => i).filter(i => {
    ["at", "wait", "reading", "end"].has(lines[i].trim_end().cut(' ').0)
  })

  split = ends[each(0..ends.size)] + 1
  with_tool(() => {
    expect run_script(lines[..split].join("")) + run_script(lines[split..].join(""))
      == evening_output
  })
}

test "a script with a mistake changes nothing" with scenarios {
  with_tool([("evening", evening)], () => {
    failed = run_command("run home", input: concat([evening, "oops\n"]))
    expect failed.exit_code == 1 and failed.stdout == ""
    expect run_command("run home evening").stdout == evening_output
  })
}

test "a file that is changed, cut short or missing is reported, and nothing is written" (
  position: u16,
) with scenarios {
  name = each("manifest", "decisions", "readings-1")
  with_tool(() => {
    _ = run_script(evening.utf8_lossy())
    var contents = read_file_bytes("home/{name}") else panic("the run wrote it")
    index = Int(position) % contents.size
    if each(true, false) { contents[index] ^= 1 } else { contents.truncate(index) }
    write_file("home/{name}", contents)

    refusal = CommandResult {
      exit_code: 2,
      stderr: "fresh: the store's file {name} is damaged or missing\n",
    }

    expect run_command("run home", input: "reading grid 5\n") == refusal
    expect run_command("decisions home") == refusal
    expect read_file_bytes("home/{name}") == contents

    remove_file("home/{name}")
    expect run_command("run home", input: "reading grid 5\n") == refusal
  })
}

test "cleanup removes readings from the files, and a later run still keeps the cited ones"
    with scenarios {
  with_tool(() => {
    _ = run_script(evening.utf8_lossy().replace("cleanup 10m", ""))
    before = read_file_bytes("home/readings-0") else panic("the run wrote it")

    expect run_script("cleanup 0s\n").ends_with("cleanup removed 4 readings, kept 5\n")
    expect read_file_bytes("home/readings-0") is none
    expect read_file_bytes("home/readings-1") is some(after) and after.size < before.size
    expect run_script("reading grid 1\nwait 1s\ncleanup 0s\n")
      .ends_with("removed 1 reading, kept 5\n")
  })
}

test "a cleanup may remove everything, and a removed reading may come again" with scenarios {
  with_tool(() => {
    _ = run_script("reading grid 1\nwait 1s\n")
    expect run_script("cleanup 0s\n").ends_with("removed 1 reading, kept 0\n")
    _ = run_script("reading grid 1 taken 1970-01-01T00:00:00Z\n")
    expect run_script("cleanup 1s\n").ends_with("removed 0 readings, kept 1\n")
  })
}

test "a cleanup that removes nothing doesn't undo an earlier one in the same script"
    with scenarios {
  with_tool(() => {
    _ = run_script("reading grid 1\nwait 1s\n")
    _ = run_script("reading load 2\ncleanup 0s\ncleanup 0s\n")
    expect run_command("readings home").stdout == "load 2 taken 1970-01-01T00:00:01Z\n"
  })
}

test "many cleanups leave one log of readings, and remove nobody else's file" with scenarios {
  with_tool(() => {
    _ = run_script("")
    write_file("home/readings-2027.csv", "mine")
    for _ in 0..12 {
      _ = run_script("reading grid 1\nwait 1s\nreading load 1\ncleanup 0s\n")
    }

    for n in 0..=12 {
      expect (read_file_bytes("home/readings-{n}") is not none) == (n == 0)
    }

    expect read_file_bytes("home/readings-2027.csv") == "mine".bytes
  })
}

test "a run doesn't remove a script that's kept in the store's folder" with scenarios {
  with_tool(() => {
    _ = run_script("")
    write_file("home/readings-20270107", "reading grid 0\n")
    expect run_command("run home home/readings-20270107") == CommandResult {}
    expect read_file_bytes("home/readings-20270107") == "reading grid 0\n".bytes
  })
}

const outage_evidence = """
  outage: run-generator, committed 2027-01-07T18:00:27Z
    battery 28 taken 2027-01-07T18:00:00Z, 27s old, limit 300s
    load 1650 taken 2027-01-07T18:00:15Z, 12s old, limit 60s
    grid 0 taken 2027-01-07T18:00:00Z, 27s old, limit 30s
    15s apart, limit 20s
    if grid >= 180 then use-grid
    if battery < 30 and load > 1000 then run-generator
    otherwise use-battery

  """

test "decisions are printed with their evidence" with scenarios {
  with_tool([("evening", evening)], () => {
    _ = run_command("run home evening")
    expect run_command("decisions home outage") == CommandResult { stdout: outage_evidence }
    expect run_command("decisions home").stdout
      == outage_evidence + run_command("decisions home recheck").stdout
    expect run_command("decisions home dawn")
      == CommandResult { exit_code: 1, stderr: "fresh: no decision is named dawn\n" }
    expect run_command("decisions elsewhere").exit_code == 2
  })
}

test "readings are printed by sensor and time" with scenarios {
  with_tool(() => {
    _ = run_script(
      "wait 1.5s\nreading load 5\nreading grid 0\nreading load -2.25 taken 1970-01-01T00:00:01Z\n"
    )
    loads = "load -2.25 taken 1970-01-01T00:00:01Z\nload 5 taken 1970-01-01T00:00:01.5Z\n"
    expect run_command("readings home load") == CommandResult { stdout: loads }
    expect run_command("readings home").stdout == "grid 0 taken 1970-01-01T00:00:01.5Z\n" + loads
    expect run_command("readings home battery") == CommandResult {}
  })
}

test "a reading can't be kept fresh by waits that are too short to count" with scenarios {
  with_tool(() => {
    waits = "wait 999ns\n".repeat(2000)
    script = "reading grid 0\nwait 1m\n{waits}{block("decide late", within: 1m)}"
    expect run_command("run home", input: script)
      == mistake_at(3, "a duration can't be finer than a microsecond")
  })
}

test "status shows the open transactions, until they end" with scenarios {
  working = block("decide a", takes: 5s, timeout: 1m)
  waiting = block("decide b", sensor: "load", timeout: 1m)
  with_tool(() => {
    _ = run_script("reading grid 0\n{working}{waiting}wait 1s\n")
    expect run_command("status home").stdout.lines() == [
      "clock 1970-01-01T00:00:01Z",
      "readings 1",
      "decisions 0",
      "open a: working on grid=0 (1s old), times out 1970-01-01T00:01:00Z",
      "open b: waiting, times out 1970-01-01T00:01:00Z",
    ]
    expect run_script("wait 2m\n")
      == "1970-01-01T00:00:05Z a committed run\n1970-01-01T00:01:00Z b timed out\n"
    expect run_command("status home").stdout
      == "clock 1970-01-01T00:02:01Z\nreadings 1\ndecisions 1\n"
  })
}

const waits_for_battery = """
  at 2027-01-07T18:00:00Z
  decide gen
    need battery within 1m
    timeout 1m
    if battery < 20 then run
    otherwise rest
  end

  """

test "half a line isn't stored as a reading, so the whole one can still be sent" with scenarios {
  with_tool(() => {
    expect run_script(waits_for_battery) == "2027-01-07T18:00:00Z gen waiting\n"
    expect run_command("run home", input: "wait 5s\nreading battery 8") == cut_off_at(2)
    expect run_script("wait 5s\r\nreading battery 85\r\n").lines() == [
      "2027-01-07T18:00:05Z gen picked battery=85 (0s old)",
      "2027-01-07T18:00:05Z gen committed rest",
    ]

    write_file("feed.txt", "wait 5s\nreading grid 220\n# the next hou")
    expect run_command("run home feed.txt") == cut_off_at(3)
    expect run_command("status home")
      == CommandResult { stdout: "clock 2027-01-07T18:00:05Z\nreadings 1\ndecisions 1\n" }
  })
}

test "a script is refused if it's cut off in a block, or between CR and LF" with scenarios {
  input = each("decide gen\n  need battery wi", "wait 1s\r\nreading grid 0\r")
  with_tool(() => {
    expect run_command("run home", input: input) == cut_off_at(2)
  })
}

test "a cleanup of a thousand readings prints its count in plain digits" with scenarios {
  thousand = List.filled_by(1000, n => "reading s{n} 1\n").join("")
  rest = "wait 2s\nreading grid 0\ncleanup 1s\nwait 2s\ncleanup 1s\n"
  with_tool(() => {
    expect run_script("at 2027-01-07T18:00:00Z\n{thousand}{rest}").lines() == [
      "2027-01-07T18:00:02Z cleanup removed 1000 readings, kept 1",
      "2027-01-07T18:00:04Z cleanup removed 1 reading, kept 0",
    ]
  })
}

test "every count and line number is in plain digits, past a thousand too" with scenarios {
  script = List.filled_by(1234, n => {
    "reading grid 0\n{block("decide d{n}")}wait 1s\nreading load 0\n"
  })

  with_tool(() => {
    expect run_command("run home", input: script.join("") + "wait 1") == cut_off_at(11107)
    _ = run_script(script.join(""))
    expect run_command("status home").stdout.lines()[1..] == ["readings 2468", "decisions 1234"]
    expect run_script("wait 1s\ncleanup 0s\n")
      .ends_with(" cleanup removed 1234 readings, kept 1234\n")
  })
}

test "a watch that starts before the clock is set is a mistake" with scenarios {
  input = block("watch gen", "every 1m\n") + "at 2027-01-07T19:00:00+01:00\n"
  with_tool(() => {
    expect run_command("run home", input: input)
      == mistake_at(8, "that would begin over 100000 rounds of gen")
  })
}

// The last version without watches wrote these, in hex. It had committed `a`, and `b` was waiting.
const store_before_watches: List<(Text, Text)> = [
  (
    "manifest",
    "0c61decb85360497173b9f46b2bdfe00a104894b8d6490ae14de1b00879303e083df30bf347b7a41"
      + "62822f27e2f760447265737482834c3ec0a1022222cdb51b00879303446c6f616400008287abfcfa"
      + "1b5a5302770f1a40420f8287abfcfa1be5f26e941849",
  ),
  (
    "decisions",
    "a104b66d90ae3be29bea0083df30bf347b7a4161822f27e2f760447265737482834c3ec0a1022222"
      + "cdb51b00879303446772696400a103044f9491cdb5000044677269644472657374",
  ),
  ("readings-0", "a103044f9491cdb500004467726964"),
]

test "a store from before watches still opens, and can be given one" with scenarios {
  with_tool(() => {
    for (name, hex) in store_before_watches {
      write_file("home/{name}", codec.from_hex(hex) else panic("it's hex"))
    }

    _ = run_script(block("watch gen", "every 1m\n"))
    expect run_command("status home").stdout.lines()[..4] == [
      "clock 1970-01-01T00:00:01Z",
      "readings 1",
      "decisions 2",
      "open b: waiting, times out 1970-01-01T00:01:00Z",
    ]
  })
}

test "switches are printed for all watches or one, even one that has stopped" with scenarios {
  watch = block("watch gen", "every 1m\n")
  (gen, fan) = ("gen switched to run on gen#1\n", "fan switched to run on fan#1\n")
  with_tool(() => {
    _ = run_script(
      watch.replace("gen", "idle") + "unwatch idle\nreading grid 0\n" + block("decide d")
    )
    _ = run_script(watch + watch.replace("gen", "fan") + "unwatch gen\n")
    expect run_command("switches home")
      == CommandResult { stdout: "1970-01-01T00:00:00Z {gen}1970-01-01T00:00:00Z {fan}" }
    expect run_command("switches home gen")
      == CommandResult { stdout: "1970-01-01T00:00:00Z {gen}" }
    expect run_command("switches home idle") == CommandResult {}
    expect run_command("switches home d")
      == CommandResult { exit_code: 1, stderr: "fresh: no watch has ever been named d\n" }
  })
}

test "a watch leaves alone a file of the user's that's named switches" with scenarios {
  with_tool(() => {
    _ = run_script("reading grid 0\n")
    write_file("home/switches", "mine")
    expect run_script(block("watch gen", "every 1m\n")).contains("switched")
    expect read_file_bytes("home/switches") == "mine".bytes
  })
}

test "a range of false readings is removed, and right ones can take their place" with scenarios {
  with_tool(() => {
    expect run_script("""
      at 2027-01-07T19:00:00+01:00
      reading battery 61
      wait 1m
      reading battery 0
      wait 1m
      reading battery 0
      reading grid 220
      wait 1m
      reading battery 0
      wait 10s
      cleanup battery from 2027-01-07T19:01:00+01:00 to 2027-01-07T18:03:00Z
      decide gen
        need battery within 5m
        timeout 1m
        if battery < 30 then run
        otherwise rest
      end

      """)
      == """
        2027-01-07T18:03:10Z cleanup removed 3 readings, kept 2
        2027-01-07T18:03:10Z gen picked battery=61 (190s old)
        2027-01-07T18:03:10Z gen committed rest

        """

    expect run_script("""
      reading battery 6 taken 2027-01-07T18:02:00Z
      cleanup battery from 2027-01-07T18:02:00Z to 2027-01-07T18:02:00Z
      reading battery 60 taken 2027-01-07T18:02:00Z
      cleanup solar from 2027-01-07T18:00:00Z to 2027-01-07T18:30:00Z
      cleanup grid from 2027-01-07T18:02:00.000001Z to 2027-01-07T18:30:00Z
      reading grid 221

      """)
      == """
        2027-01-07T18:03:10Z cleanup removed 1 reading, kept 2
        2027-01-07T18:03:10Z cleanup removed 0 readings, kept 3
        2027-01-07T18:03:10Z cleanup removed 0 readings, kept 3

        """

    backward = """
      cleanup grid from 2027-01-07T18:00:00Z to 2027-01-07T18:05:00Z
      cleanup battery from 2027-01-07T18:02:00Z to 2027-01-07T18:01:00Z

      """

    expect run_command("run home", input: backward)
      == mistake_at(2, "`from` can't be later than `to`")

    expect run_command("readings home").stdout == """
      battery 61 taken 2027-01-07T18:00:00Z
      battery 60 taken 2027-01-07T18:02:00Z
      grid 220 taken 2027-01-07T18:02:00Z
      grid 221 taken 2027-01-07T18:03:10Z

      """
  })
}

test "transactions that lose a reading start again, and end in a later run" with scenarios {
  with_tool(() => {
    expect run_script("""
      at 2027-01-07T19:00:00+01:00
      reading battery 61
      wait 30s
      reading battery 0
      reading grid 220
      decide a
        need battery within 10s
        takes 5s
        timeout 1m
        if battery < 30 then run
        otherwise rest
      end
      decide b
        need grid within 1m
        takes 5s
        timeout 1m
        if grid < 30 then run
        otherwise rest
      end
      decide c
        need battery within 5m
        takes 5s
        timeout 1m
        if battery < 30 then run
        otherwise rest
      end
      decide d
        need battery within 5m
        takes 5s
        timeout 6s
        if battery < 30 then run
        otherwise rest
      end
      wait 3s
      cleanup battery from 2027-01-07T18:00:30Z to 2027-01-07T18:00:30Z

      """)
      == """
        2027-01-07T18:00:30Z a picked battery=0 (0s old)
        2027-01-07T18:00:30Z b picked grid=220 (0s old)
        2027-01-07T18:00:30Z c picked battery=0 (0s old)
        2027-01-07T18:00:30Z d picked battery=0 (0s old)
        2027-01-07T18:00:33Z cleanup removed 1 reading, kept 2
        2027-01-07T18:00:33Z a waiting
        2027-01-07T18:00:33Z c picked battery=61 (33s old)
        2027-01-07T18:00:33Z d picked battery=61 (33s old)

        """

    expect run_script("""
      wait 1s
      reading battery 60 taken 2027-01-07T18:00:30Z
      wait 10s

      """)
      == """
        2027-01-07T18:00:34Z a picked battery=60 (4s old)
        2027-01-07T18:00:35Z b committed rest
        2027-01-07T18:00:36Z d timed out
        2027-01-07T18:00:38Z c committed rest
        2027-01-07T18:00:39Z a committed rest

        """
  })
}

test "a range takes what a watch could use, and its round starts again" with scenarios {
  with_tool(() => {
    expect run_script("""
      at 2027-01-07T19:00:00+01:00
      reading battery 0
      watch gen
        need battery within 5m
        takes 5s
        timeout 20s
        if battery < 30 then run
        otherwise rest
        every 1m
        fallback rest after 1
      end
      wait 2s
      cleanup battery from 2027-01-07T18:00:00Z to 2027-01-07T18:10:00Z
      wait 28s
      reading battery 0
      cleanup 0s
      wait 10s
      cleanup 0s
      cleanup battery from 2027-01-07T18:00:00Z to 2027-01-07T18:10:00Z
      wait 20s

      """)
      == """
        2027-01-07T18:00:00Z gen#1 picked battery=0 (0s old)
        2027-01-07T18:00:02Z cleanup removed 1 reading, kept 0
        2027-01-07T18:00:02Z gen#1 waiting
        2027-01-07T18:00:20Z gen#1 timed out
        2027-01-07T18:00:20Z gen switched to rest on fallback
        2027-01-07T18:00:30Z cleanup removed 0 readings, kept 1
        2027-01-07T18:00:40Z cleanup removed 0 readings, kept 1
        2027-01-07T18:00:40Z cleanup removed 1 reading, kept 0
        2027-01-07T18:01:00Z gen#2 waiting

        """

    expect run_command("status home").stdout == """
      clock 2027-01-07T18:01:00Z
      readings 0
      decisions 0
      open gen#2: waiting, times out 2027-01-07T18:01:20Z
      watch gen: rest since 2027-01-07T18:00:20Z, next round 2027-01-07T18:02:00Z

      """
  })
}

test "a range leaves a cited reading as evidence, and a later run can't pick a removed one"
    with scenarios {
  with_tool(() => {
    _ = run_script("reading grid 0\n" + block("decide a") + "wait 1s\nreading grid 5\n")
    told = run_command("decisions home a")
    expect run_script("cleanup grid from 1970-01-01T00:00:00Z to 9999-12-31T23:59:59Z\n")
      == "1970-01-01T00:00:01Z cleanup removed 1 reading, kept 1\n"
    expect run_command("decisions home a") == told
    expect run_script(block("decide b")).contains("b picked grid=0 (1s old)")
  })
}

// An earlier version wrote this, in hex, for a watch `w` with `within 1s` and `takes 2s`. Its first
// round was waiting.
const manifest_with_hopeless_watch =
  "23952529873604e0069717e6443b9f46b2bdfe0060a104894b8d6490ae14de1a404b4ce083df30bf"
    + "347b7a43772331822f27e2f7604372756e82834c3ec0a1022222cdb51a40420f4467726964001a80"
    + "841e82ed8032a362417701a103d26f9fed30f01a80969884b770d970cddec7f560837e1490ae14de"
    + "1a404b4c83df30bf347b7a4177822f27e2f7604372756e82834c3ec0a1022222cdb51a40420f4467"
    + "726964001a80841e1a809698e0008287abfcfa0000008287abfcfa0000"

test "a stored block that can never commit carries on" with scenarios {
  with_tool(() => {
    write_file("home/manifest", codec.from_hex(manifest_with_hopeless_watch) else panic("it's hex"))
    expect run_script("reading grid 0\nwait 1s\nreading grid 1\nwait 9s\n").lines() == [
      "1970-01-01T00:00:00Z w#1 picked grid=0 (0s old)",
      "1970-01-01T00:00:02Z w#1 expired grid=0 (2s old)",
      "1970-01-01T00:00:02Z w#1 picked grid=1 (1s old)",
      "1970-01-01T00:00:04Z w#1 expired grid=1 (3s old)",
      "1970-01-01T00:00:04Z w#1 waiting",
      "1970-01-01T00:00:05Z w#1 timed out",
      "1970-01-01T00:00:10Z w#2 waiting",
    ]
  })
}

fn too_far_at(line: Int, now: Str) -> CommandResult {
  limit = "`at` can't move it forward by more than 90 days"
  mistake_at(line, "the clock is at {now}, and {limit}. If you mean to, use `wait`")
}

test "a wrong year is a mistake, so the right time still works and the readings stay"
    with scenarios {
  with_tool(() => {
    _ = run_script("at 2027-01-07T19:00:00Z\nreading grid 0\n")
    expect run_command("run home", input: "at 2072-01-07T19:01:00Z\n")
      == too_far_at(1, "2027-01-07T19:00:00Z")
    expect run_script("at 2027-01-07T19:01:00Z\ncleanup 30d\n")
      == "2027-01-07T19:01:00Z cleanup removed 0 readings, kept 1\n"
  })
}

test "`at` may go any distance from 1970 and then 90 days, and `wait` may go further"
    with scenarios {
  with_tool(() => {
    expect run_script("""
      wait 5s
      at 2027-01-07T19:00:00Z
      reading grid 0
      at 2027-04-07T19:00:00Z
      wait 100d
      reading grid 220
      cleanup 200d

      """)
      == "2027-07-16T19:00:00Z cleanup removed 0 readings, kept 2\n"

    input = "reading load 900\nat 2027-10-14T19:00:00.000001Z\ncleanup 30d\n"
    expect run_command("run home", input: input) == too_far_at(2, "2027-07-16T19:00:00Z")
  })
}

test "`at least` moves the clock only forward, and no further than `at` may" with scenarios {
  script = "at least 2027-07-16T19:00:02Z\nreading grid 0 taken 2027-07-16T19:00:02Z\n"
    + block("decide gen", "need load within 10s\napart 5s\n", within: 10s, takes: 2s, timeout: 1m)
    + "at least 2027-07-16T19:00:01Z\nreading load 1650 taken 2027-07-16T19:00:01Z\n"
    + "at least 2027-07-16T19:00:02Z\nat least 2027-07-16T20:00:05+01:00\ncleanup 200d\n"
  with_tool(() => {
    _ = run_script("at 2027-04-07T19:00:00Z\nreading grid 0\nwait 100d\nreading grid 220\n")
    expect run_script(script) == """
      2027-07-16T19:00:02Z gen waiting
      2027-07-16T19:00:02Z gen picked load=1650 (1s old), grid=0 (0s old)
      2027-07-16T19:00:04Z gen committed run
      2027-07-16T19:00:05Z cleanup removed 0 readings, kept 4

      """

    wrong_year = "at least 2072-07-16T19:00:06Z\nreading grid 0 taken 2072-07-16T19:00:06Z\n"
    expect run_command("run home", input: wrong_year) == too_far_at(1, "2027-07-16T19:00:05Z")
    expect run_command("run home", input: "at 2027-07-16T19:00:04Z\n").stderr
      .ends_with("can't go back\n")
  })
}

test "a command that only reads says that a folder is missing" with scenarios {
  with_tool(() => {
    expect run_command("status elsewhere")
      == CommandResult { exit_code: 2, stderr: "fresh: \"elsewhere/\": no such file or folder\n" }
  })
}
