// Kills the real main, cuts its power, fails its disk, and runs it beside another copy.
import random
import server/scenarios {
  check_all_or_nothing, check_concurrent, power_loss, read_file_bytes, run_command,
}
import ../model { Model }
import ./tool { reads, run_valid_script, saved_contents, with_tool }

const earlier = """
  at 2027-01-07T18:00:00Z
  reading grid 0
  reading load 700
  decide first
    need grid within 5s
    timeout 1m
    otherwise run
  end
  decide second
    need battery within 5s
    timeout 1m
    otherwise rest
  end

  """

// Each begins with `at` and then moves the clock, so that it can't take effect twice.
const append = "at 2027-01-07T18:00:10Z\nreading battery 40\nwait 1s\n"
const compact = "{append}cleanup 0s\n"

fn with_scripts(more: [(Str, [u8])] = [], scene: fn()) {
  var files: List<(Str, [u8])> = [
    ("earlier", earlier),
    ("append", append),
    ("compact", compact),
    ("solar", "reading solar 5\n"),
  ]
  files.extend(more)
  with_tool(files, scene)
}

fn with_store(more: [(Str, [u8])] = [], scene: fn()) {
  with_scripts(more, () => {
    expect run_command("run home earlier").exit_code == 0
    scene()
  })
}

test "whatever fails, a script that adds to the logs is all or nothing" with scenarios {
  with_store(() => check_all_or_nothing("run home append", reads: reads))
}

test "whatever fails, a script that cleans up is all or nothing" with scenarios {
  // The old log stays if it can't be removed after the commit. The next test covers that.
  with_store(() => check_all_or_nothing("run home compact", reads: reads, ignored_files: [
    "home/readings-0",
  ]))
}

test "whatever fails in a cleanup, the next run leaves only one log of readings" with scenarios {
  with_store(() => {
    _ = simulate(() => run_command("run home compact"))
    expect run_command("run home solar").exit_code == 0
    expect ["0", "1"].count(n => read_file_bytes("home/readings-{n}") is not none) == 1
  })
}

test "whatever fails, a second cleanup can use the name of the log that the first one replaced"
    with scenarios {
  with_store(() => {
    simulate(() => {
      _ = run_command("run home compact")
      _ = run_command("run home", input: "reading solar 5\nwait 1m\ncleanup 0s\n")
    })

    power_loss()
    expect run_command("decisions home").stdout.starts_with("first: run")
    expect run_command("readings home grid").stdout == "grid 0 taken 2027-01-07T18:00:00Z\n"
  })
}

test "whatever fails, a new store keeps a decision that was printed, and stays usable"
    with scenarios {
  with_scripts(() => {
    told = simulate(() => run_command("run home earlier")).stdout.contains("first committed")
    if told { power_loss() }

    again = run_command("run home earlier")
    is_repeat = again.stderr == "fresh: line 4: there's already a decision named first\n"
    expect is_repeat or (again.exit_code == 0 and not told)

    power_loss()
    expect run_command("decisions home").stdout.starts_with("first: run")
    expect run_command("readings home").stdout.lines().size == 2
  })
}

test "whatever fails, any script is all or nothing, and the next one carries on from there" (
  seed: u64,
) with scenarios {
  var rng = random.new(seed), model = Model()
  with_tool(() => {
    for _ in 0..2 { run_valid_script(edit model, edit rng) }

    var after = copy model
    input = after.valid_script(edit rng)
    result = simulate(() => run_command("run home", input: input))
    expect after.take_printed().starts_with(result.stdout)

    // What a command has shown once has to outlast a power cut too.
    if rng.below(2) == 0 { power_loss() }
    seen = saved_contents()
    was_told = result.exit_code == 0 or result.stdout != ""
    if was_told or seen != model.contents() { model = after }
    expect seen == model.contents()
    power_loss()
    expect saved_contents() == seen

    run_valid_script(edit model, edit rng)
    expect saved_contents() == model.contents()
  })
}

table Concurrent | arguments: Str {
  append         | "run home append"
  compact        | "run home compact"
  solar          | "run home solar"
  inspect        | "readings home"
}

test "two commands at once act as if one ran after the other" (
  first: Concurrent,
  second: Concurrent,
) with scenarios {
  with_store(() => check_concurrent(first.arguments, second.arguments, reads: reads))
}

test "a cleanup can't take a log from a command that's about to read it" with scenarios {
  with_store(() => check_concurrent("decisions home", "run home compact", reads: reads))
}

test "two runs can make the same store at once" with scenarios {
  with_scripts(() => check_concurrent("run home earlier", "run home solar", reads: reads))
}

const watch = """
  watch gen
    need grid within 5s
    timeout 1s
    otherwise run
    every 10s
    hold run 15s
    fallback rest after 1
  end

  """

// It holds `run` once, and then falls back.
const later = "at 2027-01-07T18:00:20Z\nwait 1s\n"

const watch_reads: List<Text> = ["status home", "decisions home", "switches home"]

fn with_watch(scene: fn()) {
  with_store([("later", later), ("stop", "unwatch gen\n")], () => {
    expect run_command("run home", input: watch).stdout.contains("gen switched to run")
    scene()
  })
}

test "whatever fails, a script that switches an action is all or nothing" with scenarios {
  with_watch(() => check_all_or_nothing("run home later", reads: watch_reads))
}

test "whatever fails, a switch that was printed lasts, and isn't made twice" with scenarios {
  with_watch(() => {
    told = simulate(() => run_command("run home later")).stdout.contains("switched to rest")
    power_loss()
    again = run_command("run home later")
    expect not (told and again.exit_code == 0)
    expect run_command("switches home").stdout.lines() == [
      "2027-01-07T18:00:00Z gen switched to run on gen#1",
      "2027-01-07T18:00:21Z gen switched to rest on fallback",
    ]
  })
}

test "two commands at once on a running watch act as if one ran after the other" with scenarios {
  other = each("run home later", "run home stop", "switches home")
  with_watch(() => check_concurrent("run home later", other, reads: watch_reads))
}

const misled = """
  wait 1s
  reading load 0
  decide third
    need load within 1m
    takes 5s
    timeout 1m
    if load < 100 then rest
    otherwise run
  end

  """

// It takes the reading that `third` is working on.
const mend = """
  at 2027-01-07T18:00:01Z
  cleanup load from 2027-01-07T18:00:01Z to 2027-01-07T18:00:01Z
  wait 1s

  """

fn with_false_reading(scene: fn()) {
  with_store([("mend", mend), ("finish", "wait 5s\n")], () => {
    expect run_command("run home", input: misled).stdout.contains("third picked load=0")
    scene()
  })
}

test "whatever fails, a script that cleans up a range is all or nothing" with scenarios {
  // As above, the old log may stay.
  with_false_reading(() => check_all_or_nothing("run home mend", reads: reads, ignored_files: [
    "home/readings-0",
  ]))
}

test "whatever fails, no decision commits on a reading whose removal was printed" with scenarios {
  with_false_reading(() => {
    told = simulate(() => run_command("run home mend")).stdout.contains("removed 1 reading")
    power_loss()
    is_gone = run_command("readings home load").stdout.lines().size == 1
    expect is_gone or not told
    expect run_command("run home finish").stdout
      == "2027-01-07T18:00:06Z third committed {if is_gone { "run" } else { "rest" }}\n"
  })
}

test "a cleanup of a range and another command at once act as if one ran after the other"
    with scenarios {
  other = each("run home finish", "run home mend", "readings home")
  with_false_reading(() => check_concurrent("run home mend", other, reads: reads))
}
