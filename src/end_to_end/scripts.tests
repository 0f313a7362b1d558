// A script counts as a whole. It may be split between its steps, but not cut off in a line.
import random
import server/scenarios { CommandResult, read_file_bytes, run_command, write_file }
import ../model { Model }
import ./tool {
  cut_off_at, evening, evening_output, own_files, run_script, run_valid_script, saved_contents,
  with_tool,
}

test "a script with a mistake changes nothing" with scenarios {
  with_tool([("evening", evening)], () => {
    failed = run_command("run home", input: concat([evening, "oops\n"]))
    expect failed.exit_code == 1 and failed.stdout == ""
    expect run_command("run home evening").stdout == evening_output
  })
}

test "a script does the same when it's split between two runs, after any step" with scenarios {
  lines = evening.utf8_lossy().lines().map(line => "{line}\n")
  ends = List.filled_by(lines.size, i => i).filter(i => {
    ["at", "wait", "reading", "end"].has(lines[i].trim_end().cut(' ').0)
  })

  split = ends[each(0..ends.size)] + 1
  with_tool(() => {
    expect run_script(lines[..split].join("")) + run_script(lines[split..].join(""))
      == evening_output
  })
}

test "a script gives the same answers in one run as with a run for each step" (seed: u64)
    with scenarios {
  var rng = random.new(seed)
  var model = Model.with_random_tick(edit rng)
  steps = List.filled_by(60, _ => model.step(edit rng)).filter(move => not move.is_refused)
  scripts = steps.map(move => move.lines)
  with_tool(() => {
    runs: List<Text> = if each(true, false) { scripts } else { [scripts.join("")] }
    expect runs.map(input => run_command("run home", input: input).stdout).join("")
      == model.take_printed()
    expect saved_contents() == model.contents()
  })
}

const waits_for_battery = """
  at 2027-01-07T18:00:00Z
  decide gen
    need battery within 1m
    timeout 1m
    if battery < 20 then run
    otherwise rest
  end

  """

test "half a line isn't stored as a reading, so the whole one can still be sent" with scenarios {
  with_tool(() => {
    expect run_script(waits_for_battery) == "2027-01-07T18:00:00Z gen waiting\n"
    expect run_command("run home", input: "wait 5s\nreading battery 8") == cut_off_at(2)
    expect run_script("wait 5s\r\nreading battery 85\r\n").lines() == [
      "2027-01-07T18:00:05Z gen picked battery=85 (0s old)",
      "2027-01-07T18:00:05Z gen committed rest",
    ]

    write_file("feed.txt", "wait 5s\nreading grid 220\n# the next hou")
    expect run_command("run home feed.txt") == cut_off_at(3)
    expect run_command("status home")
      == CommandResult { stdout: "clock 2027-01-07T18:00:05Z\nreadings 1\ndecisions 1\n" }
  })
}

test "a script is refused if it's cut off in a block, or between CR and LF" with scenarios {
  input = each("decide gen\n  need battery wi", "wait 1s\r\nreading grid 0\r")
  with_tool(() => {
    expect run_command("run home", input: input) == cut_off_at(2)
  })
}

test "a script that's cut off anywhere in a line changes nothing, and can then be sent whole" (
  seed: u64,
) with scenarios {
  var rng = random.new(seed), model = Model()
  with_tool(() => {
    run_valid_script(edit model, edit rng)
    before = own_files.map(name => read_file_bytes("home/{name}"))
    whole = model.dressed_script(edit rng)
    lines = whole.bytes.split('\n').list()
    cut_line = rng.below(lines.size)
    start = lines[..cut_line].sum(line => line.size + 1)
    refusal = cut_off_at(cut_line + 1)
    for size in 1..=lines[cut_line].size {
      part = whole.bytes[..start + size]
      write_file("part", part)
      expect run_command(["run home part", "run home"][rng.below(2)], input: part) == refusal
      expect own_files.map(name => read_file_bytes("home/{name}")) == before
    }

    expect run_command("run home", input: whole) == CommandResult { stdout: model.take_printed() }
    expect saved_contents() == model.contents()
  })
}
