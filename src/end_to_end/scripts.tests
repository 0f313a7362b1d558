// A script counts as a whole, and may be split between its steps but not cut off in a line.
import random
import server/scenarios { CommandResult, read_file_bytes, run_command, write_file }
import ../model { Model }
import ./tool { cut_off_at, own_files, run_valid_script, saved_contents, with_tool }

test "a script gives the same answers in one run as with a run for each step" (seed: u64)
    with scenarios {
  var rng = random.new(seed)
  var model = Model.with_random_tick(edit rng)
  steps = List.filled_by(60, _ => model.step(edit rng)).filter(move => not move.is_refused)
  scripts = steps.map(move => move.lines)
  with_tool(() => {
    runs: List<Text> = if each(true, false) { scripts } else { [scripts.join("")] }
    expect runs.map(input => run_command("run home", input: input).stdout).join("")
      == model.take_printed()
    expect saved_contents() == model.contents()
  })
}

test "a script that's cut off anywhere in a line changes nothing, and can then be sent whole" (
  seed: u64,
) with scenarios {
  var rng = random.new(seed), model = Model()
  with_tool(() => {
    run_valid_script(edit model, edit rng)
    before = own_files.map(name => read_file_bytes("home/{name}"))
    whole = model.dressed_script(edit rng)
    lines = whole.bytes.split('\n').list()
    cut_line = rng.below(lines.size)
    start = lines[..cut_line].sum(line => line.size + 1)
    refusal = cut_off_at(cut_line + 1)
    for size in 1..=lines[cut_line].size {
      part = whole.bytes[..start + size]
      write_file("part", part)
      expect run_command(["run home part", "run home"][rng.below(2)], input: part) == refusal
      expect own_files.map(name => read_file_bytes("home/{name}")) == before
    }

    expect run_command("run home", input: whole) == CommandResult { stdout: model.take_printed() }
    expect saved_contents() == model.contents()
  })
}
