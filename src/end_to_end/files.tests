// What a store's files hold, and what becomes of other files in its folder.
import random
import server/scenarios { CommandResult, power_loss, read_file, run_command, write_file }
import ../model { Model }
import ./tool { own_files, run_valid_script, saved_contents, with_tool }

test "each run leaves in the files what the model has, and one with a mistake leaves nothing" (
  seed: u64,
) with scenarios {
  var rng = random.new(seed)
  var model = Model.with_random_tick(edit rng)
  with_tool(() => {
    for _ in 0..8 {
      run_valid_script(edit model, edit rng)
      if rng.below(3) == 0 {
        var discarded = copy model
        refused = run_command("run home", input: discarded.spoiled_script(edit rng))
        expect refused.exit_code == 1 and refused.stdout == ""
      }

      if rng.below(3) == 0 { power_loss() }
      expect saved_contents() == model.contents()
    }
  })
}

// A name that's like one of the store's own.
fn similar_name(edit rng: random.Rng) -> Text {
  stem = ["manifest", "decisions", "readings", "switches"][rng.below(4)]
  number = ["", "{rng.below(6)}", "0{rng.below(6)}", "{rng.below(100_000_000)}"][rng.below(4)]
  "{stem}{["-", "-", "."][rng.below(3)]}{number}{["", "", ".txt"][rng.below(3)]}"
}

test "runs leave alone every file in the folder but the store's own four" (seed: u64)
    with scenarios {
  var rng = random.new(seed), model = Model(), others = Set<Text>()
  with_tool(() => {
    for _ in 0..8 {
      run_valid_script(edit model, edit rng)
      for name in others { expect read_file("home/{name}") == "my {name}" }

      for name in List.filled_by(8, _ => similar_name(edit rng)) {
        if own_files.has(name) { continue }
        write_file("home/{name}", "my {name}")
        others.add(name)
      }
    }

    expect saved_contents() == model.contents()
  })
}
