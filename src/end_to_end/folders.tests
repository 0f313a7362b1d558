// Does to a store's folder what its owner might, such as moving it, at each point in a command.
import file_details
import io
import random
import sim
import server/scenarios {
  CommandResult, check_all_or_nothing, check_concurrent, main_host, power_loss, run_command,
}
import ../model { Model }
import ./tool { block, run_script, run_valid_script, saved_contents, with_tool }

// Stores a reading and commits a decision on it.
fn work(name: Str) -> Text {
  "wait 1s\nreading {name} 1\n" + block("decide {name}", sensor: name)
}

// There's one for each way in which a run changes the files.
table Script | text: Str {
  wait       | "wait 1s\n"
  store      | "wait 1s\nreading grid 5\n"
  decide     | "wait 1s\nreading grid 7\ndecide d\nneed grid within 1s\ntimeout 1s\notherwise run\nend\n"
  clean_up   | "reading solar 3\nwait 1s\nreading load 9\ncleanup 0s\n"
}

fn files_in(folder: Path) -> List<(Text, List<u8>)> {
  main_host().run_function(() => {
    io.list_names(folder).map(name => (name, io.read("{folder}/{name}")))
  })
}

// No command has this many file operations.
const max_operations = 70

// Runs the command, and does `meddle` just before one of its file operations, or else after it.
fn run_meddled(
  arguments: Str,
  input: Str,
  operation: Int,
  meddle: concurrent fn(),
) -> CommandResult {
  (result, meddled) = sim.pause_at_file_operation(
    operation,
    1m,
    () => run_command(arguments, input: input),
    _ => main_host().run_function(() => meddle()),
  )

  if operation == max_operations { expect meddled is none }
  if meddled is none { main_host().run_function(() => meddle()) }
  result
}

// Each puts the store that's in `other` at `home`. All but the last keep the old one as `archive`.
type Swap = move_folder | repoint_link | remove_folder

fn Swap.make_home(self) {
  main_host().run_function(() => {
    io.make_folders(if self is :repoint_link { "first" } else { "home" })
    if self is :repoint_link { file_details.make_symlink("first", "home") }
  })
}

fn Swap.perform(self) {
  if self is :remove_folder { io.remove_tree("home") } else { io.rename("home", "archive") }
  if self is :repoint_link {
    file_details.make_symlink("other", "home")
  } else {
    io.rename("other", "home")
  }
}

// A twin shows what a command does to a store when nothing is in its way.
fn with_two_stores(swap: Swap, is_new: Bool, scene: fn()) {
  with_tool(() => {
    swap.make_home()
    if not is_new {
      for folder in ["home", "first_twin"] { _ = run_script(work("old"), folder) }
    }

    for folder in ["other", "other_twin"] { _ = run_script(work("mine") + work("more"), folder) }
    scene()
  })
}

test "whenever its folder is swapped, a run saves in the store that it read, and only there"
    with scenarios {
  (swap, script) = (each(Swap.move_folder, Swap.repoint_link), each(Script.all))
  (is_new, operation) = (each(false, true), each(1..=max_operations))
  with_two_stores(swap, is_new, () => {
    (first_files, other_files) = (files_in("home"), files_in("other"))
    on_first = CommandResult { stdout: run_script(script.text, "first_twin") }
    on_other = CommandResult { stdout: run_script(script.text, "other_twin") }

    result = run_meddled("run home", script.text, operation, () => swap.perform())
    if files_in("home") == other_files {
      expect result == on_first and saved_contents("archive") == saved_contents("first_twin")
    } else {
      expect result == on_other and saved_contents("home") == saved_contents("other_twin")
      expect files_in("archive") == first_files
    }
  })
}

test "whenever its folder is removed, a run spares the store that takes its place" with scenarios {
  (script, is_new, operation) = (each(Script.all), each(false, true), each(1..=max_operations))
  with_two_stores(:remove_folder, is_new, () => {
    other_files = files_in("other")
    on_first = CommandResult { stdout: run_script(script.text, "first_twin") }
    on_other = CommandResult { stdout: run_script(script.text, "other_twin") }

    result = run_meddled("run home", script.text, operation, () => Swap.remove_folder.perform())
    if files_in("home") == other_files {
      expect result == on_first or (result.exit_code == 2 and result.stdout == "")
    } else {
      expect result == on_other and saved_contents("home") == saved_contents("other_twin")
    }
  })
}

test "whenever its folder is swapped, a command that reads shows one store or the other"
    with scenarios {
  (swap, operation) = (each(Swap.move_folder, Swap.repoint_link), each(1..=max_operations))
  with_two_stores(swap, false, () => {
    whole = [run_command("decisions home"), run_command("decisions other")]
    expect whole.has(run_meddled("decisions home", "", operation, () => swap.perform()))
  })
}

// As `cp -al` and then `sync` do.
fn link_copy(from: Path, to: Path) {
  main_host().run_function(() => {
    io.make_folders(to)
    for name in io.list_names(from) { file_details.make_hard_link("{from}/{name}", "{to}/{name}") }
    io.sync(to)
  })
}

test "a store and a copy that's made of hard links each keep only their own new reading"
    with scenarios {
  with_tool(() => {
    _ = run_script("reading battery 40\n")
    link_copy("home", "copy")
    _ = run_script("reading grid 0\n")
    _ = run_script("reading load 900\n", "copy")

    taken = "taken 1970-01-01T00:00:00Z\n"
    expect run_command("readings home")
      == CommandResult { stdout: "battery 40 {taken}grid 0 {taken}" }
    expect run_command("readings copy")
      == CommandResult { stdout: "battery 40 {taken}load 900 {taken}" }
  })
}

// A copy that's made during a cleanup has both logs of readings, and uses only one.
test "whenever a copy is made of hard links, each store goes on with only its own work"
    with scenarios {
  (script, operation) = (each(Script.all), each(1..=max_operations))
  (first, second) = each(("home", "copy"), ("copy", "home"))
  with_tool(() => {
    for folder in ["home", "home_twin", "copy_twin"] { _ = run_script(work("old"), folder) }
    expect run_meddled("run home", script.text, operation, () => link_copy("home", "copy"))
      == CommandResult { stdout: run_script(script.text, "home_twin") }
    if saved_contents("copy") != saved_contents("copy_twin") {
      _ = run_script(script.text, "copy_twin")
    }

    for folder in [first, second, "{first}_twin", "{second}_twin"] {
      _ = run_script(Script.clean_up.text + work(folder[..4]), folder)
    }

    for folder in [first, second] {
      expect saved_contents(folder) == saved_contents("{folder}_twin")
    }
  })
}

test "among copies that are made of hard links, a run changes only its own" (seed: u64)
    with scenarios {
  var rng = random.new(seed)
  var models: List<Model> = [Model()]
  with_tool(() => {
    for _ in 0..10 {
      index = rng.below(models.size)
      run_valid_script(edit models[index], edit rng, "store{index}")
      if rng.below(3) == 0 {
        link_copy("./store{index}", "./store{models.size}")
        models.push(models[index])
      }

      if rng.below(3) == 0 { power_loss() }
      for at, model in models { expect saved_contents("store{at}") == model.contents() }
    }
  })
}

const both_stores: List<Text> = [
  "readings home", "decisions home", "readings copy", "decisions copy",
]

fn with_copy(scene: fn()) {
  with_tool(() => {
    _ = run_script(work("old"))
    link_copy("home", "copy")
    scene()
  })
}

test "whatever fails, a run that shares its logs with a copy is all or nothing" with scenarios {
  with_copy(() => check_all_or_nothing("run copy", input: work("new"), reads: both_stores))
}

test "runs at once in a store and its copy act as if one ran after the other" with scenarios {
  other = each(Script.all)
  with_copy(
    () => check_concurrent(
      "run home",
      "run copy",
      reads: both_stores,
      first_input: work("new"),
      second_input: other.text,
    )
  )
}
