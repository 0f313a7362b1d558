// What the tests in this folder share. They run the real main on a simulated machine.
import random
import server/scenarios { CommandResult, run_command }
import ../main
import ../model { Model }
import ../samples { cut_off }

pub const evening: [u8] = embed "../../examples/evening.txt"

pub const own_files: List<Text> = ["manifest", "decisions", "readings-0", "readings-1"]

pub fn with_tool(files: [(Str, [u8])] = [], scene: fn()) {
  scenarios.run(main.main, autostart: false, files: files, scene)
}

// Runs a script that has to succeed, and returns what it printed.
pub fn run_script(script: Str, folder: Str = "home") -> Text {
  result = run_command("run {folder}", input: script)
  expect result.exit_code == 0 and result.stderr == ""
  result.stdout
}

// Runs a script that the model makes up, which has to print what the model expects.
pub fn run_valid_script(edit model: Model, edit rng: random.Rng, folder: Str = "home") {
  printed = run_script(model.valid_script(edit rng), folder)
  expect printed == model.take_printed()
}

// What each of the commands that only read says of a store.
pub fn saved_contents(folder: Str = "home") -> List<CommandResult> {
  ["status", "readings", "decisions", "switches"].map(command => run_command("{command} {folder}"))
}

pub fn mistake_at(line: Int, message: Str) -> CommandResult {
  CommandResult { exit_code: 1, stderr: "fresh: line {line}: {message}\n" }
}

pub fn cut_off_at(line: Int) -> CommandResult { mistake_at(line, cut_off) }

// A `decide` or a `watch` that calls for `run` if the sensor is below 180, or else for `rest`. The
// lines in `more` come first.
pub fn block(
  head: Str,
  more: Str = "",
  sensor: Str = "grid",
  within: Duration = 30s,
  takes: Duration = 0s,
  timeout: Duration = 50s,
) -> Text {
  work = if takes > 0s { "takes {takes}\n" } else { "" }
  "{head}\n{more}need {sensor} within {within}\n{work}timeout {timeout}\n"
    + "if {sensor} < 180 then run\notherwise rest\nend\n"
}
