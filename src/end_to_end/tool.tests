// What the tests in this folder share. They run the real main on a simulated machine.
import random
import server/scenarios { CommandResult, run_command }
import ../main
import ../model { Model }
import ../samples { cut_off }

pub const evening: [u8] = embed "../../examples/evening.txt"

pub const evening_output = """
  2027-01-07T18:00:25Z outage picked battery=28 (25s old), load=1650 (10s old), grid=0 (25s old)
  2027-01-07T18:00:27Z outage committed run-generator
  2027-01-07T18:01:00Z recheck waiting
  2027-01-07T18:01:10Z recheck picked battery=29 (10s old), grid=0 (9s old)
  2027-01-07T18:01:12Z recheck expired grid=0 (11s old)
  2027-01-07T18:01:12Z recheck waiting
  2027-01-07T18:01:15Z recheck picked battery=29 (15s old), grid=221.5 (0s old)
  2027-01-07T18:01:17Z recheck committed stop-generator
  2027-01-07T19:01:15Z cleanup removed 4 readings, kept 5

  """

pub const own_files: List<Text> = ["manifest", "decisions", "readings-0", "readings-1"]

// The commands by which a test of crashes or of runs at once compares two stores.
pub const reads: List<Text> = ["status home", "readings home", "decisions home"]

pub fn with_tool(files: [(Str, [u8])] = [], scene: fn()) {
  scenarios.run(main.main, autostart: false, files: files, scene)
}

// Runs a script that has to succeed, and returns what it printed.
pub fn run_script(script: Str, folder: Str = "home") -> Text {
  result = run_command("run {folder}", input: script)
  expect result.exit_code == 0 and result.stderr == ""
  result.stdout
}

// Runs a script that the model makes up, which has to print what the model expects.
pub fn run_valid_script(edit model: Model, edit rng: random.Rng, folder: Str = "home") {
  printed = run_script(model.valid_script(edit rng), folder)
  expect printed == model.take_printed()
}

// What each of the commands that only read says of a store.
pub fn saved_contents(folder: Str = "home") -> List<CommandResult> {
  ["status", "readings", "decisions", "switches"].map(command => run_command("{command} {folder}"))
}

pub fn mistake_at(line: Int, message: Str) -> CommandResult {
  CommandResult { exit_code: 1, stderr: "fresh: line {line}: {message}\n" }
}

pub fn cut_off_at(line: Int) -> CommandResult { mistake_at(line, cut_off) }

// A `decide` or a `watch` that calls for `run` if the sensor is below 180, or else for `rest`. The
// lines in `more` come first.
pub fn block(
  head: Str,
  more: Str = "",
  sensor: Str = "grid",
  within: Duration = 30s,
  takes: Duration = 0s,
  timeout: Duration = 50s,
) -> Text {
  work = if takes > 0s { "takes {takes}\n" } else { "" }
  "{head}\n{more}need {sensor} within {within}\n{work}timeout {timeout}\n"
    + "if {sensor} < 180 then run\notherwise rest\nend\n"
}
