import cli
import io
import system
import ./disk { Damaged }
import ./report
import ./script { Mistake }
import ./store { Decision }

// Commits decisions only on sensor readings that are fresh and were taken close together.
type Command =
  | run(store: cli.File, script: cli.File?)  // run a script, or standard input, in a store's folder
  | decisions(store: cli.File, name: Text?)  // print the decisions with their evidence, or just one
  | readings(store: cli.File, sensor: Text?)  // print the stored readings, or one sensor's
  | switches(store: cli.File, name: Text?)  // print the switches of action, or one watch's
  | status(store: cli.File)  // print the clock, the totals, the open transactions and the watches

Command is cli.Cli

type NoSuchDecision { name: Text }
type NoSuchWatch { name: Text }
type LostOutput { cause: io.Error }

// Only `disk.change` writes, so a new command can't get around its order.
claim never uses files except [files.read, io.Folder.lock, io.Folder.sync, disk.change]

fn perform(command: Command) {
  match command {
    :run(store, file) => run(store.path(), file)
    :decisions(store, name) => print_decisions(store.path(), name)
    :readings(store, sensor) => print_readings(store.path(), sensor)
    :switches(store, name) => print_switches(store.path(), name)
    :status(store) => print_each(report.status_lines(disk.inspect(store.path())), line => line)
  }
}

fn run(folder: Path, file: cli.File?) {
  // A script is one change, and nothing is printed until it's saved.
  claim disk.change.calls.size <= 1
  claim before io.write_stdout(_) { disk.change returned _ }
  claim never uses Stdout except [io.write_stdout]

  // A script that's cut off fails, and changes no file.
  claim if succeeds { has_read_whole_script() }
  claim before disk.write_logs(_, _, _) { has_read_whole_script() }
  claim before disk.write_manifest(_, _) { has_read_whole_script() }

  text = io.reader_or_stdin(file?.path()).read_all()
  events = disk.change(folder, (edit engine) => script.each_step(text, step => engine.apply(step)))
  print_each(events, event => report.event_line(event) else "")
}

spec fn has_read_whole_script() -> Bool {
  last io.Reader.read_all returned text and script.is_whole(text)
}

fn print_decisions(folder: Path, only: Text?) {
  engine = disk.inspect(folder)
  decisions: List<Decision> = if only is some(name) {
    [engine.store.decisions.get(name) else fail NoSuchDecision { name }]
  } else {
    engine.store.decisions.values()
  }

  print_each(decisions, report.decision_text)
}

fn print_readings(folder: Path, only: Text?) {
  engine = disk.inspect(folder)
  readings = engine.store.readings
  print_each(
    if only is some(sensor) { readings.of_sensor(sensor) } else { readings.all() },
    report.reading_line,
  )
}

fn print_switches(folder: Path, only: Text?) {
  engine = disk.inspect(folder)
  if only is some(name) and not engine.watches.rounds.has(name) { fail NoSuchWatch { name } }
  print_each(
    engine.store.switches.all.filter(switch => only is none or only == switch.watch),
    report.switch_line,
  )
}

fn print_each<T>(items: [T], text: fn(T) -> Text) {
  for chunk in items.chunks(1000) {
    io.write_stdout(chunk.map(item => text(item)).join("")) catch cause {
      fail LostOutput { cause }
    }
  }
}

fn report_error(exit_code: u8, message: Str) -> u8 {
  io.report(exit_code, "fresh: {system.unquoted_line(message)}")
}

fn main() -> u8 {
  command = cli.read<Command>("fresh") catch e { return cli.report(e) }
  perform(command) catch failure {
    return match failure {
      Mistake(mistake) => report_error(1, "line {mistake.line}: {mistake.message}")
      NoSuchDecision(unknown) => report_error(1, "no decision is named {unknown.name}")
      NoSuchWatch(unknown) => report_error(1, "no watch has ever been named {unknown.name}")
      io.Error(cause) => report_error(2, "{cause}")
      Damaged(damage) => report_error(2, "the store's file {damage.file} is damaged or missing")
      LostOutput(lost) => report_error(3, "the work is done, but output was lost: {lost.cause}")
    }
  }

  0
}
