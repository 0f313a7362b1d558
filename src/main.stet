import cli
import io
import system
import ./disk { Damaged }
import ./report
import ./script { Mistake }

// Commits decisions only on sensor readings that are fresh and were taken close together.
type Command =
  | run(store: cli.File, script: cli.File?)  // run a script, or standard input, in a store's folder

Command is cli.Cli

type LostOutput { cause: io.Error }

fn run(folder: Path, file: cli.File?) {
  text = io.reader_or_stdin(file?.path()).read_all()
  events = disk.change(folder, (edit engine) => script.each_step(text, step => engine.apply(step)))
  print_each(events, event => report.event_line(event) else "")
}

fn print_each<T>(items: [T], text: fn(T) -> Text) {
  for chunk in items.chunks(1000) {
    io.write_stdout(chunk.map(item => text(item)).join("")) catch cause {
      fail LostOutput { cause }
    }
  }
}

fn report_error(exit_code: u8, message: Str) -> u8 {
  io.report(exit_code, "fresh: {system.unquoted_line(message)}")
}

fn main() -> u8 {
  command = cli.read<Command>("fresh") catch e { return cli.report(e) }
  :run(store, file) = command
  run(store.path(), file) catch failure {
    return match failure {
      Mistake(mistake) => report_error(1, "line {mistake.line}: {mistake.message}")
      io.Error(cause) => report_error(2, "{cause}")
      Damaged(damage) => report_error(2, "the store's file {damage.file} is damaged or missing")
      LostOutput(lost) => report_error(3, "the work is done, but output was lost: {lost.cause}")
    }
  }

  0
}
