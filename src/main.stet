import cli
import io
import system
import ./engine { Engine }
import ./report
import ./script { Mistake }
import ./store { Store }

// Commits decisions only on sensor readings that are fresh and were taken close together.
type Command =
  | run(script: cli.File?)  // run a script, or standard input

Command is cli.Cli

type LostOutput { cause: io.Error }

fn run(file: cli.File?) {
  text = io.reader_or_stdin(file?.path()).read_all()
  var engine = Engine(Store.new(), [])
  script.each_step(text, step => engine.apply(step))
  print_each(engine.events, event => report.event_line(event) else "")
}

fn print_each<T>(items: [T], text: fn(T) -> Text) {
  for chunk in items.chunks(1000) {
    io.write_stdout(chunk.map(item => text(item)).join("")) catch cause {
      fail LostOutput { cause }
    }
  }
}

fn report_error(exit_code: u8, message: Str) -> u8 {
  io.report(exit_code, "fresh: {system.unquoted_line(message)}")
}

fn main() -> u8 {
  command = cli.read<Command>("fresh") catch e { return cli.report(e) }
  :run(file) = command
  run(file) catch failure {
    return match failure {
      Mistake(mistake) => report_error(1, "line {mistake.line}: {mistake.message}")
      io.Error(cause) => report_error(2, "{cause}")
      LostOutput(lost) => report_error(3, "the work is done, but output was lost: {lost.cause}")
    }
  }

  0
}
