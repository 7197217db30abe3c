// leaves [LOG]
//
// Reads a photographer's session log, and prints the report that README.md describes.
import cli
import io
import system
import ./events { Mistake }
import ./replay { Replay }
import ./report

// Labels the shots in a session log, which is read from standard input if no file is named.
data Options { log: cli.File? }

Options is cli.Cli { log as "LOG" }

fn report_on(log: cli.File?) -> Text {
  var replay = Replay.new(), line_number = 0
  io.reader_or_stdin(log?.path()).each_line(line => {
    line_number += 1
    if events.parse(line) is some(event) { replay.apply(event) }
  }) catch Mistake(mistake) {
    fail Mistake { message: "line {line_number}: {mistake.message}" }
  }

  report.text(replay.entries(), replay.session)
}

fn main() -> u8 {
  options = cli.read<Options>("leaves") catch e { return cli.report(e) }
  text = report_on(options.log) catch e {
    return match e {
      Mistake(mistake) => io.report(1, "leaves: {system.unquoted_line(mistake.message)}")
      io.Error(reason) => io.report(2, "leaves: {reason}")
    }
  }

  io.with_stdout(add => add(text)) catch e {
    return io.report(3, "leaves: the output is incomplete: {e}")
  }

  0
}
