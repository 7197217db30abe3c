// leaves [LOG]
//
// Reads a photographer's session log, and prints the report that README.md describes.
import cli
import io
import system
import ./events { Mistake, Refusal }
import ./replay { Replay }
import ./report

// Labels the shots in a session log, which is read from standard input if no file is named.
data Options { log: cli.File? }

Options is cli.Cli { log as "LOG" }

fn report_on(log: cli.File?) -> Text {
  var replay = Replay.new()
  io.reader_or_stdin(log?.path()).each_line(line => replay.read(line))
  session = replay.session()
  report.text(replay.entries(), session)
}

fn refuse(message: Str) -> u8 { io.report(1, "leaves: {system.unquoted_line(message)}") }

fn main() -> u8 {
  options = cli.read<Options>("leaves") catch e { return cli.report(e) }
  text = report_on(options.log) catch e {
    return match e {
      Refusal(refusal) => refuse("line {refusal.line_number}: {refusal.mistake.message}")
      Mistake(mistake) => refuse(mistake.message)
      io.Error(reason) => io.report(2, "leaves: {reason}")
    }
  }

  io.with_stdout(add => add(text)) catch e {
    return io.report(3, "leaves: the output is incomplete: {e}")
  }

  0
}
