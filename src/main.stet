// succession [FILE] [--on DATE] [--title NAME]
//
// Replays the roll in FILE, or on standard input, and prints a report on each title.
import cli
import io
import system
import time { Date }
import ./report
import ./roll

// Names the holder and the heirs of each hereditary title in a roll of events.
data Options {
  file: cli.File?,
  on: Date?,     // report as of the end of this day, such as 1815-06-18
  title: Text?,  // report on this title alone
}

Options is cli.Cli { file as "FILE", on as "--on DATE", title as "--title NAME" }

const bad_roll: u8 = 1
const bad_request: u8 = 2
const lost_output: u8 = 3

type Failure { exit_code: u8, message: Text }

fn read_roll(file: cli.File?) -> Text {
  bytes = io.reader_or_stdin(file?.path()).read_all() catch e {
    fail Failure { exit_code: bad_request, message: "{e}" }
  }

  bytes.into_text() else fail Failure { exit_code: bad_roll, message: "the roll isn't UTF-8 text" }
}

fn run(options: Options) {
  text = read_roll(options.file)
  register = roll.replay(text, options.on) catch e {
    fail Failure { exit_code: bad_roll, message: "{e}" }
  }

  var titles = register.titles[..]
  if options.title is some(name) {
    position = register.find_title(name) catch e {
      fail Failure { exit_code: bad_request, message: "{e}" }
    }

    titles = register.titles[position..position + 1]
  }

  io.with_stdout(add => {
    if titles.is_empty() { add("No title has been created.\n") }
    for index, title in titles {
      if index > 0 { add("\n") }
      add(report.describe(register.family, title))
    }
  }) catch e {
    fail Failure { exit_code: lost_output, message: "the output is incomplete: {e}" }
  }
}

fn main() -> u8 {
  options = cli.read<Options>("succession") catch e { return cli.report(e) }
  run(options) catch failure {
    return io.report(failure.exit_code, "succession: {system.unquoted_line(failure.message)}")
  }

  0
}
