// wantlist [FILE]
//
// Exits with 1 if the list is rejected, with 2 for a wrong argument or input that can't be read,
// and with 3 if output was lost.
import cli
import io
import system
import ./reading { Rejection }
import ./want_list

const max_quoted_bytes = 60

// Rewrites a stamp want list in its shortest standard form. Reads standard input if there's no
// FILE.
//
// Entries are stamps (12, C12, C12a) or ranges (C12-15, C12a-c), separated by commas, semicolons,
// blanks or line breaks.
data Options { file: cli.FileOrDash? }

Options is cli.Cli { file as "FILE" }

// Bytes that aren't UTF-8 become U+FFFD, which no entry can hold, so they're rejected by position.
fn read_input(file: cli.FileOrDash?) -> Text {
  io.reader_or_stdin(file?.path()).read_all().utf8_lossy()
}

fn describe(rejection: Rejection) -> Text {
  var entry = "{rejection.entry.first_bytes(max_quoted_bytes)}"
  if entry.size < rejection.entry.size { entry.add("...") }
  "line {rejection.line}, column {rejection.column}: \"{entry}\": {rejection.problem.message}"
}

// Prints the message on standard error, with any control characters escaped, and returns the code.
fn report_error(exit_code: u8, message: Str) -> u8 {
  io.report(exit_code, "wantlist: {system.unquoted_line(message)}")
}

fn main() -> u8 {
  options = cli.read<Options>("wantlist") catch e { return cli.report(e) }
  input = read_input(options.file) catch e { return report_error(2, "{e}") }
  output = want_list.normalize(input) catch rejection {
    return report_error(1, describe(rejection))
  }

  io.with_stdout(add => add(output)) catch e {
    return report_error(3, "the output is incomplete: {e.text()}")
  }

  0
}
