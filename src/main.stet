// wantlist [FILE]
//
// Exits with 1 if the list is rejected, with 2 for a wrong argument or input that can't be read,
// and with 3 if the list couldn't be written.
import cli
import io
import system
import ./reading { Rejection }
import ./want_list

const max_quoted_bytes = 60

// Rewrites a stamp want list in its shortest standard form. Reads standard input if there's no
// FILE.
//
// Entries are stamps (12, C12, C12a) or ranges (C12-15, C12a-c), separated by commas, semicolons,
// blanks or line breaks.
data Options { file: cli.FileOrDash? }

Options is cli.Cli { file as "FILE" }

// Bytes that aren't UTF-8 become U+FFFD, which no entry can hold, so they're rejected by position.
fn read_input(file: cli.FileOrDash?) -> Text {
  claim if succeeds { io.Reader.read_all returned _ }

  // It only fails if the input can't be opened or read, and never because of its size.
  claim if fails { io.reader_or_stdin failed _ or io.Reader.read_all failed _ }
  claim before io.Reader.read_all(_, max_bytes) { max_bytes == system.no_limit }

  io.reader_or_stdin(file?.path()).read_all().utf8_lossy()
}

fn describe(rejection: Rejection) -> Text {
  // Nothing in it can be invisible, or pass for another character.
  claim is_printable_ascii(result)

  quoted = rejection.entry.first_bytes(max_quoted_bytes)
  var entry = ""
  for char in quoted.chars {
    invariant is_printable_ascii(entry)

    entry.add(show_char(char))
  }

  if quoted.size < rejection.entry.size { entry.add("...") }
  "line {rejection.line}, column {rejection.column}: \"{entry}\": {rejection.problem.message}"
}

fn show_char(char: Char) -> Text {
  claim is_printable_ascii(result)

  code = Int(char)
  match code {
    0x20..=0x7e => "{char}"
    0..=0x1f | 0x7f => "\\x{code.hex(2)}"
    else => "<U+{code.hex(4).upper_ascii()}>"
  }
}

spec fn is_printable_ascii(text: [u8]) -> Bool {
  every c in text { ' ' <= c <= '~' }
}

// Prints the message on standard error, with any control characters escaped, and returns the code.
fn report_error(exit_code: u8, message: Str) -> u8 {
  io.report(exit_code, "wantlist: {system.unquoted_line(message)}")
}

fn main() -> u8 {
  // With good arguments, it reads the input, or else exits with 2.
  claim cli.read<Options>(_, _, _, _, _) called
  claim after cli.read<Options>(_, _, _, _, _) returned _ { read_input called }
  claim if read_input failed _ { result == 2 and io.printed() == "".bytes }

  // It opens only the input that the arguments name, and takes nothing from it in another way.
  claim before io.reader_or_stdin(path) {
    any cli.read<Options>(_, _, _, _, _) returned options { path == options.file?.path() }
  }

  claim io.reader_or_stdin.calls.size <= 1
  claim never uses files except [io.reader_or_stdin, io.Reader.read_all]
  claim never uses Stdin except [io.reader_or_stdin, io.Reader.read_all]

  // All of the input is normalized, once.
  claim want_list.normalize.calls.size <= 1
  claim after io.Reader.read_all(_, _) returned _ { want_list.normalize called }
  claim before want_list.normalize(text) {
    any io.Reader.read_all(_, _) returned bytes { text.bytes == bytes.utf8_lossy() }
  }

  // It prints exactly the standard form, or else exits with 3 because the printing failed.
  claim every want_list.normalize(_) returned list {
    (result == 0 and io.printed() == list.bytes) or result == 3
  }

  claim if result == 3 { io.with_stdout failed _ }

  // A rejected list prints nothing, and its rejection is the one that's reported.
  claim if want_list.normalize failed _ { result == 1 and io.printed() == "".bytes }
  claim after want_list.normalize(_) failed rejection {
    report_error(1, describe(rejection)) called
  }

  options = cli.read<Options>("wantlist") catch e { return cli.report(e) }
  input = read_input(options.file) catch e { return report_error(2, "{e}") }
  output = want_list.normalize(input) catch rejection {
    return report_error(1, describe(rejection))
  }

  io.with_stdout(add => add(output)) catch e {
    return report_error(3, "the output is incomplete: {e.text()}")
  }

  0
}
