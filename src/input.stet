// Gets a list's text from a file or standard input, and refuses input that didn't arrive whole.
import cli
import io
import system

// A terminal passes on this much of a line, and silently drops the rest.
const terminal_line_bytes = 4095

pub type Role = want_list | other_list

// Input that was read without an error, but doesn't seem to have arrived whole.
pub data Incomplete { name: Text, symptom: Symptom }

pub table Symptom | message: Str {
  no_input        | "no input: even an empty list needs a line break"
  long_line       | "the terminal may have cut a line of 4,095 bytes or more: use a file or shorter lines"
}

pub fn is_stdin(file: cli.FileOrDash?) -> Bool {
  named = file?.file() else return true
  named.text() is "/dev/stdin" | "/dev/fd/0"
}

// Only LF ends a line here. A terminal normally turns CR into LF, and one that passes a CR on has
// counted it as part of the line.
fn may_have_cut_line(typed: [u8]) -> Bool {
  claim result == not has_only_short_lines(typed)

  var start = 0
  while typed.size - start >= terminal_line_bytes {
    size = typed[start..start + terminal_line_bytes].find_last('\n') else return true
    start += size + 1
  }

  false
}

// No stretch of `limit` bytes is without an LF. The limit is README.md's. It repeats
// `terminal_line_bytes` on purpose, so that a slip in that constant fails the proof.
spec fn has_only_short_lines(typed: [u8]) -> Bool {
  limit = 4095
  every start in 0..=typed.size - limit {
    any at in start..start + limit { typed[at] == '\n' }
  }
}

// The whole text of one list. It's refused as Incomplete if it has no bytes and is the want list or
// standard input, or if it comes from a terminal that may have cut one of its lines.
pub fn read_input(file: cli.FileOrDash?, role: Role) -> Text {
  claim if succeeds { io.Reader.read_all returned _ }

  // It only fails if the input can't be opened or read, or really has the symptom that's reported.
  claim if fails {
    io.reader_or_stdin failed _ or io.Reader.read_all failed _ or fails Incomplete
  }

  claim if fails Incomplete(incomplete) {
    any io.Reader.read_all(_, _) returned bytes {
      match incomplete.symptom {
        :no_input => bytes.size == 0 and (role is :want_list or is_stdin(file))
        :long_line => not has_only_short_lines(bytes)
          and is_stdin(file)
          and Terminal.is_terminal(:input) returned true
      }
    }
  }

  // No input is too large.
  claim before io.Reader.read_all(_, max_bytes) { max_bytes == system.no_limit }

  reader = io.reader_or_stdin(file?.path())
  name = reader.name
  bytes = reader.read_all()

  // A failed run leaves no bytes in a pipe or a file, where an empty list has its line break.
  if bytes.is_empty() and (role is :want_list or is_stdin(file)) {
    fail Incomplete { name, symptom: :no_input }
  }

  if is_stdin(file) and Terminal.is_terminal(:input) and may_have_cut_line(bytes) {
    fail Incomplete { name, symptom: :long_line }
  }

  // Bytes that aren't UTF-8 become U+FFFD, which no entry can hold, so they're rejected by
  // position.
  bytes.utf8_lossy()
}

pub spec fn has_read_something() -> Bool {
  any io.Reader.read_all(_, _) returned bytes { bytes.size > 0 }
}

pub spec fn has_read_only_short_lines() -> Bool {
  every io.Reader.read_all(_, _) returned bytes { has_only_short_lines(bytes) }
}
