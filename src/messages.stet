// Words the messages that say why there's no list.
import ./input { Incomplete }
import ./loading { NamedRejection }
import ./reading { Rejection }
import ./wrapping { TooNarrow }

const max_quoted_bytes = 60

pub fn describe(rejection: Rejection) -> Text {
  // Nothing in it can be invisible, or pass for another character.
  claim is_printable_ascii(result)

  entry = show_entry(rejection.entry)
  "line {rejection.line}, column {rejection.column}: \"{entry}\": {rejection.problem.message}"
}

// The name is quoted as it is in an io.Error.
pub fn describe_named(named: NamedRejection) -> Text {
  // Only the name can have anything but printable ASCII.
  spec name = named.name.quoted_for_log()
  claim result.starts_with(name) and is_printable_ascii(result.bytes[name.size..])

  "{quoted_line(named.name)}: {describe(named.rejection)}"
}

pub fn describe_incomplete(incomplete: Incomplete) -> Text {
  "{quoted_line(incomplete.name)}: {incomplete.symptom.message}"
}

pub fn describe_too_narrow(narrow: TooNarrow) -> Text {
  "--width is too narrow: \"{show_entry(narrow.entry)}\" needs a width of {narrow.entry.size}"
}

fn show_entry(entry: Str) -> Text {
  claim is_printable_ascii(result)

  quoted = entry.first_bytes(max_quoted_bytes)
  var shown = ""
  for char in quoted.chars { shown.add(show_char(char)) }

  if quoted.size < entry.size { shown.add("...") }
  shown
}

fn show_char(char: Char) -> Text {
  claim is_printable_ascii(result)

  code = Int(char)
  match code {
    0x20..=0x7e => "{char}"
    0..=0x1f | 0x7f => "\\x{code.hex(2)}"
    else => "<U+{code.hex(4).upper_ascii()}>"
  }
}

spec fn is_printable_ascii(text: [u8]) -> Bool {
  every c in text { ' ' <= c <= '~' }
}
