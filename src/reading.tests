import ./guarantees { normalize }
import ./reading_model { read_slowly, to_text }
import ./samples { plain, varieties }
import ./want_list_model { Typed, type_out }

fn rejection_of(text: Str) -> Rejection? {
  _ = normalize(text) catch rejection { return rejection }
  none
}

// One entry

test "a stamp has an optional prefix, a number and an optional suffix" {
  expect read_entry("0") == plain(0, 0)
  expect read_entry("C12") == plain(12, 12, "C")
  expect read_entry("12a") == varieties(12, 'a', 'a')
  expect read_entry(each("RW12z", "rw12z", "Rw12z")) == varieties(12, 'z', 'z', "RW")
}

test "the end of a range may repeat what its start says, or leave it out" {
  expect read_entry(each("C12-15", "C12-C15", "c12-C15", "C12 - 15")) == plain(12, 15, "C")
  expect read_entry(each("C12a-c", "C12a-12c", "C12a-C12c")) == varieties(12, 'a', 'c', "C")
}

test "a range may have just one stamp" {
  expect read_entry("5-5") == plain(5, 5)
  expect read_entry("5b-b") == varieties(5, 'b', 'b')
}

test "a backward range is rejected, even if it may be short for another" {
  expect read_entry(each("13-12", "C10-C9", "12b-a", "12c-12a", "101-3")) fails :backward
}

test "an ambiguous range is rejected" {
  expect read_entry(each("12-", "-12", "-", "12a -")) fails :open_ended
  expect read_entry(each("1-3-5", "1--3")) fails :extra_dash
  expect read_entry(each("C1-E5", "1-C5", "C1-CE5", "12a-c14")) fails :mixed_prefixes
  expect read_entry(each("12a-13", "12-13a", "12-12c", "12-c", "12a-12")) fails :mixed_kinds
  expect read_entry(each("12a-13a", "12a-14c", "14a-12c")) fails :mixed_varieties
}

test "what isn't a stamp is rejected" {
  expect read_entry(each("C", "a-c", "12a3", "#12", "1.5", "+1", "é1", "1-?")) fails :not_a_stamp
  expect read_entry(each("12A", "12ab", "12a-C")) fails :bad_suffix
  expect read_entry(each("012", "00", "C1-05")) fails :leading_zero
}

test "a number may be as large as an Int" {
  expect read_entry("0-9223372036854775807") == plain(0, Int.max_value())
  expect read_entry("9223372036854775808") fails :too_large
}

// A list

test "entries are separated by any mix of commas, semicolons, blanks and line breaks" {
  expect read_list(each("3,C1", "3 C1", "3;C1", "3\tC1", "3\r\nC1\r\n", "\n ,3 ,, ;\n\nC1, "))
    == [plain(3, 3), plain(1, 1, "C")]
  expect read_list(each("", " ,\n")).is_empty()
}

test "a prefix doesn't carry on to the next entry" {
  expect read_list("C1, 2") == [plain(1, 1, "C"), plain(2, 2)]
}

test "a range may have blanks beside its dash, and an en dash" {
  expect read_list(each("1 - 3 5", "1- 3 5", "1\t-3 5", "1–3 5", "1 – 3 5"))
    == [plain(1, 3), plain(5, 5)]
}

test "a form feed isn't a blank, at any end of a stamp or a range" {
  text = each("1-\u{c}3", "1\u{c}-3", "\u{c}1-3", "1-3\u{c}", "1 - \u{c}3", "1a-\u{c}c", "1\u{c}")
  expect read_list(text) fails Rejection { line: 1, column: 1, problem: :not_a_stamp, .. }
}

test "a range never continues past a comma or a line break" {
  expect read_list(each("1-,3", "1, -3", "1-\n3", "1 - \r\n3", "1\n- 3")) fails Rejection {
    problem: :open_ended,
    ..,
  }
}

test "a rejection has the line and column of the first bad entry" {
  expect read_list("1, 2\r\n\n  3, C9 - 4, 8-7") fails Rejection {
    line: 3,
    column: 6,
    entry: "C9 - 4",
    problem: :backward,
  }
}

test "a bad entry is found at its own place in a messy list" (
  above: List<Typed>,
  below: List<Typed>,
) {
  start = type_out(above)
  expect rejection_of("{start}C9 – 4 {type_out(below)}12A") == Rejection {
    line: start.count("\n") + 1,
    column: (start.split('\n').last() else "").char_count() + 1,
    entry: "C9 - 4",
    problem: :backward,
  }
}

test "a position is the same whichever line breaks the list was saved with" {
  line_break = each("\n", "\r\n", "\r")
  expect read_list(["1, 2", "", "3, 9-8", ""].join(line_break)) fails Rejection {
    line: 3,
    column: 4,
    ..,
  }
}

test "columns count characters, and not a byte-order mark" {
  expect read_list("\u{feff}1–2 4–3") fails Rejection { line: 1, column: 5, .. }
}

test "a byte-order mark is ignored only at the start of a line, and only one" {
  line_break = each("\n", "\r\n", "\r")
  expect read_list("1{line_break}\u{feff}3") == [plain(1, 1), plain(3, 3)]
  expect read_list("1{line_break}\u{feff}\u{feff}3") fails Rejection {
    line: 2,
    column: 1,
    entry: "\u{feff}3",
    ..,
  }

  expect read_list("1{line_break} \u{feff}3") fails Rejection {
    line: 2,
    column: 2,
    entry: "\u{feff}3",
    ..,
  }
}

test "a CR and an LF with a byte-order mark between them are two line breaks" {
  expect read_list("1\r\u{feff}\n9-8") fails Rejection { line: 3, column: 1, .. }
}

// Many texts, against the plain reader

// This has every part of the notation.
const sample_list = "\u{feff}C12a–c, 7 - 9;\r\nrw10-RW12 0\n5a-\t5b e3b-E3d"

// The text is read or rejected just as the plain reader says. If it's read, it comes out no longer,
// and stays that way.
fn check_text(text: Str) {
  entries = read_slowly(text) catch expected {
    expect rejection_of(text) == expected
    return
  }

  expect read_list(text) == entries
  output = normalize(text)
  expect output.size <= text.size + 1
  expect normalize(output) == output
}

// Tries `text`, and every text that it begins which is up to `extra` characters longer.
fn check_texts_from(text: Str, alphabet: Str, extra: Size) {
  check_text(text)
  if extra == 0 { return }
  for next in alphabet.chars { check_texts_from("{text}{next}", alphabet, extra - 1) }
}

test "every short text is read or rejected as the plain reader says" {
  set_time_limit(120s)
  check_texts_from("", "C12ab-, ", 6)
}

test "every short text of rarer characters is read or rejected as the plain reader says" {
  check_texts_from("", "09z–;\t\r\n\u{c}\u{a0}\u{feff}é", 4)
}

test "every short mix of marks and line breaks is read or rejected as the plain reader says" {
  check_texts_from("", "1 \r\n\u{feff}", 6)
}

test "any character, put in or typed over anywhere in a list, is handled as the plain reader says" {
  chars = sample_list.char_list()
  strays =
    List.filled_by(128, code => Char(u8(code))) + "–—−é１\u{85}\u{a0}\u{2028}\u{feff}".char_list()
  for at in 0..=chars.size {
    for stray in strays {
      for rest in [at, min(at + 1, chars.size)] {
        check_text(to_text(chars[..at]) + "{stray}" + to_text(chars[rest..]))
      }
    }
  }
}

test "a damaged list is read or rejected as the plain reader says" (at: u8, byte: u8?) {
  var bytes = copy sample_list.bytes
  index = Int(at) % bytes.size
  if byte is some(new_byte) { bytes[index] = new_byte } else { bytes.truncate(index) }
  check_text(bytes.utf8_lossy())
}

test "every pair of ends, good or bad, is read or rejected as the plain reader says" {
  var ends = List<Text>()
  for prefix in ["", "C", "c", "CE"] {
    for number in ["", "0", "07", "9", "12", "9223372036854775807", "9223372036854775808"] {
      for suffix in ["", "a", "z", "A", "ab"] { ends.push("{prefix}{number}{suffix}") }
    }
  }

  for left in ends {
    for right in ends { check_text("{left}-{right}") }
  }
}
