// Compares results with a model that lists every stamp, and the reader with a plain one.
import ./reading_model { read_slowly, to_text }
import ./want_list_model { Saved, Typed, model, stamps_in, type_out }

fn entries_in(list: [Typed]) -> List<Entry> { read_list(type_out(list)) }

// The numbers from 0 to 5 whose bits are set.
fn numbers_in(bits: Int) -> List<Text> {
  List
    .filled_by(6, number => number)
    .filter(number => (bits >> number) % 2 == 1)
    .map(number => "{number}")
}

test "a messy list comes out as the model says, and stays that way" (list: List<Typed>) {
  stamps = list.flat_map(typed => typed.stamps())
  expected = model(Set.of(stamps))
  expect normalize(type_out(list)) == expected
  expect normalize(stamps.join(" ")) == expected
  expect normalize(expected) == expected
}

test "striking off and matching an offer come out as the model says" (
  wanted: List<Typed>,
  owned: List<Typed>,
  offered: List<Typed>,
) {
  lacking = stamps_in(wanted).difference(stamps_in(owned))
  expect still_wanted(entries_in(wanted), entries_in(owned), none) == model(lacking)
  expect still_wanted(entries_in(wanted), [], entries_in(offered))
    == model(stamps_in(wanted).intersection(stamps_in(offered)))
  expect still_wanted(entries_in(wanted), entries_in(owned), entries_in(offered))
    == model(lacking.intersection(stamps_in(offered)))
}

test "every pair of sets of six numbers is split as the model says" {
  for wanted_bits in 0..64 {
    for other_bits in 0..64 {
      wanted = read_list(numbers_in(wanted_bits).join(" "))
      other = read_list(numbers_in(other_bits).join(" "))
      expect still_wanted(wanted, other, none)
        == model(Set.of(numbers_in(wanted_bits & ~other_bits)))
      expect still_wanted(wanted, [], other) == model(Set.of(numbers_in(wanted_bits & other_bits)))
    }
  }
}

test "joined files name the stamps that they name between them" (files: List<Saved>) {
  stamps = files.flat_map(file => file.list.flat_map(typed => typed.stamps()))
  expect normalize(files.map(file => file.text()).join("")) == model(Set.of(stamps))
}

test "of two forms that are equally short, the range wins" { expect normalize("1,2") == "1-2\n" }

test "numbers sort by value, and prefixes by the alphabet" {
  expect normalize("E1 CE1 C100 C20 B5 100 20b 20 3") == "3,20,20b,100,B5,C20,C100,CE1,E1\n"
}

// The text is read or rejected just as the plain reader says. If it's read, it comes out no longer,
// and stays that way.
fn check_text(text: Str) {
  entries = read_slowly(text) catch expected {
    expect rejection_of(text) == expected
    return
  }

  expect read_list(text) == entries
  output = normalize(text)
  expect output.size <= text.size + 1
  expect normalize(output) == output
}

fn rejection_of(text: Str) -> reading.Rejection? {
  _ = normalize(text) catch rejection { return rejection }
  none
}

// Tries `text`, and every text that it begins which is up to `extra` characters longer.
fn check_texts_from(text: Str, alphabet: Str, extra: Size) {
  check_text(text)
  if extra == 0 { return }
  for next in alphabet.chars { check_texts_from("{text}{next}", alphabet, extra - 1) }
}

test "every short text is read or rejected as the plain reader says" {
  set_time_limit(120s)
  check_texts_from("", "C12ab-, ", 6)
}

test "every short text of rarer characters is read or rejected as the plain reader says" {
  check_texts_from("", "09z–;\t\r\n\u{c}\u{a0}\u{feff}é", 4)
}

test "every short mix of marks and line breaks is read or rejected as the plain reader says" {
  check_texts_from("", "1 \r\n\u{feff}", 6)
}

// This has every part of the notation.
const sample_list = "\u{feff}C12a–c, 7 - 9;\r\nrw10-RW12 0\n5a-\t5b e3b-E3d"

test "any character, put in or typed over anywhere in a list, is handled as the plain reader says" {
  chars = sample_list.char_list()
  strays =
    List.filled_by(128, code => Char(u8(code))) + "–—−é１\u{85}\u{a0}\u{2028}\u{feff}".char_list()
  for at in 0..=chars.size {
    for stray in strays {
      for rest in [at, min(at + 1, chars.size)] {
        check_text(to_text(chars[..at]) + "{stray}" + to_text(chars[rest..]))
      }
    }
  }
}

test "a damaged list is read or rejected as the plain reader says" (at: u8, byte: u8?) {
  var bytes = copy sample_list.bytes
  index = Int(at) % bytes.size
  if byte is some(new_byte) { bytes[index] = new_byte } else { bytes.truncate(index) }
  check_text(bytes.utf8_lossy())
}

test "every pair of ends, good or bad, is read or rejected as the plain reader says" {
  var ends = List<Text>()
  for prefix in ["", "C", "c", "CE"] {
    for number in ["", "0", "07", "9", "12", "9223372036854775807", "9223372036854775808"] {
      for suffix in ["", "a", "z", "A", "ab"] { ends.push("{prefix}{number}{suffix}") }
    }
  }

  for left in ends {
    for right in ends { check_text("{left}-{right}") }
  }
}

test "a bad entry is found at its own place in a messy list" (
  above: List<Typed>,
  below: List<Typed>,
) {
  start = type_out(above)
  expect rejection_of("{start}C9 – 4 {type_out(below)}12A") == reading.Rejection {
    line: start.count("\n") + 1,
    column: (start.split('\n').last() else "").char_count() + 1,
    entry: "C9 - 4",
    problem: :backward,
  }
}
