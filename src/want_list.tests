// Compares the whole job with a model that lists every stamp, and shares no code with it.

// These are few, so that entries often overlap or touch. The numbers cross from one digit to two.
table Category | text: Str {
  regular      | ""
  airmail      | "C"
  air_express  | "CE"
  express      | "E"
}

type Small = Int where 7 <= it <= 13
type Shade = Int where 0 <= it <= 3
type Wish = numbers(Small, Small) | shades(Small, Shade, Shade)

// One entry, and the way that it's typed.
data Typed {
  category: Category,
  wish: Wish,
  is_lower_case: Bool,
  is_spelled_out: Bool,
  dash: Dash,
  separator: Separator,
}

table Dash | text: Str {
  hyphen   | "-"
  spaced   | " - "
  en_dash  | "–"
}

table Separator | text: Str {
  comma         | ", "
  semicolon     | ";"
  space         | " "
  line_break    | "\r\n"
}

const suffixes: List<Text> = ["a", "b", "c", "d"]

fn Typed.text(self) -> Text {
  prefix = if @is_lower_case { @category.text.lower_ascii() } else { "{@category.text}" }
  (stem, first, last) = match @wish {
    :numbers(a, b) => ("{prefix}", "{min(a, b)}", "{max(a, b)}")
    :shades(number, a, b) => ("{prefix}{number}", "{suffixes[min(a, b)]}", "{suffixes[max(a, b)]}")
  }

  if @is_spelled_out { return "{stem}{first}{@dash.text}{stem}{last}" }
  if first == last { "{stem}{first}" } else { "{stem}{first}{@dash.text}{last}" }
}

fn Typed.stamps(self) -> List<Text> {
  var stamps = List<Text>()
  match @wish {
    :numbers(a, b) => for number in min(a, b)..=max(a, b) {
      stamps.push("{@category.text}{number}")
    }
    :shades(number, a, b) => for shade in min(a, b)..=max(a, b) {
      stamps.push("{@category.text}{number}{suffixes[shade]}")
    }
  }

  stamps
}

// Takes one series in order, and returns the entry that starts at `at`, if one does.
fn entry_at(wanted: Set<Text>, stem: Str, series: [Text], at: Size) -> Text? {
  if not wanted.has("{stem}{series[at]}") { return none }
  if at > 0 and wanted.has("{stem}{series[at - 1]}") { return none }
  var last = at
  while last + 1 < series.size and wanted.has("{stem}{series[last + 1]}") { last += 1 }
  if last == at { "{stem}{series[at]}" } else { "{stem}{series[at]}-{series[last]}" }
}

// Goes through the whole catalog in order.
fn model(wanted: Set<Text>) -> Text {
  numbers = List.filled_by(14, number => "{number}")
  var entries = List<Text>()
  for category in Category.all {
    for number in 0..numbers.size {
      if entry_at(wanted, category.text, numbers, number) is some(entry) { entries.push(entry) }
      stem = "{category.text}{number}"
      for shade in 0..suffixes.size {
        if entry_at(wanted, stem, suffixes, shade) is some(entry) { entries.push(entry) }
      }
    }
  }

  entries.join(",") + "\n"
}

test "a messy list comes out as the model says, and stays that way" (list: List<Typed>) {
  stamps = list.flat_map(typed => typed.stamps())
  expected = model(Set.of(stamps))
  expect normalize(list.map(typed => typed.text() + typed.separator.text).join("")) == expected
  expect normalize(stamps.join(" ")) == expected
  expect normalize(expected) == expected
}

test "of two forms that are equally short, the range wins" { expect normalize("1,2") == "1-2\n" }

test "numbers sort by value, and prefixes by the alphabet" {
  expect normalize("E1 CE1 C100 C20 B5 100 20b 20 3") == "3,20,20b,100,B5,C20,C100,CE1,E1\n"
}

// Tries `text`, and every text that it begins which is up to `extra` characters longer.
fn check_texts_from(text: Str, extra: Size) {
  output = normalize(text) catch _ { "" }
  if not output.is_empty() {
    expect output.size <= text.size + 1
    expect normalize(output) == output
  }

  if extra == 0 { return }
  for next in "C12ab-, ".chars { check_texts_from("{text}{next}", extra - 1) }
}

test "every short text is rejected, or comes out no longer and stays that way" {
  check_texts_from("", 6)
}

test "a damaged list is rejected at a place that's in it, or is normalized" (at: u8, byte: u8?) {
  var bytes = copy "\u{feff}C12a–c, 7 - 9;\r\nrw10-RW12 0".bytes
  index = Int(at) % bytes.size
  if byte is some(new_byte) { bytes[index] = new_byte } else { bytes.truncate(index) }
  text = bytes.utf8_lossy()
  output = normalize(text) catch rejection {
    expect 1 <= rejection.column <= text.lines()[rejection.line - 1].char_count()
    return
  }

  expect normalize(output) == output
}
