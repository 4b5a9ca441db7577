// Messy lists from a small catalog, for tests to generate, and a slow model of their standard form.
// The model lists every stamp, and shares no code with the program.

// These are few, so that entries often overlap or touch. The numbers cross from one digit to two.
table Category | text: Str {
  regular      | ""
  airmail      | "C"
  air_express  | "CE"
  express      | "E"
}

type Small = Int where 7 <= it <= 13
type Shade = Int where 0 <= it <= 3
type Wish = numbers(Small, Small) | shades(Small, Shade, Shade)

const suffixes: List<Text> = ["a", "b", "c", "d"]

// One entry, and the way that it's typed.
pub data Typed {
  category: Category,
  wish: Wish,
  is_lower_case: Bool,
  is_spelled_out: Bool,
  dash: Dash,
  separator: Separator,
}

table Dash | text: Str {
  hyphen   | "-"
  spaced   | " - "
  en_dash  | "–"
  no_break | "\u{a0}-\u{a0}"
}

table Separator | text: Str {
  comma         | ", "
  semicolon     | ";"
  space         | " "
  no_break      | "\u{a0}"
  line_break    | "\r\n"
}

fn Typed.text(self) -> Text {
  prefix = if @is_lower_case { @category.text.lower_ascii() } else { "{@category.text}" }
  (stem, first, last) = match @wish {
    :numbers(a, b) => ("{prefix}", "{min(a, b)}", "{max(a, b)}")
    :shades(number, a, b) => ("{prefix}{number}", "{suffixes[min(a, b)]}", "{suffixes[max(a, b)]}")
  }

  if @is_spelled_out { return "{stem}{first}{@dash.text}{stem}{last}" }
  if first == last { "{stem}{first}" } else { "{stem}{first}{@dash.text}{last}" }
}

pub fn type_out(list: [Typed]) -> Text {
  list.map(typed => typed.text() + typed.separator.text).join("")
}

table LineBreak | text: Str {
  lf            | "\n"
  cr_lf         | "\r\n"
  cr            | "\r"
}

// A list as an editor saved it.
pub data Saved { has_mark: Bool, list: List<Typed>, line_break: LineBreak }

pub fn Saved.text(self) -> Text {
  mark = if @has_mark { "\u{feff}" } else { "" }
  "{mark}{type_out(@list)}{@line_break.text}"
}

pub fn Typed.stamps(self) -> List<Text> {
  var stamps = List<Text>()
  match @wish {
    :numbers(a, b) => for number in min(a, b)..=max(a, b) {
      stamps.push("{@category.text}{number}")
    }
    :shades(number, a, b) => for shade in min(a, b)..=max(a, b) {
      stamps.push("{@category.text}{number}{suffixes[shade]}")
    }
  }

  stamps
}

pub fn stamps_in(list: [Typed]) -> Set<Text> { Set.of(list.flat_map(typed => typed.stamps())) }

// Takes one series in order, and returns the entry that starts at `at`, if one does.
fn entry_at(wanted: Set<Text>, stem: Str, series: [Text], at: Size) -> Text? {
  if not wanted.has("{stem}{series[at]}") { return none }
  if at > 0 and wanted.has("{stem}{series[at - 1]}") { return none }
  var last = at
  while last + 1 < series.size and wanted.has("{stem}{series[last + 1]}") { last += 1 }
  if last == at { "{stem}{series[at]}" } else { "{stem}{series[at]}-{series[last]}" }
}

// Goes through the whole catalog in order.
pub fn model(wanted: Set<Text>) -> Text {
  numbers = List.filled_by(14, number => "{number}")
  var entries = List<Text>()
  for category in Category.all {
    for number in 0..numbers.size {
      if entry_at(wanted, category.text, numbers, number) is some(entry) { entries.push(entry) }
      stem = "{category.text}{number}"
      for shade in 0..suffixes.size {
        if entry_at(wanted, stem, suffixes, shade) is some(entry) { entries.push(entry) }
      }
    }
  }

  entries.join(",") + "\n"
}
