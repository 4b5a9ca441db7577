// A slow, plain reader, which says exactly what the tests expect of any text, good or bad. It
// follows README.md a character at a time, and shares only its types with the real one.
import ./reading { Problem, Rejection }
import ./samples { plain, varieties }
import ./stamps { Entry, Stamp }

// A character, and where an editor shows it.
data Placed { char: Char, line: Int, column: Int }

pub fn read_slowly(text: Str) -> List<Entry> {
  var entries = List<Entry>()
  for piece in split_into_pieces(place_chars(text)) {
    typed = piece.map(placed => placed.char)
    entry = parse_entry(typed) catch problem {
      fail Rejection {
        line: piece[0].line,
        column: piece[0].column,
        entry: to_text(typed),
        problem,
      }
    }

    entries.push(entry)
  }

  entries
}

// Every kind of line break becomes one LF.
fn place_chars(text: Str) -> List<Placed> {
  var chars = List<Placed>(), line = 1, column = 1
  typed = text.replace("\r\n", "\n").replace("\r", "\n").char_list()
  for at, char in typed {
    if char == '\u{feff}' and (at == 0 or typed[at - 1] == '\n') { continue }
    chars.push(Placed { char: plain_char(char), line, column })
    (line, column) = if char == '\n' { (line + 1, 1) } else { (line, column + 1) }
  }

  chars
}

table plain_char(char: Char) -> Char {
  '–'      => '-'
  '\u{a0}' => ' '
  else     => char
}

// Splits at the punctuation and then into words, and joins the words that have a dash between them.
fn split_into_pieces(chars: [Placed]) -> List<List<Placed>> {
  var pieces = List<List<Placed>>()
  for field in chars.split_where(placed => placed.char is ',' | ';' | '\n') {
    var piece = List<Placed>(), gap = List<Placed>()
    for placed in field {
      if is_blank(placed.char) {
        gap.push(placed)
        continue
      }

      if piece.last() is some(previous) and not gap.is_empty() {
        if previous.char == '-' or placed.char == '-' {
          piece.extend(gap)
        } else {
          pieces.push(replace(edit piece, []))
        }
      }

      gap.clear()
      piece.push(placed)
    }

    if not piece.is_empty() { pieces.push(piece) }
  }

  pieces
}

fn parse_entry(typed: [Char]) -> Entry {
  visible = typed.filter(char => not is_blank(char))
  ends = visible.split_where(char => char == '-')
  if ends.size > 2 { fail Problem.extra_dash }
  if ends.any(end => end.is_empty()) { fail Problem.open_ended }
  first = parse_stamp(ends[0])
  last = if ends.size == 1 { first } else { parse_stamp(spell_out(ends[1], first).char_list()) }

  if first.prefix != last.prefix { fail Problem.mixed_prefixes }
  if (first.suffix is none) != (last.suffix is none) { fail Problem.mixed_kinds }
  if first.suffix is some(low) and last.suffix is some(high) {
    if first.number != last.number { fail Problem.mixed_varieties }
    if low > high { fail Problem.backward }
    return varieties(first.number, low, high, first.prefix)
  }

  if first.number > last.number { fail Problem.backward }
  plain(first.number, last.number, first.prefix)
}

// Writes the end of a range in full.
fn spell_out(end: [Char], start: Stamp) -> Text {
  match end {
    ['0'..='9', ..] => "{start.prefix}{to_text(end)}"
    [letter] if is_letter(letter) => "{start.prefix}{start.number}{letter}"
    else => to_text(end)
  }
}

fn parse_stamp(typed: [Char]) -> Stamp {
  var prefix = "", digits = "", suffix = ""
  for char in typed {
    if is_letter(char) {
      if digits.is_empty() { prefix.push_char(char) } else { suffix.push_char(char) }
    } else if char is '0'..='9' and suffix.is_empty() {
      digits.push_char(char)
    } else {
      fail Problem.not_a_stamp
    }
  }

  if digits.is_empty() { fail Problem.not_a_stamp }
  if digits != "0" and digits.starts_with("0") { fail Problem.leading_zero }
  number = digits.to_int() else fail Problem.too_large
  if suffix.size > 1 or suffix != suffix.lower_ascii() { fail Problem.bad_suffix }
  Stamp { prefix: prefix.upper_ascii(), number, suffix: suffix.get(0) }
}

fn is_blank(char: Char) -> Bool { char is ' ' | '\t' }
fn is_letter(char: Char) -> Bool { char is 'A'..='Z' | 'a'..='z' }
pub fn to_text(chars: [Char]) -> Text { chars.map(char => "{char}").join("") }
