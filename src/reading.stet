// Reads a want list as a collector may have typed it. README.md defines the notation.
part lemmas/pieces, lemmas/round_trip

import ./mistakes {
  column_after, ends_clash, has_problem, is_misspelled, is_misspelled_end, line_after,
  reports_first_mistake,
}
import ./notation {
  asks_for, has_entry_before, has_only_entries_before, is_gap, is_piece, is_stop, is_want_list,
  plain_text, spells_end, spells_entry, spells_stamp,
}
import ./spelling { end_text, entry_text, is_ascii, list_text, stamp_text, written_size }
import ./stamps { Entry, Number, Prefix, Stamp, Suffix, wants }

// Why an entry is rejected.
pub table Problem | message: Str {
  not_a_stamp     | "expected a stamp such as 12 or C12a, or a range such as C12-15 or 12a-c"
  bad_suffix      | "a suffix is one lower-case letter"
  leading_zero    | "a number can't begin with 0"
  too_large       | "a number can't be above 9223372036854775807"
  backward        | "backward range: it ends before it starts"
  open_ended      | "ambiguous range: one of its ends is missing"
  extra_dash      | "ambiguous range: it has more than one dash"
  mixed_prefixes  | "ambiguous range: its ends have different prefixes"
  mixed_kinds     | "ambiguous range: one end is a variety, and the other is a plain number"
  mixed_varieties | "ambiguous range: its ends are varieties of different numbers"
}

// The first entry that can't be read, and where it starts. Lines and columns count from 1.
pub data Rejection { line: Int, column: Int, entry: Text, problem: Problem }

const separators = ascii_set(",; \t\r\n")
const blanks = ascii_set(" \t")
const letters = ascii_set_where(c => c is 'A'..='Z' | 'a'..='z')
const digits = ascii_set("0123456789")

pub fn read_list(text: Str) -> List<Entry> {
  claim never panics
  claim terminates
  claim succeeds == is_want_list(text)
  claim if fails Rejection(rejection) { reports_first_mistake(plain_text(text), rejection) }
  claim if succeeds {
    every stamp: Stamp { wants(result, stamp) == asks_for(text, stamp) }
  }

  claim if succeeds { written_size(result) <= text.size + 1 }
  claim every list: List<Entry> {
    if text.bytes == list_text(list) { succeeds and result == list }
  }

  // A written list is ASCII, so `clean` leaves it as it is.
  prove every list: List<Entry> {
    if text.bytes == list_text(list) { is_ascii(text) }
  } by {
    list_text_is_ascii(list)
  }

  read_entries(clean(text))
}

// Web pages have no-break spaces, editors add byte-order marks, and word processors turn hyphens
// into en dashes.
fn clean(text: Str) -> Text {
  claim result.bytes == plain_text(text)
  claim if is_ascii(text) { result == text }

  drop_marks(text.replace("\u{a0}", " ")).replace("–", "-")
}

// Any line may start with a byte-order mark, since files get joined. A mark after a CR becomes LF:
// if it were just dropped, that CR and an LF after the mark would count as one line break.
fn drop_marks(text: Str) -> Text {
  text.trim_prefix("\u{feff}").replace("\n\u{feff}", "\n").replace("\r\u{feff}", "\r\n")
}

// Its proof is two separate arguments, and each step says which it's part of. Their lemmas are in
// lemmas/pieces for the notation, and in lemmas/round_trip for the round trip.
fn read_entries(text: Str) -> List<Entry> {
  // Notation: it finds the entries that the text spells, or else its first mistake.
  claim succeeds == has_only_entries_before(text, text.size)
  claim if succeeds { are_entries_before(text, text.size, result) }
  claim if fails Rejection(rejection) { reports_first_mistake(text, rejection) }

  // Round trip: it undoes the writer, so a written list gives back its entries, in their order.
  claim every list: List<Entry> {
    if text.bytes == list_text(list) { succeeds and result == list }
  }

  // Writing the entries takes no more room than the text and a line break.
  claim if succeeds { written_size(result) <= text.size + 1 }

  var entries = List<Entry>(), start = text.bytes.skip(0, separators)
  proof separators_are_gaps(text, -1)  // Notation: no piece has been skipped.
  proof first_entry_is_found(text)     // Round trip: all of a written list is still to come.
  while start < text.size {
    decreases text.size - start
    invariant written_size(entries) <= if start < text.size { start } else { text.size + 1 }

    // Notation: each piece so far was an entry, and the next starts here.
    invariant has_only_entries_before(text, start)
    invariant are_entries_before(text, start, entries)  // `entries` has just those.
    invariant start == text.size or is_gap(text, start - 1)
    invariant start == text.size or not separators.has(text[start])

    // Round trip: a written list begins with `entries`, and its next entry is written here.
    invariant every list: List<Entry> {
      if text.bytes == list_text(list) { has_read(text.bytes, start, entries, list) }
    }

    prove every list: List<Entry> {
      if text.bytes == list_text(list) { has_next(text.bytes, start, list, entries.size) }
    } by {
      next_entry_is_found(text.bytes, start, list, entries.size)
    }

    end = entry_end(text, start)
    entry = read_entry(text.bytes[start..end]) catch problem {
      fail reject(text, start, end, problem)
    }

    proof piece_is_read(text, start, end, entries, entry)  // Notation: it passes just this piece.
    entries.push(entry)
    start = text.bytes.skip(end, separators)
  }

  // Round trip: no text is left, so no entry of a written list is.
  prove every list: List<Entry> {
    if text.bytes == list_text(list) { entries.size == list.size }
  } by {
    if entries.size < list.size { text_after_starts(list, entries.size) }
  }

  entries
}

fn reject(text: Str, start: Size, end: Size, problem: Problem) -> Rejection {
  require start <= end <= text.size
  claim result.line == line_after(text.bytes[..start])
  claim result.column == column_after(text.bytes[..start])

  before = text[..start]
  line_start = if before.bytes.find_last_where(c => c is '\r' | '\n') is some(at) {
    at + 1
  } else {
    0
  }

  Rejection {
    line: count_line_breaks(before) + 1,
    column: before[line_start..].char_count() + 1,
    entry: text[start..end],
    problem,
  }
}

// A line ends at LF, CR LF or a CR alone.
fn count_line_breaks(text: [u8]) -> Int {
  claim result + 1 == line_after(text)

  var count = 0
  for at, c in text {
    if c == '\r' or (c == '\n' and (at == 0 or text[at - 1] != '\r')) { count += 1 }
  }

  count
}

// An entry ends at the next separator, except that blanks beside a dash are part of a range. A line
// break never is, so a list with dashes for bullets can't turn into ranges.
fn entry_end(text: [u8], start: Size) -> Size {
  require start < text.size and not separators.has(text[start])
  claim start < result <= text.size
  claim is_gap(text, result) and every at in start..result { not is_gap(text, at) }
  claim result == text.size or separators.has(text[result])
  claim every end: Size {
    if is_written_word(text, start, end) { result == end }
  }

  var end = word_end(text, start)
  loop {
    invariant start < end <= text.size
    invariant not separators.has(text[end - 1])
    invariant every at in start..end { not is_gap(text, at) }
    invariant end == text.size or separators.has(text[end])
    decreases text.size - end
    invariant every at: Size {
      if is_written_word(text, start, at) { end == at }
    }

    next = text.skip(end, blanks)
    proof blanks_after_word(text, end)
    if next == text.size or separators.has(text[next]) { return end }
    if text[end - 1] != '-' and text[next] != '-' { return end }
    end = word_end(text, next)
  }
}

fn word_end(text: [u8], start: Size) -> Size {
  if text[start..].find_in(separators) is some(size) { start + size } else { text.size }
}

fn read_entry(text: [u8]) -> Entry {
  claim if succeeds { entry_text(result).size <= text.size }
  claim if succeeds { spells_entry(text, result) }
  claim if fails Problem(problem) { has_problem(text, problem) }
  claim every entry: Entry {
    if spells_entry(text, entry) { succeeds and result == entry }
  }

  claim every entry: Entry {
    if text == entry_text(entry) { succeeds and result == entry }
  } by {
    entry_text_spells(entry)
  }

  (before_dash, some(after_dash)) = text.cut('-') else {
    stamp = read_stamp(text)
    return range(stamp, stamp)
  }

  proof trim_keeps_dash(after_dash)
  if after_dash.has('-') { fail Problem.extra_dash }
  (left, right) = (before_dash.trim_chars(blanks), after_dash.trim_chars(blanks))
  if left.is_empty() or right.is_empty() { fail Problem.open_ended }
  start = read_stamp(left)
  range(start, read_range_end(right, start))
}

// The end of a range may leave out its start's prefix, as in C12-15, or its number too, as in
// C12a-c.
fn read_range_end(text: [u8], start: Stamp) -> Stamp {
  claim if succeeds and result.suffix is none { decimal(result.number).size <= text.size }
  claim if succeeds { spells_end(text, start, result) }
  claim if fails Problem(problem) { is_misspelled_end(text, problem) }
  claim every end: Stamp {
    if spells_end(text, start, end) { succeeds and result == end }
  }

  if text is [letter] and letters.has(letter) {
    return Stamp { ..start, suffix: read_suffix(text) }
  }

  end = read_stamp(text)
  if end.prefix.is_empty() { Stamp { ..end, prefix: start.prefix } } else { end }
}

// Decides what a range from one stamp to another means, if it has just one meaning.
fn range(start: Stamp, end: Stamp) -> Entry {
  spec are_plain = start.suffix is none and end.suffix is none
  spec are_varieties = start.suffix is not none and end.suffix is not none
  spec is_clear =
    start.prefix == end.prefix and (are_plain or (are_varieties and start.number == end.number))
  claim succeeds == (is_clear and not end.is_before(start))
  claim if succeeds { result.first_stamp() == start and result.last_stamp() == end }
  claim if fails Problem(problem) { ends_clash(start, end, problem) }

  // It takes in the stamps from one end to the other, but never both plain ones and varieties.
  claim if succeeds {
    every stamp: Stamp {
      is_between = not stamp.is_before(start) and not end.is_before(stamp)
      result.names(stamp) == (is_between and (stamp.suffix is none) == are_plain)
    }
  }

  if start.prefix != end.prefix { fail Problem.mixed_prefixes }
  match (start.suffix, end.suffix) {
    (none, none) => {
      if end.number < start.number { fail Problem.backward }
      Entry { prefix: start.prefix, series: :plain, first: start.number, last: end.number }
    }
    (some(first), some(last)) => {
      if start.number != end.number { fail Problem.mixed_varieties }
      if last < first { fail Problem.backward }
      Entry { prefix: start.prefix, series: :varieties_of(start.number), first, last }
    }
    (none, some(_)) | (some(_), none) => fail Problem.mixed_kinds
  }
}

fn read_stamp(text: [u8]) -> Stamp {
  claim if succeeds { spells_stamp(text, result) }
  claim if fails Problem(problem) { is_misspelled(text, problem) }
  claim every stamp: Stamp {
    if spells_stamp(text, stamp) { succeeds and result == stamp }
  }

  number_at = text.skip(0, letters)
  suffix_at = text.skip(number_at, digits)
  if suffix_at == number_at or text.skip(suffix_at, letters) < text.size {
    fail Problem.not_a_stamp
  }

  Stamp {
    prefix: read_prefix(text[..number_at]),
    number: read_number(text[number_at..suffix_at]),
    suffix: read_suffix(text[suffix_at..]),
  }
}

fn read_prefix(text: [u8]) -> Prefix {
  text.upper_ascii().into_text() else panic("a prefix is all ASCII letters")
}

// A leading zero is more likely a slip than padding: 012 for O12, or 1,050 for 1050.
fn read_number(text: [u8]) -> Number {
  claim if succeeds { decimal(result) == text } by { one_decimal(text) }

  if text.size > 1 and text[0] == '0' { fail Problem.leading_zero }
  text.parse_digits(10) else fail Problem.too_large
}

fn read_suffix(text: [u8]) -> Suffix? {
  if text.is_empty() { return none }
  if text.size > 1 or text[0] is not 'a'..='z' { fail Problem.bad_suffix }
  text[0]
}
