// What a rejection has to say, for the claims: where the first bad entry is, and something that's
// really wrong with it.
import ./notation {
  has_only_entries_before, is_entry, is_line_break, is_piece, left_end, right_end, spells_range,
}
import ./reading { Problem, Rejection }
import ./stamps { Stamp }

const alphabet = ascii_set("ABCDEFGHIJKLMNOPQRSTUVWXYZabcdefghijklmnopqrstuvwxyz")
const numerals = ascii_set("0123456789")

// The rejection quotes the first piece that isn't an entry, with its position and a true reason.
pub spec fn reports_first_mistake(text: [u8], rejection: Rejection) -> Bool {
  any start in 0..text.size { reports_mistake_at(text, start, rejection) }
}

pub spec fn reports_mistake_at(text: [u8], start: Int, rejection: Rejection) -> Bool {
  end = start + rejection.entry.size
  is_piece(text, start, end)
    and text[start..end] == rejection.entry.bytes
    and not is_entry(rejection.entry)
    and has_only_entries_before(text, start)
    and rejection.line == line_after(text[..start])
    and rejection.column == column_after(text[..start])
    and has_problem(rejection.entry, rejection.problem)
}

// Each line break starts a new line, and CR LF is just one.
pub spec fn line_after(text: [u8]) -> Int {
  last = text.last() else return 1
  earlier = text[..text.size - 1]
  is_new_break = is_line_break(last) and not (last == '\n' and earlier.last() == '\r')
  line_after(earlier) + if is_new_break { 1 } else { 0 }
}

pub spec fn column_after(text: [u8]) -> Int {
  line_start = if text.find_last_where(c => is_line_break(c)) is some(at) { at + 1 } else { 0 }
  text[line_start..].char_count() + 1
}

// A piece may have several problems.
pub spec fn has_problem(text: [u8], problem: Problem) -> Bool {
  opaque
  if not text.has('-') { return is_misspelled(text, problem) }
  (left, right) = (left_end(text), right_end(text))
  match problem {
    :extra_dash => right.has('-')
    :open_ended => left.size == 0 or right.size == 0
    :not_a_stamp | :bad_suffix | :leading_zero | :too_large => (left.size > 0
        and is_misspelled(left, problem))
      or (right.size > 0 and is_misspelled_end(right, problem))
    :backward | :mixed_prefixes | :mixed_kinds | :mixed_varieties => any start: Stamp {
      any end: Stamp {
        spells_range(text, start, end) and ends_clash(start, end, problem)
      }
    }
  }
}

// A range that's ambiguous is never called backward, since swapping its ends wouldn't mend it.
pub spec fn ends_clash(start: Stamp, end: Stamp, problem: Problem) -> Bool {
  prefixes_differ = start.prefix != end.prefix
  kinds_differ = (start.suffix is none) != (end.suffix is none)
  varieties_differ =
    start.suffix is not none and end.suffix is not none and start.number != end.number
  match problem {
    :backward => end.is_before(start) and not (prefixes_differ or kinds_differ or varieties_differ)
    :mixed_prefixes => prefixes_differ
    :mixed_kinds => kinds_differ
    :mixed_varieties => varieties_differ
    else => false
  }
}

// A letter alone can end a range, where it's a suffix.
pub spec fn is_misspelled_end(text: [u8], problem: Problem) -> Bool {
  if text is [c] and c.is_letter() { return problem is :bad_suffix and c is 'A'..='Z' }
  is_misspelled(text, problem)
}

pub spec fn is_misspelled(text: [u8], problem: Problem) -> Bool {
  number_at = text.skip(0, alphabet)
  suffix_at = text.skip(number_at, numerals)
  (number, suffix) = (text[number_at..suffix_at], text[suffix_at..])
  if number.size == 0 or any c in suffix { not alphabet.has(c) } { return problem is :not_a_stamp }
  match problem {
    :leading_zero => number.size > 1 and number[0] == '0'
    :too_large => value_of_digits(number, 10) > 9223372036854775807
    :bad_suffix => suffix.size > 1 or suffix is ['A'..='Z']
    else => false
  }
}
