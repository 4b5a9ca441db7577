// What a collector may type, and what it means: README.md's "What you can write", for the claims.
// It shares nothing with the reader, so that one slip can't change both.
import ./spelling { stamp_text }
import ./stamps { Entry, Stamp }

const padding = ascii_set(" \t")

// A text is a want list if each of its pieces is an entry.
pub spec fn is_want_list(typed: [u8]) -> Bool {
  opaque
  has_only_entries_before(plain_text(typed), plain_text(typed).size)
}

// Whether any entry in the text names the stamp.
pub spec fn asks_for(typed: [u8], stamp: Stamp) -> Bool {
  opaque
  any entry: Entry { has_entry(plain_text(typed), entry) and entry.names(stamp) }
}

pub spec fn ask_for_same_stamps(a: [u8], b: [u8]) -> Bool {
  every stamp: Stamp { asks_for(a, stamp) == asks_for(b, stamp) }
}

// The text with spaces for its no-break spaces, no byte-order mark to start a line, and hyphens for
// its en dashes. All that follows is about such a text.
pub spec fn plain_text(typed: [u8]) -> [u8] {
  without_marks(typed.replace("\u{a0}", " ")).replace("–", "-")
}

pub spec fn without_marks(text: [u8]) -> [u8] {
  without_later_marks(text.strip_prefix("\u{feff}") else text)
}

// A CR before a mark is a whole line break, so it's made a CR LF, which no later LF can be part of.
pub spec fn without_later_marks(text: [u8]) -> [u8] {
  text.replace("\n\u{feff}", "\n").replace("\r\u{feff}", "\r\n")
}

pub spec fn has_only_entries_before(text: [u8], limit: Int) -> Bool {
  every start in 0..limit {
    every end in start..=text.size {
      if is_piece(text, start, end) { is_entry(text[start..end]) }
    }
  }
}

pub spec fn has_entry(text: [u8], entry: Entry) -> Bool { has_entry_before(text, text.size, entry) }

pub spec fn has_entry_before(text: [u8], limit: Int, entry: Entry) -> Bool {
  any start in 0..limit {
    any end in start..=text.size {
      is_piece(text, start, end) and spells_entry(text[start..end], entry)
    }
  }
}

// A piece is all that lies between one gap and the next.
pub spec fn is_piece(text: [u8], start: Int, end: Int) -> Bool {
  0 <= start < end <= text.size
    and is_gap(text, start - 1)
    and is_gap(text, end)
    and every at in start..end { not is_gap(text, at) }
}

// A blank is a gap too, unless it's between a dash and more of the same range.
pub spec fn is_gap(text: [u8], at: Int) -> Bool {
  opaque
  if is_stop(text, at) { return true }
  if not padding.has(text[at]) { return false }
  (previous, next) = (text[..at].skip_back(padding) - 1, text.skip(at, padding))
  is_stop(text, previous) or is_stop(text, next) or (text[previous] != '-' and text[next] != '-')
}

// No entry goes past a comma, a semicolon, a line break or an end of the text.
pub spec fn is_stop(text: [u8], at: Int) -> Bool {
  at < 0 or at >= text.size or text[at] is ',' | ';' or is_line_break(text[at])
}

// Whatever ends a line for an entry also ends one for a position.
pub spec fn is_line_break(c: u8) -> Bool { c is '\r' | '\n' }

pub spec fn is_entry(text: [u8]) -> Bool {
  any entry: Entry { spells_entry(text, entry) }
}

// The text is the stamp's standard one, apart from the case of its prefix.
pub spec fn spells_stamp(text: [u8], stamp: Stamp) -> Bool {
  size = stamp.prefix.size
  size <= text.size and stamp_text(stamp) == text[..size].map(c => c.upper_ascii()) + text[size..]
}

// The end of a range is a whole stamp with a prefix. Or it leaves out its start's prefix, and
// perhaps that number too.
pub spec fn spells_end(text: [u8], start: Stamp, end: Stamp) -> Bool {
  (end.prefix.size > 0 and spells_stamp(text, end))
    or (end.prefix == start.prefix and spells_stamp(text, Stamp { ..end, prefix: "" }))
    or (end.prefix == start.prefix
      and end.number == start.number
      and end.suffix is some(letter)
      and text == [letter])
}

// What's before the first dash, and what's after it, without the blanks around them.
pub spec fn left_end(text: [u8]) -> [u8] { text.cut('-').0.trim_chars(padding) }
pub spec fn right_end(text: [u8]) -> [u8] { (text.cut('-').1 else []).trim_chars(padding) }

// No Entry is backward or ambiguous, so a range that's either spells none.
pub spec fn spells_entry(text: [u8], entry: Entry) -> Bool {
  opaque
  if text.has('-') {
    spells_range(text, entry.first_stamp(), entry.last_stamp())
  } else {
    entry.first == entry.last and spells_stamp(text, entry.first_stamp())
  }
}

pub spec fn spells_range(text: [u8], start: Stamp, end: Stamp) -> Bool {
  spells_stamp(left_end(text), start) and spells_end(right_end(text), start, end)
}
