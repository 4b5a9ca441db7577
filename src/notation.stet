// What a collector may type, and what it means: README.md's "What you can write", for the claims.
// It shares nothing with the reader, so that one slip can't change both.
import ./spelling { stamp_text, suffix_text }
import ./stamps { Entry, Stamp }

const padding = ascii_set(" \t")

// The text is the stamp's standard one, apart from the case of its prefix.
pub spec fn spells_stamp(text: [u8], stamp: Stamp) -> Bool {
  size = stamp.prefix.size
  size <= text.size and stamp_text(stamp) == text[..size].map(c => c.upper_ascii()) + text[size..]
}

// The end of a range is a whole stamp with a prefix. Or it leaves out its start's prefix, and
// perhaps that number too.
pub spec fn spells_end(text: [u8], start: Stamp, end: Stamp) -> Bool {
  (end.prefix.size > 0 and spells_stamp(text, end))
    or (end.prefix == start.prefix and spells_stamp(text, Stamp { ..end, prefix: "" }))
    or (end.prefix == start.prefix
      and end.number == start.number
      and end.suffix is some(letter)
      and text == [letter])
}

// What's before the first dash, and what's after it, without the blanks around them.
pub spec fn left_end(text: [u8]) -> [u8] { text.cut('-').0.trim_chars(padding) }
pub spec fn right_end(text: [u8]) -> [u8] { (text.cut('-').1 else []).trim_chars(padding) }

// No Entry is backward or ambiguous, so a range that's either spells none.
pub spec fn spells_entry(text: [u8], entry: Entry) -> Bool {
  if text.has('-') {
    spells_range(text, entry.first_stamp(), entry.last_stamp())
  } else {
    entry.first == entry.last and spells_stamp(text, entry.first_stamp())
  }
}

pub spec fn spells_range(text: [u8], start: Stamp, end: Stamp) -> Bool {
  spells_stamp(left_end(text), start) and spells_end(right_end(text), start, end)
}
