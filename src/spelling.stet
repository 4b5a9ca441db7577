// The standard notation, as the claims about writing and reading describe it.
import ./stamps { Entry, Stamp, Suffix }

pub spec fn suffix_text(suffix: Suffix?) -> [u8] {
  if suffix is some(letter) { [letter] } else { [] }
}

pub spec fn stamp_text(stamp: Stamp) -> [u8] {
  stamp.prefix.bytes + decimal(stamp.number) + suffix_text(stamp.suffix)
}

// What follows a range's dash.
pub spec fn end_text(entry: Entry) -> [u8] {
  if entry.series is :plain { decimal(entry.last) } else { [u8(entry.last)] }
}

pub spec fn entry_text(entry: Entry) -> [u8] {
  start = stamp_text(entry.first_stamp())
  if entry.first == entry.last { start } else { start + ['-'] + end_text(entry) }
}

pub spec fn list_text(entries: [Entry]) -> [u8] {
  entries.map(entry => entry_text(entry)).join(",") + ['\n']
}

// std's `is_ascii` only takes lists that fit in memory, and a proof's lists have no limit.
pub spec fn is_ascii(text: [u8]) -> Bool {
  every c in text { c < 128 }
}

// The characters that the entries take, counting the comma or the line break after each.
pub spec fn written_size(entries: [Entry]) -> Int {
  entries.sum(entry => entry_text(entry).size + 1)
}

pub proof fn list_text_size(entries: [Entry]) {
  claim list_text(entries).size == max(written_size(entries), 1)

  if entries.size > 1 { list_text_size(entries[..entries.size - 1]) }
}
