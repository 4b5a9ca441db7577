part of reading

// The bytes that a stamp is written with.
spec fn is_alphanumeric(text: [u8]) -> Bool {
  text.size > 0 and every c in text { letters.has(c) or digits.has(c) }
}

// Cutting `text` at its dash gives the entry's two ends, with nothing to trim.
spec fn is_split_as(text: [u8], entry: Entry) -> Bool {
  (left, after_dash) = text.cut('-')
  right =
    after_dash else return entry.first == entry.last and text == stamp_text(entry.first_stamp())
  left.trim() == stamp_text(entry.first_stamp())
    and right.trim() == end_text(entry)
    and not right.has('-')
}

proof fn entry_text_splits(entry: Entry) {
  claim is_split_as(entry_text(entry), entry)

  start = stamp_text(entry.first_stamp())
  prove is_alphanumeric(start) and is_alphanumeric(end_text(entry))
  prove start.trim() == start and end_text(entry).trim() == end_text(entry)
  cut_join(start, '-', end_text(entry))
}
