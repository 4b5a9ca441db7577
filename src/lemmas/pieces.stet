// The lemmas which show that the reader splits a text into the pieces that the notation defines.
part of reading

// These are all of the entries that start before `limit`, and no others.
spec fn are_entries_before(text: [u8], limit: Int, entries: [Entry]) -> Bool {
  every entry: Entry { entries.has(entry) == has_entry_before(text, limit, entry) }
}

// One turn of the reader's loop.
proof fn piece_is_read(text: [u8], start: Int, end: Int, entries: [Entry], entry: Entry) {
  require is_piece(text, start, end), end == text.size or separators.has(text[end])
  require spells_entry(text[start..end], entry)
  require every other: Entry {
    if spells_entry(text[start..end], other) { other == entry }
  }

  require has_only_entries_before(text, start), are_entries_before(text, start, entries)

  spec next = text.skip(end, separators)
  claim next == text.size or is_gap(text, next - 1)
  claim has_only_entries_before(text, next)
  claim are_entries_before(text, next, entries + [entry])

  // The reader skips only gaps after this piece.
  if end < text.size { separators_are_gaps(text, end) }

  // So it passes over no other piece.
  prove every from in start..next {
    every to in from..=text.size {
      if is_piece(text, from, to) { from == start and to == end }
    }
  }
}

// The separators that follow a gap are gaps.
proof fn separators_are_gaps(text: [u8], gap: Int) {
  require -1 <= gap < text.size, is_gap(text, gap)
  decreases text.size - gap
  claim every at in gap..text.skip(gap + 1, separators) { is_gap(text, at) }

  if gap + 1 < text.size and separators.has(text[gap + 1]) { separators_are_gaps(text, gap + 1) }
}

// The blanks after a word are all gaps, or else all inside a range.
proof fn blanks_after_word(text: [u8], end: Int) {
  require 0 < end <= text.size, not separators.has(text[end - 1])

  spec next = text.skip(end, blanks)
  spec is_in_range = not is_stop(text, next) and (text[end - 1] == '-' or text[next] == '-')
  claim every at in end..next { is_gap(text, at) == not is_in_range }
}
