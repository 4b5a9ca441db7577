// The lemmas which show that the reader undoes the writer.
part of reading

// The bytes that a stamp is written with.
spec fn is_alphanumeric(text: [u8]) -> Bool {
  text.size > 0 and every c in text { letters.has(c) or digits.has(c) }
}

proof fn entry_text_spells(entry: Entry) {
  claim spells_entry(entry_text(entry), entry)

  start = stamp_text(entry.first_stamp())
  prove is_alphanumeric(start) and is_alphanumeric(end_text(entry))
  prove start.trim_chars(blanks) == start and end_text(entry).trim_chars(blanks) == end_text(entry)
  cut_join(start, '-', end_text(entry))
}

proof fn trim_keeps_dash(text: [u8]) { claim text.trim_chars(blanks).has('-') == text.has('-') }

// What's left of a written list once its first `count` entries, and their separators, are read.
spec fn text_after(list: [Entry], count: Int) -> [u8] {
  opaque
  if 0 <= count < list.size { list_text(list[count..]) } else { [] }
}

// A word has only ASCII characters, and no separators.
spec fn is_word(text: [u8]) -> Bool {
  text.size > 0 and is_ascii(text) and every c in text { not separators.has(c) }
}

pub proof fn entry_is_word(entry: Entry) { claim is_word(entry_text(entry)) }

proof fn list_text_starts(list: [Entry]) {
  require list.size > 1
  claim list_text(list) == entry_text(list[0]) + [','] + list_text(list[1..])

  if list.size > 2 { list_text_starts(list[..list.size - 1]) }
}

proof fn text_after_starts(list: [Entry], count: Int) {
  require 0 <= count < list.size

  spec separator = if count + 1 < list.size { "," } else { "\n" }
  claim text_after(list, count)
    == entry_text(list[count]) + separator.bytes + text_after(list, count + 1)

  if count + 1 < list.size { list_text_starts(list[count..]) }
}

// The reader has reached `start` in the text of `list`, and has found `entries` on the way.
spec fn has_read(text: [u8], start: Int, entries: [Entry], list: [Entry]) -> Bool {
  0 <= start <= text.size
    and entries.is_prefix_of(list)
    and text[start..] == text_after(list, entries.size)
}

// The word at `start` goes on until a comma or a line break at `end`.
spec fn is_written_word(text: [u8], start: Int, end: Int) -> Bool {
  0 <= start < end < text.size
    and text[end] is ',' | '\n'
    and every i in start..end { not separators.has(text[i]) }
}

// The entry at `start` is `list[count]`, and one separator stands between it and the rest.
spec fn has_next(text: [u8], start: Int, list: [Entry], count: Int) -> Bool {
  if not (0 <= count < list.size) { return false }
  end = start + entry_text(list[count]).size
  is_written_word(text, start, end)
    and text[start..end] == entry_text(list[count])
    and text.skip(end, separators) == end + 1
    and text[end + 1..] == text_after(list, count + 1)
}

// Skipping the separators at the start of a written list passes over no entry.
proof fn first_entry_is_found(text: [u8]) {
  claim every list: List<Entry> {
    if text == list_text(list) { text[text.skip(0, separators)..] == text_after(list, 0) }
  } by {
    if list.size > 0 { entry_is_word(list[0]) }
  }
}

// One turn of the reader's loop, on a written list.
proof fn next_entry_is_found(text: [u8], start: Int, list: [Entry], count: Int) {
  require 0 <= start < text.size, text[start..] == text_after(list, count)
  claim has_next(text, start, list, count)

  text_after_starts(list, count)
  entry_is_word(list[count])
  if count + 1 < list.size {
    text_after_starts(list, count + 1)
    entry_is_word(list[count + 1])
  }
}

proof fn list_text_is_ascii(list: [Entry]) {
  claim is_ascii(list_text(list))

  if list.size > 0 { entry_is_word(list[0]) }
  if list.size > 1 {
    list_text_starts(list)
    list_text_is_ascii(list[1..])
  }
}
