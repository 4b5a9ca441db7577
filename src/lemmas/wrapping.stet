// The lemmas which show that a written list is one line, and that wrapping it keeps its meaning.
part of wrapping

pub proof fn list_text_is_one_line(list: [Entry]) {
  claim is_one_line(list_text(list))

  if list.size > 0 { entry_is_word(list[list.size - 1]) }
  if list.size > 1 { list_text_is_one_line(list[..list.size - 1]) }
}

// A comma and a line break both end an entry, so the two texts have the same pieces.
proof fn breaks_keep_stamps(list: [u8], lines: [u8]) {
  require is_one_line(list), only_commas_differ(list, lines)
  claim is_want_list(lines) == is_want_list(list)
  claim ask_for_same_stamps(lines, list)

  // Cleaning up changes neither text.
  ascii_is_plain(list)
  ascii_is_plain(lines)

  prove every at: Int { is_gap(lines, at) == is_gap(list, at) } by { same_gap(list, lines, at) }
  prove every start: Int {
    every end: Int {
      is_piece(lines, start, end) == is_piece(list, start, end)
        and if is_piece(list, start, end) { lines[start..end] == list[start..end] }
    }
  }
}

proof fn ascii_is_plain(text: [u8]) {
  require is_ascii(text)
  claim plain_text(text) == text
}

proof fn same_gap(list: [u8], lines: [u8], at: Int) {
  require only_commas_differ(list, lines)
  claim is_gap(lines, at) == is_gap(list, at)
}
