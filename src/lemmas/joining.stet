// The lemmas which show that what's before a line break and what's after it are lists of their own.
import ../notation {
  asks_for, has_entry, has_only_entries_before, is_gap, is_line_break, is_piece, is_want_list,
  plain_text, without_later_marks, without_marks,
}
import ../stamps { Entry, Stamp }
import ./replacing { replace_around, replace_at_start, replace_halves }

const mark = "\u{feff}"

// The limit on the size is the one that every Text has.
pub proof fn lines_add_up(a: [u8], c: u8, b: [u8]) {
  require is_line_break(c), a.size + b.size < 1 << 48
  claim is_want_list(a + [c] + b) == (is_want_list(a) and is_want_list(b))
  claim every stamp: Stamp {
    asks_for(a + [c] + b, stamp) == (asks_for(a, stamp) or asks_for(b, stamp))
  }

  spec left = plain_text(a)
  spec right = plain_text(b)
  entries_around(left, c, right)

  // An LF in place of a mark only adds an empty line.
  entries_around(left, c, ['\n'] + right)
  entries_around([], '\n', right)

  plain_text_around(a, c, b)
}

// Each side is made plain by itself, though a CR may gain an LF.
proof fn plain_text_around(a: [u8], c: u8, b: [u8]) {
  require is_line_break(c)
  claim plain_text(a + [c] + b) == plain_text(a) + [c] + plain_text(b)
    or plain_text(a + [c] + b) == plain_text(a) + [c] + (['\n'] + plain_text(b))

  spec left = a.replace("\u{a0}", " ")
  spec right = b.replace("\u{a0}", " ")
  replace_around(a, c, b, "\u{a0}", " ")
  marks_around(left, c, right)
  replace_around(without_marks(left), c, without_marks(right), "–", "-")
  replace_around(without_marks(left), c, ['\n'] + without_marks(right), "–", "-")
  replace_at_start(['\n'] + without_marks(right), "–", "-")
}

proof fn marks_around(a: [u8], c: u8, b: [u8]) {
  require is_line_break(c)
  claim without_marks(a + [c] + b) == without_marks(a) + [c] + without_marks(b)
    or without_marks(a + [c] + b) == without_marks(a) + [c] + (['\n'] + without_marks(b))

  spec left = a.strip_prefix(mark) else a
  prove ((a + [c] + b).strip_prefix(mark) else (a + [c] + b)) == left + ([c] + b)

  replace_halves(left, [c] + b, "\n\u{feff}", "\n")
  replace_halves(
    left.replace("\n\u{feff}", "\n"),
    ([c] + b).replace("\n\u{feff}", "\n"),
    "\r\u{feff}",
    "\r\n",
  )
  if c == '\n' { mark_after_lf(b) } else { mark_after_cr(b) }
}

proof fn mark_after_lf(text: [u8]) {
  claim without_later_marks(['\n'] + text) == ['\n'] + without_marks(text)

  spec rest = (text.strip_prefix(mark) else text).replace("\n\u{feff}", "\n")
  replace_at_start(['\n'] + text, "\n\u{feff}", "\n")
  replace_at_start(['\n'] + rest, "\r\u{feff}", "\r\n")
}

proof fn mark_after_cr(text: [u8]) {
  claim if text.starts_with(mark) {
    without_later_marks(['\r'] + text) == ['\r', '\n'] + without_marks(text)
  }

  claim if not text.starts_with(mark) {
    without_later_marks(['\r'] + text) == ['\r'] + without_marks(text)
  }

  spec rest = text.replace("\n\u{feff}", "\n")
  replace_at_start(['\r'] + text, "\n\u{feff}", "\n")
  first_mark_stays(text)
  replace_at_start(['\r'] + rest, "\r\u{feff}", "\r\n")
}

// Dropping the marks after LFs neither adds a mark at the start nor takes one away.
proof fn first_mark_stays(text: [u8]) {
  spec rest = text.replace("\n\u{feff}", "\n")
  claim rest.starts_with(mark) == text.starts_with(mark)
  claim if text.starts_with(mark) { rest[3..] == text[3..].replace("\n\u{feff}", "\n") }
}

// The pieces of a text with a line break in it are those before the break, and those after it.
proof fn entries_around(a: [u8], c: u8, b: [u8]) {
  require is_line_break(c)

  spec both = a + [c] + b
  claim has_only_entries_before(both, both.size)
    == (has_only_entries_before(a, a.size) and has_only_entries_before(b, b.size))
  claim every entry: Entry {
    has_entry(both, entry) == (has_entry(a, entry) or has_entry(b, entry))
  }

  spec shift = a.size + 1
  prove every start: Int {
    every end: Int {
      if is_piece(both, start, end) {
        (is_piece(a, start, end) and both[start..end] == a[start..end])
          or (is_piece(b, start - shift, end - shift)
            and both[start..end] == b[start - shift..end - shift])
      }
    }
  } by {
    piece_around(a, c, b, start, end)
  }

  prove every start: Int {
    every end: Int {
      if is_piece(a, start, end) {
        is_piece(both, start, end) and both[start..end] == a[start..end]
      }
    }
  }

  prove every start: Int {
    every end: Int {
      if is_piece(b, start, end) {
        is_piece(both, start + shift, end + shift)
          and both[start + shift..end + shift] == b[start..end]
      }
    }
  }
}

proof fn piece_around(a: [u8], c: u8, b: [u8], start: Int, end: Int) {
  require is_line_break(c)

  spec both = a + [c] + b
  spec shift = a.size + 1
  claim is_piece(both, start, end)
    == (is_piece(a, start, end) or is_piece(b, start - shift, end - shift))

  prove is_gap(both, a.size)
  prove every at in a.size..=both.size { is_gap(both, at) == is_gap(b, at - shift) }
}
