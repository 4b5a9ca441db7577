// Breaks a written list into lines that fit a width.
part lemmas/wrapping

import ./notation { ask_for_same_stamps, has_entry, is_gap, is_piece, is_want_list, plain_text }
import ./reading { entry_is_word }
import ./spelling { is_ascii, list_text }
import ./stamps { Entry }

pub type Width = Int where 1 <= it <= 1000, "has to be a whole number from 1 to 1000"

// An entry can't be broken, since its halves would name other stamps. This has the longest one, so
// that its size is a width at which the whole list fits.
pub data TooNarrow { entry: Text }

// Takes one line of ASCII with its line break, and ends each line at the last comma that fits.
pub fn wrap(list: Str, width: Width) -> Text {
  proved require is_one_line(list)
  claim never panics
  claim terminates
  claim if succeeds { only_commas_differ(list, result) }
  claim if succeeds { fits(result, width) }
  claim if succeeds { is_filled(result, width) }
  claim if list.size - 1 <= width { succeeds and result == list }

  // No stamp is added or lost.
  claim if succeeds {
    is_want_list(result) == is_want_list(list) and ask_for_same_stamps(result, list)
  } by {
    breaks_keep_stamps(list, result)
  }

  // It only gives up if no choice of commas would do.
  claim fails == has_entry_over(list, width)

  var lines = "", start = 0
  while list.size - 1 - start > width {
    invariant only_commas_differ(list.bytes[..start], lines)
    invariant every at in 0..start { has_break(lines, at, min(at + width + 1, start)) }
    decreases list.size - start

    size = list.bytes[start..start + width + 1].find_last(',')
      else fail TooNarrow { entry: longest_entry(list) }

    lines.add(list[start..start + size])
    lines.push('\n')
    start += size + 1
  }

  lines.add(list[start..])
  lines
}

fn longest_entry(list: Str) -> Str {
  var longest = list[..0]
  for entry in list.trim_suffix("\n").split(',') {
    if entry.size > longest.size { longest = entry }
  }

  longest
}

pub spec fn is_one_line(list: [u8]) -> Bool {
  is_ascii(list) and list.last() == '\n' and every at in 0..list.size - 1 { list[at] != '\n' }
}

// The lines are the list, with line breaks in place of some of its commas.
pub spec fn only_commas_differ(list: [u8], lines: [u8]) -> Bool {
  lines.size == list.size and every at in 0..list.size {
    lines[at] == list[at] or (list[at] == ',' and lines[at] == '\n')
  }
}

spec fn has_break(text: [u8], start: Int, end: Int) -> Bool {
  any at in start..end { text.get(at) == '\n' }
}

// Any stretch that's longer than the width has a line break in it.
spec fn fits(lines: [u8], width: Int) -> Bool {
  every start in 0..lines.size - width { has_break(lines, start, start + width + 1) }
}

spec fn ends_entry(c: u8) -> Bool { c is ',' | '\n' }

// No line could have gone on to the end of a later entry.
spec fn is_filled(lines: [u8], width: Int) -> Bool {
  every start in 0..lines.size {
    every end in start..min(start + width + 1, lines.size) {
      if (start == 0 or lines[start - 1] == '\n') and ends_entry(lines[end]) {
        not has_break(lines, start, end)
      }
    }
  }
}

spec fn has_entry_over(list: [u8], width: Int) -> Bool {
  any start in 0..list.size - width {
    every at in start..start + width + 1 { not (list.get(at) is some(c) and ends_entry(c)) }
  }
}
