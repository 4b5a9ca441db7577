// What's proved of a whole run, from the text that goes in to the text that comes out, and of how
// two runs compare. The command calls nothing here.
import ./lemmas/joining { lines_add_up }
import ./lemmas/replacing { spaces_are_replaced_once }
import ./mistakes { reports_first_mistake }
import ./notation { ask_for_same_stamps, asks_for, is_line_break, is_want_list, plain_text }
import ./reading { Rejection, read_list }
import ./runs { same_stamps_same_entries, standardize }
import ./spelling { list_text, list_text_size }
import ./stamps { Entry, Stamp, is_standard }
import ./want_list { still_wanted }
import ./wrapping { Width, wrap }

// Stands for a run with no options, in claims and tests. A claim on main's `answer` says that the
// command gives this very result, and that's what makes the proofs about it hold of the command.
pub fn normalize(text: Str) -> Text {
  claim never panics
  claim terminates

  // It accepts just what the notation allows, and no stamp is added or lost.
  claim succeeds == is_want_list(text)
  claim if succeeds { is_want_list(result) and ask_for_same_stamps(result, text) }

  // Any other text is rejected at its first bad entry, for a reason that's true.
  claim if fails Rejection(rejection) { reports_first_mistake(plain_text(text), rejection) }

  // The result is in the standard form, and is no longer than the text and a line break.
  claim if succeeds { is_standard(read_list(result)) }
  claim if succeeds { result.bytes == list_text(read_list(result)) }
  claim if succeeds { result.size <= text.size + 1 } by {
    list_text_size(standardize(read_list(text)))
  }

  still_wanted(read_list(text), [], none)
}

pub proof fn same_stamps_same_output(a: Str, b: Str) {
  require read_list(a) succeeds, read_list(b) succeeds, ask_for_same_stamps(a, b)
  claim normalize(a) == normalize(b) by { same_stamps_same_entries(read_list(a), read_list(b)) }
}

pub proof fn second_run_changes_nothing(text: Str) {
  require normalize(text) succeeds
  claim normalize(normalize(text)) == normalize(text) by {
    same_stamps_same_output(normalize(text), text)
  }
}

// A wrapped list normalizes to the line that it was made from, so it's wrapped the same way again.
pub proof fn wrapped_list_reads_back(text: Str, width: Width) {
  require normalize(text) succeeds, wrap(normalize(text), width) succeeds

  spec lines = wrap(normalize(text), width)
  claim normalize(lines) succeeds and normalize(lines) == normalize(text) by {
    same_stamps_same_output(lines, text)
  }
}

// Whatever the other list is, each wanted stamp is in just one of the two results, and no other
// stamp is in either.
pub proof fn have_and_offer_split_the_list(text: Str, other: List<Entry>) {
  require read_list(text) succeeds

  spec lacking = still_wanted(read_list(text), other, none)
  spec on_offer = still_wanted(read_list(text), [], other)
  claim every stamp: Stamp { not (asks_for(lacking, stamp) and asks_for(on_offer, stamp)) }
  claim every stamp: Stamp {
    asks_for(text, stamp) == (asks_for(lacking, stamp) or asks_for(on_offer, stamp))
  }
}

// No-break spaces change nothing in the answer, whether that's a list or a rejection.
pub proof fn no_break_spaces_are_spaces(text: Str, spaced: Str) {
  require spaced.bytes == text.bytes.replace("\u{a0}", " ")
  claim if normalize(spaced) succeeds {
    normalize(text) succeeds and normalize(text) == normalize(spaced)
  }

  claim if normalize(spaced) fails Rejection(expected) {
    normalize(text) fails Rejection(rejection) and rejection == expected
  }

  spaces_are_replaced_once(text)
}

// This covers any number of lists, joined one at a time.
pub proof fn joined_lists_add_up(a: Str, b: Str, joined: Str) {
  require a.bytes.last() is some(last) and is_line_break(last), joined.bytes == a.bytes + b.bytes
  require normalize(a) succeeds, normalize(b) succeeds
  claim normalize(joined) succeeds
  claim every stamp: Stamp {
    asks_for(normalize(joined), stamp) == (asks_for(a, stamp) or asks_for(b, stamp))
  }

  spec lines = a.bytes[..a.size - 1]
  spec line_break = a[a.size - 1]
  lines_add_up(lines, line_break, [])
  lines_add_up(lines, line_break, b)
  prove every stamp: Stamp { not asks_for([], stamp) }
}

// The 1 is the line break at the end, which `other` may leave out.
pub proof fn no_list_is_shorter(text: Str, other: Str) {
  require read_list(text) succeeds, read_list(other) succeeds, ask_for_same_stamps(text, other)
  claim normalize(text).size <= other.size + 1 by {
    same_stamps_same_entries(read_list(text), read_list(other))
    list_text_size(standardize(read_list(other)))
  }
}
