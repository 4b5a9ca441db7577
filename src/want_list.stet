// The whole job, from the text that a collector typed to its standard form.
import ./lemmas/joining { lines_add_up }
import ./lemmas/replacing { spaces_are_replaced_once }
import ./matching { difference, intersection }
import ./mistakes { reports_first_mistake }
import ./notation { ask_for_same_stamps, asks_for, is_line_break, is_want_list, plain_text }
import ./reading { Rejection, read_list }
import ./runs { same_stamps_same_entries, standardize }
import ./spelling { list_text, list_text_size }
import ./stamps { Entry, Stamp, is_standard, same_stamps, wants }
import ./wrapping { Width, is_one_line, list_text_is_one_line, wrap }
import ./writing { write_list }

// The wanted stamps that aren't owned and are on offer, as one line with its line break. `offered`
// is none if there's no dealer's list, which isn't the same as an empty one.
pub fn still_wanted(
  take wanted: List<Entry>,
  take owned: List<Entry>,
  take offered: List<Entry>?,
) -> Text {
  claim never panics
  claim terminates
  claim is_standard(read_list(result))
  claim result.bytes == list_text(read_list(result))
  claim is_want_list(result)
  claim is_one_line(result) by { list_text_is_one_line(read_list(result)) }
  claim every stamp: Stamp {
    is_on_offer = if old offered is some(offer) { wants(offer, stamp) } else { true }
    asks_for(result, stamp)
      == (wants(old wanted, stamp) and not wants(old owned, stamp) and is_on_offer)
  }

  if not owned.is_empty() { wanted = difference(wanted, owned) }
  if take offered is some(offer) { wanted = intersection(wanted, offer) }
  write_list(standardize(wanted))
}

// The answer for a want list alone.
pub fn normalize(text: Str) -> Text {
  claim never panics
  claim terminates
  claim succeeds == (read_list(text) succeeds)
  claim if succeeds { same_stamps(read_list(result), read_list(text)) }
  claim if succeeds { is_standard(read_list(result)) }
  claim if succeeds { result.bytes == list_text(read_list(result)) }
  claim if succeeds { result.size <= text.size + 1 } by {
    list_text_size(standardize(read_list(text)))
  }

  // It accepts just what the notation allows, and no stamp is added or lost.
  claim succeeds == is_want_list(text)
  claim if succeeds { is_want_list(result) and ask_for_same_stamps(result, text) }

  // Any other text is rejected at its first bad entry, for a reason that's true.
  claim if fails Rejection(rejection) { reports_first_mistake(plain_text(text), rejection) }

  still_wanted(read_list(text), [], none)
}

pub proof fn same_stamps_same_output(a: Str, b: Str) {
  require read_list(a) succeeds, read_list(b) succeeds, ask_for_same_stamps(a, b)
  claim normalize(a) == normalize(b) by { same_stamps_same_entries(read_list(a), read_list(b)) }
}

pub proof fn second_run_changes_nothing(text: Str) {
  require normalize(text) succeeds
  claim normalize(normalize(text)) == normalize(text) by {
    same_stamps_same_output(normalize(text), text)
  }
}

// A wrapped list normalizes to the line that it was made from, so it's wrapped the same way again.
pub proof fn wrapped_list_reads_back(text: Str, width: Width) {
  require normalize(text) succeeds, wrap(normalize(text), width) succeeds

  spec lines = wrap(normalize(text), width)
  claim normalize(lines) succeeds and normalize(lines) == normalize(text) by {
    same_stamps_same_output(lines, text)
  }
}

// Whatever the other list is, each wanted stamp is in just one of the two results, and no other
// stamp is in either.
pub proof fn have_and_offer_split_the_list(text: Str, other: List<Entry>) {
  require read_list(text) succeeds

  spec lacking = still_wanted(read_list(text), other, none)
  spec on_offer = still_wanted(read_list(text), [], other)
  claim every stamp: Stamp { not (asks_for(lacking, stamp) and asks_for(on_offer, stamp)) }
  claim every stamp: Stamp {
    asks_for(text, stamp) == (asks_for(lacking, stamp) or asks_for(on_offer, stamp))
  }
}

// No-break spaces change nothing in the answer, whether that's a list or a rejection.
pub proof fn no_break_spaces_are_spaces(text: Str, spaced: Str) {
  require spaced.bytes == text.bytes.replace("\u{a0}", " ")
  claim if normalize(spaced) succeeds {
    normalize(text) succeeds and normalize(text) == normalize(spaced)
  }

  claim if normalize(spaced) fails Rejection(expected) {
    normalize(text) fails Rejection(rejection) and rejection == expected
  }

  spaces_are_replaced_once(text)
}

// This covers any number of lists, joined one at a time.
pub proof fn joined_lists_add_up(a: Str, b: Str, joined: Str) {
  require a.bytes.last() is some(last) and is_line_break(last), joined.bytes == a.bytes + b.bytes
  require normalize(a) succeeds, normalize(b) succeeds
  claim normalize(joined) succeeds
  claim every stamp: Stamp {
    asks_for(normalize(joined), stamp) == (asks_for(a, stamp) or asks_for(b, stamp))
  }

  spec lines = a.bytes[..a.size - 1]
  spec line_break = a[a.size - 1]
  lines_add_up(lines, line_break, [])
  lines_add_up(lines, line_break, b)
  prove every stamp: Stamp { not asks_for([], stamp) }
}

// The 1 is the line break at the end, which `other` may leave out.
pub proof fn no_list_is_shorter(text: Str, other: Str) {
  require read_list(text) succeeds, read_list(other) succeeds, ask_for_same_stamps(text, other)
  claim normalize(text).size <= other.size + 1 by {
    same_stamps_same_entries(read_list(text), read_list(other))
    list_text_size(standardize(read_list(other)))
  }
}
