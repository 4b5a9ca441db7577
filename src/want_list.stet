// Works out the list to print, from the entries of the lists that were read.
import ./matching { difference, intersection }
import ./notation { asks_for, is_want_list }
import ./reading { read_list }
import ./runs { standardize }
import ./spelling { list_text }
import ./stamps { Entry, Stamp, is_standard, wants }
import ./wrapping { is_one_line, list_text_is_one_line }
import ./writing { write_list }

// The wanted stamps that aren't owned and are on offer, as one line with its line break. `offered`
// is none if there's no dealer's list, which isn't the same as an empty one.
pub fn still_wanted(
  take wanted: List<Entry>,
  take owned: List<Entry>,
  take offered: List<Entry>?,
) -> Text {
  claim never panics
  claim terminates
  claim is_standard(read_list(result))
  claim result.bytes == list_text(read_list(result))
  claim is_want_list(result)
  claim is_one_line(result) by { list_text_is_one_line(read_list(result)) }
  claim every stamp: Stamp {
    is_on_offer = if old offered is some(offer) { wants(offer, stamp) } else { true }
    asks_for(result, stamp)
      == (wants(old wanted, stamp) and not wants(old owned, stamp) and is_on_offer)
  }

  if not owned.is_empty() { wanted = difference(wanted, owned) }
  if take offered is some(offer) { wanted = intersection(wanted, offer) }
  write_list(standardize(wanted))
}
