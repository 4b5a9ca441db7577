// Proves that a set of stamps has only one standard list.
import ./stamps { Entry, Stamp, is_standard, same_stamps, wants }

pub proof fn one_standard_list(a: [Entry], b: [Entry]) {
  require is_standard(a), is_standard(b), same_stamps(a, b)
  claim a == b

  // Each list has all of the other's entries.
  prove every entry in a { b.has(entry) } by {
    // The same lemma serves in both directions.
    entry_is_shared(a, b, entry)
  }

  prove every entry in b { a.has(entry) } by { entry_is_shared(b, a, entry) }

  // Both are sorted in the same way.
  same_members_sorted(a, b, (x, y) => x.first_stamp().is_before(y.first_stamp()))
}

// The entry of `b` that names this one's first stamp can't stop short of it, or reach beyond it.
proof fn entry_is_shared(a: [Entry], b: [Entry], entry: Entry) {
  require is_standard(a), is_standard(b), same_stamps(a, b), a.has(entry)
  claim b.has(entry)

  if b.first_where(other => other.names(entry.first_stamp())) is some(other) {
    stays_within(a, b, entry, other)
    stays_within(b, a, other, entry)
  }
}

// If `inner` went past an end of `outer`, then `a` would name the stamp just past that end, in an
// entry that could be joined to `outer`.
proof fn stays_within(a: [Entry], b: [Entry], outer: Entry, inner: Entry) {
  require is_standard(a), same_stamps(a, b), a.has(outer), b.has(inner)
  require not outer.is_apart_from(inner)
  claim outer.first <= inner.first and inner.last <= outer.last

  if inner.first < outer.first { prove wants(b, stamp_at(inner, outer.first - 1)) }
  if outer.last < inner.last { prove wants(b, stamp_at(inner, outer.last + 1)) }
}

spec fn stamp_at(entry: Entry, place: Int) -> Stamp {
  require entry.first <= place <= entry.last

  Entry { ..entry, first: place }.first_stamp()
}
