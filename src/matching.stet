// Compares one list of entries with another, without ever counting through a range.
import ./runs { are_in_sequence, ends_before, join_by_series }
import ./stamps { Entry, Stamp, wants }

// The stamps of `entries` that `others` doesn't name.
pub fn difference(take entries: List<Entry>, take others: List<Entry>) -> List<Entry> {
  claim every stamp: Stamp {
    wants(result, stamp) == (wants(old entries, stamp) and not wants(old others, stamp))
  }

  // Both are joined first, or a range that's repeated would be cut up again for each repeat.
  (runs, cuts) = (join_by_series(entries), join_by_series(others))
  runs.flat_map(run => parts_between(run, overlapping(cuts, run)))
}

// The stamps that both lists name.
pub fn intersection(take entries: List<Entry>, take others: List<Entry>) -> List<Entry> {
  claim every stamp: Stamp {
    wants(result, stamp) == (wants(old entries, stamp) and wants(old others, stamp))
  }

  (runs, other_runs) = (join_by_series(entries), join_by_series(others))
  runs.flat_map(run => overlapping(other_runs, run).map(other => shared_part(run, other)))
}

fn shared_part(run: Entry, other: Entry) -> Entry {
  Entry { ..run, first: max(run.first, other.first), last: min(run.last, other.last) }
}

// The runs that share a stamp with `entry`.
fn overlapping(runs: [Entry], entry: Entry) -> [Entry] {
  proved require are_in_sequence(runs)

  rest = runs[runs.partition_point(run => ends_before(run, entry))..]
  rest[..rest.partition_point(run => not ends_before(entry, run))]
}

// What's left of `run` around the cuts, which are in order and all overlap it.
fn parts_between(run: Entry, cuts: [Entry]) -> List<Entry> {
  var parts = List<Entry>(), first = run.first
  for cut in cuts {
    if first < cut.first { parts.push(Entry { ..run, first, last: cut.first - 1 }) }
    if cut.last >= run.last { return parts }
    first = cut.last + 1
  }

  parts.push(Entry { ..run, first })
  parts
}
