// Compares one list of entries with another, without ever counting through a range.
import ./runs { are_in_sequence, ends_before, join_by_series }
import ./stamps { Entry, Stamp, wants }

// The stamps of `entries` that `others` doesn't name.
pub fn difference(take entries: List<Entry>, take others: List<Entry>) -> List<Entry> {
  claim every stamp: Stamp {
    wants(result, stamp) == (wants(old entries, stamp) and not wants(old others, stamp))
  }

  // Both are joined first, or a range that's repeated would be cut up again for each repeat.
  (runs, cuts) = (join_by_series(entries), join_by_series(others))
  var parts = List<Entry>()
  for at, run in runs {
    invariant every stamp: Stamp {
      wants(parts, stamp) == (wants(runs[..at], stamp) and not wants(cuts, stamp))
    }

    parts.append(parts_outside(run, cuts))
  }

  parts
}

// The stamps that both lists name.
pub fn intersection(take entries: List<Entry>, take others: List<Entry>) -> List<Entry> {
  claim every stamp: Stamp {
    wants(result, stamp) == (wants(old entries, stamp) and wants(old others, stamp))
  }

  (runs, other_runs) = (join_by_series(entries), join_by_series(others))
  var parts = List<Entry>()
  for at, run in runs {
    invariant every stamp: Stamp {
      wants(parts, stamp) == (wants(runs[..at], stamp) and wants(other_runs, stamp))
    }

    parts.append(parts_inside(run, other_runs))
  }

  parts
}

// What's left of `run` around the cuts.
fn parts_outside(run: Entry, cuts: [Entry]) -> List<Entry> {
  proved require are_in_sequence(cuts)
  claim every stamp: Stamp {
    wants(result, stamp) == (run.names(stamp) and not wants(cuts, stamp))
  }

  inner_cuts = overlapping(cuts, run)
  var parts = List<Entry>(), first = run.first
  for at, cut in inner_cuts {
    // The parts are right for the stamps before `first`, which is just past the cuts so far.
    invariant first == if at == 0 { run.first } else { inner_cuts[at - 1].last + 1 }
    invariant every stamp: Stamp {
      (wants(parts, stamp) or Entry { ..run, first }.names(stamp))
        == (run.names(stamp) and not wants(inner_cuts[..at], stamp))
    }

    invariant every part in parts { part.last < first }

    if first < cut.first { parts.push(Entry { ..run, first, last: cut.first - 1 }) }
    if cut.last >= run.last { return parts }
    first = cut.last + 1
  }

  parts.push(Entry { ..run, first })
  parts
}

// The parts of `run` that the others name too.
fn parts_inside(run: Entry, others: [Entry]) -> List<Entry> {
  proved require are_in_sequence(others)
  claim every stamp: Stamp {
    wants(result, stamp) == (run.names(stamp) and wants(others, stamp))
  }

  overlapping(others, run).map(other => Entry {
    ..run,
    first: max(run.first, other.first),
    last: min(run.last, other.last),
  })
}

// The runs that share a stamp with `entry`.
fn overlapping(runs: [Entry], entry: Entry) -> [Entry] {
  proved require are_in_sequence(runs)
  claim are_in_sequence(result)
  claim every run in result {
    run.prefix == entry.prefix
      and run.series == entry.series
      and run.first <= entry.last
      and entry.first <= run.last
  }

  claim every stamp: Stamp {
    if entry.names(stamp) { wants(result, stamp) == wants(runs, stamp) }
  }

  rest = runs[runs.partition_point(run => ends_before(run, entry))..]
  rest[..rest.partition_point(run => not ends_before(entry, run))]
}
