// Turns any list of entries into the one standard list that names the same stamps.
import ./spelling { entry_text, written_size }
import ./stamps { Entry, is_standard, same_stamps }
import ./uniqueness { one_standard_list }

// Joins the entries that overlap or touch, and sorts what's left by its first stamps.
pub fn standardize(take entries: List<Entry>) -> List<Entry> {
  claim same_stamps(result, old entries)
  claim is_standard(result)
  claim written_size(result) <= written_size(old entries)

  var runs = join_by_series(entries)
  runs.sort_by(run => catalog_order(run))
  runs
}

// Joins the entries that overlap or touch, and leaves each series together and in order.
pub fn join_by_series(take entries: List<Entry>) -> List<Entry> {
  claim same_stamps(result, old entries)
  claim are_all_apart(result)
  claim are_in_sequence(result)
  claim written_size(result) <= written_size(old entries)

  entries.sort_by(entry => series_order(entry))
  join_neighbors(entries)
}

// Whether all of `entry` comes before all of `other`, in the order that `join_by_series` gives.
pub fn ends_before(entry: Entry, other: Entry) -> Bool {
  (prefix, series, _) = series_order(entry)
  (prefix, series, entry.last) < series_order(other)
}

pub spec fn are_in_sequence(runs: [Entry]) -> Bool {
  every j in 0..runs.size {
    every i in 0..j { ends_before(runs[i], runs[j]) }
  }
}

// Two lists that name the same stamps come out as the same entries.
pub proof fn same_stamps_same_entries(a: List<Entry>, b: List<Entry>) {
  require same_stamps(a, b)
  claim standardize(a) == standardize(b) by { one_standard_list(standardize(a), standardize(b)) }
}

// Keeps each series together, so that the entries which can be joined are next to each other.
fn series_order(entry: Entry) -> (Str, Int, Int) {
  match entry.series {
    :plain => (entry.prefix, -1, entry.first)
    :varieties_of(number) => (entry.prefix, number, entry.first)
  }
}

// The prefix, number and suffix of the first stamp. A plain stamp comes before its varieties.
fn catalog_order(entry: Entry) -> (Str, Int, Int) {
  match entry.series {
    :plain => (entry.prefix, entry.first, 0)
    :varieties_of(number) => (entry.prefix, number, entry.first)
  }
}

spec fn are_all_apart(runs: [Entry]) -> Bool {
  every j in 0..runs.size {
    every i in 0..j { runs[i].is_apart_from(runs[j]) }
  }
}

fn join_neighbors(entries: [Entry]) -> List<Entry> {
  proved require every j in 0..entries.size {
    every i in 0..j { series_order(entries[i]) <= series_order(entries[j]) }
  }

  claim same_stamps(result, entries)
  claim are_all_apart(result)
  claim are_in_sequence(result)
  claim written_size(result) <= written_size(entries)

  var runs = List<Entry>()
  for at, entry in entries {
    invariant same_stamps(runs, entries[..at])

    // The entries still to come start later, so only the last run can grow, and the gaps stay.
    invariant are_all_apart(runs)
    invariant written_size(runs) <= written_size(entries[..at])
    invariant every run in runs { series_order(run) <= series_order(runs[runs.size - 1]) }
    invariant every run in runs {
      every i in at..entries.size { series_order(run) <= series_order(entries[i]) }
    }

    if runs.last() is some(run) and reaches(run, entry) {
      runs[runs.size - 1] = extended(run, entry)
    } else {
      runs.push(entry)
    }
  }

  runs
}

fn extended(run: Entry, next: Entry) -> Entry {
  proved require reaches(run, next)
  claim entry_text(result).size <= entry_text(run).size + 1 + entry_text(next).size

  Entry { ..run, last: max(run.last, next.last) }
}

// Whether `next` is in the same series as `run`, and starts no later than just past its end.
fn reaches(run: Entry, next: Entry) -> Bool {
  run.prefix == next.prefix and run.series == next.series and next.first - 1 <= run.last
}
