// Short ways to build entries in tests.
import ./stamps { Entry, Number, Prefix, Suffix }

pub fn plain(first: Number, last: Number, prefix: Prefix = "") -> Entry {
  Entry { prefix, series: :plain, first, last }
}

pub fn varieties(number: Number, first: Suffix, last: Suffix, prefix: Prefix = "") -> Entry {
  Entry { prefix, series: :varieties_of(number), first, last }
}
