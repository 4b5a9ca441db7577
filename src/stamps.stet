// What a want list is made of, and which stamps it names.

pub type Prefix = Text where every letter in it.bytes { 'A' <= letter <= 'Z' }
pub type Number = Int where 0 <= it
pub type Suffix = u8 where 'a' <= it <= 'z'

// C12a is a different stamp from C12, which has no suffix.
pub data Stamp { prefix: Prefix, number: Number, suffix: Suffix? }

// What a range counts through: plain numbers, as in 12-15, or one number's suffixes, as in 12a-c.
pub type Series = plain | varieties_of(Number)

// A run of stamps, with both ends included. A single stamp is a run whose ends are equal. In a
// series of varieties, the ends are the ASCII codes of the suffixes.
pub data Entry { prefix: Prefix, series: Series, first: Number, last: Number }
  where first <= last and (series is :plain or ('a' <= first and last <= 'z'))

// The meaning of an entry, which the claims are stated in.
pub spec fn Entry.names(self, stamp: Stamp) -> Bool {
  stamp.prefix == @prefix and match @series {
    :plain => stamp.suffix is none and @first <= stamp.number <= @last
    :varieties_of(number) =>
      stamp.number == number and stamp.suffix is some(suffix) and @first <= suffix <= @last
  }
}

pub spec fn wants(entries: [Entry], stamp: Stamp) -> Bool {
  any entry in entries { entry.names(stamp) }
}

pub spec fn same_stamps(a: [Entry], b: [Entry]) -> Bool {
  every stamp: Stamp { wants(a, stamp) == wants(b, stamp) }
}
