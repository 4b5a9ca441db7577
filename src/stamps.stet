// What a want list is made of, and which stamps it names.

pub type Prefix = Text where every letter in it.bytes { 'A' <= letter <= 'Z' }
pub type Number = Int where 0 <= it
pub type Suffix = u8 where 'a' <= it <= 'z'

// C12a is a different stamp from C12, which has no suffix.
pub data Stamp { prefix: Prefix, number: Number, suffix: Suffix? }

// What a range counts through: plain numbers, as in 12-15, or one number's suffixes, as in 12a-c.
pub type Series = plain | varieties_of(Number)

// A run of stamps, with both ends included. A single stamp is a run whose ends are equal. In a
// series of varieties, the ends are the ASCII codes of the suffixes.
pub data Entry { prefix: Prefix, series: Series, first: Number, last: Number }
  where first <= last and (series is :plain or ('a' <= first and last <= 'z'))

// The meaning of an entry, which the claims are stated in.
pub spec fn Entry.names(self, stamp: Stamp) -> Bool {
  stamp.prefix == @prefix and match @series {
    :plain => stamp.suffix is none and @first <= stamp.number <= @last
    :varieties_of(number) =>
      stamp.number == number and stamp.suffix is some(suffix) and @first <= suffix <= @last
  }
}

pub spec fn wants(entries: [Entry], stamp: Stamp) -> Bool {
  any entry in entries { entry.names(stamp) }
}

pub spec fn same_stamps(a: [Entry], b: [Entry]) -> Bool {
  every stamp: Stamp { wants(a, stamp) == wants(b, stamp) }
}

// The catalog's order: by prefix, then number, then suffix, with a plain stamp before its
// varieties.
pub spec fn Stamp.is_before(self, other: Stamp) -> Bool {
  if @prefix != other.prefix { return @prefix < other.prefix }
  if @number != other.number { return @number < other.number }
  other.suffix is some(theirs) and if @suffix is some(ours) { ours < theirs } else { true }
}

pub spec fn Entry.first_stamp(self) -> Stamp {
  match @series {
    :plain => Stamp { prefix: @prefix, number: @first, suffix: none }
    :varieties_of(number) => Stamp { prefix: @prefix, number, suffix: u8(@first) }
  }
}

pub spec fn Entry.last_stamp(self) -> Stamp { Entry { ..self, first: @last }.first_stamp() }

// Two entries share no stamp, and no single range could replace them.
pub spec fn Entry.is_apart_from(self, other: Entry) -> Bool {
  @prefix != other.prefix
    or @series != other.series
    or @last + 1 < other.first
    or other.last + 1 < @first
}

// The entries are sorted by their first stamps, and none of them overlap or could be joined.
pub spec fn is_standard(entries: [Entry]) -> Bool {
  every j in 0..entries.size {
    every i in 0..j {
      entries[i].first_stamp().is_before(entries[j].first_stamp())
        and entries[i].is_apart_from(entries[j])
    }
  }
}
