// Writes entries in the standard notation, which repeats nothing and has no spaces.
import ./stamps { Entry }

pub fn write_list(entries: [Entry]) -> Text { entries.map(entry => write_entry(entry)).join(",") }

fn write_entry(entry: Entry) -> Text {
  var text = "{entry.prefix}"
  match entry.series {
    :plain => {
      text.add("{entry.first}")
      if entry.last > entry.first { text.add("-{entry.last}") }
    }
    :varieties_of(number) => {
      text.add("{number}{Char(u8(entry.first))}")
      if entry.last > entry.first { text.add("-{Char(u8(entry.last))}") }
    }
  }

  text
}
