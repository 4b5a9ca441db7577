// Writes entries in the standard notation, which repeats nothing and has no spaces.
import ./spelling { entry_text, list_text }
import ./stamps { Entry }

// Returns one line, with its line break.
pub fn write_list(entries: [Entry]) -> Text {
  claim result.bytes == list_text(entries)

  entries.map(entry => write_entry(entry)).join(",") + "\n"
}

fn write_entry(entry: Entry) -> Text {
  claim result.bytes == entry_text(entry)

  var text = "{entry.prefix}"
  match entry.series {
    :plain => {
      text.add("{entry.first}")
      if entry.last > entry.first { text.add("-{entry.last}") }
    }
    :varieties_of(number) => {
      text.add("{number}{Char(u8(entry.first))}")
      if entry.last > entry.first { text.add("-{Char(u8(entry.last))}") }
    }
  }

  text
}
