// Breaks a written list into lines that fit a width.

pub type Width = Int where 1 <= it <= 1000, "has to be a whole number from 1 to 1000"

// An entry can't be broken, since its halves would name other stamps. This has the longest one, so
// that its size is a width at which the whole list fits.
pub data TooNarrow { entry: Text }

// Takes one line of ASCII with its line break, and ends each line at the last comma that fits.
pub fn wrap(list: Str, width: Width) -> Text {
  var lines = "", start = 0
  while list.size - 1 - start > width {
    size = list.bytes[start..start + width + 1].find_last(',')
      else fail TooNarrow { entry: longest_entry(list) }

    lines.add(list[start..start + size])
    lines.push('\n')
    start += size + 1
  }

  lines.add(list[start..])
  lines
}

fn longest_entry(list: Str) -> Str {
  var longest = list[..0]
  for entry in list.trim_suffix("\n").split(',') {
    if entry.size > longest.size { longest = entry }
  }

  longest
}
