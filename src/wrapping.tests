test "a line may be exactly as long as the width, without its line break" {
  expect wrap("1,3,5,7\n", 7) == "1,3,5,7\n"
  expect wrap("1,3,5,7\n", 6) == "1,3,5\n7\n"
  expect wrap("1,3,5,7\n", 3) == "1,3\n5,7\n"
  expect wrap("1,3,5,7\n", 1) == "1\n3\n5\n7\n"
}

test "an empty list is still one empty line" { expect wrap("\n", each(1, 1000)) == "\n" }

test "an entry is never broken, wherever it is" {
  list = each("10-12\n", "10-12,14\n", "8,10-12\n", "8,10-12,14\n")
  expect wrap(list, 4) fails TooNarrow { entry: "10-12" }
  expect wrap(list, 5) == list.replace(",", "\n")
}

test "a width that's too narrow is told of the first of the longest entries" {
  expect wrap("1,10-12,100-102,200-202,C1\n", 3) fails TooNarrow { entry: "100-102" }
}

// Wraps an entry at a time: each goes on the last line if it fits there, or else starts a new one.
fn model(entries: [Text], width: Int) -> Text {
  var lines = List<Text>()
  for entry in entries {
    if lines.last() is some(line) and "{line},{entry}".size <= width {
      lines[lines.size - 1].add(",{entry}")
    } else {
      lines.push(entry)
    }
  }

  lines.join("\n") + "\n"
}

type EntrySize = Int where 1 <= it <= 9

test "lines are filled as the model says, at every width" (sizes: List<EntrySize>) {
  entries = sizes.map(size => "{size}".repeat(size))
  list = entries.join(",") + "\n"
  longest = sizes.max() else 0
  for width in 1..=40 {
    if width < longest {
      expect wrap(list, width) fails TooNarrow(narrow) and narrow.entry.size == longest
    } else {
      expect wrap(list, width) == model(entries, width)
    }
  }
}
