// Facts about `replace`, for the proofs about a list's plain text.

// No new no-break space forms where one was replaced.
pub proof fn spaces_are_replaced_once(text: [u8]) {
  decreases text.size

  spec spaced = text.replace("\u{a0}", " ")
  claim spaced.replace("\u{a0}", " ") == spaced
  claim every at in 0..spaced.size - 1 { not (spaced[at] == 0xc2 and spaced[at + 1] == 0xa0) }

  if text.find_bytes("\u{a0}") is some(at) { spaces_are_replaced_once(text[at + 2..]) }
}

// A text can be replaced in two halves, if no match can reach into the second.
pub proof fn replace_halves(a: [u8], b: [u8], part: [u8], by: [u8]) {
  require part.size > 0, b.size > 0, every at in 1..part.size { part[at] != b[0] }
  decreases a.size
  claim (a + b).replace(part, by) == a.replace(part, by) + b.replace(part, by)

  if a.size > 0 {
    replace_at_start(a, part, by)
    replace_at_start(a + b, part, by)
    prove (a + b).starts_with(part) == a.starts_with(part)

    spec step = if a.starts_with(part) { part.size } else { 1 }
    replace_halves(a[step..], b, part, by)
  }
}

// `replace`, a step at a time.
pub proof fn replace_at_start(text: [u8], part: [u8], by: [u8]) {
  require part.size > 0, text.size > 0
  claim if text.starts_with(part) {
    text.replace(part, by) == by + text[part.size..].replace(part, by)
  }

  claim if not text.starts_with(part) {
    text.replace(part, by) == [text[0]] + text[1..].replace(part, by)
  }
}

// A byte that's in no match stays, and each side of it is replaced by itself.
pub proof fn replace_around(a: [u8], c: u8, b: [u8], part: [u8], by: [u8]) {
  require part.size > 0, not part.has(c)
  claim (a + [c] + b).replace(part, by) == a.replace(part, by) + [c] + b.replace(part, by)

  replace_halves(a, [c] + b, part, by)
  replace_at_start([c] + b, part, by)
}
