// Facts about `replace`, for the proofs about a list's plain text.

// No new no-break space forms where one was replaced.
pub proof fn spaces_are_replaced_once(text: [u8]) {
  decreases text.size

  spec spaced = text.replace("\u{a0}", " ")
  claim spaced.replace("\u{a0}", " ") == spaced
  claim every at in 0..spaced.size - 1 { not (spaced[at] == 0xc2 and spaced[at + 1] == 0xa0) }

  if text.find_bytes("\u{a0}") is some(at) { spaces_are_replaced_once(text[at + 2..]) }
}
