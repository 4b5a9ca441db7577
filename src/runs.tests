import ./samples { plain, varieties }

test "entries that overlap, touch or repeat become one run" {
  expect standardize([plain(4, 6), plain(1, 3), plain(5, 9), plain(2, 2), plain(1, 3)])
    == [plain(1, 9)]
  expect standardize([varieties(7, 'c', 'd'), varieties(7, 'a', 'b')]) == [varieties(7, 'a', 'd')]
}

test "a gap of one stamp is kept" {
  expect standardize([plain(3, 3), plain(1, 1)]) == [plain(1, 1), plain(3, 3)]
}

test "different prefixes and series are never joined" {
  apart = [plain(96, 96), varieties(96, 'a', 'a'), varieties(97, 'b', 'b'), plain(97, 97, "C")]
  expect standardize(apart.reversed()) == apart
}

test "a variety doesn't split the run that passes over it" {
  expect standardize([plain(12, 13), varieties(13, 'a', 'a'), plain(14, 14), plain(20, 20)])
    == [plain(12, 14), varieties(13, 'a', 'a'), plain(20, 20)]
}

test "runs may reach both ends of the numbers" {
  top = Int.max_value()
  expect standardize([plain(top, top), plain(0, top), plain(0, 0)]) == [plain(0, top)]
}
