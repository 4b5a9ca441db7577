import ./samples { plain, varieties }

const top = Int.max_value()

test "a run is cut in its middle, at either end, or away altogether" {
  expect difference([plain(1, 10)], [plain(5, 5)]) == [plain(1, 4), plain(6, 10)]
  expect difference([plain(1, 10)], [plain(10, 12), plain(0, 1)]) == [plain(2, 9)]
  expect difference([plain(1, 10)], [plain(6, 10), plain(1, 5)]) == []
  expect difference([plain(1, 10)], [plain(0, 0), plain(11, 11)]) == [plain(1, 10)]
}

test "one cut may reach across several runs" {
  expect difference([plain(8, 9), plain(1, 3), plain(5, 6)], [plain(3, 8), plain(4, 4)])
    == [plain(1, 2), plain(9, 9)]
}

test "a cut leaves other prefixes and series alone" {
  shades = varieties(98, 'a', 'c')
  expect difference([shades], [plain(1, 200), varieties(97, 'a', 'z')]) == [shades]
  expect difference([plain(97, 99)], [shades, plain(97, 99, "C")]) == [plain(97, 99)]
  expect difference([shades], [varieties(98, 'b', 'b')])
    == [varieties(98, 'a', 'a'), varieties(98, 'c', 'c')]
}

test "cuts may reach both ends of the numbers and of the suffixes" {
  expect difference([plain(0, top)], [plain(0, 0), plain(top, top)]) == [plain(1, top - 1)]
  expect difference([plain(0, top)], [plain(1, top - 1)]) == [plain(0, 0), plain(top, top)]
  expect difference([varieties(top, 'a', 'z')], [varieties(top, 'b', 'z')])
    == [varieties(top, 'a', 'a')]
}

test "two lists share the parts where their runs overlap" {
  expect intersection([plain(8, 9), plain(1, 3), plain(5, 6)], [plain(3, 8), plain(4, 4)])
    == [plain(3, 3), plain(5, 6), plain(8, 8)]
  expect intersection([plain(0, top)], [plain(top, top), plain(0, 0)])
    == [plain(0, 0), plain(top, top)]
}

test "runs that only touch, or are of different series, share nothing" {
  expect intersection([plain(1, 10)], [plain(0, 0), plain(11, 11), plain(1, 10, "C")]) == []
  expect intersection([varieties(98, 'a', 'c')], [plain(1, 200), varieties(97, 'a', 'z')]) == []
}
