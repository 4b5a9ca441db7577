import ./samples { plain, varieties }

test "a single stamp is written without a range" {
  expect write_list([plain(0, 0), plain(12, 12, "C"), varieties(12, 'a', 'a', "CE")])
    == "0,C12,CE12a\n"
}

test "a range doesn't repeat its prefix, or the number of its varieties" {
  expect write_list([plain(101, 103, "C"), varieties(12, 'a', 'z', "C")]) == "C101-103,C12a-z\n"
}

test "an empty list is written as an empty line" { expect write_list([]) == "\n" }
