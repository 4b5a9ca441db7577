// Runs the command to see which list it prints. Its other tests are beside the modules that they're
// about: arguments, input, loading and messages.
import server/scenarios { read_file, run_command, start_command, write_file }
import ./command { backward, printed, rejected, standard, too_narrow, with_tool }

// A want list alone

test "every way to spell an entry comes out in the standard one" with scenarios {
  with_tool(() => {
    expect run_command("", input: "E1 5-5, C12a-C12c, c12d-12e; 14 13a 12-13, ce1 B2\n")
      == printed("5,12-14,13a,B2,C12a-e,CE1,E1")
  })
}

test "wanting 12a and 13 never makes a range" with scenarios {
  with_tool(() => {
    expect run_command("", input: "13 12a") == printed("12a,13")
    expect run_command("", input: "11 12a 13") == printed("11,12a,13")
  })
}

test "a comma always separates, and each entry stands alone" with scenarios {
  with_tool(() => {
    expect run_command("", input: "1-1,200 C1, 2\n") == printed("1-2,200,C1")
  })
}

test "an empty list is an empty line" with scenarios {
  with_tool(() => {
    for input in ["\n", "\r", " ", ",", "\u{feff}"] {
      expect run_command("", input: input) == printed("")
    }
  })
}

test "a no-break space counts as a space, and is shown as one" with scenarios {
  with_tool(() => {
    expect run_command("", input: "12\u{a0}-\u{a0}14") == printed("12-14")
    expect run_command("", input: "12,\u{a0}13,\u{a0}14\u{a0}C1\u{a0}-\u{a0}3\n")
      == printed("12-14,C1-3")
    expect run_command("", input: "1\u{a0}2\u{a0}9\u{a0}-\u{a0}8\n")
      == rejected("line 1, column 5: \"9 - 8\": {backward}")
  })
}

test "joined files may each begin with a byte-order mark, which takes no column" with scenarios {
  with_tool(() => {
    expect run_command("", input: "\u{feff}1-3\n\u{feff}4\n") == printed("1-4")
    write_file("joined.txt", "\u{feff}1-3\r\n\u{feff}4, 12a\r\n")
    expect run_command("joined.txt") == printed("1-4,12a")
    expect run_command("", input: "1\n\u{feff}7 9-8\n")
      == rejected("line 2, column 3: \"9-8\": {backward}")
  })
}

test "a reader that goes away ends the tool with 141" with scenarios {
  with_tool(() => {
    process = start_command("wants.txt")
    process.close_output()
    expect process.wait_for_exit(1m) == 141
  })
}

// --have and --offer

test "--have strikes off the stamps that its list names, and changes no file" with scenarios {
  with_tool(() => {
    write_file("wants.txt", "1-10, 12a-e, C1-6\n")
    write_file("bought.txt", "5, 12c\nc1-3, 99\n")
    expect run_command("--have bought.txt wants.txt") == printed("1-4,6-10,12a-b,12d-e,C4-6")
    expect read_file("wants.txt") == "1-10, 12a-e, C1-6\n"
    expect read_file("bought.txt") == "5, 12c\nc1-3, 99\n"
  })
}

test "only the very same stamp is struck off" with scenarios {
  with_tool(() => {
    write_file("album.txt", "1-12, 13a, 14b, C13\n")
    expect run_command("--have album.txt", input: "11-14, 12a-c, 13a\n") == printed("12a-c,13-14")
  })
}

test "the widest range can be cut" with scenarios {
  with_tool(() => {
    write_file("album.txt", "0, 1000-9223372036854775806\n")
    expect run_command("--have album.txt", input: "0-9223372036854775807\n")
      == printed("1-999,9223372036854775807")
  })
}

test "an empty --have list strikes off nothing, and a full one leaves an empty line"
    with scenarios {
  with_tool(() => {
    expect run_command("wants.txt --have -", input: "\n") == printed(standard)
    expect run_command("wants.txt --have wants.txt") == printed("")
  })
}

test "--offer keeps the wanted stamps that any of its lists names" with scenarios {
  with_tool(() => {
    write_file("wants.txt", "1-20, 15a, C1-5\n")
    write_file("page1.txt", "40, 14-16, 3-5")
    write_file("page2.txt", "6; C5-9, 15b")
    expect run_command("wants.txt --offer page1.txt --offer page2.txt") == printed("3-6,14-16,C5")
  })
}

test "an empty --offer list offers nothing" with scenarios {
  with_tool(() => {
    write_file("empty.txt", "")
    expect run_command("--offer empty.txt", input: "1-3, 2a\n") == printed("")
  })
}

test "together, the options give what to buy" with scenarios {
  with_tool(() => {
    write_file("wants.txt", "1-9, 7a-d, B1-4\n")
    write_file("dealer.txt", "2-8, 7b-z, B4, E1\n")
    write_file("album.txt", "3, 7c\n")
    expect run_command("--have - --offer dealer.txt --have album.txt wants.txt", input: "7, b4\n")
      == printed("2,4-6,7b,7d,8")
  })
}

// --width

test "--width ends each line at the last comma that lets it fit" with scenarios {
  with_tool(() => {
    input = "C3, c1; C2  14 12 - 13, 13a, 12b, 12a, 12c, 7, 7\n"
    expect run_command("--width 12", input: input) == printed("7,12-14\n12a-c,13a\nC1-3")
    expect run_command("--width 13", input: input) == printed("7,12-14,12a-c\n13a,C1-3")
    expect run_command("--width 21", input: input) == printed("7,12-14,12a-c,13a\nC1-3")
  })
}

test "a list that fits is one line, and an empty list is an empty line" with scenarios {
  with_tool(() => {
    expect run_command("--width 22", input: "7,12-14\n12a-c,13a\nC1-3\n") == printed(standard)
    expect run_command("--width 1000", input: "\n") == printed("")
    expect run_command("--width 1", input: "\n") == printed("")
  })
}

test "--width may come anywhere, and fits the list that the other options leave" with scenarios {
  with_tool(() => {
    write_file("wants.txt", "1-10, 12a-e, C1-6\n")
    write_file("bought.txt", "5, 12c, C1-3\n")
    write_file("dealer.txt", "2-9, 12a-d, C3-9\n")
    expect run_command("--have bought.txt wants.txt --width 10 --offer dealer.txt")
      == printed("2-4,6-9\n12a-b,12d\nC4-6")

    // Only the entries that are left have to fit.
    expect run_command("--have wants.txt --width 2", input: "1-11, C1-7") == printed("11\nC7")
  })
}

test "a message is never wrapped, and a rejection comes before a narrow width" with scenarios {
  with_tool(() => {
    for width in [20, 1] {
      expect run_command("--width {width}", input: "1, 3, 5\n7, 15-12\n")
        == rejected("line 2, column 4: \"15-12\": {backward}")
    }
  })
}

test "an entry that's longer than the width gives no list, but the width that it needs"
    with scenarios {
  with_tool(() => {
    input = "1, 10-12, c100 - c200, E1"
    expect run_command("--width 4", input: input) == too_narrow("C100-200", 8)
    expect run_command("--width 7", input: input) == too_narrow("C100-200", 8)
    expect run_command("--width 8", input: input) == printed("1,10-12\nC100-200\nE1")

    prefix = "A".repeat(999)
    expect run_command("--width 1000", input: "{prefix}1") == printed("{prefix}1")
    expect run_command("--width 1000", input: "{prefix}10") == too_narrow("{prefix[..60]}...", 1001)
  })
}

test "of the longest entries, a narrow width is told of the first in the result" with scenarios {
  with_tool(() => {
    expect run_command("--width 4", input: "200-202, 1, 10-12, 100-102\n")
      == too_narrow("100-102", 7)
  })
}
