// Runs the command to see what a rejection says, and how it shows an entry and a list's name.
import server/scenarios { CommandResult, run_command, write_file }
import ./command { backward, missing, rejected, sample, with_tool }
import ./reading { Problem }

fn not_a_stamp(position: Str, shown: Str) -> CommandResult {
  rejected("{position}: \"{shown}\": {sample(:not_a_stamp).1}")
}

// The entry is rejected at the start of the input, and is quoted as `shown`.
fn expect_quoted(entry: Str, shown: Str) {
  expect run_command("", input: entry) == not_a_stamp("line 1, column 1", shown)
}

// The position and the reason

test "a bad range is reported with its position, and no list is printed" with scenarios {
  with_tool(() => {
    expect run_command("", input: "1, 2\n5, 15-12\n")
      == rejected("line 2, column 4: \"15-12\": {backward}")
    expect run_command("", input: "7, C1-E5")
      == rejected(`line 1, column 4: "C1-E5": ambiguous range: its ends have different prefixes`)
  })
}

test "only the first bad entry is reported" with scenarios {
  with_tool(() => {
    expect run_command("", input: "7 12A 9-8\n")
      == rejected(`line 1, column 3: "12A": a suffix is one lower-case letter`)
  })
}

test "each problem has its own message" with scenarios {
  with_tool(() => {
    for problem in Problem.all {
      (entry, message) = sample(problem)
      expect run_command("", input: "1\n2\n3, {entry}, 4")
        == rejected("line 3, column 4: \"{entry}\": {message}")
    }
  })
}

test "a range that's both ambiguous and backward is called ambiguous" with scenarios {
  with_tool(() => {
    expect run_command("", input: "1\r\n2\r7, 14c-12a\n")
      == rejected("line 3, column 4: \"14c-12a\": {sample(:mixed_varieties).1}")
  })
}

// The entry's characters

test "a message shows each character outside ASCII by its code point" with scenarios {
  with_tool(() => {
    expect run_command("", input: "5\n12\u{200b}, 13\n")
      == not_a_stamp("line 2, column 1", "12<U+200B>")
    expect run_command("", input: "7, \u{421}12–14\n")
      == not_a_stamp("line 1, column 4", "<U+0421>12-14")
    expect_quoted("\u{feff}12\u{feff}13\n", "12<U+FEFF>13")
    expect_quoted("1\u{85}\u{202e}\u{1f4ee}\u{10ffff}", "1<U+0085><U+202E><U+1F4EE><U+10FFFF>")
  })
}

test "a --have or --offer list's entry is shown by its code points too" with scenarios {
  with_tool(() => {
    write_file("dealer.txt", "12a-13\n")
    write_file("bought.txt", "1\n7, \u{421}12\n")
    expected = not_a_stamp("\"bought.txt\": line 2, column 4", "<U+0421>12")
    expect run_command("--offer dealer.txt --have bought.txt", input: "\n") == expected
    expect run_command("--offer bought.txt", input: "\n") == expected
  })
}

test "bytes that aren't text are rejected, and control characters are escaped" with scenarios {
  with_tool(() => {
    write_file("damaged", concat(["1\n2 3", [0xff, 0x1b], "4"]))
    outcome = run_command("damaged")
    expect outcome.exit_code == 1 and outcome.stdout == ""
    expect outcome.stderr.starts_with("wantlist: line 2, column 3: ")
    expect not outcome.stderr.has(0x1b)
    expect outcome == not_a_stamp("line 2, column 3", `3<U+FFFD>\x1b4`)
    expect_quoted("!\u{0}\u{1f}\u{7f}~", `!\x00\x1f\x7f~`)
    expect_quoted("1\t- ?", `1\x09- ?`)
  })
}

test "whatever bytes an entry holds, its message is one line of printable ASCII" (
  bytes: List<u8>,
  text: Text,
) with scenarios {
  with_tool(() => {
    write_file("pasted", concat(["#", text, bytes]))
    for arguments in ["pasted", "wants.txt --have pasted", "wants.txt --offer pasted"] {
      outcome = run_command(arguments)
      expect outcome.exit_code == 1 and outcome.stderr.ends_with("\n")
      expect outcome.stderr.trim_suffix("\n").bytes.all(c => ' ' <= c <= '~')
    }
  })
}

// A long entry

test "a message shows only the start of a long entry" with scenarios {
  with_tool(() => {
    quoted = "\"{"0".repeat(60)}...\""
    expect run_command("", input: "0".repeat(61) + each("", "\n"))
      == rejected("line 1, column 1: {quoted}: a number can't begin with 0")
    expect run_command("", input: "0".repeat(60)).stderr.contains("\"{"0".repeat(60)}\"")

    // The 60th byte is inside a character, which is left out whole.
    expect run_command("", input: "{"0".repeat(59)}é").stderr.contains("\"{"0".repeat(59)}...\"")
  })
}

test "a long entry is cut before its code points are written out" with scenarios {
  with_tool(() => {
    expect_quoted("é".repeat(30), "<U+00E9>".repeat(30))
    expect_quoted("é".repeat(31), "<U+00E9>".repeat(30) + "...")

    // An en dash and a no-break space take one byte each, like a hyphen and a space.
    expect_quoted("#\u{a0}–\u{a0}{"1".repeat(56)}", "# - {"1".repeat(56)}")
    expect_quoted("#\u{a0}–\u{a0}{"1".repeat(57)}", "# - {"1".repeat(56)}...")
  })
}

// The list's name

test "a file's name is shown as it is" with scenarios {
  with_tool(() => { expect run_command("é") == missing("é") })
}

test "a rejected list's name is quoted just as it would be if it were missing" with scenarios {
  with_tool(() => {
    names = [("é 1", "é 1"), ("./a", "./a"), ("a\"b\\c\t\n", `a\x22b\x5cc\x09\x0a`)]
    for (name, shown) in names {
      expect run_command("--have '{name}'", input: "\n") == missing(shown)
      write_file(name.trim_prefix("./"), "9-8")
      expect run_command("--have '{name}'", input: "\n")
        == rejected("\"{shown}\": line 1, column 1: \"9-8\": {backward}")
    }
  })
}
