// Runs the command on input that didn't arrive whole, and on input that only just did.
import server/scenarios { CommandResult, run_command, start_command, write_file }
import ./command { backward, long_line, missing, no_input, printed, rejected, with_tool }

// No input

test "no bytes are refused as a want list, or as any list from standard input" with scenarios {
  with_tool(() => {
    write_file("empty.txt", "")
    expect run_command("empty.txt") == no_input("empty.txt")
    for arguments in ["", "-", "--have - wants.txt", "--offer - wants.txt"] {
      expect run_command(arguments, input: "") == no_input("standard input")
    }
  })
}

test "a --have file with no bytes is an empty list, and so is a piped line break" with scenarios {
  with_tool(() => {
    write_file("wants.txt", "1-10\n")
    write_file("empty.txt", "")
    expect run_command("--have empty.txt --have - wants.txt", input: "\n") == printed("1-10")
    expect run_command("--offer - wants.txt", input: "\n") == printed("")
  })
}

test "a list with no bytes is refused at its turn" with scenarios {
  with_tool(() => {
    write_file("dealer.txt", "12a-13\n")
    write_file("bought.txt", "9-8\n")
    expect run_command("--offer dealer.txt --have bought.txt") == no_input("standard input")
    expect run_command("--offer dealer.txt --have - wants.txt") == no_input("standard input")
    expect run_command("--have - x") == missing("x")
    expect run_command("--offer - --have bought.txt wants.txt")
      == rejected("\"bought.txt\": line 1, column 1: \"9-8\": {backward}")

    write_file("wants.txt", "")
    expect run_command("--have bought.txt wants.txt") == no_input("wants.txt")
  })
}

test "a rejection doesn't turn into an empty list in the next run of a pipe" with scenarios {
  with_tool(() => {
    write_file("bought.txt", "9-8\n")
    first = run_command("--have bought.txt wants.txt")
    expect first.exit_code == 1
    expect run_command("--width 40", input: first.stdout) == no_input("standard input")
  })
}

// A long line at the terminal

// The simulated terminal never cuts a line. test/terminal.py tries a real one.
fn paste(arguments: Str, input: [u8]) -> CommandResult {
  run_command(arguments, input: input, has_terminal: true)
}

test "a line from a terminal is refused from 4,095 bytes on, wherever it is" with scenarios {
  with_tool(() => {
    for (earlier, later) in [("", ""), ("", "\n"), ("7\r", "\r\n7"), ("7\n".repeat(3000), "\n")] {
      expect paste("", earlier + "7".pad_start(4094) + later) == printed("7")
      expect paste("", earlier + "7".pad_start(4095) + later) == long_line("standard input")
    }
  })
}

test "a terminal's line is measured in bytes, as it arrived" with scenarios {
  with_tool(() => {
    expect paste("", "\u{feff}{"\u{a0}".repeat(2046)}\n") == long_line("standard input")
    expect paste("", List.filled(4094, u8(0xff))).exit_code == 1
  })
}

test "a long line from a terminal is refused at its turn, ahead of a bad entry" with scenarios {
  with_tool(() => {
    input = "9-8\n{"1,".repeat(3000)}\n"
    for arguments in ["--have x", "wants.txt --have - --offer x", "wants.txt --offer -"] {
      expect paste(arguments, input) == long_line("standard input")
    }

    expect paste("wants.txt --offer - --have x", input) == missing("x")
  })
}

test "files and pipes take long lines, even at a terminal" with scenarios {
  with_tool(() => {
    line = "{"7,".repeat(3000)}8\n"
    write_file("long", line)
    expect paste("long --have -", "8\n") == printed("7")
    expect paste("--offer long", "8-9\n") == printed("8")

    process = start_command("", piped_input: line.bytes, has_terminal: true)
    expect process.wait_for_exit(1m) == 0 and process.stdout() == "7-8\n"
  })
}
