// Runs the command to see which arguments it accepts, and what its help says.
import server/scenarios { run_command, write_file }
import ./command { printed, with_tool }

const stdin_names: List<Text> = ["-", "/dev/stdin", "/dev/fd/0"]

fn expect_stdin_refused(arguments: Str) {
  outcome = run_command(arguments, input: "9-8\n")
  expect outcome.exit_code == 2 and outcome.stdout == ""
  expect outcome.stderr.contains("only one list can come from standard input")
}

fn expect_width_refused(arguments: Str, input: Str = "9-8\n") {
  outcome = run_command(arguments, input: input)
  expect outcome.exit_code == 2 and outcome.stdout == "" and outcome.stderr.contains("--width")
}

// Naming the lists

test "a second want list is refused" with scenarios {
  with_tool(() => { expect run_command("wants.txt wants.txt").exit_code == 2 })
}

test "an option takes one file, so a second one is the want list" with scenarios {
  with_tool(() => {
    write_file("b1.txt", "2, 3\n")
    write_file("b2.txt", "3, 4, 99\n")
    expect run_command("--have b1.txt b2.txt", input: "1-10\n") == printed("4,99")
  })
}

test "asking for standard input twice is refused before any list is read" with scenarios {
  with_tool(() => {
    expect_stdin_refused("--have -")
    expect_stdin_refused("- --have -")
    expect_stdin_refused("x --have - --have -")
    expect_stdin_refused("--offer -")
    expect_stdin_refused("x --offer - --offer -")
    expect_stdin_refused("--offer - wants.txt --have -")
  })
}

test "no two lists can come from standard input, by any of its names" with scenarios {
  with_tool(() => {
    second = "{each("--have", "--offer")} {each(stdin_names)}"
    expect_stdin_refused(second)
    for name in stdin_names {
      expect_stdin_refused("{name} {second}")
      expect_stdin_refused("wants.txt --have {name} {second}")
      expect_stdin_refused("wants.txt --offer {name} {second}")
    }
  })
}

// The width

test "a width that isn't from 1 to 1000 is refused before any list is read" with scenarios {
  with_tool(() => {
    values = ["0", "1001", "-1", "1.5", "1e2", "0x10", "12a", "''", "-", "99999999999999999999", ""]
    for value in values {
      expect_width_refused("--width {value}")
      expect_width_refused("x --width {value}")
    }
  })
}

test "a width may have leading zeros or a plus sign" with scenarios {
  with_tool(() => {
    expect run_command("--width {each("012", "+12")}", input: "1 3 5 7 9 11 13\n")
      == printed("1,3,5,7,9,11\n13")
  })
}

test "a second --width is refused" with scenarios {
  with_tool(() => {
    expect_width_refused("--width 0 --width 12")
    expect_width_refused("--width 12 --width 40")
    expect_width_refused("--width 12 --width 40", input: "1-3\n")
  })
}

// The help

test "the help gives the usage, and says just this of the options" with scenarios {
  with_tool(() => {
    outcome = run_command(each("--help", "-h"))
    expect outcome.exit_code == 0 and outcome.stderr == ""
    expect outcome.stdout.contains("usage")
    expect not outcome.stdout.contains("output")  // std/cli would say that - can be output.
    expect outcome.stdout.lines().filter(line => line.starts_with("  ")) == [
      "  --width N     print lines of at most N characters, from 1 to 1000",
      "  --have FILE   strike off the stamps that FILE names (- for standard input) (can be repeated)",
      "  --offer FILE  keep only the wanted stamps that FILE names (- for standard input) (can be repeated)",
      "  -h, --help",
    ]
  })
}
