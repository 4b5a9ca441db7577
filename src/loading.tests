// Runs the command to see which lists it reads, in what order, and which one it blames.
import server/scenarios { run_command, write_file }
import ./command { backward, messy, missing, printed, rejected, sample, standard, with_tool }

test "a list is read from a file or from standard input" with scenarios {
  with_tool(() => {
    expect run_command("wants.txt") == printed(standard)
    expect run_command("", input: messy) == printed(standard)
    expect run_command("-", input: "{standard}\n") == printed(standard)
  })
}

test "a missing file exits with 2" with scenarios {
  with_tool(() => { expect run_command("x") == missing("x") })
}

test "each --have list is read alone, and may be named again" with scenarios {
  with_tool(() => {
    write_file("a", "1")
    write_file("b", "2")
    expect run_command("--have a --have b --have a", input: "1-3 12") == printed("3,12")
  })
}

test "every list is checked, and the --have lists before the --offer lists" with scenarios {
  with_tool(() => {
    write_file("dealer.txt", "12a-13\n")
    write_file("bought.txt", "1\n7, 15-12\n")
    bad_purchase = rejected("\"bought.txt\": line 2, column 4: \"15-12\": {backward}")
    bad_offer = rejected("\"dealer.txt\": line 1, column 1: \"12a-13\": {sample(:mixed_kinds).1}")
    expect run_command("--offer dealer.txt --have bought.txt", input: "\n") == bad_purchase
    expect run_command("--offer x --have bought.txt --have y", input: "\n") == bad_purchase
    expect run_command("--offer dealer.txt --have x --have bought.txt", input: "\n") == missing("x")
    expect run_command("--offer wants.txt --offer dealer.txt --offer x", input: "\n") == bad_offer
    expect run_command("--offer x --offer dealer.txt", input: "\n") == missing("x")
  })
}

test "a rejection begins with its list's name, unless that's the want list" with scenarios {
  with_tool(() => {
    write_file("bad", "1\n7, 15-12\n")
    message = "line 2, column 4: \"15-12\": {backward}"
    expect run_command("--have wants.txt --have bad", input: "\n") == rejected("\"bad\": {message}")
    expect run_command("wants.txt --have -", input: "1\n7, 15-12") == rejected("\"-\": {message}")
    expect run_command("bad --have wants.txt") == rejected(message)
    expect run_command("bad --have x") == rejected(message)
    expect run_command("x --have bad") == missing("x")
  })
}
