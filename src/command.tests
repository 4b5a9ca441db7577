// What the tests of the whole command share: a simulated machine that runs the real main, and the
// results that they expect of it.
import server/scenarios { CommandResult }
import ./main
import ./reading { Problem }

pub const messy = "C3, c1; C2\n14 12 - 13, 13a\n12b, 12a, 12c, 7, 7\n"
pub const standard = "7,12-14,12a-c,13a,C1-3"
pub const backward = "backward range: it ends before it starts"

// An entry that has the problem, and what its writer is told. A new problem needs a row here.
pub table sample(problem: Problem) -> (Str, Str) {
  :not_a_stamp     => ("#12", "expected a stamp such as 12 or C12a, or a range such as C12-15 or 12a-c")
  :bad_suffix      => ("12A", "a suffix is one lower-case letter")
  :leading_zero    => ("012", "a number can't begin with 0")
  :too_large       => ("9223372036854775808", "a number can't be above 9223372036854775807")
  :backward        => ("12c - a", backward)
  :open_ended      => ("12-", "ambiguous range: one of its ends is missing")
  :extra_dash      => ("1-3-5", "ambiguous range: it has more than one dash")
  :mixed_prefixes  => ("1-C5", "ambiguous range: its ends have different prefixes")
  :mixed_kinds     => ("12a-13", "ambiguous range: one end is a variety, and the other is a plain number")
  :mixed_varieties => ("12a-14a", "ambiguous range: its ends are varieties of different numbers")
}

// The machine starts with the messy list in wants.txt.
pub fn with_tool(scene: fn()) {
  scenarios.run(main.main, autostart: false, files: [("wants.txt", messy)], scene)
}

pub fn printed(list: Str) -> CommandResult { CommandResult { stdout: "{list}\n" } }

// A run that fails prints one message, and no list.
fn failure(exit_code: u8, message: Str) -> CommandResult {
  CommandResult { exit_code, stderr: "wantlist: {message}\n" }
}

pub fn rejected(message: Str) -> CommandResult { failure(1, message) }

pub fn too_narrow(shown: Str, needed: Int) -> CommandResult {
  failure(2, "--width is too narrow: \"{shown}\" needs a width of {needed}")
}

fn unreadable(name: Str, reason: Str) -> CommandResult { failure(2, "\"{name}\": {reason}") }

pub fn missing(name: Str) -> CommandResult { unreadable(name, "no such file or folder") }

pub fn no_input(name: Str) -> CommandResult {
  unreadable(name, "no input: even an empty list needs a line break")
}

pub fn long_line(name: Str) -> CommandResult {
  reason = "the terminal may have cut a line of 4,095 bytes or more: use a file or shorter lines"
  unreadable(name, reason)
}
