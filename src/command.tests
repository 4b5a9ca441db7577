// What the tests of the whole command share: a simulated machine that runs the real main, and the
// results that they expect of it.
import server/scenarios { CommandResult }
import ./main

pub const messy = "C3, c1; C2\n14 12 - 13, 13a\n12b, 12a, 12c, 7, 7\n"
pub const standard = "7,12-14,12a-c,13a,C1-3"
pub const backward = "backward range: it ends before it starts"

// The machine starts with the messy list in wants.txt.
pub fn with_tool(scene: fn()) {
  scenarios.run(main.main, autostart: false, files: [("wants.txt", messy)], scene)
}

pub fn printed(list: Str) -> CommandResult { CommandResult { stdout: "{list}\n" } }

// A run that fails prints one message, and no list.
fn failure(exit_code: u8, message: Str) -> CommandResult {
  CommandResult { exit_code, stderr: "wantlist: {message}\n" }
}

pub fn rejected(message: Str) -> CommandResult { failure(1, message) }

pub fn too_narrow(shown: Str, needed: Int) -> CommandResult {
  failure(2, "--width is too narrow: \"{shown}\" needs a width of {needed}")
}

fn unreadable(name: Str, reason: Str) -> CommandResult { failure(2, "\"{name}\": {reason}") }

pub fn missing(name: Str) -> CommandResult { unreadable(name, "no such file or folder") }

pub fn no_input(name: Str) -> CommandResult {
  unreadable(name, "no input: even an empty list needs a line break")
}

pub fn long_line(name: Str) -> CommandResult {
  reason = "the terminal may have cut a line of 4,095 bytes or more: use a file or shorter lines"
  unreadable(name, reason)
}
