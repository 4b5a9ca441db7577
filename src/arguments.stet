// The command line. The comments on Options and its fields are the text of --help.
import cli
import ./input { is_stdin }
import ./wrapping { Width }

// Rewrites a stamp want list in its shortest standard form. Reads standard input if there's no
// FILE.
//
// Entries are stamps (12, C12, C12a) or ranges (C12-15, C12a-c), separated by commas, semicolons,
// blanks or line breaks.
//
// The other lists have the same notation. If --have or --offer is repeated, a stamp in any of its
// lists counts. Only one list can come from standard input, and no file is ever changed.
//
// With --width, a line break takes the place of the last comma that fits. An entry is never broken,
// so if one is longer than N, no list is printed.
pub data Options {
  width: Width?,                // print lines of at most N characters, from 1 to 1000
  have: List<cli.FileOrDash>,   // strike off the stamps that FILE names
  offer: List<cli.FileOrDash>,  // keep only the wanted stamps that FILE names
  file: cli.FileOrDash?,
}
  where (have + offer).count(list => is_stdin(list)) <= if is_stdin(file) { 0 } else { 1 },
    "only one list can come from standard input, which is also where a want list with no FILE is read"

pub Options is cli.Cli {
  width as "--width N", have as "--have FILE", offer as "--offer FILE", file as "FILE"
}

// Prints the help, or what's wrong with the arguments, and returns the exit code.
pub fn report_arguments(error: cli.Error) -> u8 {
  if error.reason is not :help { return cli.report(error) }

  // std/cli says "or output" of any FileOrDash, but ours are only read.
  for line in error.help {
    Console.print(line.replace("standard input or output", "standard input"))
  }

  0
}
