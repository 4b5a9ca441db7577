// wantlist [--width N] [--have FILE]... [--offer FILE]... [FILE]
//
// Exits with 1 if a list is rejected, with 2 for a wrong argument, a width that's too narrow or
// input that can't be read or didn't arrive whole, and with 3 if the list couldn't be written.
import cli
import io
import system
import ./arguments { Options, report_arguments }
import ./guarantees { normalize }
import ./input { Incomplete, has_read_something, read_input }
import ./loading { NamedRejection, is_named_in, load, load_all }
import ./messages { describe, describe_incomplete, describe_named, describe_too_narrow }
import ./notation { asks_for }
import ./reading { Rejection, read_list }
import ./spelling { list_text }
import ./stamps { Stamp, is_standard }
import ./want_list { still_wanted }
import ./wrapping { TooNarrow, wrap }

// Loads the lists that the options name, and works out the result as one line.
fn answer(options: Options) -> Text {
  // The lists are read in this order, each once, until one is bad.
  spec files = [options.file] + (options.have + options.offer).map(file => some(file))
  claim before load(file) {
    load never failed _ and load.calls.size < files.size and file == files[load.calls.size]
  }

  claim before load(_, role) { (role is :want_list) == (load never called) }
  claim succeeds == (load never failed _)
  claim if succeeds { load.calls.size == files.size }

  // Nothing at all never passes for the want list, which is the first, wherever it comes from.
  claim before read_list(_) { read_list called or has_read_something() }

  // A rejection is passed on as it is, with its list's name unless that's the want list.
  claim every load(file) failed failure {
    if failure is Rejection(rejection) {
      if load.calls.size == 1 {
        fails Rejection(passed) and passed == rejection
      } else {
        fails NamedRejection(named) and named.rejection == rejection and file?.text() == named.name
      }
    }
  }

  // A stamp is in the result just when it's wanted, isn't owned, and is on offer if there are
  // offers.
  claim if succeeds {
    every stamp: Stamp {
      offers_at = 1 + options.have.size
      asks_for(result, stamp)
        == (is_named_in(load.calls[..1], stamp)
          and not is_named_in(load.calls[1..offers_at], stamp)
          and (options.offer.is_empty() or is_named_in(load.calls[offers_at..], stamp)))
    }
  }

  // The result is in the standard form.
  claim if succeeds {
    is_standard(read_list(result)) and result.bytes == list_text(read_list(result))
  }

  // A want list alone is just normalized. This ties the proofs in guarantees.stet to the command.
  claim if succeeds and options.have.is_empty() and options.offer.is_empty() {
    any read_list(text) returned _ { result == normalize(text) }
  }

  wanted = load(options.file, :want_list)
  owned = load_all(options.have)
  offered = load_all(options.offer)
  still_wanted(wanted, owned, if options.offer.is_empty() { none } else { offered })
}

// Prints the message on standard error, with any control characters escaped, and returns the code.
fn report_error(exit_code: u8, message: Str) -> u8 {
  io.report(exit_code, "wantlist: {system.unquoted_line(message)}")
}

pub fn main() -> u8 {
  // With good arguments, it works out one answer from them.
  claim cli.read<Options>(_, _, _, _, _) called
  claim after cli.read<Options>(_, _, _, _, _) returned _ { answer called }
  claim before answer(given) {
    any cli.read<Options>(_, _, _, _, _) returned options { identical(given, options) }
  }

  claim answer.calls.size <= 1

  // It reads nothing in another way, and changes no file.
  claim never uses load except [answer]
  claim never uses io.reader_or_stdin except [load]
  claim never uses files except [io.reader_or_stdin, io.Reader.read_all]
  claim never uses Stdin except [io.reader_or_stdin, io.Reader.read_all]

  // It wraps that answer just if it's given a width, and then to that width.
  claim after answer(given) returned list {
    if given.width is some(width) { wrap(list, width) called } else { wrap never called }
  }

  claim wrap.calls.size <= 1

  // It prints exactly that answer or its lines, or else exits with 3 because the printing failed.
  claim every answer(given) returned list {
    if given.width is none { (result == 0 and io.printed() == list.bytes) or result == 3 }
  }

  claim every wrap(_, _) returned lines {
    (result == 0 and io.printed() == lines.bytes) or result == 3
  }

  claim if result == 3 { io.with_stdout failed _ }

  // If any list can't be read or is rejected, it prints nothing.
  claim if read_input failed _ { result == 2 and io.printed() == "".bytes }
  claim if read_list failed _ { result == 1 and io.printed() == "".bytes }

  // Nor does it print anything if the width is too narrow, and it says why.
  claim if wrap failed _ { result == 2 and io.printed() == "".bytes }
  claim after wrap(_, _) failed TooNarrow(narrow) {
    report_error(2, describe_too_narrow(narrow)) called
  }

  // The rejection that stopped it is the one that's reported.
  claim after answer(_) failed Rejection(rejection) { report_error(1, describe(rejection)) called }
  claim after answer(_) failed NamedRejection(named) {
    report_error(1, describe_named(named)) called
  }

  // Without `reject_repeats`, only the last --width would count, and an earlier one wouldn't even
  // be checked.
  options = cli.read<Options>("wantlist", reject_repeats: true, prints_help: false) catch e {
    return report_arguments(e)
  }

  var output = answer(options) catch e {
    return match e {
      io.Error(error) => report_error(2, "{error}")
      Incomplete(incomplete) => report_error(2, describe_incomplete(incomplete))
      Rejection(rejection) => report_error(1, describe(rejection))
      NamedRejection(named) => report_error(1, describe_named(named))
    }
  }

  if options.width is some(width) {
    output = wrap(output, width) catch e { return report_error(2, describe_too_narrow(e)) }
  }

  io.with_stdout(add => add(output)) catch e {
    return report_error(3, "the output is incomplete: {e.text()}")
  }

  0
}
