// Loads the lists that the command line names, each whole and alone.
import cli
import io
import ./input {
  Incomplete, Role, has_read_only_short_lines, has_read_something, is_stdin, read_input,
}
import ./reading { Rejection, read_list }
import ./stamps { Entry, Stamp, wants }

// A rejection in a list other than the want list.
pub data NamedRejection { name: Text, rejection: Rejection }

pub fn load(file: cli.FileOrDash?, role: Role) -> List<Entry> {
  // It opens only this input, and all that's in it is read as one list.
  claim before io.reader_or_stdin(path) { path == file?.path() }
  claim io.reader_or_stdin.calls.size <= 1
  claim read_list.calls.size <= 1
  claim after read_input(_, _) returned _ { read_list called }
  claim before read_list(text) {
    any io.Reader.read_all(_, _) returned bytes { text.bytes == bytes.utf8_lossy() }
  }

  // A run that fails prints nothing, and that never passes for a list in the next run of a pipe.
  claim before read_list(_) {
    if is_stdin(file) { has_read_something() }
  }

  // Text from a terminal only passes for a list if every line is too short to have been cut.
  claim before read_list(_) {
    if is_stdin(file) {
      Terminal.is_terminal(:input) returned false or has_read_only_short_lines()
    }
  }

  // The answer is the reader's, unless the input can't be read or is incomplete.
  claim read_input(file, role) called
  claim (read_input failed _) == (fails io.Error or fails Incomplete)
  claim every read_list(_) returned entries { succeeds and result == entries }
  claim every read_list(_) failed rejection { fails Rejection(failure) and failure == rejection }

  read_list(read_input(file, role))
}

// The entries of all these lists. It stops at the first that can't be read or is rejected.
pub fn load_all(files: [cli.FileOrDash]) -> List<Entry> {
  claim before load(file) {
    load never failed _ and load.calls.size < files.size and file == files[load.calls.size]
  }

  claim before load(_, role) { role is :other_list }
  claim succeeds == (load never failed _)
  claim if succeeds { load.calls.size == files.size }
  claim if succeeds {
    every stamp: Stamp { wants(result, stamp) == is_named_in(load.calls, stamp) }
  }

  claim after load(file) failed Rejection(rejection) {
    fails NamedRejection(named) and named.rejection == rejection and file?.text() == named.name
  }

  var entries = List<Entry>()
  for file in files {
    // `entries` names just the stamps of the lists that are loaded so far.
    invariant every stamp: Stamp { wants(entries, stamp) == is_named_in(load.calls, stamp) }

    list = load(file, :other_list) catch Rejection(rejection) {
      fail NamedRejection { name: file.text(), rejection }
    }

    entries.append(list)
  }

  entries
}

pub spec fn is_named_in(loads: [CallOf<load>], stamp: Stamp) -> Bool {
  any call in loads { call.result is some(list) and wants(list, stamp) }
}
