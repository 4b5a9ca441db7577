// The whole job, from the text that a collector typed to its standard form.
import ./reading { read_list }
import ./runs { standardize }
import ./writing { write_list }

// Returns one line, with its line break.
pub fn normalize(text: Str) -> Text { write_list(standardize(read_list(text))) }
