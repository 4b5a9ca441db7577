#!/bin/sh
# Runs the built program, $PROGRAM, with --width on a million entries.
set -eu
. "$(dirname "$0")/helpers.sh"

# The even numbers, out of order. The longest have seven digits.
awk 'BEGIN { for (n = 0; n < 1000000; n++) printf "%d\n", n * 7919 % 1000000 * 2 }' > evens

for width in 7 80 1000; do
  awk -v width="$width" 'BEGIN {
    line = "0"
    for (n = 2; n < 2000000; n += 2) {
      if (length(line "," n) <= width) { line = line "," n } else { print line; line = n }
    }
    print line
  }' > expected
  "$PROGRAM" --width "$width" evens > out
  cmp expected out
done

# A second run changes nothing.
"$PROGRAM" --width 1000 out | cmp expected -

# If only the very last entry is too long, none of the lines before it are printed.
echo 'C100-200' >> evens
expect_failure 2 '"C100-200" needs a width of 8' "$PROGRAM" --width 7 evens
