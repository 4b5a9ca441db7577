#!/bin/sh
# Runs the built program, $PROGRAM, with a million entries against another million.
set -eu

# Prints the numbers from $1 to $2 in steps of $3, on one line.
numbers() {
  awk -v first="$1" -v last="$2" -v step="$3" \
    'BEGIN { printf "%d", first; for (n = first + step; n <= last; n += step) printf ",%d", n; print "" }'
}

# The even numbers and the multiples of 4, both out of order.
awk 'BEGIN { for (n = 0; n < 1000000; n++) printf "%d\n", n * 7919 % 1000000 * 2 }' > evens
awk 'BEGIN { for (n = 0; n < 1000000; n++) printf "%d\n", n * 7907 % 1000000 * 4 }' > fours
"$PROGRAM" evens --have fours > out
numbers 2 1999998 4 | cmp - out
"$PROGRAM" evens --offer fours > out
numbers 0 1999996 4 | cmp - out

# The widest range is cut in a million places. It's cut just once, however often it's repeated.
awk 'BEGIN { for (n = 0; n < 1000000; n++) print "0-9223372036854775807" }' > wide
"$PROGRAM" wide --have evens > out
echo "$(numbers 1 1999999 2)-9223372036854775807" | cmp - out
"$PROGRAM" wide --offer evens > out
numbers 0 1999998 2 | cmp - out

# A million wide ranges each cover a million entries.
"$PROGRAM" evens --have wide > out
echo | cmp - out
"$PROGRAM" evens --offer wide > out
numbers 0 1999998 2 | cmp - out
