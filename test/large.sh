#!/bin/sh
# Runs the built program, $PROGRAM, on lists far longer than any collector's.
set -eu
. "$(dirname "$0")/helpers.sh"

# A million numbers in falling order, each with a variety, become one range and a million varieties.
awk 'BEGIN { for (n = 1000000; n >= 1; n--) print "C" n "a, C" n }' > in
awk 'BEGIN { printf "C1-1000000"; for (n = 1; n <= 1000000; n++) printf ",C%da", n; print "" }' \
  > expected
"$PROGRAM" in > out
cmp expected out
"$PROGRAM" out | cmp expected -

# A range is never expanded into its stamps.
[ "$(echo '5, 1-9223372036854775807, 0' | "$PROGRAM")" = 0-9223372036854775807 ]

# A mistake at the very end still has its position.
echo '7, 9-8' >> in
expect_failure 1 'line 1000001, column 4: "9-8": backward range' "$PROGRAM" in

# A million joined files, each with a byte-order mark, no-break spaces and a CR alone at its end.
awk 'BEGIN { for (n = 1; n <= 1000000; n++) printf "\357\273\277%d\302\240-\302\240%d\r", n, n }' > in
[ "$("$PROGRAM" in)" = 1-1000000 ]
printf '\357\273\2777\302\24012\342\200\213' >> in
expect_failure 1 'line 1000001, column 3: "12<U+200B>": expected a stamp' "$PROGRAM" in
