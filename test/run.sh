#!/bin/sh
# Tests the output and exit codes of the built program, $PROGRAM. It runs in an empty folder.
set -eu
. "$(dirname "$0")/helpers.sh"

printf 'C3, c1; C2\n14 12 - 13, 13a\n12b, 12a, 12c, 7, 7\n' > in
echo '7,12-14,12a-c,13a,C1-3' > expected
expect_exit 0 "$PROGRAM" in
diff expected out
expect_exit 0 "$PROGRAM" < expected
diff expected out

echo '7, 12a-14' > ambiguous
expect_failure 1 'line 1, column 4: "12a-14": ambiguous range' "$PROGRAM" ambiguous

expect_failure 2 'no such file or folder' "$PROGRAM" missing

mkdir folder
expect_failure 2 "it's a folder" "$PROGRAM" folder
expect_failure 2 "it's a folder" "$PROGRAM" < folder

# README.md's examples, and its way to save the new list, which keeps the old one after a rejection.
echo '1-10, 12a-e, C1-6' > wants.txt
echo '5, 12c, C1-3, 99' > bought.txt
echo '4-6, 12, 12e, C3-9' > dealer.txt
[ "$("$PROGRAM" --offer dealer.txt wants.txt)" = 4-6,12e,C3-6 ]
[ "$("$PROGRAM" --have bought.txt --offer - wants.txt < dealer.txt)" = 4,6,12e,C4-6 ]
save='"$PROGRAM" --have "$1" wants.txt > wants.new && mv wants.new wants.txt'
expect_exit 1 sh -c "$save" sh ambiguous
expect_exit 2 sh -c "$save" sh folder
expect_exit 0 sh -c "$save" sh bought.txt
echo '1-4,6-10,12a-b,12d-e,C4-6' | diff - wants.txt

# The old list is also kept if the run that fails is earlier in a pipe.
save='"$PROGRAM" --have "$1" wants.txt | "$PROGRAM" --width 40 > wants.new && mv wants.new wants.txt'
expect_failure 2 'no input' sh -c "$save" sh ambiguous
expect_exit 0 sh -c "$save" sh bought.txt
echo '1-4,6-10,12a-b,12d-e,C4-6' | diff - wants.txt

# A pipe can only be read once, whatever it's called.
echo 2 | expect_failure 2 'only one list can come from standard input' "$PROGRAM" --have /dev/stdin

# Each name for standard input works once, for any list, and refuses a pipe that has no bytes.
echo 1-10 > ten
for name in - /dev/stdin /dev/fd/0; do
  [ "$(echo 5 | "$PROGRAM" "$name")" = 5 ]
  [ "$(echo 5 | "$PROGRAM" --have "$name" ten)" = 1-4,6-10 ]
  [ "$(echo 5 | "$PROGRAM" --offer "$name" ten)" = 5 ]
  echo 9-8 | expect_failure 1 "wantlist: \"$name\": line 1, column 1" "$PROGRAM" --have "$name" ten

  for arguments in "$name" "--have $name ten" "--offer $name ten"; do
    true | expect_failure 2 'no input' "$PROGRAM" $arguments
  done
done

# The output is open only for reading. A short list is lost at the last flush, and a long one before.
awk 'BEGIN { for (n = 0; n < 200000; n += 2) print n }' > long
for list in in long; do
  expect_failure 3 'wantlist: the output is incomplete: ' \
    sh -c '"$PROGRAM" "$1" 1< /dev/null' sh "$list"
  if [ -c /dev/full ]; then
    expect_failure 3 'wantlist: the output is incomplete: "standard output": the disk is full' \
      sh -c '"$PROGRAM" "$1" > /dev/full' sh "$list"
  fi
done

expect_exit 0 "$PROGRAM" --help
expect_text out usage
expect_exit 101 sh -c '"$PROGRAM" --help 1< /dev/null'
