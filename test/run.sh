#!/bin/sh
# Tests the output and exit codes of the built program, $PROGRAM. It runs in an empty folder.
set -eu

# Runs a command, saves what it prints in the files out and err, and checks its exit code.
expect_exit() {
  expected_code=$1
  shift
  code=0
  "$@" > out 2> err || code=$?
  if [ "$code" != "$expected_code" ]; then
    echo "$*: expected exit code $expected_code, but got $code: $(cat err)"
    exit 1
  fi
}

expect_text() {
  grep -qF -- "$2" "$1" || { echo "expected '$2' in $1, but got: $(cat "$1")"; exit 1; }
}

printf 'C3, c1; C2\n14 12 - 13, 13a\n12b, 12a, 12c, 7, 7\n' > in
echo '7,12-14,12a-c,13a,C1-3' > expected
expect_exit 0 "$PROGRAM" in
diff expected out
expect_exit 0 "$PROGRAM" < expected
diff expected out

echo '7, 12a-14' > ambiguous
expect_exit 1 "$PROGRAM" ambiguous
expect_text err 'line 1, column 4: "12a-14": ambiguous range'
diff /dev/null out

expect_exit 2 "$PROGRAM" missing
expect_text err 'no such file or folder'

mkdir folder
expect_exit 2 "$PROGRAM" folder
diff /dev/null out
expect_exit 2 "$PROGRAM" < folder
diff /dev/null out

# README.md's examples, and its way to save the new list, which keeps the old one after a rejection.
echo '1-10, 12a-e, C1-6' > wants.txt
echo '5, 12c, C1-3, 99' > bought.txt
echo '4-6, 12, 12e, C3-9' > dealer.txt
[ "$("$PROGRAM" --offer dealer.txt wants.txt)" = 4-6,12e,C3-6 ]
[ "$("$PROGRAM" --have bought.txt --offer - wants.txt < dealer.txt)" = 4,6,12e,C4-6 ]
save='"$PROGRAM" --have "$1" wants.txt > wants.new && mv wants.new wants.txt'
expect_exit 1 sh -c "$save" sh ambiguous
expect_exit 2 sh -c "$save" sh folder
expect_exit 0 sh -c "$save" sh bought.txt
echo '1-4,6-10,12a-b,12d-e,C4-6' | diff - wants.txt

# The old list is also kept if the run that fails is earlier in a pipe.
save='"$PROGRAM" --have "$1" wants.txt | "$PROGRAM" --width 40 > wants.new && mv wants.new wants.txt'
expect_exit 2 sh -c "$save" sh ambiguous
expect_text err 'no input'
expect_exit 0 sh -c "$save" sh bought.txt
echo '1-4,6-10,12a-b,12d-e,C4-6' | diff - wants.txt

# A pipe can only be read once, whatever it's called.
echo 2 | expect_exit 2 "$PROGRAM" --have /dev/stdin
expect_text err 'only one list can come from standard input'

# Each name for standard input works once, for any list, and refuses a pipe that has no bytes.
echo 1-10 > ten
for name in - /dev/stdin /dev/fd/0; do
  [ "$(echo 5 | "$PROGRAM" "$name")" = 5 ]
  [ "$(echo 5 | "$PROGRAM" --have "$name" ten)" = 1-4,6-10 ]
  [ "$(echo 5 | "$PROGRAM" --offer "$name" ten)" = 5 ]
  echo 9-8 | expect_exit 1 "$PROGRAM" --have "$name" ten
  expect_text err "wantlist: \"$name\": line 1, column 1"

  for arguments in "$name" "--have $name ten" "--offer $name ten"; do
    true | expect_exit 2 "$PROGRAM" $arguments
    expect_text err 'no input'
    diff /dev/null out
  done
done

# The output is open only for reading. A short list is lost at the last flush, and a long one before.
awk 'BEGIN { for (n = 0; n < 200000; n += 2) print n }' > long
for list in in long; do
  expect_exit 3 sh -c '"$PROGRAM" "$1" 1< /dev/null' sh "$list"
  expect_text err 'wantlist: the output is incomplete: '
  if [ -c /dev/full ]; then
    expect_exit 3 sh -c '"$PROGRAM" "$1" > /dev/full' sh "$list"
    expect_text err 'wantlist: the output is incomplete: "standard output": the disk is full'
  fi
done

expect_exit 0 "$PROGRAM" --help
expect_text out usage
expect_exit 101 sh -c '"$PROGRAM" --help 1< /dev/null'
