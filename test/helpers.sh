# The checks that the shell scripts share. Each says what went wrong, and ends the script.

# Runs a command, saves what it prints in the files out and err, and checks its exit code.
expect_exit() {
  expected_code=$1
  shift
  code=0
  "$@" > out 2> err || code=$?
  if [ "$code" != "$expected_code" ]; then
    echo "$*: expected exit code $expected_code, but got $code: $(cat err)"
    exit 1
  fi
}

expect_text() {
  grep -qF -- "$2" "$1" || { echo "expected '$2' in $1, but got: $(cat "$1")"; exit 1; }
}

# Takes an exit code, a part of a message, and a command that has to fail so and print no list.
expect_failure() {
  expected_code=$1
  expected_message=$2
  shift 2
  expect_exit "$expected_code" "$@"
  expect_text err "$expected_message"
  [ ! -s out ] || { echo "$*: expected no list, but got: $(head -c 200 out)"; exit 1; }
}
