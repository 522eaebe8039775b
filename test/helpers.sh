# What the scripts share. Each starts in an empty folder, with the built program in $PROGRAM.
set -eu

example=$(dirname "$0")/../example

# A failure is reported here, since a check's own outputs are often redirected.
exec 3>&2

fail() {
  echo "$1" >&3
  exit 1
}

# Runs the command that follows the exit code $1, and checks that it exits with that.
expect_exit() {
  expected_code=$1
  shift
  code=0
  "$@" 3>&- || code=$?
  [ "$code" = "$expected_code" ] || fail "$*: expected exit code $expected_code, but got $code"
}

# Runs a command whose standard output is a pipe, and checks that it exits with 2 and sends nothing.
expect_empty_pipe() {
  piped=$(expect_exit 2 "$@"; echo end)
  [ "$piped" = end ] || fail "$*: expected nothing in the pipe"
}

# Checks that the file $1 has the text $2 in it.
expect_text() {
  grep -qF -- "$2" "$1" || fail "expected '$2' in $1, but got: $(cat "$1")"
}
