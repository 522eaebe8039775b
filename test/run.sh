#!/bin/sh
# Tests the output and exit codes of the built program, $PROGRAM. It runs in an empty folder.
set -eu

# Runs a command, saves what it prints in the files out and err, and checks its exit code.
expect_exit() {
  expected_code=$1
  shift
  code=0
  "$@" > out 2> err || code=$?
  if [ "$code" != "$expected_code" ]; then
    echo "$*: expected exit code $expected_code, but got $code: $(cat err)"
    exit 1
  fi
}

expect_text() {
  grep -qF -- "$2" "$1" || { echo "expected '$2' in $1, but got: $(cat "$1")"; exit 1; }
}

cat > plan.txt <<'END'
cover 02-C1 max 150
stack 02-01-H tiers 3 max 100 cover 1
  container A short 10 01-01-H1
  container B short 20 01-01-H2
END
expect_exit 0 "$PROGRAM" pack plan.txt --out plan.stow
expect_exit 0 "$PROGRAM" show plan.stow
diff plan.txt out

# The example in README.md.
example=$(dirname "$0")/../example
expect_exit 0 "$PROGRAM" pack "$example/arrival.txt" --out arrival.stow
expect_exit 0 "$PROGRAM" apply arrival.stow "$example/moves.txt" --out departure.stow
diff "$example/lists.txt" out
expect_exit 0 "$PROGRAM" show departure.stow
expect_text out 'container ONEU3000066 long 9000 02-01-D1'

# A link is another name for the input.
ln -s plan.txt link
expect_exit 2 "$PROGRAM" pack plan.txt --out link
expect_text err 'would overwrite'
cp arrival.stow original.stow
ln -s arrival.stow soft
ln arrival.stow hard
for name in soft hard; do
  expect_exit 2 "$PROGRAM" apply arrival.stow "$example/moves.txt" --out $name
  expect_exit 2 "$PROGRAM" apply $name "$example/moves.txt" --out arrival.stow
done
cmp original.stow arrival.stow

# Lists that can't be printed aren't lost quietly, and their plan is already saved.
if [ -w /dev/full ]; then
  code=0
  "$PROGRAM" apply arrival.stow "$example/moves.txt" --out again.stow > /dev/full 2> err || code=$?
  [ "$code" = 3 ]
  expect_text err 'the output is incomplete'
  cmp departure.stow again.stow
fi

# The plan and the lists can't share a file. `expect_exit` sends standard output to the file out.
for name in /dev/stdout out; do
  expect_exit 2 "$PROGRAM" apply arrival.stow "$example/moves.txt" --out $name
  expect_text err "$name is also standard output"
  [ ! -s out ]
done

# Neither a message nor the refusal to start is added to the plan.
code=0
"$PROGRAM" apply arrival.stow "$example/moves.txt" > out 2>> arrival.stow || code=$?
cmp original.stow arrival.stow
[ "$code" = 2 ]
code=0
"$PROGRAM" apply arrival.stow "$example/moves.txt" >> arrival.stow 2>&1 || code=$?
cmp original.stow arrival.stow
[ "$code" = 2 ]

expect_exit 2 "$PROGRAM" show missing
expect_text err 'no such file or folder'

expect_exit 0 "$PROGRAM" --help
expect_text out usage
