#!/bin/sh
# A command's standard output never ends up in a file that it reads or saves, by any name for that
# file, and isn't lost quietly.
. "$(dirname "$0")/helpers.sh"

"$PROGRAM" pack "$example/arrival.txt" --out arrival.stow
"$PROGRAM" apply arrival.stow "$example/moves.txt" --out departure.stow > lists
cp "$example/moves.txt" moves

# Runs the command in which the file $2 has the role $1.
run_with() {
  case $1 in
    shown) "$PROGRAM" show "$2" ;;
    arrival) "$PROGRAM" apply "$2" moves ;;
    moves) "$PROGRAM" apply arrival.stow "$2" ;;
    out) "$PROGRAM" apply arrival.stow moves --out "$2" ;;
  esac
}

for role in shown arrival moves out; do
  original=arrival.stow
  if [ $role = moves ]; then original=moves; fi
  for name in file ./file soft hard /dev/stdout /dev/fd/1; do
    rm -f file soft hard
    cp $original file
    ln -s file soft
    ln file hard
    expect_exit 2 run_with $role $name >> file 2> err
    cmp $original file || fail "$role as $name: the file changed"
    expect_text err 'is also standard output'
  done
done

# The plan and the lists can't share a new file either.
for name in /dev/stdout out; do
  expect_exit 2 run_with out $name > out 2> err
  expect_text err "$name is also standard output"
  [ ! -s out ]
done

# A pipe can't carry both the plan and the lists.
expect_empty_pipe run_with out /dev/stdout

# It can carry either, and both can be thrown away.
run_with out new.stow | diff lists -
cmp departure.stow new.stow
"$PROGRAM" pack "$example/arrival.txt" --out /dev/stdout | cmp arrival.stow -
run_with out /dev/null > /dev/null

# Lists that can't be printed aren't lost quietly, and their plan is already saved.
if [ -w /dev/full ]; then
  expect_exit 3 run_with out again.stow > /dev/full 2> err
  expect_text err 'the output is incomplete'
  cmp departure.stow again.stow
fi
