#!/bin/sh
# What a command prints never ends up in a file that it reads or saves, by any name for that file.
set -eu

example=$(dirname "$0")/../example
"$PROGRAM" pack "$example/arrival.txt" --out arrival.stow
"$PROGRAM" apply arrival.stow "$example/moves.txt" --out departure.stow > /dev/null
cp "$example/moves.txt" moves

# Runs the command in which the file $2 has the role $1.
run_with() {
  case $1 in
    shown) "$PROGRAM" show "$2" ;;
    arrival) "$PROGRAM" apply "$2" moves ;;
    moves) "$PROGRAM" apply arrival.stow "$2" ;;
    out) "$PROGRAM" apply arrival.stow moves --out "$2" ;;
  esac
}

for role in shown arrival moves out; do
  original=arrival.stow
  if [ $role = moves ]; then original=moves; fi
  for name in file ./file soft hard /dev/stdout /dev/fd/1; do
    rm -f file soft hard
    cp $original file
    ln -s file soft
    ln file hard
    code=0
    run_with $role $name >> file 2> err || code=$?
    if [ $code != 2 ] || ! cmp -s $original file || ! grep -q 'is also standard output' err; then
      echo "$role as $name: expected a refusal and no change, but got exit code $code: $(cat err)"
      exit 1
    fi
  done
done

# A pipe can't carry both the plan and the lists.
{ run_with out /dev/stdout 2> err || echo $? > code; } | cat > piped
[ "$(cat code)" = 2 ]
[ ! -s piped ]

# It can carry either, and both can be thrown away.
run_with out new.stow | diff "$example/lists.txt" -
cmp departure.stow new.stow
"$PROGRAM" pack "$example/arrival.txt" --out /dev/stdout | cmp arrival.stow -
run_with out /dev/null > /dev/null
