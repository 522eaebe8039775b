#!/bin/sh
# If standard error is a file that a command reads or saves, the command writes nothing anywhere and
# exits with 2. That's so by any name for the file, and whatever the command would have had to say.
. "$(dirname "$0")/helpers.sh"

mkdir start
cp "$example/arrival.txt" start/text
cp "$example/moves.txt" start/moves
echo 'unload X' > start/wrong
"$PROGRAM" pack start/text --out start/plan
cp start/plan start/earlier
ln -s loop start/loop  # Even looking this name up fails.

# Runs the command $4 in a copy of start/, with the redirections $3. `file` is the file $1, and $2
# is the name that the command knows it by.
expect_silence() {
  rm -rf work
  cp -RP start work
  ln work/"$1" work/file
  ln -s file work/soft
  (cd work && F=$2 && expect_exit 2 eval "\"\$PROGRAM\" $4 $3") > printed || fail "with F=$2"
  rm work/file work/soft
  if [ -s printed ] || ! diff -r --no-dereference start work > /dev/null; then
    fail "$4 $3, with F=$2: expected nothing to be written"
  fi
}

# Each line has the file that $F is, and a command. Between them, they'd succeed, be refused, not
# start and not be able to save.
while read -r original command; do
  for name in "$original" ./file soft /dev/stderr /dev/fd/2; do
    for redirections in '2>> file' '2<> file' '>> file 2>&1' '>> plan 2>> file'; do
      expect_silence "$original" "$name" "$redirections" "$command"
    done
  done
done <<'END'
plan    show $F
text    show $F
plan    apply $F moves
plan    apply $F moves --out new
plan    apply $F moves --port SGSIN
plan    apply $F wrong
plan    apply $F missing
plan    apply $F moves --out $F
plan    apply $F moves --out loop
plan    apply $F moves --out missing/new
moves   apply plan $F
moves   apply plan $F --out new
moves   apply plan $F --out plan
wrong   apply plan $F
moves   apply loop $F
earlier apply plan moves --out $F
earlier apply plan wrong --out $F
earlier apply missing moves --out $F
earlier apply loop loop --out $F
text    pack $F --out new
text    pack $F --out $F
text    pack $F --out missing/new
wrong   pack $F --out new
earlier pack text --out $F
earlier pack wrong --out $F
earlier pack loop --out $F
END

cd start

# A pipe can't carry both the plan and the messages.
for command in 'apply plan moves' 'apply plan wrong' 'pack text' 'pack wrong'; do
  for redirections in '--out /dev/stdout 2>&1' '--out /dev/stderr 2>&1 > /dev/null'; do
    expect_empty_pipe eval "\"\$PROGRAM\" $command $redirections"
  done
done

# The messages can go with the lists, to any other file, or nowhere.
"$PROGRAM" apply plan moves 2>&1 | grep 'no departure plan' > /dev/null
"$PROGRAM" apply plan moves > log 2>&1
grep -q 'no departure plan' log
"$PROGRAM" apply plan /dev/null --out new > /dev/null 2>&1
"$PROGRAM" pack text --out /dev/null 2> /dev/null
"$PROGRAM" show plan > /dev/null 2>&-

# A name that can't be looked up is still reported.
for command in 'show loop' 'apply plan loop' 'pack text --out loop'; do
  expect_exit 2 "$PROGRAM" $command 2> log
  grep -q '^stow: loop: ' log
done
