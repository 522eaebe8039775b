#!/bin/sh
# Runs each command of the built program, and gives it links, a named pipe and a missing file.
. "$(dirname "$0")/helpers.sh"

cat > plan.txt <<'END'
cover 02-C1 max 150
stack 02-01-H tiers 3 max 100 cover 1
  container A short 10 01-01-H1
  container B short 20 01-01-H2
END
"$PROGRAM" pack plan.txt --out plan.stow
"$PROGRAM" show plan.stow > out
diff plan.txt out

# A link is another name for the input.
ln -s plan.txt link
expect_exit 2 "$PROGRAM" pack plan.txt --out link 2> err
expect_text err 'would overwrite'
"$PROGRAM" pack "$example/arrival.txt" --out arrival.stow
cp arrival.stow original.stow
ln -s arrival.stow soft
ln arrival.stow hard
for name in soft hard; do
  expect_exit 2 "$PROGRAM" apply arrival.stow "$example/moves.txt" --out $name
  expect_exit 2 "$PROGRAM" apply $name "$example/moves.txt" --out arrival.stow
done
cmp original.stow arrival.stow

# A plan can't be saved to a named pipe.
mkfifo fifo
expect_exit 3 "$PROGRAM" pack "$example/arrival.txt" --out fifo
expect_exit 3 "$PROGRAM" apply arrival.stow "$example/moves.txt" --out fifo

expect_exit 2 "$PROGRAM" show missing 2> err
expect_text err 'no such file or folder'

"$PROGRAM" --help > out
expect_text out usage
