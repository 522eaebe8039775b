#!/bin/sh
# Runs each command on a ship that has the most bays that the file can hold. One of them has the
# most covers and stacks, and is full to the highest tier. That's over ten times a real ship's cargo.
. "$(dirname "$0")/helpers.sh"

awk 'BEGIN {
  for (cover = 1; cover <= 255; cover++) print "cover 02-C" cover " max 4294967295"
  for (row = 0; row <= 255; row++) for (level = 0; level < 2; level++) {
    place = sprintf("-%02d-%s", row, level ? "D" : "H")
    print "stack 02" place " tiers 255 max 4294967295 cover " (row ? row : 1)
    for (tier = 1; tier <= 255; tier++) for (bay = 1; bay <= 3; bay += 2) {
      print "  container C" ++count " short 20000 0" bay place tier
      if (level == 0 && tier == 1 && bay == 1) {
        print "unload C" count > "moves"
        print "load N" count " short 1000 01" place 255 > "moves"
      }
    }
  }
  for (bay = 6; bay <= 65534; bay += 4) {
    printf "\nstack %02d-01-D tiers 1 max 30000\n", bay
    printf "  container C%d long 30000 %02d-01-D1\n", ++count, bay
  }
}' > arrival.txt

"$PROGRAM" pack arrival.txt --out arrival.stow
"$PROGRAM" show arrival.stow > shown
cmp arrival.txt shown

# In each of the 256 rows, 510 containers come off the deck and 254 out of the hold.
"$PROGRAM" apply arrival.stow moves --out departure.stow > lists
grep -v '^ ' lists > totals
diff - totals <<'END'
Unloaded: 256
Lifted off temporarily: 195584
Covers opened: 255
Loaded: 256
Aboard: 277503 on arrival, 277503 on departure
END

# Covers, rows and tiers are listed by number, though as text 10 would come before 9.
awk '/^[A-Z]/ { section = $1; next }
  section == "Covers" && $1 != "02-C" ++covers { print "out of order: " $0; exit 1 }
  section == "Lifted" {
    split($6, part, "-")
    rank = ((part[3] ~ /^H/) * 256 + part[2]) * 256 + 255 - substr(part[3], 2)
    if (rank < last) { print "out of order: " $0; exit 1 }
    last = rank
  }' lists

# Every arriving container is in the departure plan or the unloaded list, and only once.
"$PROGRAM" show departure.stow > departure.txt
awk '$1 == "container" { print $2 }' arrival.txt | sort > arrived
{
  awk '$1 == "container" && $2 ~ /^C/ { print $2 }' departure.txt
  awk '/^[A-Z]/ { section = $1; next } section == "Unloaded:" { print $1 }' lists
} | sort > accounted
cmp arrived accounted

# No mistake is left out of a long list of them.
awk 'BEGIN { for (n = 1; n <= 20000; n++) print "unload X" n }' > wrong
expect_exit 1 "$PROGRAM" apply arrival.stow wrong 2> errors
[ "$(grep -c "isn't aboard" errors)" = 20000 ]

# Nor is any container left out of a refusal, when a long one is added to each pair of short ones.
awk '{ print } $3 == "short" && sub(/^01/, "02", $5) { print "container L" $2, "long 20000", $5 }' \
  arrival.txt > clashing.txt
expect_exit 1 "$PROGRAM" pack clashing.txt --out clashing.stow 2> errors
awk '$1 == "container" && $4 == 20000 { print $2 }' clashing.txt | sort > sharing
awk '$6 == "shares" { print $3; print $10 }' errors | sort -u | cmp sharing -

# Or out of the warnings, when the whole cargo is packed or loaded in tonnes.
awk '$1 == "container" { $4 /= 1000 } { print }' arrival.txt > tonnes.txt
grep -v container arrival.txt > empty.txt
awk '$1 == "container" { $1 = "load"; print }' tonnes.txt > loads
"$PROGRAM" pack empty.txt --out empty.stow
"$PROGRAM" pack tonnes.txt --out tonnes.stow 2> packed
"$PROGRAM" apply empty.stow loads --out loaded.stow > lists 2> loaded
cmp packed loaded
awk '/kilograms$/ { print $3 }' loaded | sort | cmp arrived -
