#!/bin/sh
# Makes the first of 255 calls, on a ship with the most bays, and with one bay that's full to the
# highest tier of every stack. Each tier there is for a later call than the one below it.
. "$(dirname "$0")/helpers.sh"

awk 'BEGIN {
  printf "ports"
  for (call = 1; call <= 255; call++) printf " P%04d", call
  print "\n\ncover 02-C1 max 4294967295"
  for (row = 0; row <= 255; row++) for (level = 0; level < 2; level++) {
    place = sprintf("-%02d-%s", row, level ? "D" : "H")
    print "stack 02" place " tiers 255 max 4294967295 cover 1"
    for (tier = 1; tier <= 255; tier++) for (bay = 1; bay <= 3; bay += 2) {
      printf "  container C%d short 20000 0%d%s%d for P%04d\n", ++count, bay, place, tier, tier
    }
  }
  for (bay = 6; bay <= 65534; bay += 4) {
    printf "\nstack %02d-01-D tiers 1 max 30000\n", bay
    printf "  container C%d long 30000 %02d-01-D1 for P0255\n", ++count, bay
  }
}' > arrival.txt

"$PROGRAM" pack arrival.txt --out arrival.stow
"$PROGRAM" show arrival.stow > shown
cmp arrival.txt shown

# At each of the 1,024 ends of a stack, the lowest container leaves and 254 are lifted. All but the
# lowest of those then block one for the second call, as they did on arrival. So does the load.
echo 'load N short 1000 01-00-D255' > moves
"$PROGRAM" apply arrival.stow moves --port P0001 --out departure.stow > lists
grep -v '^ ' lists > totals
diff - totals <<'END'
Unloaded: 1024
Lifted off temporarily: 260096
Covers opened: 1
Loaded: 1
Overstows: 259073
Aboard: 277503 on arrival, 276480 on departure
END
[ "$(grep -c 'blocks P0002$' lists)" = 259072 ]
[ "$(grep ' new$' lists | tr -s ' ')" = ' N short 1000 kg at 01-00-D255 for none blocks P0002 new' ]

# All that's for a later call is still aboard, and still for the same port.
"$PROGRAM" show departure.stow > departure.txt
awk '$1 == "container" && $7 != "P0001" { print $2, $7 }' arrival.txt | sort > staying
awk '$1 == "container" && $2 != "N" { print $2, $7 }' departure.txt | sort | cmp staying -

# Dropping calls names every container that would be stranded.
echo 'ports P0255' > rerouted
expect_exit 1 "$PROGRAM" apply arrival.stow rerouted --port P0001 2> errors
[ "$(grep -c "isn't among the calls" errors)" = $((253 * 1024)) ]

# Diverting them all to that port lets the calls go. It adds no crane work, and ends the overstows.
awk '$1 == "container" && $7 != "P0001" && $7 != "P0255" { print "divert", $2, "P0255" }' \
  arrival.txt >> rerouted
"$PROGRAM" apply arrival.stow rerouted --port P0001 --out departure.stow > lists
grep -v '^ ' lists > totals
diff - totals <<'END'
Unloaded: 1024
Lifted off temporarily: 260096
Covers opened: 1
Loaded: 0
Diverted: 259072
Overstows: 0
Aboard: 277503 on arrival, 276479 on departure
END

# Each is listed with the port that it had, and is saved with its new one.
grep -v P0255 staying > diverted
awk '$9 == "was" { print $1, $10 }' lists | sort | cmp diverted -
"$PROGRAM" show departure.stow > departure.txt
[ "$(grep -c 'for P0255$' departure.txt)" = 276479 ]

# Putting the first call last, without making it, gets one warning for all of its containers.
awk '$1 == "ports" { first = $2; $2 = ""; print $0, first }' arrival.txt > looped
"$PROGRAM" apply arrival.stow looped --out departure.stow > lists 2> warnings
[ "$(wc -l < warnings)" = 1 ]
grep -q 'P0001 is no longer the first call, but the ship departs with 1,024 containers' warnings
