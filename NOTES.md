# Notes

## Open questions about the spec
None.

## Rules that must always hold
1. No two containers share a position, and a long one takes up both of its short positions.
2. No container is left without support.
3. Nothing is reached until all that's above it is off, and below a hatch that means everything on
   the cover. No other container is lifted or changes its position, unless a move names it or
   it's for the port of this call.
4. Every arriving container appears exactly once, in the departure plan or in the unloaded list.
5. No stack or hatch cover departs over its weight limit.
6. A refused list of moves, a damaged file or a crash never leaves a wrong or partial plan, and the
   arrival plan is never overwritten.
7. No container is carried past its port: all that arrive for a call are unloaded at it, and every
   departing container's port is still to come.
8. No container's port is lost or changed by a lift, a shift or being saved.
9. The overstows list has every departing container that blocks one due earlier, and no other.
10. A diversion never causes a lift or opens a cover.
11. A container's port changes only by its own `divert` line, and every change is listed.
12. Apart from the limits that README.md gives, no command prints into a file that it reads or saves,
    on either output.
13. When `--port` makes a call, no container that arrived aboard departs for that same port.
14. A refusal for shared positions names every container that shares one.

## Other rules
- All containers are one tier high, and every bay has two short positions.
- The weight limits come from the ship's file. A ship may arrive overweight, so that the moves can
  mend it, but has to depart within every limit, even where no move touched it. That holds for a run
  without `--port` too, even one that only diverts.
- A stack's limit is for all that's in it, at both ends. A cover's is for the deck stacks on it. A
  weight that equals its limit is allowed.
- Loading into the hold opens a cover just as unloading does, even if the cover is bare.
- All that comes off does so before anything goes on, so a container that's unloaded is never listed
  as lifted.
- A container can't be unloaded and loaded in one call. That's a `shift`, which is listed as lifted.
  One that's for the port of this call can't be shifted, diverted or loaded again.
- A load may take the position of a container that stays only if that one is lifted and finds room
  lower down. It then moves without a `shift`, and is listed as lifted.
- A lifted container is listed with one reason. If several are true, a shift comes first, then the
  cover that it stands on, and then its own stack.
- In the text files, a line and its comment end at LF, CR LF or CR, or at any other of Unicode's line
  endings: VT, FF, NEL, LS and PS.
- The text files have no end marker, and an empty list of moves is a call with no moves.
- A `ports` line may be anywhere in its file. A port may repeat, even twice in a row, and `--port`
  makes just one call.
- A `ports` line in the moves can't be empty, so a plan loses its last call only by making it.
- A `--port` that isn't a code at all, such as `sgsin`, is refused like any other port that isn't due,
  with exit code 1 and the name of the one that is.
- A diversion to the port of this call points to `unload` whatever else is wrong with it, unless the
  container didn't arrive aboard, when the message says that.
- Overstows go by the departure's calls. One isn't `new` if on arrival it blocked a container for the
  listed port that's still aboard, even if that wasn't an overstow then, or it now blocks another.
  That goes by the port that the blocked one arrived with, even if it's now diverted. An overstow
  that's itself diverted is always `new`, even if it's now due sooner than it was. A `ports` line
  doesn't by itself make one `new`.
- An id's check digit isn't tested, since owners' own containers may not have a valid one.
- `pack` and `show` accept an overweight plan, and `show` warns of it. Every command refuses a plan
  in which containers overlap or lack support, a container's port isn't among the calls, or the ship
  has no stacks.
- `--out` replaces an existing file, unless it's one of the command's inputs.
- A refusal lists all the mistakes of the first kind that it finds: bad lines (such as a second
  `divert` of a container), then a `--port` that isn't due, then moves and diversions that don't match
  the cargo (such as a shift of a container for this port, or a diversion of one that's unloaded),
  then positions, support and ports that aren't among the calls, then weights.
- The lists go bay by bay. What comes off is listed deck first and from the top, and what's loaded
  is listed hold first and from the bottom. They aren't a crane's schedule, since the lists interleave,
  and they don't say in what order lifted containers go back.
- The warning of a forgotten `--port` counts all that depart for that port, even those that the same
  run loads or diverts.
- Warnings come last, with or without `--out`, so a run that exits with 3 gives none.
- The plan is saved before the lists are printed, so exit code 3 can mean a saved plan with lost
  lists. Running the command again gives both.
