# Notes

## Rules that must always hold
1. No two containers share a position, and a long one takes up both of its short positions. A refusal
   for shared positions names every container that shares one.
2. No container is left without support.
3. Nothing is reached until all that's above it is off, and below a hatch that means everything on
   the cover. No other container is lifted or changes its position, unless it has a `shift` or `unload`
   line or is for the port of this call. A diversion never causes a lift or opens a cover.
4. Every arriving container appears exactly once, in the departure plan or in the unloaded list.
5. No stack or hatch cover departs over its weight limit.
6. A refused list of moves, a damaged file or a crash never leaves a wrong or partial plan.
7. No container is carried past its port. When `--port` makes a call, all that arrived for that port
   are unloaded, and none that arrived aboard departs for it. Every departing container's port is
   still to come.
8. A container's port changes only by its own `divert` line, and every change is listed. It's never
   lost or changed by a lift, a shift or being saved.
9. The overstows list has every departing container that blocks one due earlier, and no other.
10. The arrival plan is never overwritten. Apart from the limits that README.md gives, no command
    prints into a file that it reads or saves, on either output.

## Other rules
These are the rules that neither SPEC.md nor README.md gives.

### Ships and weights
- All containers are one tier high.
- An id's check digit isn't tested, since owners' own containers may not have a valid one.
- A stack's limit is for all that's in it, at both ends. A cover's is for the deck stacks on it. A
  weight that equals its limit is allowed.
- A ship may arrive overweight, so that the moves can mend it: `pack` and `show` accept such a plan,
  and `show` warns of it. Every run of `apply` has to leave it within every limit, even where no move
  touched it.

### Moves and ports
- A container that arrived aboard can't be loaded, even if it's unloaded in the same call. To take one
  off and put it back is a `shift`.
- A load may take the position of a container that stays only if that one is lifted and finds room
  lower down. It then moves without a `shift`, and is listed as lifted.
- An empty list of moves is a call with no moves.
- A `ports` line may be anywhere in its file. A port may repeat even twice in a row, and `--port`
  makes just one call.
- A `ports` line in the moves can't be empty, so a plan loses its last call only by making it.
- Overstows go by the departure's calls.

### Refusals
- A refusal lists all the mistakes of the first kind that it finds: bad lines (such as a second
  `divert` of a container), then a `--port` that isn't due, then moves and diversions that don't match
  the cargo (such as a shift of a container for this port, or a diversion of one that's unloaded),
  then positions, support and ports that aren't among the calls, then weights.
- A `--port` that isn't a code at all, such as `sgsin`, is refused like any other port that isn't due,
  with exit code 1 and the name of the one that is.
- A diversion to the port of this call points to `unload` whatever else is wrong with it, unless the
  container didn't arrive aboard, when the message says that.

### Files and options
- In the text files, a line and its comment end at LF, CR LF or CR, or at any other of Unicode's line
  endings: VT, FF, NEL, LS and PS.
- Of two `--port` or two `--out` options, the last is used, without a warning.
- `--out` replaces an existing file, unless it's one of the command's inputs. An `--out` at a named
  pipe is refused, with exit code 3.
- The plan is saved before the lists are printed, so exit code 3 can mean a saved plan with lost
  lists. Running the command again gives both.
- Warnings come last, with or without `--out`, so a run that exits with 3 gives none.
