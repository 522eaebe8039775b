# Notes

## Open questions about the spec
- **Where does a lifted container go back?** The spec doesn't say. It returns to its own stack and
  end, in the lowest free tier, and never higher than it was. The planner can name another position
  with a `shift`.
- **May a short container stand on a long one?** Taken as no, since a long one has no corner posts
  in its middle. A long one may stand on two short ones.
- **Who supplies the weight limits, and for what?** Taken to be the ship's file, with one limit for
  each stack and one for each hatch cover.
- **What if the ship arrives overweight?** The plan is read, so that the moves can mend it. The
  departure has to be within every limit, even where no move touched it.
- **Does the order of the moves matter?** Taken as no: all that comes off does so before anything
  goes on. So a container that's unloaded here is never listed as lifted.
- **Should the text files have an end marker?** Taken as no. So a list of moves or a plan as text that
  has lost its last lines is accepted as a shorter one, and an empty list as a call with no moves.
  An `end` line would catch that, but every file would need one.
- **Does the quay need one sequence for the crane?** Taken as no. The lists don't say how unloads and
  lifts interleave, or in what order lifted containers go back among the loads. Reading the lifted
  list backward isn't always right: if two are swapped by shifts, it puts the upper one back first.
- **May a load take the position of a container that stays?** Only if that one is lifted and finds
  room lower down. It then moves without a `shift`, and is listed as lifted. Otherwise it's refused.

## Rules that must always hold
1. No two containers share a position, and a long one takes up both of its short positions.
2. No container is left without support.
3. Nothing is reached until all that's above it is off, and below a hatch that means everything on
   the cover. No other container is lifted or changes its position, unless a move names it.
4. Every arriving container appears exactly once, in the departure plan or in the unloaded list.
5. No stack or hatch cover departs over its weight limit.
6. A refused list of moves, a damaged file or a crash never leaves a wrong or partial plan, and the
   arrival plan is never overwritten.

## Other rules
- All containers are one tier high, and every bay has two short positions.
- A stack's limit is for all that's in it, at both ends. A cover's is for the deck stacks on it. A
  weight that equals its limit is allowed.
- Loading into the hold opens a cover just as unloading does, even if the cover is bare.
- A container can't be unloaded and loaded in one call. That's a `shift`, which is listed as lifted.
- A lifted container is listed with one reason. If several are true, a shift comes first, then the
  cover that it stands on, and then its own stack.
- In the text files, a line and its comment end at LF, CR LF or CR, or at any other of Unicode's line
  endings: VT, FF, NEL, LS and PS.
- An id's check digit isn't tested, since owners' own containers may not have a valid one.
- `pack` and `show` accept an overweight plan, and `show` warns of it. Every command refuses a plan
  in which containers overlap or lack support, or the ship has no stacks.
- `--out` replaces an existing file, unless it's one of the command's inputs.
- `apply` and `show` don't start if their standard output is a file that they read or save, or the
  pipe that `--out` names. The exit code is 2. A terminal or /dev/null may be both.
- A refusal lists all the mistakes of the first kind that it finds: bad lines, then moves that don't
  match the cargo, then positions and support, then weights.
- The lists go bay by bay. What comes off is listed deck first and from the top, and what's loaded
  is listed hold first and from the bottom. They aren't a crane's schedule, since the lists interleave.
- The plan is saved before the lists are printed, so exit code 3 can mean a saved plan with lost
  lists. Running the command again gives both.
