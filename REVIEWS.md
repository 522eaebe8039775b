# Reviews

## 2027-01-09, at a163842 (diversions)
One bug was found, which takes a slip in a redirection to meet. No wrong plan or list was found.

### Bug: a message on standard error damages the plan that's read
    stow pack example/arrival.txt --out a.stow
    stow apply a.stow example/moves.txt 2>> a.stow
    stow show a.stow

- **Right answer:** `a.stow` is unchanged. Rule 6 in NOTES.md has that the arrival plan is never
  overwritten, and README.md said "nothing is printed into a file that the command reads or saves".
- **What it did:** `apply` exited with 0, and added `stow: no departure plan was written, since
  there's no --out` to the end of the plan. `show` and `apply` then refuse the plan: "the file is
  damaged or cut short". Cutting those bytes off by hand is the only way back.
- With `>> a.stow 2>&1`, `apply` and `show` refuse to start, with exit code 2. But they write that
  refusal into the plan, and so do the damage that they refused to do.
- A message is added to the file of moves in the same way. And a refused `apply` with
  `--out e.stow 2>> e.stow` damages the earlier plan in `e.stow`.

### For the owner to decide
These are as README.md or NOTES.md says, but could hurt. The names are from `ship.txt` in the ticket.
1. **Should a diversion to the port of this call unload the container?** Where the ship calls there
   again, it doesn't. `divert A2 SGSIN` and `ports MYPKG LKCMB NLRTM SGSIN`, with `--port SGSIN`, are
   accepted, and A2 goes round the whole voyage. The only sign is that it's listed as diverted and
   not as unloaded. A planner whose cargo was sold to a buyer here may have meant it to come off.
2. **May a container for this port be diverted in the same call?** This is the open question in
   NOTES.md. `divert A1 MYPKG` with `--port SGSIN` is refused. The two runs that README.md advises do
   work, but the call's own lists then show no diversion, and A3's overstow, which that diversion
   changed, is `new` only in the first run's.
3. **Should an overstow that a `ports` line causes be `new`?** With X for MYPKG on Y for LKCMB, moves
   that put LKCMB before MYPKG take the overstows from 0 to 1, and X has no mark. Someone who reads
   only the `new` lines misses the extra lift.
4. **Do the moves still need no end marker?** That was settled before there were diversions. A list
   that has lost its last `divert` line is accepted without a warning, and the container keeps its old
   port, where it would be unloaded by itself.

### What was tried
- About 240,000 runs of `apply` on random ships, compared with a model written for this review: the
  exit code, the lists word for word, and the saved bytes. Each departure was the next arrival. About
  150,000 were accepted, most with diversions, mixed with shifts, `--port`, repeated ports and
  `ports` lines. The text had byte-order marks, tabs, three kinds of line ending and comments that
  weren't UTF-8. All agreed.
- Each refusal of a diversion, numbers past their limits, UTF-16, a file given twice over, and files
  given in the wrong order. All were refused.
- A binary plan cut at every length, and with every bit flipped: all refused. With the checksum
  mended, none caused a panic.
- `--out` through links, at a folder and at a file that can't grow, slow pipes as input, `show` piped
  into `pack`, 60 runs saving to one file at once, and 150 runs killed at different times. No plan was
  lost or partial. `--out` at a named pipe or `>(…)` is refused, with exit code 3.
- Size, with a call and most of the cargo diverted: 0.07 s for 25,344 containers, 1 to 3 s for about
  260,000, and 18 s for 1,044,480 in stacks of 255 tiers.
