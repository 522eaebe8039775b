# Reviews
Nothing below is still open. Both bugs are fixed, and questions 1, 5 and 8 led to a refusal and two
warnings. The owner settled the other questions as the program answered them.

## 2027-01-09, at a163842 (diversions)
One bug was found, which takes a slip in a redirection to meet. No wrong plan or list was found.

### Bug: a message on standard error damages the plan that's read
    stow pack example/arrival.txt --out a.stow
    stow apply a.stow example/moves.txt 2>> a.stow
    stow show a.stow

- **Right answer:** `a.stow` is unchanged. Rule 6 in NOTES.md has that the arrival plan is never
  overwritten, and README.md said "nothing is printed into a file that the command reads or saves".
- **What it did:** `apply` exited with 0, and added `stow: no departure plan was written, since
  there's no --out` to the end of the plan. `show` and `apply` then refuse the plan: "the file is
  damaged or cut short". Cutting those bytes off by hand is the only way back.
- With `>> a.stow 2>&1`, `apply` and `show` refuse to start, with exit code 2. But they write that
  refusal into the plan, and so do the damage that they refused to do.
- A message is added to the file of moves in the same way. And a refused `apply` with
  `--out e.stow 2>> e.stow` damages the earlier plan in `e.stow`.

### For the owner to decide
These are as README.md or NOTES.md says, but could hurt. The names are from `ship.txt` in the ticket.
1. **Should a diversion to the port of this call unload the container?** Where the ship calls there
   again, it doesn't. `divert A2 SGSIN` and `ports MYPKG LKCMB NLRTM SGSIN`, with `--port SGSIN`, are
   accepted, and A2 goes round the whole voyage. The only sign is that it's listed as diverted and
   not as unloaded. A planner whose cargo was sold to a buyer here may have meant it to come off.
2. **May a container for this port be diverted in the same call?** This is the open question in
   NOTES.md. `divert A1 MYPKG` with `--port SGSIN` is refused. The two runs that README.md advises do
   work, but the call's own lists then show no diversion, and A3's overstow, which that diversion
   changed, is `new` only in the first run's.
3. **Should an overstow that a `ports` line causes be `new`?** With X for MYPKG on Y for LKCMB, moves
   that put LKCMB before MYPKG take the overstows from 0 to 1, and X has no mark. Someone who reads
   only the `new` lines misses the extra lift.
4. **Do the moves still need no end marker?** That was settled before there were diversions. A list
   that has lost its last `divert` line is accepted without a warning, and the container keeps its old
   port, where it would be unloaded by itself.

### What was tried
- About 240,000 runs of `apply` on random ships, compared with a model written for this review: the
  exit code, the lists word for word, and the saved bytes. Each departure was the next arrival. About
  150,000 were accepted, most with diversions, mixed with shifts, `--port`, repeated ports and
  `ports` lines. The text had byte-order marks, tabs, three kinds of line ending and comments that
  weren't UTF-8. All agreed.
- Each refusal of a diversion, numbers past their limits, UTF-16, a file given twice over, and files
  given in the wrong order. All were refused.
- A binary plan cut at every length, and with every bit flipped: all refused. With the checksum
  mended, none caused a panic.
- `--out` through links, at a folder and at a file that can't grow, slow pipes as input, `show` piped
  into `pack`, 60 runs saving to one file at once, and 150 runs killed at different times. No plan was
  lost or partial. `--out` at a named pipe or `>(…)` is refused, with exit code 3.
- Size, with a call and most of the cargo diverted: 0.07 s for 25,344 containers, 1 to 3 s for about
  260,000, and 18 s for 1,044,480 in stacks of 255 tiers.

## 2027-01-09, at 65de2e0 (a second look)
The code is the same as above, so that bug and those questions are still open. This review looked
elsewhere. It found one small bug, in a refusal's message, and no wrong plan or list.

### Bug: a long container over two short ones is reported as clashing with only one
    stack 02-01-D tiers 2 max 90000
    container S1 short 9000 01-01-D1
    container S2 short 9000 03-01-D1

Pack that, and apply the move `load N1 long 12000 02-01-D1`.

- **Right answer:** a refusal that names both S1 and S2, since N1 shares a position with each. NOTES.md
  has that "a refusal lists all the mistakes of the first kind that it finds".
- **What it did:** it refused, with just `N1 at 02-01-D1 shares a position with S1`. A planner who
  then adds `unload S1` is refused again, for S2. That costs a run, and nothing wrong is saved.
- `pack` does the same if N1's line comes after the other two. If it comes first, both are named.

### For the owner to decide
These follow the tickets, README.md or NOTES.md, but could hurt. The names are from `ship.txt` in the
ticket, and the numbers go on from the last review's.

5. **Should a `ports` line that moves the due call to later be accepted without a warning, if there's
   no `--port`?** A ship on a loop leaves SGSIN with `ports MYPKG LKCMB NLRTM SGSIN`. If the planner
   forgets `--port SGSIN`, that's accepted, and A1 and B1 go round the whole voyage. Nothing is marked
   `new`, and `--port MYPKG` is accepted next. The only signs are `Unloaded: 0` and B1's overstow.
   Without the `ports` line, the next call would be refused, and the slip caught.
6. **Should a ship that arrives overweight be able to divert cargo that's for this port?** Give the
   cover a limit of 28000, so that it's 1000 kg over until B1 comes off at SGSIN. `divert A1 MYPKG` is
   refused with `--port SGSIN`, since A1 is for this port. The first of the two runs that README.md
   advises is refused too, for the weight. It works only if `unload B1` is put in that run, which splits
   the call's crane work between two sets of lists. This bears on question 2.
7. **Should a last line with no line ending be warned of?** README.md speaks of lost lines, but a file
   cut within a line can pass too. `work.txt`, cut before its last `for MYPKG`, loads N1 with no port,
   so no call will unload it. `ship.txt` can be cut in the same way at each container that has a port.
   This bears on question 4, but would need no end marker.
8. **Should a weight that no container could have be warned of?** `load N1 long 80 02-03-D2` is
   accepted on the ship in example/, where `80000` is refused. So a weight that's typed in tonnes gets
   past the limits, and stays in the plan.

### What was tried
- 795 runs of `apply`, each with one system call made to fail: every call on files, with each of five
  errors. `--out` always had the old plan or the whole new one, exit code 0 always meant the right
  plan and lists, and no temporary file was left.
- About 65 odd command lines and redirections: missing, empty and repeated options, closed and full
  outputs, `/dev/fd` paths, `..`, and names that are very long or aren't UTF-8. If `--port` or `--out`
  is given twice, the last is used without a warning. The check of standard output can't see through
  a pipe, so `--out d.stow | tee d.stow` still loses that plan, and `--help` is printed before the check.
- Moves typed at a terminal, and outputs that were slow or non-blocking. No line was lost.
- 4,000 binary plans written from FORMAT.md alone, with their records shuffled, empty bays, and numbers
  at their limits. Each one with a stack came back through `show` and `pack` in FORMAT.md's order, and
  every overweight warning and refusal had the right words and sums.
- 16,560 comments that end in bytes beyond ASCII, mostly broken UTF-8. None hid the line after it.
- Shifting, unloading or refusing every container, on wide, long and tall ships with 255 calls: at most
  0.15 s for 25,344 containers, and about 2 s for 262,144. All of this was on the release build.
