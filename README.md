# stow

Applies a port's moves to a ship's binary stowage plan. It checks support and weight limits, writes
the departure plan, and lists what's unloaded, what's lifted off temporarily and what's loaded.
If the plan knows its ports, it unloads each port's cargo by itself, and lists what buries other cargo.

Build it with `stet release -o out/stow`. Then:

    out/stow pack example/arrival.txt --out arrival.stow
    out/stow apply arrival.stow example/moves.txt --out departure.stow
    out/stow show departure.stow

`pack` makes a binary plan ([FORMAT.md](FORMAT.md)) from text, and `show` prints one as that text.
Without `--out`, `apply` only checks the moves and prints the lists:

    Unloaded: 2
      ONEU3000055  long   14000 kg  from 02-01-D1
      MSKU1000011  short  21000 kg  from 01-01-H1
    Lifted off temporarily: 3
      ONEU3000066  long    9000 kg  from 02-01-D2  back to 02-01-D1  on cover 02-C1
      MSKU1000077  short  12000 kg  from 03-02-D1  back to 03-02-D1  on cover 02-C1
      PCIU2000033  long   26000 kg  from 02-01-H2  back to 02-01-H2  in the way in its stack
    Covers opened: 1
      02-C1
    Loaded: 2
      TGHU4000099  short  22000 kg  to 01-01-H1
      TGHU4000100  long    8000 kg  to 02-03-D2
    Aboard: 8 on arrival, 8 on departure

If any move is refused, nothing is written, so an earlier file at `--out` is still there.
The exit code is 1 for a refused plan or list of moves, 2 for a wrong command line or a file that
can't be read, and 3 for output that can't be written.

## Redirecting the output
No command prints into a file that it reads or saves, by any name, or into the pipe that `--out`
names. If standard output is one, `apply` and `show` say so and exit with 2, and `pack` prints nothing
there anyway. If standard error is one, every command exits with 2 and writes nothing anywhere, not
even a message. A terminal or /dev/null is always allowed.

These can't be guarded:
- Another program that writes to the file, as in `| tee departure.stow`.
- A file that's emptied by `>` or `2>`, which the shell does before the command starts.
- A wrong command line or `--help`, whose text is printed before the files are known.
- A name that's mistyped, or that the system fails to look up. Its error still goes to standard error.

## Positions
`06-03-D2` is bay 06, row 03, and the second tier on deck. `H` is the hold, and tiers count up from 1.
Bays are numbered 02, 06, 10 and so on. A long container in bay 06 takes up both of the bay's short
positions, which are called 05 and 07.

Above the first tier, a short container needs a short one right below it, and a long one needs a
long one or two short ones.

## Moves
Each line is one move, and `#` starts a comment. Their order doesn't matter, and a container can
have only one, apart from a [diversion](#diversions). An id is up to 11 capital letters and digits,
and weights are in kilograms.

    unload ID
    load ID short|long KG POSITION [for PORT]
    shift ID POSITION
    divert ID PORT

A position is where the container stands on departure. One that's lifted to reach others goes back
into its own stack, as low as it can and never higher than it was. If it then has no support, as
when a long one loses one of its two short ones, load something into the gap or `shift` it.

## A plan as text
See [example/arrival.txt](example/arrival.txt). A cover is listed before the stacks that name it.

    ports PORT...
    cover BAY-CN max KG
    stack BAY-ROW-H|D tiers N max KG [cover N]
    container ID short|long KG POSITION [for PORT]

## Ports
A plan may have one line such as `ports SGSIN MYPKG LKCMB`, with its 1 to 255 calls still to make, in
order. A code is five capital letters or digits, and may repeat. A container's port has to be among
them. It's due at the first call there, and one with no port is due after every call.

    out/stow apply arrival.stow moves.txt --port SGSIN --out departure.stow

This makes the plan's first call, and any other port is refused. Each container for that port is
unloaded as if it had an `unload` line, and can't be shifted or diverted. The departure has the
remaining calls. Without `--port`, nothing is unloaded by itself and the calls stay, as for a late load.

Either way, the moves may have one `ports` line, which gives the departure's calls instead. They're
refused if a departing container's port isn't among the departure's calls.

The unloaded and loaded lists end with each container's port. If the departure has calls, there's
one more list, in the order of the unloaded one:

    Overstows: 2
      B3  short   7000 kg  at 03-02-D1  for none   blocks MYPKG
      N1  long   12000 kg  at 02-03-D2  for NLRTM  blocks LKCMB  new

A container blocks those that are lower in its stack and share an end with it, and those below the
cover that its stack stands on. It's listed if one of them is due earlier than itself, with the port
of the earliest. One that's diverted is always `new`. Any other is `new` unless, on arrival, it blocked
a container that was then for that port, and is still aboard. An overstow is never a reason to refuse
the moves.

## Diversions
`divert ID PORT` gives a container that arrived aboard a new port, or its first, with or without
`--port`. It's only paperwork, so nothing is lifted and no cover is opened for it. The container may
also have a `shift` line, and is lifted like any other if it's in the way.

The moves are refused if it didn't arrive aboard, is already for PORT, is to be unloaded or is
diverted twice, or if PORT isn't among the departure's calls. To keep a container aboard past the port
that it's for, divert it in a run without `--port`, and then make the call.

They're also refused if PORT is that of `--port`, even if the ship calls there again. To take the
container off here, `unload` it. If it's meant for the later call, divert it in the next run, without
`--port`. A load may still be for a later call at this port.

If anything is diverted, a list of it follows the loaded one, with positions on departure. The
overstows go by the new ports.

    Diverted: 2
      B3  short   7000 kg  at 03-02-D1  for MYPKG  was none
      C1  long   11000 kg  at 02-03-D1  for MYPKG  was LKCMB

## Warnings
A warning is one line on standard error. It's only given by a run that's accepted, and it changes no
list, plan or exit code.

- **A weight in tonnes.** No container weighs under 1000 kg, so `apply` warns of each one that it loads
  under that, and `pack` of each one that it packs. Exactly 1000 kg gives no warning, and nor does cargo
  that arrived aboard.
- **A forgotten `--port`.** If there's no `--port`, the departure's first call differs from the
  arrival's, and any containers depart for the arrival's first call, `apply` names that port and counts
  them. They'd stay aboard until the ship comes back, which is right only if the rotation has changed.

## What's proved
In every plan that's accepted, on arrival or departure:
- The ship has at least one stack, so an empty file is never taken for a plan.
- Each container is in a position that the ship has, no two share one, and each has support.
- Each container's port, if it has one, is among the plan's calls.

When a plan is refused for shared positions, its faults name every container that shares one.

For every list of moves that's accepted, where a *move* is an unload, a load or a shift, including
the unloads that `--port` makes by itself:
- Each arriving container is in the departure plan or the unloaded list, and never both. Those that are
  unloaded are exactly those that were asked for, and all that arrived for the port of `--port`.
  Nothing else appears but the loads.
- The port of `--port` is the plan's first call. The departure's calls are those that the moves give,
  or else the arrival's, less the one that was made.
- No container that arrived aboard departs for the port of `--port`.
- Loads and shifts end up where they were sent. No container changes its weight or length.
- A container's port changes exactly if it's diverted. Each diverted one arrived aboard, and departs
  for the port that it was given.
- A diversion never causes a lift or opens a cover: the same moves lift the same containers and open
  the same covers, whatever is diverted.
- The lifted containers are exactly those that are shifted, and those that stay aboard but are in the
  way: in or above a position that a move empties or fills, or on the cover over it. So the deck above
  a worked hold stack is cleared, and nothing is lifted with another left on top.
- The reason for each lift is true. Where several are, it's a shift first, and then a cover.
- The covers opened are exactly those that a move takes a container from below, or sends one below.
  None is opened with a container on it, and no container passes through one that's shut.
- A container that no move names stays where it was, unless it's lifted. Then it may be lower in the
  same stack.
- No stack or cover departs over its weight limit.
- The overstows are exactly the departing containers that block one due earlier. Each has the port of
  the earliest that it blocks, and is marked `new` exactly as described above.

In the lists, up to the point where they're put into words:
- Each container that's unloaded, lifted, loaded, diverted or an overstow, and each cover that's
  opened, is in its list exactly once, and nothing else is.
- Each list of containers goes bay by bay. The loaded list has a bay's hold before its deck, and each
  stack from the bottom. The others have the deck first, and each stack from the top. This says
  nothing of how the lists interleave, or of the order in which lifted containers go back.

In the warnings, up to the point where they're put into words:
- The containers that are found too light are exactly the loads, or the packed ones, under 1000 kg.
- A forgotten `--port` is found exactly as described above, with the right port and count.

In the commands:
- `apply` saves nothing but the plan of an accepted list, and only at `--out`.
- If it succeeds, it has printed the lists of those same moves. With `--out`, it doesn't print them
  until the plan is saved.
- `apply` and `pack` save only after the system has said that `--out` is none of their inputs.
  Another program could still swap the files in between.
- Each file that's read or saved has first passed the check of standard error, and no message follows
  a check that didn't pass.

**Checked before every save:** the bytes to be saved read back as the same plan, with the same calls
and ports.

**Only tested:**
- That workable moves and diversions are accepted, and that lifted containers go as low as they can.
- The text of the lists: that each entry is printed in its turn, with the right weight, positions,
  reason, ports and `new` mark. This and the point above are compared with a model of a crane, in 5,000
  port calls on small random ships, each made without ports, with them, and with diversions too.
- That a plan with no calls is saved in the same bytes as before there were ports.
- The order of covers, of rows within a bay, and of the two ends of a tier.
- That the command line and the files are read as they're meant, and that a damaged binary plan or a
  container's second move or `divert` line is refused. The proofs start from what was read. A text
  file has no checksum, so one that has lost some lines, or is cut within its last line, may still be
  accepted. Cut before `for PORT`, it gives that container no port.
- That `apply` and `show` don't start if their standard output is a file that they read or save, and
  that the check of standard error knows such a file by any name.
- That each command prints the warnings that it should, once each, and only if the run is accepted.
- What `show` prints, the exit codes, and the messages of a refusal, including that each fault is
  printed, and that no other container is said to share a position.
- That a crash leaves the earlier file or the whole new plan.
