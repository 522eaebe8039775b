# stow

`stow` is a command for the planners at a container terminal. A ship arrives with a *stowage plan*, a
binary file that says where each of its containers stands. The planner lists the containers to unload
and to load. `stow` checks that those moves can be made, writes the plan that the ship departs with, and
lists the work, including the containers that have to be lifted off for a while to reach others.

If the plan knows the ship's ports, `stow` also unloads each port's cargo by itself, and points out the
containers that bury cargo which is due off sooner.

## The ship
- A **bay** is a slice across the ship, with room from front to back for one **long** container or two
  **short** ones. The **rows** of a bay lie side by side.
- A **stack** is the pile of containers in one row of a bay. It's either down in the **hold** or up on
  **deck**, and a row may have one of each.
- A **tier** is one layer of a stack, and tier 1 is the bottom.
- A **hatch cover** is a lid over the hold stacks of some rows in a bay, and the deck stacks of those
  rows stand on it. To take anything out of the hold or put anything in, a crane has to clear the whole
  cover and open it.

The plan gives a weight limit for each stack and each cover. All weights are in kilograms.

### Positions
The position `06-03-D2` is in bay 06, row 03, and the second tier on deck. `H` in place of `D` means the
hold. Bays are numbered 02, 06, 10 and so on. A long container in bay 06 takes up both of the bay's short
positions, which are called 05 and 07. The name `06-C1` is for cover 1 of bay 06.

Every container needs support. Above the first tier, a short one needs a short one right below it, and
a long one needs a long one or two short ones.

## Applying a port's moves
Build the program with `stet release -o out/stow`, and run the examples in order from this folder.

First make a binary plan from the text in [example/arrival.txt](example/arrival.txt). Then apply the
moves in [example/moves.txt](example/moves.txt), which unload two containers and load two others.

    $ out/stow pack example/arrival.txt --out arrival.stow
    $ out/stow apply arrival.stow example/moves.txt --out departure.stow
    Unloaded: 2
      ONEU3000055  long   14000 kg  from 02-01-D1
      MSKU1000011  short  21000 kg  from 01-01-H1
    Lifted off temporarily: 3
      ONEU3000066  long    9000 kg  from 02-01-D2  back to 02-01-D1  on cover 02-C1
      MSKU1000077  short  12000 kg  from 03-02-D1  back to 03-02-D1  on cover 02-C1
      PCIU2000033  long   26000 kg  from 02-01-H2  back to 02-01-H2  in the way in its stack
    Covers opened: 1
      02-C1
    Loaded: 2
      TGHU4000099  short  22000 kg  to 01-01-H1
      TGHU4000100  long    8000 kg  to 02-03-D2
    Aboard: 8 on arrival, 8 on departure

MSKU1000011 was at the bottom of the hold, so two containers had to come off its cover, and a third off
its own stack. The lists say what has to be done, but they aren't a crane's schedule.
Without `--out`, `apply` only checks the moves and prints the lists.

`show` prints a binary plan as the text that `pack` reads.

    $ out/stow show departure.stow
    cover 02-C1 max 120000
    stack 02-01-H tiers 3 max 90000 cover 1
      container TGHU4000099 short 22000 01-01-H1
      container MSKU1000022 short 19500 03-01-H1
      container PCIU2000033 long 26000 02-01-H2
    stack 02-01-D tiers 4 max 70000 cover 1
      container ONEU3000066 long 9000 02-01-D1
    stack 02-02-H tiers 3 max 90000 cover 1
      container PCIU2000044 long 28000 02-02-H1
    stack 02-02-D tiers 4 max 70000 cover 1
      container MSKU1000077 short 12000 03-02-D1
    stack 02-03-D tiers 4 max 70000
      container ONEU3000088 long 11000 02-03-D1
      container TGHU4000100 long 8000 02-03-D2

### When something is refused
If a move can't be made, or would leave the ship over a weight limit, `apply` says why and writes
nothing, so an earlier file at `--out` is still there. The exit code is 1 for a refused plan or list of
moves, 2 for a wrong command line or a file that can't be read, and 3 for output that can't be written.

## Writing the moves
Each line is one move, and `#` starts a comment. A container can have only one move, apart from a
[diversion](#diversions). Its id is up to 11 capital letters and digits.

    unload ID
    load ID short|long KG POSITION [for PORT]
    shift ID POSITION
    divert ID PORT

A `shift` takes a container off and puts it back where you say. The position in a move is where the
container stands on departure. All that comes off does so before anything goes on, so the order of the
lines doesn't matter.

A container that's lifted to reach others goes back into its own stack, as low as it can and never
higher than it was. If it then has no support, as when a long one loses one of its two short ones, load
something into the gap or `shift` it.

## Writing a plan as text
A plan has four kinds of line, and a cover is listed before the stacks that name it.
[FORMAT.md](FORMAT.md) describes the binary file that `pack` makes from them.

    ports PORT...
    cover BAY-CN max KG
    stack BAY-ROW-H|D tiers N max KG [cover N]
    container ID short|long KG POSITION [for PORT]

## Ports
A *call* is the ship's visit to a port. A plan may have one line such as `ports SGSIN MYPKG LKCMB`, with
its 1 to 255 calls still to make, in order. A port's code is five capital letters or digits, and may
repeat. A container's port has to be among them. The container is *due* at the first call there, and
one with no port is due after every call.

The ship in [example/voyage.txt](example/voyage.txt) calls first at Singapore, where
[example/singapore.txt](example/singapore.txt) loads one container.

    $ out/stow pack example/voyage.txt --out voyage.stow
    $ out/stow apply voyage.stow example/singapore.txt --port SGSIN --out onward.stow
    Unloaded: 2
      B1  long   14000 kg  from 02-01-D1  for SGSIN
      A1  short  20000 kg  from 01-01-H1  for SGSIN
    Lifted off temporarily: 2
      B2  long    8000 kg  from 02-01-D2  back to 02-01-D1  on cover 02-C1
      A3  short  15000 kg  from 01-01-H2  back to 01-01-H1  in the way in its stack
    Covers opened: 1
      02-C1
    Loaded: 1
      N1  long  12000 kg  to 02-02-D2  for LKCMB
    Overstows: 2
      B2  long   8000 kg  at 02-01-D1  for LKCMB  blocks MYPKG
      N1  long  12000 kg  at 02-02-D2  for LKCMB  blocks MYPKG  new
    Aboard: 6 on arrival, 5 on departure

`--port` makes the plan's first call, and any other port is refused. Each container for that port is
unloaded as if it had an `unload` line, and can't be shifted or diverted. The departure has the
remaining calls. Without `--port`, nothing is unloaded by itself and the calls stay, as for a late load.

Either way, the moves may have one `ports` line, which gives the departure's calls instead. They're
refused if a departing container's port isn't among the departure's calls.

The unloaded and loaded lists end with each container's port.

### Overstows
A container *blocks* those that are lower in its stack and share an end with it, and those below the
cover that its stack stands on. It's an *overstow* if one of them is due earlier than itself, since it
will then have to be lifted. That's never a reason to refuse the moves.

If the departure has calls, its overstows are listed in the same order as the unloaded list, each with
the port of the earliest container that it blocks. One that's diverted is always marked `new`. Any other
is `new` unless, on arrival, it blocked a container that was then for that port, and is still aboard.
In the example, B2 already blocked A2 on arrival, but N1 has just been put on top of C1.

### Diversions
`divert ID PORT` gives a container that arrived aboard a new port, or its first, with or without
`--port`. It's only paperwork, so nothing is lifted and no cover is opened for it. The container may
also have a `shift` line, and is lifted like any other if it's in the way.

If anything is diverted, a list of it follows the loaded one, with positions on departure. The
overstows go by the new ports. Here [example/diversion.txt](example/diversion.txt) sends C1 on to
Colombo, so N1 is no longer an overstow.

    $ out/stow apply onward.stow example/diversion.txt --out diverted.stow
    Unloaded: 0
    Lifted off temporarily: 0
    Covers opened: 0
    Loaded: 0
    Diverted: 1
      C1  long  11000 kg  at 02-02-D1  for LKCMB  was MYPKG
    Overstows: 1
      B2  long  8000 kg  at 02-01-D1  for LKCMB  blocks MYPKG
    Aboard: 5 on arrival, 5 on departure

The moves are refused if the container didn't arrive aboard, is already for PORT, is to be unloaded or
is diverted twice, or if PORT isn't among the departure's calls. To keep a container aboard past the
port that it's for, divert it in a run without `--port`, and then make the call.

They're also refused if PORT is that of `--port`, even if the ship calls there again. To take the
container off here, `unload` it. If it's meant for the later call, divert it in the next run, without
`--port`. A load may still be for a later call at this port.

## Warnings
A warning is one line on standard error. It's only given by a run that's accepted, and it changes no
list, plan or exit code.

- **A weight in tonnes.** No container weighs under 1000 kg, so `apply` warns of each one that it loads
  under that, and `pack` of each one that it packs. Exactly 1000 kg gives no warning, and nor does cargo
  that arrived aboard.
- **A forgotten `--port`.** If there's no `--port`, the departure's first call differs from the
  arrival's, and any containers depart for the arrival's first call, `apply` names that port and counts
  them, even those that the same run loads or diverts. They'd stay aboard until the ship comes back,
  which is right only if the order of its calls has changed.

## Redirecting the output
No command prints into a file that it reads or saves, by any name, or into the pipe that `--out`
names. If standard output is one, `apply` and `show` say so and exit with 2, and `pack` prints nothing
there anyway. If standard error is one, every command exits with 2 and writes nothing anywhere, not
even a message. A terminal or /dev/null is always allowed.

These can't be guarded:
- Another program that writes to the file, as in `| tee departure.stow`.
- A file that's emptied by `>` or `2>`, which the shell does before the command starts.
- A wrong command line or `--help`, whose text is printed before the files are known.
- A name that's mistyped, or that the system fails to look up. Its error still goes to standard error.

## What's proved, and what's only tested
Some of the program's rules are *proved*: the compiler has checked that they hold for every ship and
every list of moves. The rest are *tested*, which means that they've been tried on many examples.

It's proved that if your moves are accepted, no container is lost, shares a position or is left without
support, and no stack or cover departs over its limit. It's also proved that the containers to lift
are just those that you shift and those in the way, and that `--port` unloads all that arrived for that
port. It's only tested that your files are read as you meant them, that the lists are put into the right
words, and that moves which could be made aren't refused. The details follow.

### Proved of every plan
These hold in every plan that's accepted, on arrival or departure.
- The ship has at least one stack, so an empty file is never taken for a plan.
- Each container is in a position that the ship has, no two share one, and each has support.
- Each container's port, if it has one, is among the plan's calls.

When a plan is refused for shared positions, its faults name every container that shares one.

### Proved of every port call
These hold for every list of moves that's accepted. Here a *move* is an unload, a load or a shift,
including the unloads that `--port` makes by itself.
- Each arriving container is in the departure plan or the unloaded list, and never both. Those that are
  unloaded are exactly those that were asked for, and all that arrived for the port of `--port`.
  Nothing else appears but the loads.
- The port of `--port` is the plan's first call. The departure's calls are those that the moves give,
  or else the arrival's, less the one that was made.
- No container that arrived aboard departs for the port of `--port`.
- Loads and shifts end up where they were sent. No container changes its weight or length.
- A container's port changes exactly if it's diverted. Each diverted one arrived aboard, and departs
  for the port that it was given.
- A diversion never causes a lift or opens a cover: the same moves lift the same containers and open
  the same covers, whatever is diverted.
- The lifted containers are exactly those that are shifted, and those that stay aboard but are in the
  way: in or above a position that a move empties or fills, or on the cover over it. So the deck above
  a worked hold stack is cleared, and nothing is lifted with another left on top.
- The reason for each lift is true. Where several are, it's a shift first, and then a cover.
- The covers opened are exactly those that a move takes a container from below, or sends one below.
  None is opened with a container on it, and no container passes through one that's shut.
- A container that no move names stays where it was, unless it's lifted. Then it may be lower in the
  same stack.
- No stack or cover departs over its weight limit.
- The overstows are exactly the departing containers that block one due earlier. Each has the port of
  the earliest that it blocks, and is marked `new` exactly as described above.

### Proved of the lists and the warnings
These hold up to the point where the lists and the warnings are put into words.
- Each container that's unloaded, lifted, loaded, diverted or an overstow, and each cover that's
  opened, is in its list exactly once, and nothing else is.
- Each list of containers goes bay by bay. The loaded list has a bay's hold before its deck, and each
  stack from the bottom. The others have the deck first, and each stack from the top. This says
  nothing of how the lists interleave, or of the order in which lifted containers go back.
- The containers that are found too light are exactly the loads, or the packed ones, under 1000 kg.
- A forgotten `--port` is found exactly as described above, with the right port and count.

### Proved of the commands
- `apply` saves nothing but the plan of an accepted list, and only at `--out`.
- If it succeeds, it has printed the lists of those same moves. With `--out`, it doesn't print them
  until the plan is saved.
- `apply` and `pack` save only after the system has said that `--out` is none of their inputs.
  Another program could still swap the files in between.
- Each file that's read or saved has first passed the check of standard error, and no message follows
  a check that didn't pass.

### Checked before every save
The program checks that the bytes to be saved read back as the same plan, with the same calls and
ports. That's a check on each run, and isn't a proof.

### Only tested
- Workable moves and diversions are accepted, and lifted containers go as low as they can.
- Each entry of a list is printed in its turn, with the right weight, positions, reason, ports and
  `new` mark. This and the point above are compared with a model of a crane, in 5,000 port calls on
  small random ships, each made without ports, with them, and with diversions too.
- A plan with no calls is saved in version 1 of the format, in the same bytes as before plans had ports.
- Covers, the rows within a bay and the two ends of a tier are listed in order.
- The command line and the files are read as they're meant, and a damaged binary plan or a container's
  second move or `divert` line is refused. The proofs start from what was read. A text file has no
  checksum or end marker, so one that has lost some lines, or is cut within its last line, may still
  be accepted. Cut before `for PORT`, it gives that container no port.
- `apply` and `show` don't start if their standard output is a file that they read or save, and the
  check of standard error knows such a file by any name.
- Each command prints the warnings that it should, once each, and only if the run is accepted.
- What `show` prints, the exit codes and the messages of a refusal are right. That includes that each
  fault is printed, and that no other container is said to share a position.
- A crash leaves the earlier file or the whole new plan.

## Working on it
`stet prove --thorough` checks the proofs, and `stet test --thorough --scripts` runs the tests,
including the examples on this page. [NOTES.md](NOTES.md) has the rules that a change has to keep.

The commands are in src/main.stet. A port call is made in src/port_call.stet, and the rules that are
proved of it are in src/port_call_rules.stet. Each module's tests are beside it, the commands' tests are
in src/commands/, and the model of a crane is in src/crane/. The scripts in test/ run the built program.
