// These tests run the real main on a simulated machine.
import crc
import random { Rng }
import server/scenarios { CommandResult, check_all_or_nothing, run_command, write_file }

const arrival = """
  cover 02-C1 max 150000
  stack 02-01-H tiers 3 max 100000 cover 1
    container A short 10000 01-01-H1
    container B short 20000 03-01-H1
    container L long 30000 02-01-H2
  stack 02-01-D tiers 2 max 100000 cover 1
    container D long 40000 02-01-D1

  """

// Runs a test's commands on a machine that has the arrival plan in both forms.
fn with_tool(scene: fn()) {
  packed = plan_file.encode(plan_text.parse(arrival))
  scenarios.run(
    main,
    autostart: false,
    files: [("in.txt", arrival), ("in.stow", packed), ("moves", moves)],
    scene,
  )
}

fn failed(exit_code: u8, messages: [Str]) -> CommandResult {
  CommandResult { exit_code, stderr: messages.map(message => "stow: {message}\n").join("") }
}

test "show prints what pack was given" with scenarios {
  with_tool(() => {
    expect run_command("pack in.txt -o new.stow") == CommandResult {}
    expect run_command("show new.stow") == CommandResult { stdout: arrival }
  })
}

test "an overweight plan can be packed and shown, with a warning" with scenarios {
  with_tool(() => {
    heavy = arrival.replace("long 40000", "long 100001")
    write_file("heavy.txt", heavy)
    expect run_command("pack heavy.txt -o heavy.stow") == CommandResult {}
    warning = "stack 02-01-D bears 100001 kg, which is 1 kg over its limit of 100000 kg"
    expect run_command("show heavy.stow")
      == CommandResult { stdout: heavy, stderr: "stow: warning: {warning}\n" }
  })
}

test "pack writes nothing if the text is wrong" with scenarios {
  with_tool(() => {
    write_file("bad.txt", "cover 02-C1 max 1\ncover 02-C1 max 2")
    expect run_command("pack bad.txt -o out")
      == failed(1, ["bad.txt:2: cover 02-C1 is listed twice"])
    write_file("bad.txt", arrival + "container X short 1 01-01-D1")
    expect run_command("pack bad.txt -o out")
      == failed(1, ["bad.txt: X at 01-01-D1 shares a position with D"])
    expect scenarios.read_file("out") is none
  })
}

// An empty text is what `pack` gets in a pipe from a `show` that failed.
test "a text with no ship in it doesn't replace a plan" with scenarios {
  nothing = each("", "# Arrival\n", "cover 02-C1 max 150\n")
  with_tool(() => {
    write_file("bad.txt", nothing)
    expect run_command("pack bad.txt -o in.stow") == failed(1, ["bad.txt: the ship has no stacks"])
    expect run_command("show in.stow") == CommandResult { stdout: arrival }
  })
}

test "each kind of failure has its exit code" with scenarios {
  with_tool(() => {
    expect run_command("show in.txt") == failed(1, ["in.txt: this isn't a binary stowage plan"])
    expect run_command("show x") == failed(2, ["x: no such file or folder"])
    expect run_command("pack in.txt -o ./in.txt") == failed(2, ["--out would overwrite in.txt"])
    expect run_command("pack in.txt").exit_code == 2
    expect run_command("pack in.txt -o x/y") == failed(3, ["x/y: no such file or folder"])
  })
}

test "whatever fails, pack writes all of the plan or none" with scenarios {
  with_tool(() => check_all_or_nothing("pack in.txt -o out", reads: ["show out"]))
}

const moves = "unload A\nload N short 5000 01-01-H1\n"

const lists = """
  Unloaded: 1
    A  short  10000 kg  from 01-01-H1
  Lifted off temporarily: 2
    D  long  40000 kg  from 02-01-D1  back to 02-01-D1  on cover 02-C1
    L  long  30000 kg  from 02-01-H2  back to 02-01-H2  in the way in its stack
  Covers opened: 1
    02-C1
  Loaded: 1
    N  short  5000 kg  to 01-01-H1
  Aboard: 4 on arrival, 4 on departure

  """

test "apply prints the lists, and writes the departure plan" with scenarios {
  with_tool(() => {
    expect run_command("apply in.stow moves -o out") == CommandResult { stdout: lists }
    expect run_command("show out").stdout == arrival.replace("A short 10000", "N short 5000")
    expect run_command("show in.stow").stdout == arrival
  })
}

test "without --out, apply only checks the moves" with scenarios {
  with_tool(() => {
    stderr = "stow: no departure plan was written, since there's no --out\n"
    expect run_command("apply in.stow moves") == CommandResult { stdout: lists, stderr }
  })
}

test "a comment doesn't hide the rest of a file whose lines end in CR" with scenarios {
  with_tool(() => {
    write_file("cr.txt", "# Arrival\n{arrival}".replace("\n", "\r"))
    write_file("cr_moves", "# Singapore\n{moves}".replace("\n", "\r"))
    expect run_command("apply in.stow cr_moves -o out") == CommandResult { stdout: lists }
    expect run_command("pack cr.txt -o out") == CommandResult {}
    expect run_command("show out") == CommandResult { stdout: arrival }
  })
}

table Refused | moves: Str                   | message: Str {
  misspelled  | "\nunload a"                 | "bad:2: expected an id of 1 to 11 capital letters and digits, but found \"a\""
  absent      | "unload X"                   | "bad: X isn't aboard"
  present     | "load A long 1 02-01-D2"     | "bad: A can't be loaded, since it's already aboard"
  length      | "shift A 02-01-D2"           | "bad: A is the wrong length for 02-01-D2"
  taken       | "load N short 1 03-01-D1"    | "bad: on departure, N at 03-01-D1 shares a position with D"
  nowhere     | "shift D 06-01-D1"           | "bad: on departure, D is at 06-01-D1, which this ship doesn't have"
  floating    | "load N short 1 01-01-D2"    | "bad: on departure, N at 01-01-D2 has no support: it needs a short container right below it"
  heavy       | "load N long 60001 02-01-D2" | "bad: on departure, stack 02-01-D bears 100001 kg, which is 1 kg over its limit of 100000 kg"
}

test "refused moves print no lists, and leave the output file as it was" with scenarios {
  refused = each(Refused.all)
  with_tool(() => {
    write_file("bad", refused.moves)
    write_file("out", "earlier")
    expect run_command("apply in.stow bad -o out") == failed(1, [refused.message])
    expect scenarios.read_file("out") == "earlier"
  })
}

test "a refusal lists all the mistakes of the first kind, and no others" with scenarios {
  with_tool(() => {
    var bad = "load N long 110001 02-01-D2\n"
    write_file("bad", bad)
    expect run_command("apply in.stow bad") == failed(1, [
      "bad: on departure, stack 02-01-D bears 150001 kg, which is 50001 kg over its limit of 100000 kg",
      "bad: on departure, cover 02-C1 bears 150001 kg, which is 1 kg over its limit of 150000 kg",
    ])

    bad.add("unload A\nload M long 1 02-01-D3\n")
    write_file("bad", bad)
    expect run_command("apply in.stow bad") == failed(1, [
      "bad: on departure, M is at 02-01-D3, which this ship doesn't have",
      "bad: on departure, L at 02-01-H2 has no support:"
        + " it needs a long container or two short ones right below it",
    ])

    bad.add("unload X\nunload Y\n")
    write_file("bad", bad)
    expect run_command("apply in.stow bad")
      == failed(1, ["bad: X isn't aboard", "bad: Y isn't aboard"])

    bad.add("unload X\nunload A\n")
    write_file("bad", bad)
    expect run_command("apply in.stow bad")
      == failed(1, ["bad:6: X already has a move", "bad:7: A already has a move"])
  })
}

// A sealed file has the right checksum for its damage.
table Damage    | offset: Int | byte: u8 | is_sealed: Bool | faults: Str {
  weight        | 32          | 11       | false           | "the file is damaged or cut short: its checksum is wrong"
  no_such_cover | 19          | 2        | true            | "stack 02-01-H names cover 02-C2, which isn't listed before it"
  off_the_cover | 53          | 0        | true            | "stacks 02-01-D and 02-01-H share a row, but not a cover"
  floating      | 62          | 2        | true            | "D at 02-01-D2 has no support: it needs a long container or two short ones right below it"
  overlapping   | 44          | 1        | true            | "L at 02-01-H1 shares a position with A\nL at 02-01-H1 shares a position with B"
}

test "each command refuses a damaged plan, and leaves the output file as it was" with scenarios {
  damage = each(Damage.all)
  command = each("show bad", "apply bad moves -o out")
  var file = plan_file.encode(plan_text.parse(arrival))
  file[damage.offset] = damage.byte
  if damage.is_sealed {
    file.truncate(file.size - 4)
    file.put_be32(crc.crc32(0, file))
  }

  faults: List<Text> = damage.faults.lines().map(fault => "bad: {fault}")
  with_tool(() => {
    write_file("bad", file)
    write_file("out", "earlier")
    expect run_command(command) == failed(1, faults.map(fault => fault[..]))
    expect scenarios.read_file("out") == "earlier"
  })
}

test "apply overwrites neither of its inputs" with scenarios {
  input = each("in.stow", "moves")
  with_tool(() => {
    expect run_command("apply in.stow moves -o {input}")
      == failed(2, ["--out would overwrite {input}"])
  })
}

test "there are no lists for a plan that couldn't be saved" with scenarios {
  with_tool(() => {
    expect run_command("apply in.stow moves -o x/y") == failed(3, ["x/y: no such file or folder"])
  })
}

test "whatever fails, apply writes all of the plan or none" with scenarios {
  with_tool(() => check_all_or_nothing("apply in.stow moves -o out", reads: [
    "show out", "show in.stow",
  ]))
}

test "--out replaces an earlier plan" with scenarios {
  with_tool(() => {
    expect run_command("pack in.txt -o out") == CommandResult {}
    expect run_command("apply in.stow moves -o out") == CommandResult { stdout: lists }
    expect run_command("show out").stdout == arrival.replace("A short 10000", "N short 5000")
  })
}

test "whatever fails, an earlier plan is kept whole or replaced whole" with scenarios {
  with_tool(() => {
    expect run_command("pack in.txt -o out") == CommandResult {}
    check_all_or_nothing("apply in.stow moves -o out", reads: ["show out", "show in.stow"])
  })
}

test "a port that isn't due is refused, with the one that is" with scenarios {
  port = each("MYPKG", "NLRTM", "sgsin")
  with_tool(() => {
    expect run_command("apply in.stow moves --port {port} -o out")
      == failed(1, ["in.stow: no call is due, so none can be made at {port}"])
    write_file("calls.txt", "ports SGSIN MYPKG\n{arrival}")
    expect run_command("pack calls.txt -o calls") == CommandResult {}
    expect run_command("apply calls moves --port {port} -o out")
      == failed(1, ["calls: the call that's due is at SGSIN, and not at {port}"])
    expect scenarios.read_file("out") is none
  })
}

test "after its last call, a plan is saved as if it had never had any" with scenarios {
  with_tool(() => {
    write_file("last.txt", "ports SGSIN\n" + arrival.replace("01-01-H1", "01-01-H1 for SGSIN"))
    write_file("load", "load N short 5000 01-01-H1")
    expect run_command("pack last.txt -o last") == CommandResult {}
    expect run_command("apply last load --port SGSIN -o out")
      == CommandResult { stdout: lists.replace("from 01-01-H1", "from 01-01-H1  for SGSIN") }
    expect run_command("apply in.stow moves -o plain") == CommandResult { stdout: lists }
    expect scenarios.read_file_bytes("out") == scenarios.read_file_bytes("plain")
  })
}

const voyage_ship = """
  ports SGSIN MYPKG LKCMB NLRTM

  cover 02-C1 max 120000
  stack 02-01-H tiers 3 max 90000 cover 1
    container A1 short 20000 01-01-H1 for SGSIN
    container A2 short 18000 03-01-H1 for MYPKG
    container A3 short 15000 01-01-H2 for NLRTM
    container A4 short 9000 03-01-H2 for LKCMB
  stack 02-01-D tiers 3 max 70000 cover 1
    container B1 long 14000 02-01-D1 for SGSIN
    container B2 long 8000 02-01-D2 for MYPKG
  stack 02-02-H tiers 3 max 90000 cover 1
  stack 02-02-D tiers 3 max 70000 cover 1
    container B3 short 7000 03-02-D1
  stack 02-03-D tiers 3 max 70000
    container C1 long 11000 02-03-D1 for LKCMB
    container C2 long 10000 02-03-D2 for NLRTM

  """

const singapore_moves = """
  unload B1
  unload C2
  load N1 long 12000 02-03-D2 for NLRTM
  load N2 short 16000 01-02-H1 for MYPKG
  load N3 short 4000 03-02-H1

  """

// Runs a test's commands once the ship has been packed as a.stow, and has left Singapore as d.stow.
fn on_voyage(scene: fn()) {
  with_tool(() => {
    write_file("ship.txt", voyage_ship)
    write_file("moves.txt", singapore_moves)
    write_file("none.txt", "# no moves\n")
    expect run_command("pack ship.txt --out a.stow") == CommandResult {}
    expect run_command("apply a.stow moves.txt --port SGSIN --out d.stow") == CommandResult {
      stdout: """
        Unloaded: 3
          B1  long   14000 kg  from 02-01-D1  for SGSIN
          C2  long   10000 kg  from 02-03-D2  for NLRTM
          A1  short  20000 kg  from 01-01-H1  for SGSIN
        Lifted off temporarily: 3
          B2  long    8000 kg  from 02-01-D2  back to 02-01-D1  on cover 02-C1
          B3  short   7000 kg  from 03-02-D1  back to 03-02-D1  on cover 02-C1
          A3  short  15000 kg  from 01-01-H2  back to 01-01-H1  in the way in its stack
        Covers opened: 1
          02-C1
        Loaded: 3
          N2  short  16000 kg  to 01-02-H1  for MYPKG
          N3  short   4000 kg  to 03-02-H1
          N1  long   12000 kg  to 02-03-D2  for NLRTM
        Overstows: 3
          B3  short   7000 kg  at 03-02-D1  for none   blocks MYPKG
          N1  long   12000 kg  at 02-03-D2  for NLRTM  blocks LKCMB  new
          A4  short   9000 kg  at 03-01-H2  for LKCMB  blocks MYPKG
        Aboard: 9 on arrival, 9 on departure

        """,
    }

    scene()
  })
}

test "a call unloads its cargo, lists the overstows and leaves the remaining calls" with scenarios {
  on_voyage(() => {
    expect run_command("show d.stow") == CommandResult {
      stdout: """
        ports MYPKG LKCMB NLRTM

        cover 02-C1 max 120000
        stack 02-01-H tiers 3 max 90000 cover 1
          container A3 short 15000 01-01-H1 for NLRTM
          container A2 short 18000 03-01-H1 for MYPKG
          container A4 short 9000 03-01-H2 for LKCMB
        stack 02-01-D tiers 3 max 70000 cover 1
          container B2 long 8000 02-01-D1 for MYPKG
        stack 02-02-H tiers 3 max 90000 cover 1
          container N2 short 16000 01-02-H1 for MYPKG
          container N3 short 4000 03-02-H1
        stack 02-02-D tiers 3 max 70000 cover 1
          container B3 short 7000 03-02-D1
        stack 02-03-D tiers 3 max 70000
          container C1 long 11000 02-03-D1 for LKCMB
          container N1 long 12000 02-03-D2 for NLRTM

        """,
    }

    expect run_command("apply d.stow none.txt --port MYPKG --out e.stow") == CommandResult {
      stdout: """
        Unloaded: 3
          B2  long    8000 kg  from 02-01-D1  for MYPKG
          A2  short  18000 kg  from 03-01-H1  for MYPKG
          N2  short  16000 kg  from 01-02-H1  for MYPKG
        Lifted off temporarily: 2
          B3  short  7000 kg  from 03-02-D1  back to 03-02-D1  on cover 02-C1
          A4  short  9000 kg  from 03-01-H2  back to 03-01-H1  in the way in its stack
        Covers opened: 1
          02-C1
        Loaded: 0
        Overstows: 2
          B3  short   7000 kg  at 03-02-D1  for none   blocks LKCMB
          N1  long   12000 kg  at 02-03-D2  for NLRTM  blocks LKCMB
        Aboard: 9 on arrival, 6 on departure

        """,
    }
  })
}

test "a late load makes no call, and can change the calls" with scenarios {
  on_voyage(() => {
    write_file(
      "late.txt",
      "ports MYPKG NLRTM LKCMB SGSIN MYPKG\nload N4 long 6000 02-01-D2 for SGSIN\n",
    )
    expect run_command("apply d.stow late.txt --out late.stow") == CommandResult {
      stdout: """
        Unloaded: 0
        Lifted off temporarily: 0
        Covers opened: 0
        Loaded: 1
          N4  long  6000 kg  to 02-01-D2  for SGSIN
        Overstows: 3
          N4  long   6000 kg  at 02-01-D2  for SGSIN  blocks MYPKG  new
          B3  short  7000 kg  at 03-02-D1  for none   blocks MYPKG
          A4  short  9000 kg  at 03-01-H2  for LKCMB  blocks MYPKG
        Aboard: 9 on arrival, 10 on departure

        """,
    }
  })
}

test "a call can't be made twice, or carry a container past its port" with scenarios {
  on_voyage(() => {
    expect run_command("apply d.stow none.txt --port SGSIN --out x.stow")
      == failed(1, ["d.stow: the call that's due is at MYPKG, and not at SGSIN"])

    write_file("shift.txt", "shift B1 02-03-D3\n")
    expect run_command("apply a.stow shift.txt --port SGSIN --out x.stow")
      == failed(1, ["shift.txt: B1 can't be shifted, since it's for this port"])

    write_file("omit.txt", "ports LKCMB NLRTM\n")
    expect run_command("apply a.stow omit.txt --port SGSIN --out x.stow") == failed(1, [
      "omit.txt: on departure, A2 is for MYPKG, which isn't among the calls still to make",
      "omit.txt: on departure, B2 is for MYPKG, which isn't among the calls still to make",
    ])
    expect scenarios.read_file_bytes("x.stow") is none
  })
}

test "diversions are listed with no crane work, and the overstows go by the new ports"
    with scenarios {
  on_voyage(() => {
    write_file("sold.txt", "divert A4 NLRTM\ndivert C1 MYPKG\ndivert B3 MYPKG\n")
    expect run_command("apply a.stow sold.txt --out sold.stow") == CommandResult {
      stdout: """
        Unloaded: 0
        Lifted off temporarily: 0
        Covers opened: 0
        Loaded: 0
        Diverted: 3
          B3  short   7000 kg  at 03-02-D1  for MYPKG  was none
          C1  long   11000 kg  at 02-03-D1  for MYPKG  was LKCMB
          A4  short   9000 kg  at 03-01-H2  for NLRTM  was LKCMB
        Overstows: 5
          B2  long    8000 kg  at 02-01-D2  for MYPKG  blocks SGSIN
          B3  short   7000 kg  at 03-02-D1  for MYPKG  blocks SGSIN  new
          C2  long   10000 kg  at 02-03-D2  for NLRTM  blocks MYPKG  new
          A3  short  15000 kg  at 01-01-H2  for NLRTM  blocks SGSIN
          A4  short   9000 kg  at 03-01-H2  for NLRTM  blocks MYPKG  new
        Aboard: 9 on arrival, 9 on departure

        """,
    }
  })
}

test "a diverted container is lifted or shifted like any other, and saved with its new port"
    with scenarios {
  on_voyage(() => {
    write_file(
      "work.txt",
      "divert B2 NLRTM\ndivert C2 LKCMB\nshift C2 02-02-H1\nload N1 long 12000 02-03-D2 for MYPKG\n",
    )
    expect run_command("apply a.stow work.txt --port SGSIN --out d.stow") == CommandResult {
      stdout: """
        Unloaded: 2
          B1  long   14000 kg  from 02-01-D1  for SGSIN
          A1  short  20000 kg  from 01-01-H1  for SGSIN
        Lifted off temporarily: 4
          B2  long    8000 kg  from 02-01-D2  back to 02-01-D1  on cover 02-C1
          B3  short   7000 kg  from 03-02-D1  back to 03-02-D1  on cover 02-C1
          C2  long   10000 kg  from 02-03-D2  back to 02-02-H1  shifted
          A3  short  15000 kg  from 01-01-H2  back to 01-01-H1  in the way in its stack
        Covers opened: 1
          02-C1
        Loaded: 1
          N1  long  12000 kg  to 02-03-D2  for MYPKG
        Diverted: 2
          B2  long   8000 kg  at 02-01-D1  for NLRTM  was MYPKG
          C2  long  10000 kg  at 02-02-H1  for LKCMB  was NLRTM
        Overstows: 3
          B2  long   8000 kg  at 02-01-D1  for NLRTM  blocks MYPKG  new
          B3  short  7000 kg  at 03-02-D1  for none   blocks MYPKG
          A4  short  9000 kg  at 03-01-H2  for LKCMB  blocks MYPKG
        Aboard: 9 on arrival, 8 on departure

        """,
    }

    expect run_command("show d.stow") == CommandResult {
      stdout: """
        ports MYPKG LKCMB NLRTM

        cover 02-C1 max 120000
        stack 02-01-H tiers 3 max 90000 cover 1
          container A3 short 15000 01-01-H1 for NLRTM
          container A2 short 18000 03-01-H1 for MYPKG
          container A4 short 9000 03-01-H2 for LKCMB
        stack 02-01-D tiers 3 max 70000 cover 1
          container B2 long 8000 02-01-D1 for NLRTM
        stack 02-02-H tiers 3 max 90000 cover 1
          container C2 long 10000 02-02-H1 for LKCMB
        stack 02-02-D tiers 3 max 70000 cover 1
          container B3 short 7000 03-02-D1
        stack 02-03-D tiers 3 max 70000
          container C1 long 11000 02-03-D1 for LKCMB
          container N1 long 12000 02-03-D2 for MYPKG

        """,
    }
  })
}

test "a call can be dropped once its cargo is diverted, which then leaves at its new port"
    with scenarios {
  on_voyage(() => {
    write_file("dropped.txt", "ports LKCMB NLRTM\ndivert A2 LKCMB\ndivert B2 LKCMB\n")
    expect run_command("apply a.stow dropped.txt --port SGSIN --out e.stow") == CommandResult {
      stdout: """
        Unloaded: 2
          B1  long   14000 kg  from 02-01-D1  for SGSIN
          A1  short  20000 kg  from 01-01-H1  for SGSIN
        Lifted off temporarily: 3
          B2  long    8000 kg  from 02-01-D2  back to 02-01-D1  on cover 02-C1
          B3  short   7000 kg  from 03-02-D1  back to 03-02-D1  on cover 02-C1
          A3  short  15000 kg  from 01-01-H2  back to 01-01-H1  in the way in its stack
        Covers opened: 1
          02-C1
        Loaded: 0
        Diverted: 2
          B2  long    8000 kg  at 02-01-D1  for LKCMB  was MYPKG
          A2  short  18000 kg  at 03-01-H1  for LKCMB  was MYPKG
        Overstows: 2
          B3  short   7000 kg  at 03-02-D1  for none   blocks LKCMB
          C2  long   10000 kg  at 02-03-D2  for NLRTM  blocks LKCMB
        Aboard: 9 on arrival, 7 on departure

        """,
    }

    expect run_command("apply e.stow none.txt --port LKCMB --out f.stow") == CommandResult {
      stdout: """
        Unloaded: 4
          B2  long    8000 kg  from 02-01-D1  for LKCMB
          C1  long   11000 kg  from 02-03-D1  for LKCMB
          A4  short   9000 kg  from 03-01-H2  for LKCMB
          A2  short  18000 kg  from 03-01-H1  for LKCMB
        Lifted off temporarily: 2
          B3  short   7000 kg  from 03-02-D1  back to 03-02-D1  on cover 02-C1
          C2  long   10000 kg  from 02-03-D2  back to 02-03-D1  in the way in its stack
        Covers opened: 1
          02-C1
        Loaded: 0
        Overstows: 1
          B3  short  7000 kg  at 03-02-D1  for none  blocks NLRTM
        Aboard: 7 on arrival, 3 on departure

        """,
    }
  })
}

table BadDiversion | moves: Str                                 | message: Str {
  absent           | "divert Z9 NLRTM"                          | "bad: Z9 can't be diverted, since it didn't arrive aboard"
  loaded           | "load N1 long 1 02-03-D3\ndivert N1 NLRTM" | "bad: N1 can't be diverted, since it didn't arrive aboard"
  unloaded         | "divert C2 LKCMB\nunload C2"               | "bad: C2 can't be diverted, since it's to be unloaded"
  same_port        | "divert C2 NLRTM"                          | "bad: C2 can't be diverted, since it's already for that port"
  twice            | "divert C2 LKCMB\ndivert C2 MYPKG"         | "bad:2: C2 already has a diversion"
  no_call          | "divert C2 USNYC"                          | "bad: on departure, C2 is for USNYC, which isn't among the calls still to make"
}

test "a diversion that can't be made names its container, and nothing is written" with scenarios {
  bad = each(BadDiversion.all)
  option = each("", " --port SGSIN")
  on_voyage(() => {
    write_file("bad", bad.moves)
    expect run_command("apply a.stow bad --out x.stow{option}") == failed(1, [bad.message])
    expect scenarios.read_file_bytes("x.stow") is none
  })
}

test "a diversion doesn't keep a container aboard at the call that it's due at" with scenarios {
  on_voyage(() => {
    write_file("bad", "divert B1 MYPKG")
    expect run_command("apply a.stow bad --port SGSIN --out x.stow")
      == failed(1, ["bad: B1 can't be diverted, since it's for this port"])
    expect scenarios.read_file_bytes("x.stow") is none
  })
}

const loop_moves = "ports MYPKG LKCMB NLRTM SGSIN\n"

fn skipped_call_warning(port: Str, count: Int) -> Text {
  "stow: warning: {port} is no longer the first call, but the ship departs with"
    + " {count.with_noun("container", "containers")} for it:"
    + " to make that call now, add --port {port}\n"
}

test "a loop's calls without --port are accepted, with a warning" with scenarios {
  on_voyage(() => {
    write_file("loop.txt", loop_moves)
    expect run_command("apply a.stow loop.txt --out l.stow") == CommandResult {
      stdout: """
        Unloaded: 0
        Lifted off temporarily: 0
        Covers opened: 0
        Loaded: 0
        Overstows: 4
          B1  long   14000 kg  at 02-01-D1  for SGSIN  blocks MYPKG
          B3  short   7000 kg  at 03-02-D1  for none   blocks MYPKG
          C2  long   10000 kg  at 02-03-D2  for NLRTM  blocks LKCMB
          A4  short   9000 kg  at 03-01-H2  for LKCMB  blocks MYPKG
        Aboard: 9 on arrival, 9 on departure

        """,
      stderr: skipped_call_warning("SGSIN", 2),
    }

    expect run_command("show l.stow").stdout
      == voyage_ship.replace("ports SGSIN MYPKG LKCMB NLRTM\n", loop_moves)
  })
}

const drawn_ports: List<Text> = ["SGSIN", "MYPKG", "LKCMB"]
const drawn_weights: List<Int> = [1, 30, 999, 1000, 1001, 9000, 30000]

// Returns up to three calls, which may repeat.
fn any_calls(edit rng: Rng) -> List<Text> {
  List.filled_by(rng.below(4), _ => drawn_ports[rng.below(drawn_ports.size)])
}

fn ports_line(calls: [Text]) -> Text {
  if calls.is_empty() { "" } else { "ports {calls.join(" ")}\n" }
}

data Drawn { ship: Text, moves: Text, options: Text }

// Each container has a stack to itself, so the moves are seldom refused but for their ports.
fn any_run(edit rng: Rng) -> Drawn {
  calls = any_calls(edit rng)
  new_calls = any_calls(edit rng)
  var ship = ports_line(calls), listed = ports_line(new_calls)
  for row in 1..=3 {
    ship.add("stack 02-0{row}-D tiers 1 max 90000\n")
    kg = drawn_weights[rng.below(drawn_weights.size)]
    var container = "C{row} long {kg} 02-0{row}-D1"
    if rng.below(4) != 0 and rng.choice(calls) is some(port) { container.add(" for {port}") }
    if rng.below(4) == 0 {
      listed.add("load {container}\n")
      continue
    }

    ship.add("container {container}\n")
    match rng.below(6) {
      0 => listed.add("unload C{row}\n")
      1 => if rng.choice(new_calls + calls) is some(port) { listed.add("divert C{row} {port}\n") }
      2 => {
        ship.add("stack 06-0{row}-D tiers 1 max 90000\n")
        listed.add("shift C{row} 06-0{row}-D1\n")
      }
      else => {}
    }
  }

  options: Text = if rng.below(4) == 0 and calls.first() is some(due) {
    " --port {due}"
  } else {
    ""
  }

  Drawn { ship, moves: listed, options }
}

fn first_call(plan: Str) -> Str? {
  if plan.words().list() is ["ports", first, ..] { first } else { none }
}

// The warnings for the lines of a plan or of moves that give a weight.
fn weight_warnings(text: Str) -> Text {
  var warnings = ""
  for line in text.lines() {
    if line.words().list() is ["container" | "load", id, _, digits, ..]
        and digits.to_int() is some(kg)
        and kg < 1000 {
      warnings.add(light_warning(id, kg))
    }
  }

  warnings
}

// The warning that an accepted run should give of its calls, going by the text of its two plans.
fn Drawn.call_warning(self, departure: Str) -> Text {
  due = first_call(@ship) else return ""
  count = departure.count(" for {due}\n")
  if @options.is_empty() and first_call(departure) != due and count > 0 {
    skipped_call_warning(due, count)
  } else {
    ""
  }
}

test "a run gives the warnings that its plans call for, and none if it's refused" with scenarios {
  set_time_limit(120s)
  var skipped = 0, light = 0, silent = 0, refused = 0
  for seed in 0..600 {
    var rng = random.new(seed)
    drawn = any_run(edit rng)
    with_tool(() => {
      write_file("ship.txt", drawn.ship)
      write_file("moves", drawn.moves)
      expect run_command("pack ship.txt -o a.stow")
        == CommandResult { stderr: weight_warnings(drawn.ship) }
      done = run_command("apply a.stow moves -o d.stow{drawn.options}")
      if done.exit_code != 0 {
        expect done.exit_code == 1 and not done.stderr.contains("warning")
        refused += 1
        return
      }

      shown = run_command("show d.stow")
      expect shown.exit_code == 0 and shown.stderr == ""
      expect done.stderr == weight_warnings(drawn.moves) + drawn.call_warning(shown.stdout)
      if done.stderr.is_empty() { silent += 1 }
      if done.stderr.contains("--port") { skipped += 1 }
      if done.stderr.contains("kilograms") { light += 1 }
    })
  }

  expect skipped > 20 and light > 20 and silent > 20 and refused > 20
}

fn light_warning(id: Str, kg: Int) -> Text {
  "stow: warning: {id} weighs {kg} kg, which is too light for a container: weights are in kilograms\n"
}

test "a load whose weight is in tonnes is accepted, with a warning" with scenarios {
  on_voyage(() => {
    write_file("tonnes.txt", "load N1 long 30 02-01-H3\n")
    expect run_command("apply a.stow tonnes.txt --out t.stow") == CommandResult {
      stdout: """
        Unloaded: 0
        Lifted off temporarily: 3
          B2  long    8000 kg  from 02-01-D2  back to 02-01-D2  on cover 02-C1
          B1  long   14000 kg  from 02-01-D1  back to 02-01-D1  on cover 02-C1
          B3  short   7000 kg  from 03-02-D1  back to 03-02-D1  on cover 02-C1
        Covers opened: 1
          02-C1
        Loaded: 1
          N1  long  30 kg  to 02-01-H3
        Overstows: 6
          B2  long    8000 kg  at 02-01-D2  for MYPKG  blocks SGSIN
          B3  short   7000 kg  at 03-02-D1  for none   blocks SGSIN
          C2  long   10000 kg  at 02-03-D2  for NLRTM  blocks LKCMB
          N1  long      30 kg  at 02-01-H3  for none   blocks SGSIN  new
          A3  short  15000 kg  at 01-01-H2  for NLRTM  blocks SGSIN
          A4  short   9000 kg  at 03-01-H2  for LKCMB  blocks MYPKG
        Aboard: 9 on arrival, 10 on departure

        """,
      stderr: light_warning("N1", 30),
    }

    expect run_command("apply a.stow tonnes.txt").stderr
      == light_warning("N1", 30) + "stow: no departure plan was written, since there's no --out\n"
    expect run_command("apply a.stow tonnes.txt --out x/y")
      == failed(3, ["x/y: no such file or folder"])

    // It has now arrived aboard.
    write_file("shift.txt", "shift N1 02-02-H1\n")
    shifted = run_command("apply t.stow shift.txt --out u.stow")
    expect shifted.exit_code == 0 and shifted.stderr == ""
  })
}

test "pack warns of a container under 1000 kg" with scenarios {
  light = """
    stack 02-01-D tiers 2 max 90000
      container S1 short 1000 01-01-D1
      container S2 short 999 03-01-D1

    """
  with_tool(() => {
    write_file("light.txt", light)
    expect run_command("pack light.txt --out light.stow")
      == CommandResult { stderr: light_warning("S2", 999) }
    expect run_command("show light.stow") == CommandResult { stdout: light }
    expect run_command("pack light.txt --out x/y") == failed(3, ["x/y: no such file or folder"])
  })
}

test "a diversion to this port is refused, even if the ship calls here again" with scenarios {
  calls = each(loop_moves, "")
  on_voyage(() => {
    write_file("here.txt", "{calls}divert A2 SGSIN\n")
    expect run_command("apply a.stow here.txt --port SGSIN --out x.stow") == failed(1, [
      "here.txt: A2 can't be diverted, since that's the port of this call: to take it off here, use `unload`",
    ])
    expect scenarios.read_file_bytes("x.stow") is none
  })
}

test "a container can be diverted to a later call here, once this one is made" with scenarios {
  on_voyage(() => {
    write_file("loop.txt", loop_moves)
    expect run_command("apply a.stow loop.txt --port SGSIN --out d.stow") == CommandResult {
      stdout: """
        Unloaded: 2
          B1  long   14000 kg  from 02-01-D1  for SGSIN
          A1  short  20000 kg  from 01-01-H1  for SGSIN
        Lifted off temporarily: 3
          B2  long    8000 kg  from 02-01-D2  back to 02-01-D1  on cover 02-C1
          B3  short   7000 kg  from 03-02-D1  back to 03-02-D1  on cover 02-C1
          A3  short  15000 kg  from 01-01-H2  back to 01-01-H1  in the way in its stack
        Covers opened: 1
          02-C1
        Loaded: 0
        Overstows: 3
          B3  short   7000 kg  at 03-02-D1  for none   blocks MYPKG
          C2  long   10000 kg  at 02-03-D2  for NLRTM  blocks LKCMB
          A4  short   9000 kg  at 03-01-H2  for LKCMB  blocks MYPKG
        Aboard: 9 on arrival, 7 on departure

        """,
    }

    write_file("later.txt", "divert A2 SGSIN\n")
    expect run_command("apply d.stow later.txt --out e.stow") == CommandResult {
      stdout: """
        Unloaded: 0
        Lifted off temporarily: 0
        Covers opened: 0
        Loaded: 0
        Diverted: 1
          A2  short  18000 kg  at 03-01-H1  for SGSIN  was MYPKG
        Overstows: 2
          B3  short   7000 kg  at 03-02-D1  for none   blocks LKCMB
          C2  long   10000 kg  at 02-03-D2  for NLRTM  blocks LKCMB
        Aboard: 7 on arrival, 7 on departure

        """,
    }
  })
}

test "a long container over two short ones is refused for both" with scenarios {
  on_voyage(() => {
    write_file("clash.txt", "load N1 long 12000 02-01-H2\n")
    expect run_command("apply a.stow clash.txt --out x.stow") == failed(1, [
      "clash.txt: on departure, N1 at 02-01-H2 shares a position with A3",
      "clash.txt: on departure, N1 at 02-01-H2 shares a position with A4",
    ])

    write_file("clash.txt", voyage_ship + "container N1 long 12000 02-01-H2\n")
    expect run_command("pack clash.txt --out x.stow") == failed(1, [
      "clash.txt: N1 at 02-01-H2 shares a position with A3",
      "clash.txt: N1 at 02-01-H2 shares a position with A4",
    ])
    expect scenarios.read_file_bytes("x.stow") is none
  })
}
