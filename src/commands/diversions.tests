// Diverting containers to other ports.
import server/scenarios { CommandResult, run_command, write_file }
import ../main { failed }
import ./ships { loop_moves, with_voyage_ship }

test "diversions are listed with no crane work, and the overstows go by the new ports"
    with scenarios {
  with_voyage_ship(() => {
    write_file("sold.txt", "divert A4 NLRTM\ndivert C1 MYPKG\ndivert B3 MYPKG\n")
    expect run_command("apply a.stow sold.txt --out sold.stow") == CommandResult {
      stdout: """
        Unloaded: 0
        Lifted off temporarily: 0
        Covers opened: 0
        Loaded: 0
        Diverted: 3
          B3  short   7000 kg  at 03-02-D1  for MYPKG  was none
          C1  long   11000 kg  at 02-03-D1  for MYPKG  was LKCMB
          A4  short   9000 kg  at 03-01-H2  for NLRTM  was LKCMB
        Overstows: 5
          B2  long    8000 kg  at 02-01-D2  for MYPKG  blocks SGSIN
          B3  short   7000 kg  at 03-02-D1  for MYPKG  blocks SGSIN  new
          C2  long   10000 kg  at 02-03-D2  for NLRTM  blocks MYPKG  new
          A3  short  15000 kg  at 01-01-H2  for NLRTM  blocks SGSIN
          A4  short   9000 kg  at 03-01-H2  for NLRTM  blocks MYPKG  new
        Aboard: 9 on arrival, 9 on departure

        """,
    }
  })
}

test "a diverted container is lifted or shifted like any other, and saved with its new port"
    with scenarios {
  with_voyage_ship(() => {
    write_file(
      "work.txt",
      "divert B2 NLRTM\ndivert C2 LKCMB\nshift C2 02-02-H1\nload N1 long 12000 02-03-D2 for MYPKG\n",
    )
    expect run_command("apply a.stow work.txt --port SGSIN --out d.stow") == CommandResult {
      stdout: """
        Unloaded: 2
          B1  long   14000 kg  from 02-01-D1  for SGSIN
          A1  short  20000 kg  from 01-01-H1  for SGSIN
        Lifted off temporarily: 4
          B2  long    8000 kg  from 02-01-D2  back to 02-01-D1  on cover 02-C1
          B3  short   7000 kg  from 03-02-D1  back to 03-02-D1  on cover 02-C1
          C2  long   10000 kg  from 02-03-D2  back to 02-02-H1  shifted
          A3  short  15000 kg  from 01-01-H2  back to 01-01-H1  in the way in its stack
        Covers opened: 1
          02-C1
        Loaded: 1
          N1  long  12000 kg  to 02-03-D2  for MYPKG
        Diverted: 2
          B2  long   8000 kg  at 02-01-D1  for NLRTM  was MYPKG
          C2  long  10000 kg  at 02-02-H1  for LKCMB  was NLRTM
        Overstows: 3
          B2  long   8000 kg  at 02-01-D1  for NLRTM  blocks MYPKG  new
          B3  short  7000 kg  at 03-02-D1  for none   blocks MYPKG
          A4  short  9000 kg  at 03-01-H2  for LKCMB  blocks MYPKG
        Aboard: 9 on arrival, 8 on departure

        """,
    }

    expect run_command("show d.stow") == CommandResult {
      stdout: """
        ports MYPKG LKCMB NLRTM

        cover 02-C1 max 120000
        stack 02-01-H tiers 3 max 90000 cover 1
          container A3 short 15000 01-01-H1 for NLRTM
          container A2 short 18000 03-01-H1 for MYPKG
          container A4 short 9000 03-01-H2 for LKCMB
        stack 02-01-D tiers 3 max 70000 cover 1
          container B2 long 8000 02-01-D1 for NLRTM
        stack 02-02-H tiers 3 max 90000 cover 1
          container C2 long 10000 02-02-H1 for LKCMB
        stack 02-02-D tiers 3 max 70000 cover 1
          container B3 short 7000 03-02-D1
        stack 02-03-D tiers 3 max 70000
          container C1 long 11000 02-03-D1 for LKCMB
          container N1 long 12000 02-03-D2 for MYPKG

        """,
    }
  })
}

test "a call can be dropped once its cargo is diverted, which then leaves at its new port"
    with scenarios {
  with_voyage_ship(() => {
    write_file("dropped.txt", "ports LKCMB NLRTM\ndivert A2 LKCMB\ndivert B2 LKCMB\n")
    expect run_command("apply a.stow dropped.txt --port SGSIN --out e.stow") == CommandResult {
      stdout: """
        Unloaded: 2
          B1  long   14000 kg  from 02-01-D1  for SGSIN
          A1  short  20000 kg  from 01-01-H1  for SGSIN
        Lifted off temporarily: 3
          B2  long    8000 kg  from 02-01-D2  back to 02-01-D1  on cover 02-C1
          B3  short   7000 kg  from 03-02-D1  back to 03-02-D1  on cover 02-C1
          A3  short  15000 kg  from 01-01-H2  back to 01-01-H1  in the way in its stack
        Covers opened: 1
          02-C1
        Loaded: 0
        Diverted: 2
          B2  long    8000 kg  at 02-01-D1  for LKCMB  was MYPKG
          A2  short  18000 kg  at 03-01-H1  for LKCMB  was MYPKG
        Overstows: 2
          B3  short   7000 kg  at 03-02-D1  for none   blocks LKCMB
          C2  long   10000 kg  at 02-03-D2  for NLRTM  blocks LKCMB
        Aboard: 9 on arrival, 7 on departure

        """,
    }

    expect run_command("apply e.stow none.txt --port LKCMB --out f.stow") == CommandResult {
      stdout: """
        Unloaded: 4
          B2  long    8000 kg  from 02-01-D1  for LKCMB
          C1  long   11000 kg  from 02-03-D1  for LKCMB
          A4  short   9000 kg  from 03-01-H2  for LKCMB
          A2  short  18000 kg  from 03-01-H1  for LKCMB
        Lifted off temporarily: 2
          B3  short   7000 kg  from 03-02-D1  back to 03-02-D1  on cover 02-C1
          C2  long   10000 kg  from 02-03-D2  back to 02-03-D1  in the way in its stack
        Covers opened: 1
          02-C1
        Loaded: 0
        Overstows: 1
          B3  short  7000 kg  at 03-02-D1  for none  blocks NLRTM
        Aboard: 7 on arrival, 3 on departure

        """,
    }
  })
}

table BadDiversion | moves: Str                                 | message: Str {
  absent           | "divert Z9 NLRTM"                          | "bad: Z9 can't be diverted, since it didn't arrive aboard"
  loaded           | "load N1 long 1 02-03-D3\ndivert N1 NLRTM" | "bad: N1 can't be diverted, since it didn't arrive aboard"
  unloaded         | "divert C2 LKCMB\nunload C2"               | "bad: C2 can't be diverted, since it's to be unloaded"
  same_port        | "divert C2 NLRTM"                          | "bad: C2 can't be diverted, since it's already for that port"
  twice            | "divert C2 LKCMB\ndivert C2 MYPKG"         | "bad:2: C2 already has a diversion"
  no_call          | "divert C2 USNYC"                          | "bad: on departure, C2 is for USNYC, which isn't among the calls still to make"
}

test "a diversion that can't be made names its container, and nothing is written" with scenarios {
  bad = each(BadDiversion.all)
  option = each("", " --port SGSIN")
  with_voyage_ship(() => {
    write_file("bad", bad.moves)
    expect run_command("apply a.stow bad --out x.stow{option}") == failed(1, [bad.message])
    expect scenarios.read_file_bytes("x.stow") is none
  })
}

test "a diversion doesn't keep a container aboard at the call that it's due at" with scenarios {
  with_voyage_ship(() => {
    write_file("bad", "divert B1 MYPKG")
    expect run_command("apply a.stow bad --port SGSIN --out x.stow")
      == failed(1, ["bad: B1 can't be diverted, since it's for this port"])
    expect scenarios.read_file_bytes("x.stow") is none
  })
}

test "a diversion to this port is refused, even if the ship calls here again" with scenarios {
  calls = each(loop_moves, "")
  with_voyage_ship(() => {
    write_file("here.txt", "{calls}divert A2 SGSIN\n")
    expect run_command("apply a.stow here.txt --port SGSIN --out x.stow") == failed(1, [
      "here.txt: A2 can't be diverted, since that's the port of this call: to take it off here, use `unload`",
    ])
    expect scenarios.read_file_bytes("x.stow") is none
  })
}

test "a container can be diverted to a later call here, once this one is made" with scenarios {
  with_voyage_ship(() => {
    write_file("loop.txt", loop_moves)
    expect run_command("apply a.stow loop.txt --port SGSIN --out d.stow") == CommandResult {
      stdout: """
        Unloaded: 2
          B1  long   14000 kg  from 02-01-D1  for SGSIN
          A1  short  20000 kg  from 01-01-H1  for SGSIN
        Lifted off temporarily: 3
          B2  long    8000 kg  from 02-01-D2  back to 02-01-D1  on cover 02-C1
          B3  short   7000 kg  from 03-02-D1  back to 03-02-D1  on cover 02-C1
          A3  short  15000 kg  from 01-01-H2  back to 01-01-H1  in the way in its stack
        Covers opened: 1
          02-C1
        Loaded: 0
        Overstows: 3
          B3  short   7000 kg  at 03-02-D1  for none   blocks MYPKG
          C2  long   10000 kg  at 02-03-D2  for NLRTM  blocks LKCMB
          A4  short   9000 kg  at 03-01-H2  for LKCMB  blocks MYPKG
        Aboard: 9 on arrival, 7 on departure

        """,
    }

    write_file("later.txt", "divert A2 SGSIN\n")
    expect run_command("apply d.stow later.txt --out e.stow") == CommandResult {
      stdout: """
        Unloaded: 0
        Lifted off temporarily: 0
        Covers opened: 0
        Loaded: 0
        Diverted: 1
          A2  short  18000 kg  at 03-01-H1  for SGSIN  was MYPKG
        Overstows: 2
          B3  short   7000 kg  at 03-02-D1  for none   blocks LKCMB
          C2  long   10000 kg  at 02-03-D2  for NLRTM  blocks LKCMB
        Aboard: 7 on arrival, 7 on departure

        """,
    }
  })
}
