// Making a call with --port, and changing the calls.
import server/scenarios { CommandResult, run_command, write_file }
import ../main { failed, no_out_notice }
import ./ships {
  plain_lists, plain_ship, voyage_ship, with_heavy_ship, with_plain_ship, with_voyage_ship,
}

const singapore_moves = """
  unload B1
  unload C2
  load N1 long 12000 02-03-D2 for NLRTM
  load N2 short 16000 01-02-H1 for MYPKG
  load N3 short 4000 03-02-H1

  """

// Makes the first call of a.stow, and saves the departure as d.stow.
fn leave_singapore() -> CommandResult {
  write_file("moves.txt", singapore_moves)
  run_command("apply a.stow moves.txt --port SGSIN --out d.stow")
}

test "a call unloads its cargo, lists the overstows and leaves the remaining calls" with scenarios {
  with_voyage_ship(() => {
    write_file("ship.txt", voyage_ship)
    expect run_command("pack ship.txt --out a.stow") == CommandResult {}
    expect leave_singapore() == CommandResult {
      stdout: """
        Unloaded: 3
          B1  long   14000 kg  from 02-01-D1  for SGSIN
          C2  long   10000 kg  from 02-03-D2  for NLRTM
          A1  short  20000 kg  from 01-01-H1  for SGSIN
        Lifted off temporarily: 3
          B2  long    8000 kg  from 02-01-D2  back to 02-01-D1  on cover 02-C1
          B3  short   7000 kg  from 03-02-D1  back to 03-02-D1  on cover 02-C1
          A3  short  15000 kg  from 01-01-H2  back to 01-01-H1  in the way in its stack
        Covers opened: 1
          02-C1
        Loaded: 3
          N2  short  16000 kg  to 01-02-H1  for MYPKG
          N3  short   4000 kg  to 03-02-H1
          N1  long   12000 kg  to 02-03-D2  for NLRTM
        Overstows: 3
          B3  short   7000 kg  at 03-02-D1  for none   blocks MYPKG
          N1  long   12000 kg  at 02-03-D2  for NLRTM  blocks LKCMB  new
          A4  short   9000 kg  at 03-01-H2  for LKCMB  blocks MYPKG
        Aboard: 9 on arrival, 9 on departure

        """,
    }

    expect run_command("show d.stow") == CommandResult {
      stdout: """
        ports MYPKG LKCMB NLRTM

        cover 02-C1 max 120000
        stack 02-01-H tiers 3 max 90000 cover 1
          container A3 short 15000 01-01-H1 for NLRTM
          container A2 short 18000 03-01-H1 for MYPKG
          container A4 short 9000 03-01-H2 for LKCMB
        stack 02-01-D tiers 3 max 70000 cover 1
          container B2 long 8000 02-01-D1 for MYPKG
        stack 02-02-H tiers 3 max 90000 cover 1
          container N2 short 16000 01-02-H1 for MYPKG
          container N3 short 4000 03-02-H1
        stack 02-02-D tiers 3 max 70000 cover 1
          container B3 short 7000 03-02-D1
        stack 02-03-D tiers 3 max 70000
          container C1 long 11000 02-03-D1 for LKCMB
          container N1 long 12000 02-03-D2 for NLRTM

        """,
    }

    expect run_command("apply d.stow none.txt --port MYPKG --out e.stow") == CommandResult {
      stdout: """
        Unloaded: 3
          B2  long    8000 kg  from 02-01-D1  for MYPKG
          A2  short  18000 kg  from 03-01-H1  for MYPKG
          N2  short  16000 kg  from 01-02-H1  for MYPKG
        Lifted off temporarily: 2
          B3  short  7000 kg  from 03-02-D1  back to 03-02-D1  on cover 02-C1
          A4  short  9000 kg  from 03-01-H2  back to 03-01-H1  in the way in its stack
        Covers opened: 1
          02-C1
        Loaded: 0
        Overstows: 2
          B3  short   7000 kg  at 03-02-D1  for none   blocks LKCMB
          N1  long   12000 kg  at 02-03-D2  for NLRTM  blocks LKCMB
        Aboard: 9 on arrival, 6 on departure

        """,
    }
  })
}

test "a late load makes no call, and can change the calls" with scenarios {
  with_voyage_ship(() => {
    expect leave_singapore().exit_code == 0
    write_file(
      "late.txt",
      "ports MYPKG NLRTM LKCMB SGSIN MYPKG\nload N4 long 6000 02-01-D2 for SGSIN\n",
    )
    expect run_command("apply d.stow late.txt --out late.stow") == CommandResult {
      stdout: """
        Unloaded: 0
        Lifted off temporarily: 0
        Covers opened: 0
        Loaded: 1
          N4  long  6000 kg  to 02-01-D2  for SGSIN
        Overstows: 3
          N4  long   6000 kg  at 02-01-D2  for SGSIN  blocks MYPKG  new
          B3  short  7000 kg  at 03-02-D1  for none   blocks MYPKG
          A4  short  9000 kg  at 03-01-H2  for LKCMB  blocks MYPKG
        Aboard: 9 on arrival, 10 on departure

        """,
    }
  })
}

test "a port that isn't due is refused, with the one that is" with scenarios {
  port = each("MYPKG", "NLRTM", "sgsin")
  with_plain_ship(() => {
    expect run_command("apply in.stow moves --port {port} -o out")
      == failed(1, ["in.stow: no call is due, so none can be made at {port}"])
    write_file("calls.txt", "ports SGSIN MYPKG\n{plain_ship}")
    expect run_command("pack calls.txt -o calls") == CommandResult {}
    expect run_command("apply calls moves --port {port} -o out")
      == failed(1, ["calls: the call that's due is at SGSIN, and not at {port}"])
    expect scenarios.read_file("out") is none
  })
}

test "a call can't be made twice, or carry a container past its port" with scenarios {
  with_voyage_ship(() => {
    expect leave_singapore().exit_code == 0
    expect run_command("apply d.stow none.txt --port SGSIN --out x.stow")
      == failed(1, ["d.stow: the call that's due is at MYPKG, and not at SGSIN"])

    write_file("shift.txt", "shift B1 02-03-D3\n")
    expect run_command("apply a.stow shift.txt --port SGSIN --out x.stow")
      == failed(1, ["shift.txt: B1 can't be shifted, since it's for this port"])

    write_file("omit.txt", "ports LKCMB NLRTM\n")
    expect run_command("apply a.stow omit.txt --port SGSIN --out x.stow") == failed(1, [
      "omit.txt: on departure, A2 is for MYPKG, which isn't among the calls still to make",
      "omit.txt: on departure, B2 is for MYPKG, which isn't among the calls still to make",
    ])
    expect scenarios.read_file_bytes("x.stow") is none
  })
}

test "a call can't leave a long container on one short one" with scenarios {
  with_heavy_ship(() => {
    expect run_command("apply a.stow none.txt --port SGSIN --out x.stow") == failed(1, [
      "none.txt: on departure, L1 at 02-01-H2 has no support:"
        + " it needs a long container or two short ones right below it",
    ])
    expect scenarios.read_file_bytes("x.stow") is none
  })
}

test "a call works in two bays, and the last call lists no overstows" with scenarios {
  with_heavy_ship(() => {
    expect run_command("apply a.stow work.txt --port SGSIN --out d.stow") == CommandResult {
      stdout: """
        Unloaded: 2
          A1  short  20000 kg  from 01-01-H1  for SGSIN
          D1  long   14000 kg  from 06-01-D1  for SGSIN
        Lifted off temporarily: 3
          L1  long   15000 kg  from 02-01-H2  back to 02-01-H2  in the way in its stack
          D2  long   12000 kg  from 06-01-D2  back to 06-01-D1  in the way in its stack
          E1  short   7000 kg  from 05-02-D1  back to 07-02-H1  shifted
        Covers opened: 2
          02-C1
          06-C2
        Loaded: 1
          N1  short  16000 kg  to 01-01-H1  for MYPKG
        Overstows: 0
        Aboard: 7 on arrival, 6 on departure

        """,
    }

    expect run_command("apply d.stow none.txt --port MYPKG") == CommandResult {
      stdout: """
        Unloaded: 5
          L1  long   15000 kg  from 02-01-H2  for MYPKG
          N1  short  16000 kg  from 01-01-H1  for MYPKG
          A2  short  18000 kg  from 03-01-H1  for MYPKG
          D2  long   12000 kg  from 06-01-D1  for MYPKG
          H1  long   22000 kg  from 06-01-H1  for MYPKG
        Lifted off temporarily: 0
        Covers opened: 2
          02-C1
          06-C1
        Loaded: 0
        Aboard: 6 on arrival, 1 on departure

        """,
      stderr: no_out_notice,
    }
  })
}

test "after its last call, a plan is saved as if it had never had any" with scenarios {
  with_plain_ship(() => {
    write_file("last.txt", "ports SGSIN\n" + plain_ship.replace("01-01-H1", "01-01-H1 for SGSIN"))
    write_file("load", "load N short 5000 01-01-H1")
    expect run_command("pack last.txt -o last") == CommandResult {}
    expect run_command("apply last load --port SGSIN -o out")
      == CommandResult { stdout: plain_lists.replace("from 01-01-H1", "from 01-01-H1  for SGSIN") }
    expect run_command("apply in.stow moves -o plain") == CommandResult { stdout: plain_lists }
    expect scenarios.read_file_bytes("out") == scenarios.read_file_bytes("plain")
  })
}
