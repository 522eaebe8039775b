// What's accepted with a warning. random_warnings.tests tries the same on random ships.
import server/scenarios { CommandResult, run_command, write_file }
import ../main { failed, no_out_notice }
import ./ships {
  heavy_ship, loop_moves, plain_ship, voyage_ship, with_heavy_ship, with_plain_ship,
  with_voyage_ship,
}

pub fn light_warning(id: Str, kg: Int) -> Text {
  "stow: warning: {id} weighs {kg} kg, which is too light for a container: weights are in kilograms\n"
}

pub fn skipped_call_warning(port: Str, count: Int) -> Text {
  "stow: warning: {port} is no longer the first call, but the ship departs with"
    + " {count.with_noun("container", "containers")} for it:"
    + " to make that call now, add --port {port}\n"
}

test "an overweight plan can be packed and shown, with a warning" with scenarios {
  with_plain_ship(() => {
    heavy = plain_ship.replace("long 40000", "long 100001")
    write_file("heavy.txt", heavy)
    expect run_command("pack heavy.txt -o heavy.stow") == CommandResult {}
    warning = "stack 02-01-D bears 100001 kg, which is 1 kg over its limit of 100000 kg"
    expect run_command("show heavy.stow")
      == CommandResult { stdout: heavy, stderr: "stow: warning: {warning}\n" }
  })
}

test "show warns of a cover that's over its limit, as it does of a stack" with scenarios {
  with_heavy_ship(() => {
    write_file("ship.txt", heavy_ship)
    expect run_command("pack ship.txt -o a.stow") == CommandResult {}
    warning = "cover 06-C1 bears 26000 kg, which is 1000 kg over its limit of 25000 kg"
    expect run_command("show a.stow")
      == CommandResult { stdout: heavy_ship, stderr: "stow: warning: {warning}\n" }
  })
}

test "a load whose weight is in tonnes is accepted, with a warning" with scenarios {
  with_voyage_ship(() => {
    write_file("tonnes.txt", "load N1 long 30 02-01-H3\n")
    expect run_command("apply a.stow tonnes.txt --out t.stow") == CommandResult {
      stdout: """
        Unloaded: 0
        Lifted off temporarily: 3
          B2  long    8000 kg  from 02-01-D2  back to 02-01-D2  on cover 02-C1
          B1  long   14000 kg  from 02-01-D1  back to 02-01-D1  on cover 02-C1
          B3  short   7000 kg  from 03-02-D1  back to 03-02-D1  on cover 02-C1
        Covers opened: 1
          02-C1
        Loaded: 1
          N1  long  30 kg  to 02-01-H3
        Overstows: 6
          B2  long    8000 kg  at 02-01-D2  for MYPKG  blocks SGSIN
          B3  short   7000 kg  at 03-02-D1  for none   blocks SGSIN
          C2  long   10000 kg  at 02-03-D2  for NLRTM  blocks LKCMB
          N1  long      30 kg  at 02-01-H3  for none   blocks SGSIN  new
          A3  short  15000 kg  at 01-01-H2  for NLRTM  blocks SGSIN
          A4  short   9000 kg  at 03-01-H2  for LKCMB  blocks MYPKG
        Aboard: 9 on arrival, 10 on departure

        """,
      stderr: light_warning("N1", 30),
    }

    expect run_command("apply a.stow tonnes.txt").stderr == light_warning("N1", 30) + no_out_notice
    expect run_command("apply a.stow tonnes.txt --out x/y")
      == failed(3, ["x/y: no such file or folder"])

    // It has now arrived aboard.
    write_file("shift.txt", "shift N1 02-02-H1\n")
    shifted = run_command("apply t.stow shift.txt --out u.stow")
    expect shifted.exit_code == 0 and shifted.stderr == ""
  })
}

test "pack warns of a container under 1000 kg" with scenarios {
  light = """
    stack 02-01-D tiers 2 max 90000
      container S1 short 1000 01-01-D1
      container S2 short 999 03-01-D1

    """
  with_plain_ship(() => {
    write_file("light.txt", light)
    expect run_command("pack light.txt --out light.stow")
      == CommandResult { stderr: light_warning("S2", 999) }
    expect run_command("show light.stow") == CommandResult { stdout: light }
    expect run_command("pack light.txt --out x/y") == failed(3, ["x/y: no such file or folder"])
  })
}

test "a loop's calls without --port are accepted, with a warning" with scenarios {
  with_voyage_ship(() => {
    write_file("loop.txt", loop_moves)
    expect run_command("apply a.stow loop.txt --out l.stow") == CommandResult {
      stdout: """
        Unloaded: 0
        Lifted off temporarily: 0
        Covers opened: 0
        Loaded: 0
        Overstows: 4
          B1  long   14000 kg  at 02-01-D1  for SGSIN  blocks MYPKG
          B3  short   7000 kg  at 03-02-D1  for none   blocks MYPKG
          C2  long   10000 kg  at 02-03-D2  for NLRTM  blocks LKCMB
          A4  short   9000 kg  at 03-01-H2  for LKCMB  blocks MYPKG
        Aboard: 9 on arrival, 9 on departure

        """,
      stderr: skipped_call_warning("SGSIN", 2),
    }

    expect run_command("show l.stow").stdout
      == voyage_ship.replace("ports SGSIN MYPKG LKCMB NLRTM\n", loop_moves)
  })
}
