// Applying moves, and refusing them.
import server/scenarios { CommandResult, run_command, write_file }
import ../main { failed, no_out_notice }
import ./ships {
  plain_lists, plain_moves, plain_ship, voyage_ship, with_heavy_ship, with_plain_ship,
  with_voyage_ship,
}

test "apply prints the lists, and writes the departure plan" with scenarios {
  with_plain_ship(() => {
    expect run_command("apply in.stow moves -o out") == CommandResult { stdout: plain_lists }
    expect run_command("show out").stdout == plain_ship.replace("A short 10000", "N short 5000")
    expect run_command("show in.stow").stdout == plain_ship
  })
}

test "without --out, apply only checks the moves" with scenarios {
  with_plain_ship(() => {
    expect run_command("apply in.stow moves")
      == CommandResult { stdout: plain_lists, stderr: no_out_notice }
  })
}

test "a comment doesn't hide the rest of a file whose lines end in CR" with scenarios {
  with_plain_ship(() => {
    write_file("cr.txt", "# Arrival\n{plain_ship}".replace("\n", "\r"))
    write_file("cr_moves", "# Singapore\n{plain_moves}".replace("\n", "\r"))
    expect run_command("apply in.stow cr_moves -o out") == CommandResult { stdout: plain_lists }
    expect run_command("pack cr.txt -o out") == CommandResult {}
    expect run_command("show out") == CommandResult { stdout: plain_ship }
  })
}

table Refused | moves: Str                   | message: Str {
  misspelled  | "\nunload a"                 | "bad:2: expected an id of 1 to 11 capital letters and digits, but found \"a\""
  absent      | "unload X"                   | "bad: X isn't aboard"
  present     | "load A long 1 02-01-D2"     | "bad: A can't be loaded, since it's already aboard"
  length      | "shift A 02-01-D2"           | "bad: A is the wrong length for 02-01-D2"
  taken       | "load N short 1 03-01-D1"    | "bad: on departure, N at 03-01-D1 shares a position with D"
  nowhere     | "shift D 06-01-D1"           | "bad: on departure, D is at 06-01-D1, which this ship doesn't have"
  floating    | "load N short 1 01-01-D2"    | "bad: on departure, N at 01-01-D2 has no support: it needs a short container right below it"
  heavy       | "load N long 60001 02-01-D2" | "bad: on departure, stack 02-01-D bears 100001 kg, which is 1 kg over its limit of 100000 kg"
}

test "refused moves print no lists, and leave the output file as it was" with scenarios {
  refused = each(Refused.all)
  with_plain_ship(() => {
    write_file("bad", refused.moves)
    write_file("out", "earlier")
    expect run_command("apply in.stow bad -o out") == failed(1, [refused.message])
    expect scenarios.read_file("out") == "earlier"
  })
}

test "a refusal lists all the mistakes of the first kind, and no others" with scenarios {
  with_plain_ship(() => {
    var bad = "load N long 110001 02-01-D2\n"
    write_file("bad", bad)
    expect run_command("apply in.stow bad") == failed(1, [
      "bad: on departure, stack 02-01-D bears 150001 kg, which is 50001 kg over its limit of 100000 kg",
      "bad: on departure, cover 02-C1 bears 150001 kg, which is 1 kg over its limit of 150000 kg",
    ])

    bad.add("unload A\nload M long 1 02-01-D3\n")
    write_file("bad", bad)
    expect run_command("apply in.stow bad") == failed(1, [
      "bad: on departure, M is at 02-01-D3, which this ship doesn't have",
      "bad: on departure, L at 02-01-H2 has no support:"
        + " it needs a long container or two short ones right below it",
    ])

    bad.add("unload X\nunload Y\n")
    write_file("bad", bad)
    expect run_command("apply in.stow bad")
      == failed(1, ["bad: X isn't aboard", "bad: Y isn't aboard"])

    bad.add("unload X\nunload A\n")
    write_file("bad", bad)
    expect run_command("apply in.stow bad")
      == failed(1, ["bad:6: X already has a move", "bad:7: A already has a move"])
  })
}

test "a long container over two short ones is refused for both" with scenarios {
  with_voyage_ship(() => {
    write_file("clash.txt", "load N1 long 12000 02-01-H2\n")
    expect run_command("apply a.stow clash.txt --out x.stow") == failed(1, [
      "clash.txt: on departure, N1 at 02-01-H2 shares a position with A3",
      "clash.txt: on departure, N1 at 02-01-H2 shares a position with A4",
    ])

    write_file("clash.txt", voyage_ship + "container N1 long 12000 02-01-H2\n")
    expect run_command("pack clash.txt --out x.stow") == failed(1, [
      "clash.txt: N1 at 02-01-H2 shares a position with A3",
      "clash.txt: N1 at 02-01-H2 shares a position with A4",
    ])
    expect scenarios.read_file_bytes("x.stow") is none
  })
}

test "a ship that arrives overweight can't depart so, even with no moves" with scenarios {
  with_heavy_ship(() => {
    expect run_command("apply a.stow none.txt --out x.stow") == failed(1, [
      "none.txt: on departure, cover 06-C1 bears 26000 kg, which is 1000 kg over its limit of 25000 kg",
    ])
    expect scenarios.read_file_bytes("x.stow") is none
  })
}
