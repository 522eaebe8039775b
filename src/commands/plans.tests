// Packing, showing and reading plans.
import crc
import server/scenarios { CommandResult, run_command, write_file }
import ../main { failed, packed }
import ./ships { plain_ship, with_plain_ship }

test "show prints what pack was given" with scenarios {
  with_plain_ship(() => {
    expect run_command("pack in.txt -o new.stow") == CommandResult {}
    expect run_command("show new.stow") == CommandResult { stdout: plain_ship }
  })
}

test "pack writes nothing if the text is wrong" with scenarios {
  with_plain_ship(() => {
    write_file("bad.txt", "cover 02-C1 max 1\ncover 02-C1 max 2")
    expect run_command("pack bad.txt -o out")
      == failed(1, ["bad.txt:2: cover 02-C1 is listed twice"])
    write_file("bad.txt", plain_ship + "container X short 1 01-01-D1")
    expect run_command("pack bad.txt -o out")
      == failed(1, ["bad.txt: X at 01-01-D1 shares a position with D"])
    expect scenarios.read_file("out") is none
  })
}

// An empty text is what `pack` gets in a pipe from a `show` that failed.
test "a text with no ship in it doesn't replace a plan" with scenarios {
  nothing = each("", "# Arrival\n", "cover 02-C1 max 150\n")
  with_plain_ship(() => {
    write_file("bad.txt", nothing)
    expect run_command("pack bad.txt -o in.stow") == failed(1, ["bad.txt: the ship has no stacks"])
    expect run_command("show in.stow") == CommandResult { stdout: plain_ship }
  })
}

// A sealed file has the right checksum for its damage.
table Damage    | offset: Int | byte: u8 | is_sealed: Bool | faults: Str {
  weight        | 32          | 11       | false           | "the file is damaged or cut short: its checksum is wrong"
  no_such_cover | 19          | 2        | true            | "stack 02-01-H names cover 02-C2, which isn't listed before it"
  off_the_cover | 53          | 0        | true            | "stacks 02-01-D and 02-01-H share a row, but not a cover"
  floating      | 62          | 2        | true            | "D at 02-01-D2 has no support: it needs a long container or two short ones right below it"
  overlapping   | 44          | 1        | true            | "L at 02-01-H1 shares a position with A\nL at 02-01-H1 shares a position with B"
}

test "each command refuses a damaged plan, and leaves the output file as it was" with scenarios {
  damage = each(Damage.all)
  command = each("show bad", "apply bad moves -o out")
  var file = packed(plain_ship)
  file[damage.offset] = damage.byte
  if damage.is_sealed {
    file.truncate(file.size - 4)
    file.put_be32(crc.crc32(0, file))
  }

  faults: List<Text> = damage.faults.lines().map(fault => "bad: {fault}")
  with_plain_ship(() => {
    write_file("bad", file)
    write_file("out", "earlier")
    expect run_command(command) == failed(1, faults.map(fault => fault[..]))
    expect scenarios.read_file("out") == "earlier"
  })
}
