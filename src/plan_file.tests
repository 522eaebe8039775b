import codec
import ./plan_text
import ./samples { calls_of, cargo_of, ship }

// Written by hand from FORMAT.md, with a checksum from zlib.
fn sample_file() -> List<u8> {
  parts = [
    "53544f57 01 0001",                // byte 0: one bay
    "0006 01 02 00000096",             // byte 7: bay 06, with cover 2
    "0001 03 00 02 04 00000064 0003",  // byte 15: stack 06-03-H, with three containers
    "00 01 0000000a 01 41",            // byte 27: A
    "01 01 00000014 01 42",            // byte 35: B
    "02 02 0000001e 02 4c31",          // byte 43: L1
    "792acea2",                        // byte 52
  ]
  codec.from_hex(parts.join("").replace(" ", "")) else panic("not hex")
}

fn sample_with_ports() -> List<u8> {
  parts = [
    "53544f57 02",                          // byte 0
    "03 534753494e 4d59504b47 534753494e",  // byte 5: SGSIN, MYPKG and SGSIN
    "0001 0006 00",                         // byte 21: bay 06, with no covers
    "0001 03 01 00 04 00000064 0002",       // byte 26: stack 06-03-D, with two containers
    "00 01 0000000a 01 41 05 4d59504b47",   // byte 38: A, for MYPKG
    "01 01 00000014 01 42 00",              // byte 52: B, with no port
    "f83e0ed3",                             // byte 61
  ]
  codec.from_hex(parts.join("").replace(" ", "")) else panic("not hex")
}

fn sample_body() -> List<u8> { copy sample_file()[..52] }

fn sealed(take body: List<u8>) -> List<u8> {
  body.put_be32(crc.crc32(0, body))
  body
}

fn refusal(file: [u8]) -> Text {
  _ = decode(file) catch e {
    return match e {
      FileError(error) => "{error}"
      layout.LayoutError(error) => "{error}"
      plan.Unsound(unsound) => "{unsound.faults[0]}"
    }
  }

  "accepted"
}

test "the file is as FORMAT.md says" {
  read = decode(sample_file())
  expect read.cargo == cargo_of("A 05-03-H1 10, B 07-03-H1 20, L1 06-03-H2 30")
  expect read.layout.cover_limits == Map.of_pairs([(CoverId { bay: 6, number: 2 }, u32(150))])
  expect read.layout.stacks.values() == [Stack { tiers: 4, max_kg: 100, cover: 2 }]
  expect encode(read) == sample_file()
}

test "a file with ports is as FORMAT.md says" {
  read = decode(sample_with_ports())
  expect read.calls == calls_of("SGSIN MYPKG SGSIN")
  expect read.cargo == cargo_of("A 05-03-D1 10 for MYPKG, B 07-03-D1 20")
  expect encode(read) == sample_with_ports()
}

test "a plan reads back the same, and its bytes don't depend on the cargo's order" {
  one = Plan.new(ship(), cargo_of("A 01-04-D1, B 01-04-D2, C 03-04-D1, L 06-01-H1"))
  other = Plan.new(ship(), cargo_of("L 06-01-H1, B 01-04-D2, C 03-04-D1, A 01-04-D1"))
  read = decode(encode(one))
  expect read.cargo == one.cargo and read.layout.stacks == one.layout.stacks
  expect encode(one) == encode(other)
}

test "bays, covers, stacks and containers are written in order, however they were listed" {
  in_order = """
    cover 02-C9 max 1
    cover 02-C10 max 2
    stack 02-01-H tiers 2 max 3 cover 10
      container C short 1 01-01-H1
      container B short 1 03-01-H1
      container A short 1 01-01-H2
    stack 02-01-D tiers 1 max 4 cover 10
    stack 02-02-H tiers 1 max 5 cover 9

    cover 06-C1 max 6
    stack 06-01-D tiers 1 max 7

    """

  // Covers still have to come before the stacks that name them.
  backward = in_order.lines().reversed().sorted_by(line => not line.starts_with("cover"))
  file = encode(plan_text.parse(backward.join("\n")))
  expect file == encode(plan_text.parse(in_order))
  expect plan_text.format(decode(file)) == in_order
}

test "a changed bit or a missing end is always noticed" {
  sample = each(sample_file(), sample_with_ports())
  for offset in 0..sample.size {
    expect refusal(sample[..offset]) != "accepted"
    for bit in 0..8 {
      var file = copy sample
      file[offset] ^= u8(1 << bit)
      expect refusal(file) != "accepted"
    }
  }
}

table Damage | offset: Int | byte: u8 | message: Str {
  magic      | 0           | 'X'      | "this isn't a binary stowage plan"
  version    | 4           | 3        | "the file is of version 3, and only 1 and 2 can be read"
  more_bays  | 6           | 2        | "the file ends too soon"
  bay        | 8           | 4        | "byte 7: this isn't a valid bay number"
  cover      | 10          | 0        | "byte 10: this isn't a valid cover number"
  level      | 18          | 2        | "byte 18: this isn't a valid level"
  no_cover   | 19          | 0        | "stack 06-03-H is in the hold, so it needs a cover"
  no_tiers   | 20          | 0        | "byte 20: this isn't a valid count of tiers"
  low_stack  | 20          | 1        | "L1 is at 06-03-H2, which this ship doesn't have"
  fewer      | 26          | 2        | "byte 43: there's more after the last bay"
  span       | 27          | 3        | "byte 27: this isn't a valid span"
  tier       | 28          | 0        | "byte 28: this isn't a valid tier"
  weight     | 32          | 0        | "byte 29: this isn't a valid weight"
  id         | 34          | 0xff     | "byte 34: this isn't a valid container id"
  same_end   | 35          | 0        | "B at 05-03-H1 shares a position with A"
  same_id    | 42          | 'A'      | "container A is listed twice"
}

test "a wrong file with a right checksum is refused" {
  damage = each(Damage.all)
  var body = sample_body()
  body[damage.offset] = damage.byte
  expect refusal(sealed(body)) == damage.message
}

table PortDamage | offset: Int | byte: u8 | message: Str {
  no_calls       | 5           | 0        | "byte 5: this isn't a valid count of calls"
  call           | 12          | 'y'      | "byte 11: this isn't a valid port"
  size           | 46          | 4        | "byte 47: this isn't a valid port"
  port           | 47          | 0xff     | "byte 47: this isn't a valid port"
  not_called     | 51          | '2'      | "A is for MYPK2, which isn't among the calls still to make"
  missing        | 60          | 5        | "the file ends too soon"
}

test "a wrong call or port with a right checksum is refused" {
  damage = each(PortDamage.all)
  var body = copy sample_with_ports()[..61]
  body[damage.offset] = damage.byte
  expect refusal(sealed(body)) == damage.message
}

test "a file with no stacks is refused" {
  expect refusal(sealed(concat(["STOW", [u8(1), 0, 0]]))) == "the ship has no stacks"
}

test "a bay is listed once" {
  var body = sample_body()
  body[6] = 2
  body.extend([0, 6, 0, 0, 0])
  expect refusal(sealed(body)) == "bay 06 is listed twice"
}

test "whatever is accepted can be written again" (changes: List<(u8, u8)>) {
  var body = each(sample_body(), copy sample_with_ports()[..61])
  for (offset, byte) in changes { body[offset % body.size] = byte }
  read = decode(sealed(body)) catch _ { return }
  expect decode(encode(read)).cargo == read.cargo
}
