import ./lines { mistakes }
import ./samples { calls_of, cargo_of }

const sample = """
  cover 02-C1 max 150
  stack 02-01-H tiers 3 max 100 cover 1
    container A short 10 01-01-H1
    container B short 20 03-01-H1
    container MSKU1234565 long 30 02-01-H2

  stack 06-00-D tiers 2 max 0

  """

test "a plan is written as it was read" {
  read = parse(sample)
  expect read.cargo == cargo_of("A 01-01-H1 10, B 03-01-H1 20, MSKU1234565 02-01-H2 30")
  expect format(read) == sample
}

test "the calls are written first wherever they were read, and each container with its port" {
  with_port = sample.replace("03-01-H1", "03-01-H1 for MYPK9")
  read = parse("{with_port}ports SGSIN MYPK9 SGSIN")
  expect read.calls == calls_of("SGSIN MYPK9 SGSIN")
  expect read.cargo["B"].port == "MYPK9" and read.cargo["A"].port is none
  expect format(read) == "ports SGSIN MYPK9 SGSIN\n\n{with_port}"
}

test "a plan has one line of 1 to 255 calls at most" {
  expect parse("{sample}ports{" SGSIN".repeat(255)}").calls.size == 255
  count = each(0, 256)
  expect mistakes(parse, "{sample}ports{" SGSIN".repeat(count)}")
    == ["8: expected 1 to 255 ports, but found {count}"]
  expect mistakes(parse, "ports SGSIN\nports SGSIN") == ["2: there's already a `ports` line"]
}

test "a port is five capital letters or digits" {
  code = each("SGSI", "SGSINN", "sgsin", "SG-IN", "SGSÉ", "none")
  expect mistakes(parse, each("ports MYPKG {code}", "container C long 1 02-01-H3 for {code}"))
    == ["1: expected a port of five capital letters or digits, but found \"{code}\""]
}

test "only `for` and one port can follow a container's position" {
  ending = each("for", "SGSIN", "to SGSIN", "for SGSIN MYPKG")
  expect mistakes(parse, "container C long 1 02-01-H3 {ending}") == ["1: {line_forms}"]
}

test "a plan is refused if a container's port isn't among its calls" {
  expect parse(
    "{each("", "ports MYPKG")}\n{sample}container C long 1 02-01-H3 for SGSIN"
  ) fails plan.Unsound { faults: [:no_call("C", "SGSIN")] }
}

test "comments, tabs, CR LF and a byte-order mark are ignored" {
  file = concat(["\u{feff}stack\t2-1-D tiers 1  max 5\r\n\r\n # caf", [u8(0xe9)]])
  expect format(parse(file)) == "stack 02-01-D tiers 1 max 5\n"
}

table Slip | line: Str                             | message: Str {
  cover    | "cover 04-C1 max 1"                   | "expected a cover such as 06-C1, but found \"04-C1\""
  limit    | "cover 02-C2 max -1"                  | "expected a limit from 0 to 4294967295 kg, but found \"-1\""
  tiers    | "stack 02-05-D tiers 0 max 1"         | "expected 1 to 255 tiers, but found \"0\""
  number   | "stack 02-05-D tiers 1 max 1 cover 0" | "expected a cover from 1 to 255, but found \"0\""
  layout   | "stack 06-00-D tiers 1 max 1"         | "stack 06-00-D is listed twice"
  twice    | "container A long 1 02-01-H3"         | "container A is listed twice"
  length   | "container C short 1 02-01-H3"        | "02-01-H3 is a position for a long container"
  word     | "container C 40 1 02-01-H3"           | "expected short or long, but found \"40\""
  weight   | "container C long 0 02-01-H3"         | "expected a weight from 1 to 4294967295 kg, but found \"0\""
}

test "a mistake is named with its line" {
  slip = each(Slip.all)
  expect mistakes(parse, sample + slip.line) == ["8: {slip.message}"]
}

test "every bad line is reported" {
  expect mistakes(parse, "what\n\ncover 02-C1") == ["1: {line_forms}", "3: {line_forms}"]
}

test "an id has one spelling, and at most eleven characters" {
  expect mistakes(parse, "{sample}container {each("c", "MSKU12345650", "É")} long 1 02-01-H3").size
    == 1
}

test "an unsound plan is refused" {
  expect parse("{sample}container C short 1 01-01-H3") fails plan.Unsound(_)
}
