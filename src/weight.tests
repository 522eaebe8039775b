import ./samples { cargo_of, ship }

fn messages(list: Str) -> List<Text> {
  overloads(Plan.new(ship(), cargo_of(list))).map(overload => "{overload}")
}

test "a stack bears both ends and its long containers, up to exactly its limit" {
  expect messages("A 01-01-H1 30, B 03-01-H1 30, L 02-01-H2 40") == []
  expect messages("A 01-01-H1 30, B 03-01-H1 30, L 02-01-H2 41")
    == ["stack 02-01-H bears 101 kg, which is 1 kg over its limit of 100 kg"]
}

test "a cover bears its deck stacks, and not the hold below or another cover's stacks" {
  others = "H 02-01-H1 100, C 02-03-D1 100, D 02-04-D1 100, E 06-01-D1 100"
  expect messages("A 02-01-D1 75, B 02-02-D1 75, {others}") == []
  expect messages("A 02-01-D1 75, B 02-02-D1 76, {others}")
    == ["cover 02-C1 bears 151 kg, which is 1 kg over its limit of 150 kg"]
}

test "the heaviest containers don't overflow a total" {
  expect messages("A 02-04-D1 4294967295, B 02-04-D2 4294967295")
    == ["stack 02-04-D bears 8589934590 kg, which is 8589934490 kg over its limit of 100 kg"]
}
