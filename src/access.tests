import ./samples { at, cargo_of, ship }

fn in_the_way(list: Str, goals: [Str]) -> Text {
  found = obstacles(Plan.new(ship(), cargo_of(list)), goals.map(goal => at(goal)))
  found.keys().sorted().join(" ")
}

const mixed_stack = "A 01-01-D1, B 01-01-D2, C 03-01-D1, D 03-01-D2, L 02-01-D3, M 02-01-D4"

test "a long container blocks both ends, and a short one only its own" {
  expect in_the_way(mixed_stack, ["01-01-D1"]) == "A B L M"
  expect in_the_way(mixed_stack, ["03-01-D2"]) == "D L M"
  expect in_the_way(mixed_stack, ["02-01-D2"]) == "B D L M"
  expect in_the_way(mixed_stack, ["02-01-D4"]) == "M"
  expect in_the_way(mixed_stack, []) == ""
}

test "the lowest goal in a stack decides" {
  expect in_the_way(mixed_stack, ["01-01-D2", "01-01-D1", "01-01-D2"]) == "A B L M"
}

test "reaching below a hatch clears its whole cover, and nothing else" {
  list = "A 01-01-D1, B 03-02-D1, C 03-02-D2, D 02-03-D1, E 02-04-D1, F 06-01-D1, G 02-02-H1"
  expect in_the_way(list, ["01-01-H1"]) == "A B C"
  expect in_the_way(list, ["01-03-H1"]) == "D"
  expect in_the_way(list, ["01-01-D1"]) == "A"
  expect covers_to_open(ship(), [at("01-01-H1"), at("02-02-H3"), at("06-01-D1")]).keys()
    == [CoverId { bay: 2, number: 1 }]
}
