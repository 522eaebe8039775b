import ./samples { cargo_of }

fn settled(fixed: Str, loose: Str) -> Cargo {
  settle(cargo_of("{fixed}, {loose}"), Set.of(cargo_of(loose).keys()))
}

test "loose containers close the gaps, and keep their order" {
  expect settled("", "B 01-01-H4, A 01-01-H2, C 03-01-H3")
    == cargo_of("A 01-01-H1, B 01-01-H2, C 03-01-H1")
}

test "they go around the fixed ones" {
  expect settled("N 01-01-H2", "A 01-01-H2, B 01-01-H4")
    == cargo_of("A 01-01-H1, N 01-01-H2, B 01-01-H3")
}

test "a long container needs both ends free" {
  expect settled("A 03-01-H1", "L 02-01-H3") == cargo_of("A 03-01-H1, L 02-01-H2")
}

test "a container never goes higher, even if its position is taken" {
  expect settled("N 01-01-H1", "A 01-01-H1") == cargo_of("N 01-01-H1, A 01-01-H1")
}
