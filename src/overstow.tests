import ./samples { calls_of, cargo_of, ship }

const voyage = "SGSIN MYPKG LKCMB SGSIN"

fn overstows(arriving: Str, departing: Str, arrival_calls: Str = voyage) -> Text {
  arrival = Plan.new(ship(), cargo_of(arriving), calls_of(arrival_calls))
  find(arrival, Plan.new(ship(), cargo_of(departing), calls_of(voyage)))
    .map((id, each) => "{id} {each.blocked_port}{if each.is_new { " new" } else { "" }}")
    .sorted()
    .join(", ")
}

fn unmoved(cargo: Str) -> Text { overstows(cargo, cargo) }

test "a container is due at its port's first call, and with no port after every call" {
  expect unmoved("A 02-01-D1 for SGSIN, B 02-01-D2 for LKCMB") == "B SGSIN"
  expect unmoved("A 02-01-D1 for LKCMB, B 02-01-D2 for SGSIN") == ""
  expect unmoved("A 02-01-D1 for MYPKG, B 02-01-D2 for MYPKG") == ""
  expect unmoved("A 02-01-D1 for LKCMB, B 02-01-D2") == "B LKCMB"
  expect unmoved("A 02-01-D1, B 02-01-D2, C 02-01-D3 for LKCMB") == ""
}

test "a container blocks all that's lower at its own end, and the earliest is named" {
  shorts = "A 01-01-H1 for SGSIN, B 01-01-H2 for MYPKG, C 03-01-H1 for LKCMB, D 03-01-H2 for LKCMB"
  expect unmoved("{shorts}, L 02-01-H3") == "B SGSIN, L SGSIN"
}

test "a deck container blocks all that's below its cover, in any row and at either end" {
  deck = "A 03-01-D1, B 02-02-D1, C 02-02-D2, D 02-03-D1, E 02-04-D1, F 06-01-D1"
  expect unmoved("H 01-01-H1 for MYPKG, I 02-02-H1, {deck}") == "A MYPKG, B MYPKG, C MYPKG"
}

test "it's new unless it blocked a container for that port which is still aboard" {
  arriving = "A 02-01-D1 for MYPKG, B 02-01-D2, C 02-02-D1 for MYPKG, D 02-03-D1 for SGSIN"
  expect overstows("", arriving) == "B MYPKG new"
  expect overstows(arriving, "N 02-01-D1 for MYPKG, B 02-01-D2") == "B MYPKG new"
  expect overstows(arriving, "C 02-02-D1 for MYPKG, B 02-02-D2") == "B MYPKG new"
  expect overstows(arriving, "A 02-01-D1 for MYPKG, C 02-02-D1 for MYPKG, B 02-02-D2") == "B MYPKG"
  expect overstows(arriving, "A 02-01-D1 for MYPKG, D 02-03-D1 for SGSIN, B 02-03-D2")
    == "B SGSIN new"
}

test "one that only the new order of calls makes an overstow isn't new" {
  cargo = "A 02-01-D1 for MYPKG, B 02-01-D2 for LKCMB"
  expect overstows(cargo, cargo, arrival_calls: "LKCMB MYPKG") == "B MYPKG"
}

test "one that's diverted is new, whether it's now due sooner or later" {
  arriving = "A 02-01-D1 for SGSIN, B 02-01-D2{each("", " for MYPKG")}"
  expect overstows(arriving, "A 02-01-D1 for SGSIN, B 02-01-D2 for LKCMB") == "B SGSIN new"
}

test "for one that isn't diverted, the mark goes by the ports on arrival" {
  arriving = "A 02-01-D1 for MYPKG, B 02-01-D2 for LKCMB, C 02-01-D3"
  expect overstows(arriving, "A 02-01-D1 for SGSIN, B 02-01-D2 for LKCMB, C 02-01-D3")
    == "B SGSIN new, C SGSIN new"
  expect overstows(arriving, "A 02-01-D1 for LKCMB, B 02-01-D2 for LKCMB, C 02-01-D3") == "C LKCMB"

  // C blocked A for MYPKG, and A is still aboard, though it's now B that goes there.
  expect overstows(arriving, "A 02-01-D1 for LKCMB, B 02-01-D2 for MYPKG, C 02-01-D3") == "C MYPKG"
}

test "with 255 calls, a container with no port is still due after the last" {
  calls = calls_of("SGSIN ".repeat(254) + "MYPKG")
  stowed = Plan.new(ship(), cargo_of("A 02-01-D1 for MYPKG, B 02-01-D2"), calls)
  expect find(stowed, stowed).keys() == ["B"]
}
