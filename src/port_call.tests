import ./plan { Unsound }
import ./samples { at, calls_of, cargo_of, moves_of, ship }

// Applies the moves to the sample ship, which arrives with this cargo and these calls to make.
fn call(arriving: Str, listed: MoveList, calls: Str = "", port: Text? = none) -> PortCall {
  apply(Plan.new(ship(), cargo_of(arriving), calls_of(calls)), listed, port)
}

const long_on_shorts = "A 01-01-D1, B 03-01-D1, L 02-01-D2"

test "what stood on an unloaded container is lifted, and goes back lower" {
  done = call("A 01-01-D1, B 01-01-D2, C 03-01-D1", moves_of(unload: "A"))
  expect done.unloaded == cargo_of("A 01-01-D1")
  expect done.lifted.keys() == ["B"] and done.lifted["B"] == :blocking(:in_stack)
  expect done.departure.cargo == cargo_of("B 01-01-D1, C 03-01-D1")
  expect done.opened.is_empty()
}

test "a container that's unloaded anyway isn't lifted" {
  done = call("H 02-01-H1, D 02-01-D1, E 02-01-D2", moves_of(unload: "H D E"))
  expect done.lifted.is_empty() and done.unloaded.size == 3
}

test "loading the hold clears the cover, and puts its containers back" {
  done = call("D 02-02-D1, E 02-03-D1", moves_of(load: "N 01-01-H1"))
  cover = CoverId { bay: 2, number: 1 }
  expect done.lifted.keys() == ["D"] and done.lifted["D"] == :blocking(:on_cover(cover))
  expect done.opened.keys() == [cover]
  expect done.departure.cargo == cargo_of("D 02-02-D1, E 02-03-D1, N 01-01-H1")
}

test "a long container can't go back on one short one" {
  expect call(long_on_shorts, moves_of(unload: "A")) fails Unsound {
    faults: [:unsupported("L", _)],
  }
}

test "a load or a shift mends that" {
  expect call(long_on_shorts, moves_of(unload: "A", load: "N 01-01-D1")).departure.cargo
    == cargo_of("N 01-01-D1, B 03-01-D1, L 02-01-D2")
  done = call(long_on_shorts, moves_of(unload: "A", shift: "L 06-04-D1"))
  expect done.departure.cargo == cargo_of("B 03-01-D1, L 06-04-D1")
  expect done.lifted["L"] == :shifted
}

test "two containers can swap places" {
  expect call("A 01-01-H1, B 01-01-H2", moves_of(shift: "A 01-01-H2, B 01-01-H1")).departure.cargo
    == cargo_of("A 01-01-H2, B 01-01-H1")
}

test "a load can't push a container that stays out of its position" {
  expect call("A 01-01-D1", moves_of(load: "N 02-01-D1")) fails Unsound {
    faults: [:shared_position(_, _, _)],
  }
}

test "moves that don't match the arrival are all refused" {
  _ = call(
    long_on_shorts,
    moves_of(unload: "X", load: "A 01-02-D1", shift: "Y 01-03-D1, L 01-04-D1"),
  ) catch BadMoves { errors } {
    expect errors == [
      :not_aboard("X"),
      :already_aboard("A"),
      :not_aboard("Y"),
      :wrong_length("L", at("01-04-D1")),
    ]
    return
  }

  panic("the moves were accepted")
}

test "an overweight ship can arrive, but not depart" {
  heavy = "A 02-01-H1 60, B 02-01-H2 60"
  expect call(heavy, moves_of()) fails Overweight { .. }
  expect call(heavy, moves_of(unload: "A")).departure.cargo == cargo_of("B 02-01-H1 60")
  expect call("A 02-01-D1 100", moves_of(load: "N 02-02-D1 51")) fails Overweight { .. }
}

const for_two_ports = "A 01-01-H1 for SGSIN, B 01-01-H2 for MYPKG, C 01-01-D1 for MYPKG, D 03-01-D1"

test "a lift or a shift keeps a container's port, and the calls stay" {
  done = call(for_two_ports, moves_of(shift: "A 05-04-D1"), calls: "SGSIN MYPKG")
  expect done.departure.calls == calls_of("SGSIN MYPKG")
  expect done.departure.cargo
    == cargo_of("A 05-04-D1 for SGSIN, B 01-01-H1 for MYPKG, C 01-01-D1 for MYPKG, D 03-01-D1")
}

test "the moves can give the departure's calls, even to a plan that had none" {
  listed = moves_of(load: "N 02-04-D1 for LKCMB", ports: "LKCMB MYPKG")
  expect call("", listed, calls: each("", "SGSIN")).departure.calls == calls_of("LKCMB MYPKG")
}

test "each departing container whose port isn't among the departure's calls is refused" {
  listed = moves_of(unload: "B", load: "N 02-04-D1 for NLRTM", ports: "SGSIN")
  _ = call(for_two_ports, listed, calls: "SGSIN MYPKG NLRTM") catch Unsound { faults } {
    expect faults == [:no_call("C", "MYPKG"), :no_call("N", "NLRTM")]
    return
  }

  panic("the moves were accepted")
}

test "a call unloads all that's for its port, with or without a line" {
  done = call(
    for_two_ports,
    moves_of(unload: each("", "B", "B C")),
    calls: "MYPKG SGSIN MYPKG",
    port: "MYPKG",
  )
  expect done.unloaded == cargo_of("B 01-01-H2 for MYPKG, C 01-01-D1 for MYPKG")
  expect done.lifted.keys() == ["D"]
  expect done.departure.calls == calls_of("SGSIN MYPKG")
}

test "a load for this port needs a later call here" {
  load = "N 02-04-D1 for SGSIN"
  expect call("", moves_of(load: load), calls: "SGSIN", port: "SGSIN") fails Unsound {
    faults: [:no_call("N", "SGSIN")],
  }

  expect call("", moves_of(load: load), calls: "SGSIN SGSIN", port: "SGSIN").departure.cargo
    == cargo_of(load)
  expect call(
    "",
    moves_of(load: load, ports: "SGSIN"),
    calls: "SGSIN",
    port: "SGSIN",
  ).departure.cargo == cargo_of(load)
}

test "a container for this port can't be shifted or loaded, even if there's a later call here" {
  listed = moves_of(load: "B 01-04-D1 for MYPKG", shift: "C 03-04-D1, X 05-04-D1")
  expect call(for_two_ports, listed, calls: "MYPKG SGSIN MYPKG", port: "MYPKG") fails BadMoves {
    errors: [:already_aboard("B"), :due_here("C"), :not_aboard("X")],
  }
}

test "a call can't leave a long container on one short one" {
  arriving = "A 01-01-D1 for SGSIN, B 03-01-D1, L 02-01-D2"
  expect call(arriving, moves_of(), calls: "SGSIN", port: "SGSIN") fails Unsound {
    faults: [:unsupported("L", _)],
  }
}

test "a diversion changes a port, or gives one, and is no work for the crane" {
  done = call(for_two_ports, moves_of(divert: "A MYPKG, D SGSIN"), calls: "SGSIN MYPKG")
  expect done.departure.cargo == cargo_of(
    "A 01-01-H1 for MYPKG, B 01-01-H2 for MYPKG, C 01-01-D1 for MYPKG, D 03-01-D1 for SGSIN"
  )
  expect done.unloaded.is_empty() and done.lifted.is_empty() and done.opened.is_empty()
}

test "a diverted container can be shifted, or lifted and go back lower" {
  listed = moves_of(shift: "C 05-04-D1", divert: "B LKCMB, C LKCMB")
  done = call(for_two_ports, listed, calls: "SGSIN MYPKG LKCMB", port: "SGSIN")
  expect done.departure.cargo == cargo_of("B 01-01-H1 for LKCMB, C 05-04-D1 for LKCMB, D 03-01-D1")
  expect done.lifted["B"] == :blocking(:in_stack) and done.lifted["C"] == :shifted
}

test "diversions that don't match the arrival are all refused, along with such moves" {
  listed = moves_of(unload: "C Y", load: "N 02-04-D1", divert: "X MYPKG, N MYPKG, B MYPKG, C SGSIN")
  expect call(for_two_ports, listed, calls: "SGSIN MYPKG") fails BadMoves {
    errors: [
      :not_aboard("Y"),
      :not_diverted("X", :not_aboard),
      :not_diverted("N", :not_aboard),
      :not_diverted("B", :same_port),
      :not_diverted("C", :unloaded),
    ],
  }
}

test "a container for this port can't be diverted at the call, but can be before it" {
  listed = moves_of(divert: "A MYPKG")
  expect call(
    for_two_ports,
    listed,
    calls: each("SGSIN MYPKG", "SGSIN MYPKG SGSIN"),
    port: "SGSIN",
  ) fails BadMoves { errors: [:not_diverted("A", :due_here)] }

  sold = call(for_two_ports, listed, calls: "SGSIN MYPKG").departure
  expect apply(sold, moves_of(), "SGSIN").departure.cargo == sold.cargo
}

test "no container can be diverted to the port of this call, whatever its own port and move" {
  calls = each("SGSIN MYPKG", "SGSIN MYPKG SGSIN")
  listed = moves_of(unload: "C", divert: "A SGSIN, B SGSIN, C SGSIN, D SGSIN")
  expect call(for_two_ports, listed, calls: calls, port: "SGSIN") fails BadMoves {
    errors: [
      :not_diverted("A", :to_this_port),
      :not_diverted("B", :to_this_port),
      :not_diverted("C", :to_this_port),
      :not_diverted("D", :to_this_port),
    ],
  }
}

test "a diversion's port has to be among the departure's calls" {
  expect call(
    for_two_ports,
    moves_of(divert: "B LKCMB"),
    calls: "SGSIN MYPKG",
    port: "SGSIN",
  ) fails Unsound { faults: [:no_call("B", "LKCMB")] }

  expect call("A 02-04-D1", moves_of(divert: "A LKCMB")) fails Unsound {
    faults: [:no_call("A", "LKCMB")],
  }

  first = call("A 02-04-D1", moves_of(divert: "A LKCMB", ports: "LKCMB"))
  expect first.departure.cargo == cargo_of("A 02-04-D1 for LKCMB")
}
