import ./lines { mistakes }
import ./plan { Container }
import ./samples { at, calls_of, cargo_of, moves_of }

test "each kind of move is read" {
  moves = parse("# Singapore\nunload A\nload B long 9 02-01-H1  # urgent\n\nshift C 03-01-D2").moves
  expect moves.keys() == ["A", "B", "C"]
  expect moves.values() == [
    :unload,
    :load(Container { kg: 9, position: at("02-01-H1"), port: none }),
    :shift(at("03-01-D2")),
  ]
  expect parse("") == MoveList { moves: Map() }
}

test "a load may have a port, and the list may have one line of calls" {
  listed = parse("load B long 9 02-01-H1 for MYPKG\nports MYPKG SGSIN")
  expect listed.moves.values() == [:load(cargo_of("B 02-01-H1 9 for MYPKG")["B"])]
  expect listed.calls == calls_of("MYPKG SGSIN")
  expect mistakes(parse, "ports MYPKG\nports MYPKG") == ["2: there's already a `ports` line"]
  expect mistakes(parse, "ports") == ["1: expected 1 to 255 ports, but found 0"]
}

test "no other move can give a container a port" {
  expect mistakes(parse, "{each("unload A", "shift A 02-01-H1")} for MYPKG") == ["1: {line_forms}"]
}

test "a container has one move at most" {
  second = each("unload A", "load A long 9 02-01-H1", "shift A 02-01-H1")
  expect mistakes(parse, "unload A\n{second}") == ["2: A already has a move"]
}

test "a container may have one diversion, as well as a move" {
  text = each("divert A MYPKG\nshift A 02-01-H1", "shift A 02-01-H1\ndivert A MYPKG")
  expect parse(text) == moves_of(shift: "A 02-01-H1", divert: "A MYPKG")
  expect mistakes(parse, "{text}\ndivert A {each("MYPKG", "SGSIN")}")
    == ["3: A already has a diversion"]
}

test "a diversion needs an id and a port" {
  expect mistakes(parse, "divert A\ndivert A for MYPKG\ndivert a MYPKG\ndivert A none") == [
    "1: {line_forms}",
    "2: {line_forms}",
    "3: expected an id of 1 to 11 capital letters and digits, but found \"a\"",
    "4: A can't be diverted: expected a port of five capital letters or digits, but found \"none\"",
  ]
}

test "every bad line is reported" {
  expect mistakes(parse, "unload\nunload A B\nunload a\nshift A 04-01-H1\nload A long 9 01-01-H1")
    == [
      "1: {line_forms}",
      "2: {line_forms}",
      "3: expected an id of 1 to 11 capital letters and digits, but found \"a\"",
      "4: expected a position such as 05-03-H1 or 06-03-D2, but found \"04-01-H1\"",
      "5: 01-01-H1 is a position for a short container",
    ]
}
