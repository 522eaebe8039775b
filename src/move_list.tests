import ./plan { Container }
import ./samples { at }

fn mistakes(text: Str) -> List<Text> {
  _ = parse(text) catch bad {
    return bad.mistakes.map(((line, mistake)) => "{line}: {mistake.message}")
  }

  []
}

test "each kind of move is read" {
  moves = parse("# Singapore\nunload A\nload B long 9 02-01-H1  # urgent\n\nshift C 03-01-D2")
  expect moves.keys() == ["A", "B", "C"]
  expect moves.values() == [
    :unload,
    :load(Container { kg: 9, position: at("02-01-H1"), port: none }),
    :shift(at("03-01-D2")),
  ]
  expect parse("").is_empty()
}

test "a container has one move at most" {
  second = each("unload A", "load A long 9 02-01-H1", "shift A 02-01-H1")
  expect mistakes("unload A\n{second}") == ["2: A already has a move"]
}

test "every bad line is reported" {
  expect mistakes("unload\nunload A B\nunload a\nshift A 04-01-H1\nload A long 9 01-01-H1") == [
    "1: {line_forms}",
    "2: {line_forms}",
    "3: expected an id of 1 to 11 capital letters and digits, but found \"a\"",
    "4: expected a position such as 05-03-H1 or 06-03-D2, but found \"04-01-H1\"",
    "5: 01-01-H1 is a position for a short container",
  ]
}
