const stack = StackId { bay: 6, row: 3, level: :deck }

test "a bay's number is a long position, and the odd numbers beside it are short ones" {
  expect parse_position("05-03-D2") == Position { stack, span: :fore, tier: 2 }
  expect parse_position("06-03-D2") == Position { stack, span: :both, tier: 2 }
  expect parse_position("7-3-D2") == Position { stack, span: :aft, tier: 2 }
  expect parse_stack("06-03-D") == stack
}

test "the first and last positions can be written" {
  text = each("01-00-H1", "65535-255-D255")
  expect parse_position(text) is some(position) and "{position}" == text
}

test "what isn't a position is refused" {
  text = each(
    "",
    "06-03",
    "06-03-",
    "06-03-D",
    "06-03-D0",
    "06-03-D256",
    "06-03-X1",
    "06-03-é1",
    "00-03-D1",
    "04-03-D1",
    "65537-03-D1",
    "06-256-D1",
    "+6-03-D1",
    "06-03-D1-1",
  )
  expect parse_position(text) is none
}

test "a stack's name has an even bay and no tier" {
  expect parse_stack(each("05-03-D", "06-03-D1")) is none
}

test "a position reads back as it was written" (position: Position) {
  expect parse_position("{position}") == position
  expect parse_stack("{position.stack}") == position.stack
}
