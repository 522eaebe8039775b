// For the tests of both text formats. Returns each bad line that `parse` finds, with its number.
pub fn mistakes<T, E>(parse: fn([u8]) -> T fails BadLines | E, text: Str) -> List<Text> {
  _ = parse(text) catch BadLines(bad) {
    return bad.mistakes.map(((line, mistake)) => "{line}: {mistake.message}")
  }

  []
}

// All that Unicode says must end a line.
table Ending          | text: Str {
  lf                  | "\n"
  cr_lf               | "\r\n"
  cr                  | "\r"
  vertical_tab        | "\u{b}"
  form_feed           | "\u{c}"
  next_line           | "\u{85}"
  line_separator      | "\u{2028}"
  paragraph_separator | "\u{2029}"
}

// One is in UTF-8 and one in Windows-1252. Each has the byte 0x85, which isn't a line ending there.
const comments: List<List<u8>> = [
  [],
  concat(["#"]),
  concat(["# unload A # twice"]),
  concat(["# Århus"]),
  concat(["# later", [u8(0x85)], " perhaps"]),
]

data Line { has_words: Bool, comment: u8, ending: Ending }

test "every line is read, with its number, whatever its comment and its ending" (
  lines: List<Line>,
) {
  var file = List<u8>(), written = List<(Int, Mistake)>()
  for index, line in lines {
    words = if line.has_words { "unload C{index}" } else { "" }
    if line.has_words { written.push((index + 1, Mistake { message: words })) }

    // The space keeps a blank line's LF from joining the CR before it.
    file += concat([" {words}", comments[line.comment % comments.size], line.ending.text])
  }

  // Refusing each line makes it come back with its number.
  var read = List<(Int, Mistake)>()
  each_line(file, words => fail Mistake { message: words.join(" ") }) catch bad {
    read = bad.mistakes
  }

  expect read == written
}
