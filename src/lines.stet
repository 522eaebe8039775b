// What the two text formats share: lines of words, # comments, and the words for a container
// and for the calls.
import unicode
import ./plan { Calls, Container, ContainerId, PortCode, Weight }
import ./position { Position, parse_position }

// What's wrong with a line.
pub data Mistake { message: Text }
pub data BadLines { mistakes: List<(Int, Mistake)> }  // with their line numbers

// Passes on the words of each line that has any. It goes on after a mistake, and fails with them
// all.
pub fn each_line(file: [u8], read: fn([Str]) fails Mistake) {
  // Spreadsheets may write a byte-order mark, and a comment may be in any encoding.
  text = file.utf8_lossy().trim_prefix("\u{feff}").replace("\r\n", "\n")
  var mistakes = List<(Int, Mistake)>()
  for index, line in unicode.split_where(text, ends_line) {
    words = line.cut('#').0.words().list()
    if words.is_empty() { continue }
    read(words) catch mistake { mistakes.push((index + 1, mistake)) }
  }

  if not mistakes.is_empty() { fail BadLines { mistakes } }
}

// `Str.lines` knows only LF, so with it a comment could hide what an editor shows as the next line.
fn ends_line(char: Char) -> Bool {
  char is '\n' | '\r' | '\u{b}' | '\u{c}' | '\u{85}' | '\u{2028}' | '\u{2029}'
}

pub fn expected(what: Str, found: Str) -> Mistake {
  Mistake { message: "expected {what}, but found \"{found}\"" }
}

pub fn read_id(word: Str) -> ContainerId {
  ContainerId.of(word) else fail expected("an id of 1 to 11 capital letters and digits", word)
}

pub fn read_position(word: Str) -> Position {
  parse_position(word) else fail expected("a position such as 05-03-H1 or 06-03-D2", word)
}

pub fn read_port(word: Str) -> PortCode {
  PortCode.of(word) else fail expected("a port of five capital letters or digits", word)
}

// Reads the words that follow `ports`. `earlier` is what an earlier line of the file gave.
pub fn read_calls(codes: [Str], earlier: Calls?) -> Calls {
  if earlier is not none { fail Mistake { message: "there's already a `ports` line" } }
  if Calls.of(codes.map(code => read_port(code))) is some(calls) and not calls.is_empty() {
    return calls
  }

  fail Mistake { message: "expected 1 to 255 ports, but found {codes.size}" }
}

// The position implies the length, but it's asked for too, since that catches a mistyped bay.
pub fn read_container(length: Str, weight: Str, place: Str, port: Str? = none) -> Container {
  if length is not ("short" | "long") { fail expected("short or long", length) }
  kg = parse_weight(weight) else fail expected("a weight from 1 to 4294967295 kg", weight)
  position = read_position(place)
  if length != length_of(position) {
    fail Mistake { message: "{position} is a position for a {length_of(position)} container" }
  }

  Container { kg, position, port: port.map(word => read_port(word)) }
}

fn parse_weight(word: Str) -> Weight? { Weight.of(try word.parse_digits(10)) }

pub fn length_of(position: Position) -> Str {
  if position.is_long() { "long" } else { "short" }
}
