// Reads a port's list of moves.
import ./lines { Mistake }
import ./port_call { Move, Moves }

const line_forms = "expected `unload ID`, `load ID LENGTH KG POSITION` or `shift ID POSITION`"

pub fn parse(file: [u8]) -> Moves {
  var moves: Moves = Map()
  lines.each_line(file, words => {
    move = read_move(words)
    id = lines.read_id(words[1])
    if moves.has(id) { fail Mistake { message: "{id} already has a move" } }
    moves[id] = move
  })

  moves
}

fn read_move(words: [Str]) -> Move {
  match words {
    ["unload", _] => :unload
    ["load", _, length, weight, place] => :load(lines.read_container(length, weight, place))
    ["shift", _, place] => :shift(lines.read_position(place))
    else => fail Mistake { message: line_forms }
  }
}
