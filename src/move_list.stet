// Reads a port's list of moves.
import ./lines { Mistake }
import ./plan { ContainerId }
import ./port_call { Diversions, Move, MoveList }

const line_forms = "expected `unload ID`, `load ID LENGTH KG POSITION [for PORT]`,"
  + " `shift ID POSITION`, `divert ID PORT` or `ports PORT...`"

pub fn parse(file: [u8]) -> MoveList {
  var listed = MoveList { moves: Map() }
  lines.each_line(file, words => {
    if words is ["ports", ..] {
      listed.calls = lines.read_calls(words[1..], listed.calls)
      return
    }

    if words is ["divert", id, port] {
      add_diversion(edit listed.diversions, lines.read_id(id), port)
      return
    }

    move = read_move(words)
    id = lines.read_id(words[1])
    if listed.moves.has(id) { fail Mistake { message: "{id} already has a move" } }
    listed.moves[id] = move
  })

  listed
}

fn add_diversion(edit diversions: Diversions, id: ContainerId, port: Str) {
  if diversions.has(id) { fail Mistake { message: "{id} already has a diversion" } }
  diversions[id] = lines.read_port(port) catch mistake {
    fail Mistake { message: "{id} can't be diverted: {mistake.message}" }
  }
}

fn read_move(words: [Str]) -> Move {
  match words {
    ["unload", _] => :unload
    ["load", _, length, weight, place] => :load(lines.read_container(length, weight, place))
    ["load", _, length, weight, place, "for", port] =>
      :load(lines.read_container(length, weight, place, port))
    ["shift", _, place] => :shift(lines.read_position(place))
    else => fail Mistake { message: line_forms }
  }
}
