// A small ship, for the tests of several modules.
import ./layout { CoverId, CoverNumber, Layout, Stack }
import ./plan { Calls, Cargo, Container, ContainerId, PortCode, Weight }
import ./port_call { Diversions, MoveList, Moves }
import ./position { Position, StackId, parse_position }

// Bays 02 and 06 are alike. Rows 1 and 2 share cover 1, row 3 has cover 2, and row 4 has no hold.
// Each stack has four tiers and bears 100 kg, and each cover bears 150 kg.
pub fn ship() -> Layout {
  var layout = Layout.new()
  for bay in [u16(2), 6] {
    layout.add_cover(CoverId { bay, number: 1 }, 150)
    layout.add_cover(CoverId { bay, number: 2 }, 150)
    for row in [u8(1), 2, 3, 4] {
      cover: CoverNumber? = if row <= 2 { 1 } else if row == 3 { 2 } else { none }
      stack = Stack { tiers: 4, max_kg: 100, cover }
      if row != 4 { layout.add_stack(StackId { bay, row, level: :hold }, stack) }
      layout.add_stack(StackId { bay, row, level: :deck }, stack)
    }
  }

  layout
}

pub fn at(name: Str) -> Position { parse_position(name) else panic("not a position") }

// Reads a list such as "SGSIN MYPKG".
pub fn calls_of(list: Str) -> Calls { Calls(list.words().map(word => PortCode(word))) }

// Reads a list such as "A 01-01-H1 for SGSIN, B 01-01-H2 30". A container weighs 1 kg unless it
// says.
pub fn cargo_of(list: Str) -> Cargo {
  var cargo: Cargo = Map()
  for item in list.split(',') {
    (start, port) = item.cut_text(" for ")
    words = start.words().list()
    if words.is_empty() { continue }
    id = ContainerId.of(words[0]) else panic("not an id")
    kg = Weight.of((words.get(2) else "1").to_int() else 0) else panic("not a weight")
    cargo[id] = Container { kg, position: at(words[1]), port: port.map(code => PortCode(code)) }
  }

  cargo
}

// `unload` is a list of ids, such as "A B". `load` and `shift` are lists for `cargo_of`.
// `divert` is a list such as "A SGSIN, B MYPKG".
pub fn moves_of(
  unload: Str = "",
  load: Str = "",
  shift: Str = "",
  divert: Str = "",
  ports: Str? = none,
) -> MoveList {
  var moves: Moves = Map()
  for id in unload.words() { moves[ContainerId.of(id) else panic("not an id")] = :unload }
  for id, container in cargo_of(load) { moves[id] = :load(container) }
  for id, container in cargo_of(shift) { moves[id] = :shift(container.position) }

  var diversions: Diversions = Map()
  for item in divert.split(',') {
    if item.words().list() is [id, port] { diversions[ContainerId(id)] = PortCode(port) }
  }

  MoveList { moves, diversions, calls: ports.map(list => calls_of(list)) }
}
