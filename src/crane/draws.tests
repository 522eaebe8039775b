// Draws port calls on random ships. Each seed always gives the same call.
import random { Rng }
import ../plan { Calls, Container, ContainerId, PortCode }
import ../port_call { Moves }
import ../position { Level, Position, Span, StackId, Tier }
import ./model { Call, Crane }
import ./ship { any_ship, bays, max_tiers, row_count }

// How many calls of each kind the tests draw.
pub const call_count = 5000

pub type Kind = plain | with_ports | with_diversions

// Most are in one bay and near the bottom, so that they meet. The ship may not have the position.
fn any_container(edit rng: Rng) -> Container {
  bay = bays[if rng.below(8) == 0 { 1 } else { 0 }]
  stack = StackId { bay, row: u8(rng.below(row_count)), level: Level.all[rng.below(2)] }
  tier = Tier(1 + rng.below(1 + rng.below(max_tiers + 1)))
  position = Position { stack, span: Span.all[rng.below(3)], tier }
  Container {
    kg: u32(1 + rng.below(if rng.below(20) == 0 { 99 } else { 25 })),
    position,
    port: none,
  }
}

// Tries a few times for a position that could take a container now.
fn Crane.any_vacancy(self, span: Span, edit rng: Rng) -> Position? {
  for _ in 0..20 {
    position = Position { ..any_container(edit rng).position, span }
    if @can_put(position) { return position }
  }

  none
}

pub fn any_call(seed: Int, kind: Kind) -> Call {
  var rng = random.new(seed), moves: Moves = Map()
  var crane = Crane { ship: any_ship(edit rng) }
  for number in 0..rng.below(200) {
    container = any_container(edit rng)
    if crane.can_put(container.position) { crane.aboard[ContainerId("A{number}")] = container }
  }

  for number in 0..rng.below(5) {
    container = any_container(edit rng)
    new_id = ContainerId("N{number}")
    id = rng.choice(crane.aboard.keys()) else continue
    was = crane.aboard[id].position
    match rng.below(9) {
      0 => moves[new_id] = :load(container)
      1 => if container.position.is_long() == was.is_long() {
        moves[id] = :shift(container.position)
      }
      2 => {
        moves[id] = :unload
        moves[new_id] = :load(Container { ..container, position: was })
      }
      3 | 4 => if crane.any_vacancy(was.span, edit rng) is some(to) { moves[id] = :shift(to) }
      5 => {
        lower = crane.any_vacancy(container.position.span, edit rng) else continue
        upper = Position { ..lower, tier: lower.tier + 1 }
        moves[ContainerId("M{number}")] = :load(Container { ..container, position: upper })
        moves[new_id] = :load(Container { ..container, position: lower })
      }
      else => moves[id] = :unload
    }
  }

  var call = Call { ship: crane.ship, arriving: crane.aboard, moves }
  if kind != :plain { call.add_ports(edit rng) }
  if kind == :with_diversions { call.add_diversions(edit rng) }
  call
}

const ports: List<PortCode> = ["SGSIN", "MYPKG", "LKCMB", "NLRTM"]

fn any_calls(edit rng: Rng) -> Calls {
  List.filled_by(1 + rng.below(7), _ => ports[rng.below(ports.size)])
}

// Most calls are at the port that's due, and most loads are for a port that's still to come.
fn Call.add_ports(edit self, edit rng: Rng) {
  if rng.below(10) != 0 { @calls = any_calls(edit rng) }
  if rng.below(4) == 0 { @new_calls = any_calls(edit rng) }
  match rng.below(10) {
    0 => @port = ports[rng.below(ports.size)]
    1..=6 => @port = @calls.first()
    else => {}
  }

  for id in @arriving.keys() {
    if rng.below(4) != 0 { @arriving[id].port = rng.choice(@calls) }
  }

  for id in @moves.keys() {
    if @moves[id] is :load(container) and rng.below(4) != 0 {
      @moves[id] = :load(Container { ..container, port: rng.choice(@new_calls else @calls) })
    }
  }
}

// Most can be made. The rest name any container, and any port or that of this call.
fn Call.add_diversions(edit self, edit rng: Rng) {
  to_come = (@new_calls else @calls).filter(port => @port != port)
  for id, container in @arriving {
    port = rng.choice(to_come) else break
    is_leaving = @moves.get(id) == :unload or (@port is not none and container.port == @port)
    is_chosen = @moves.has(id) or rng.below(3) == 0  // Shifts are few, so each is tried.
    if is_chosen and not is_leaving and container.port != port { @diversions[id] = port }
  }

  if rng.below(3) == 0 and rng.choice(@arriving.keys() + @moves.keys()) is some(id) {
    is_to_this_port = rng.below(2) == 0
    @diversions[id] = if is_to_this_port and @port is some(port) {
      PortCode(port)
    } else {
      ports[rng.below(ports.size)]
    }
  }
}
