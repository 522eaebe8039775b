// Compares port calls with a model of a crane, which moves one container at a time on the sample
// ship. The model uses none of the program's rules.
import random { Rng }
import ./plan { Cargo, Container, ContainerId, Plan }
import ./plan_file
import ./plan_text
import ./port_call { Moves }
import ./position { Level, Position, Span, StackId, Tier }
import ./samples { ship }

// One short position.
data Cell { stack: StackId, is_aft: Bool, tier: Int }

data Crane { aboard: Cargo = Map(), quay: Cargo = Map() }

fn cells(at: Position, tiers_up: Int = 0) -> List<Cell> {
  var found = List<Cell>()
  tier = Int(at.tier) + tiers_up
  if at.span != :aft { found.push(Cell { stack: at.stack, is_aft: false, tier }) }
  if at.span != :fore { found.push(Cell { stack: at.stack, is_aft: true, tier }) }
  found
}

// Rows 1 and 2 share a cover, row 3 has its own, and row 4 has none.
fn cover_of(stack: StackId) -> (Int, Int) { (Int(stack.bay), max(Int(stack.row), 2)) }

fn Crane.occupant(self, cell: Cell) -> ContainerId? {
  @aboard.keys().first_where(id => cells(@aboard[id].position).has(cell))
}

// Takes off whatever is in these cells, each after what stands on it.
fn Crane.clear(edit self, wanted: [Cell]) {
  for cell in wanted {
    id = @occupant(cell) else continue
    container = @aboard[id]
    @clear(cells(container.position, tiers_up: 1))
    @quay[id] = container
    _ = @aboard.swap_remove(id)
  }
}

fn Crane.reach(edit self, at: Position) {
  if at.stack.level == :hold {
    for container in @aboard.values() {
      stack = container.position.stack
      if stack.level == :deck and cover_of(stack) == cover_of(at.stack) {
        @clear(cells(container.position))
      }
    }
  }

  @clear(cells(at))
}

fn Crane.can_put(self, at: Position) -> Bool {
  if at.tier > 4 or (at.stack.row == 4 and at.stack.level == :hold) { return false }
  if cells(at).any(cell => @occupant(cell) is not none) { return false }
  at.tier == 1 or cells(at, tiers_up: -1).all(cell => {
    @occupant(cell) is some(id) and (at.span == :both or @aboard[id].position.span != :both)
  })
}

fn Crane.is_overweight(self) -> Bool {
  all = @aboard.values()
  all.any(one => {
    stack = one.position.stack
    beside = all.filter(each => each.position.stack == stack)
    on_cover = all.filter(
      each => each.position.stack.level == :deck
        and cover_of(each.position.stack) == cover_of(stack)
    )
    beside.sum(each => Int(each.kg)) > 100
      or (stack.row != 4 and on_cover.sum(each => Int(each.kg)) > 150)
  })
}

data Worked { departure: Cargo, unloaded: Cargo, lifted: Set<ContainerId> }

// Returns none if the moves can't be made.
fn work(arriving: Cargo, moves: Moves) -> Worked? {
  var crane = Crane { aboard: arriving }, sent: Cargo = Map(), unloaded: Cargo = Map()
  for id, move in moves {
    match move {
      :unload => unloaded[id] = arriving[id]
      :load(container) => sent[id] = container
      :shift(position) => sent[id] = Container { kg: arriving[id].kg, position }
    }

    if arriving.has(id) { crane.reach(arriving[id].position) }
    if sent.has(id) { crane.reach(sent[id].position) }
  }

  lifted = crane.quay.keys().filter(id => not unloaded.has(id))
  waiting = lifted.filter(id => not sent.has(id)).sorted_by(id => arriving[id].position.tier)
  for tier in 1..=5 {
    for id, container in sent {
      if container.position.tier != tier { continue }
      if not crane.can_put(container.position) { return none }
      crane.aboard[id] = container
    }

    for id in waiting {
      position = Position { ..arriving[id].position, tier: u8(tier) }
      if not crane.aboard.has(id)
          and tier <= arriving[id].position.tier
          and crane.can_put(position) {
        crane.aboard[id] = Container { ..arriving[id], position }
      }
    }
  }

  if not waiting.all(id => crane.aboard.has(id)) or crane.is_overweight() { return none }
  Worked { departure: crane.aboard, unloaded, lifted: Set.of(lifted) }
}

// Most are in one bay and near the bottom, so that they meet.
fn any_container(edit rng: Rng) -> Container {
  bay: u16 = if rng.below(8) == 0 { 6 } else { 2 }
  stack = StackId { bay, row: u8(1 + rng.below(4)), level: Level.all[rng.below(2)] }
  tier = Tier(1 + rng.below(1 + rng.below(5)))
  position = Position { stack, span: Span.all[rng.below(3)], tier }
  Container { kg: u32(1 + rng.below(if rng.below(20) == 0 { 99 } else { 25 })), position }
}

fn any_call(seed: Int) -> (Cargo, Moves) {
  var rng = random.new(seed), crane = Crane {}, moves: Moves = Map()
  for number in 0..rng.below(200) {
    container = any_container(edit rng)
    if crane.can_put(container.position) { crane.aboard[ContainerId("A{number}")] = container }
  }

  for number in 0..rng.below(5) {
    container = any_container(edit rng)
    new_id = ContainerId("N{number}")
    id = rng.choice(crane.aboard.keys()) else continue
    was = crane.aboard[id].position
    match rng.below(6) {
      0 => moves[new_id] = :load(container)
      1 => if container.position.is_long() == was.is_long() {
        moves[id] = :shift(container.position)
      }
      2 => {
        moves[id] = :unload
        moves[new_id] = :load(Container { ..container, position: was })
      }
      else => moves[id] = :unload
    }
  }

  (crane.aboard, moves)
}

test "a port call does what the crane does, and refuses what it can't do" {
  set_time_limit(120s)
  var refused = 0, with_lifts = 0
  for seed in 0..3000 {
    (arriving, moves) = any_call(seed)
    expected = work(arriving, moves)
    call = port_call.apply(Plan.new(ship(), arriving), moves) catch _ {
      expect expected is none
      refused += 1
      continue
    }

    departure = call.departure
    lifted = Set.of(call.lifted.keys())
    expect expected == Worked { departure: departure.cargo, unloaded: call.unloaded, lifted }
    expect plan_file.decode(plan_file.encode(departure)).cargo == departure.cargo
    expect plan_text.parse(plan_text.format(departure)).cargo == departure.cargo
    if not lifted.is_empty() { with_lifts += 1 }
  }

  expect refused > 500 and with_lifts > 500
}
