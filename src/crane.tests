// Compares port calls with a model of a crane, which moves one container at a time on a random
// ship. The model uses none of the program's rules.
import random { Rng }
import ./layout { CoverId }
import ./model_ship { ModelShip, any_ship, bays, max_tiers, row_count }
import ./plan { Cargo, Container, ContainerId, Plan }
import ./plan_file
import ./plan_text
import ./port_call { Moves }
import ./position { Level, Position, Span, StackId, Tier }

// One short position.
data Cell { stack: StackId, is_aft: Bool, tier: Int }

data Crane { ship: ModelShip, aboard: Cargo = Map(), quay: Cargo = Map() }

fn cells(at: Position, tiers_up: Int = 0) -> List<Cell> {
  var found = List<Cell>()
  tier = Int(at.tier) + tiers_up
  if at.span != :aft { found.push(Cell { stack: at.stack, is_aft: false, tier }) }
  if at.span != :fore { found.push(Cell { stack: at.stack, is_aft: true, tier }) }
  found
}

fn Crane.standing_on(self, cover: CoverId) -> List<Container> {
  @aboard.values().filter(each => {
    each.position.stack.level == :deck and @ship.stacks[each.position.stack].cover == cover
  })
}

fn Crane.occupant(self, cell: Cell) -> ContainerId? {
  @aboard.keys().first_where(id => cells(@aboard[id].position).has(cell))
}

// Takes off whatever is in these cells, each after what stands on it.
fn Crane.clear(edit self, wanted: [Cell]) {
  for cell in wanted {
    id = @occupant(cell) else continue
    container = @aboard[id]
    @clear(cells(container.position, tiers_up: 1))
    @quay[id] = container
    _ = @aboard.swap_remove(id)
  }
}

fn Crane.reach(edit self, at: Position) {
  if at.stack.level == :hold and @ship.stacks.get(at.stack)?.cover is some(cover) {
    for container in @standing_on(cover) { @clear(cells(container.position)) }
  }

  @clear(cells(at))
}

fn Crane.can_put(self, at: Position) -> Bool {
  stack = @ship.stacks.get(at.stack) else return false
  if at.tier > stack.tiers { return false }
  if cells(at).any(cell => @occupant(cell) is not none) { return false }
  at.tier == 1 or cells(at, tiers_up: -1).all(cell => {
    @occupant(cell) is some(id) and (at.span == :both or @aboard[id].position.span != :both)
  })
}

fn kg_of(containers: [Container]) -> Int { containers.sum(each => Int(each.kg)) }

fn Crane.is_overweight(self) -> Bool {
  all = @aboard.values()
  @ship.stacks.any(
    (id, stack) => kg_of(all.filter(each => each.position.stack == id)) > stack.max_kg
  ) or @ship.cover_limits.any((id, max_kg) => kg_of(@standing_on(id)) > max_kg)
}

data Call { ship: ModelShip, arriving: Cargo, moves: Moves }
data Worked { departure: Cargo, unloaded: Cargo, lifted: Set<ContainerId> }

// Returns none if the moves can't be made.
fn work(call: Call) -> Worked? {
  Call { ship, arriving, moves } = call
  var crane = Crane { ship, aboard: arriving }, sent: Cargo = Map(), unloaded: Cargo = Map()
  for id, move in moves {
    match move {
      :unload => unloaded[id] = arriving[id]
      :load(container) => sent[id] = container
      :shift(position) => sent[id] = Container { kg: arriving[id].kg, position }
    }

    if arriving.has(id) { crane.reach(arriving[id].position) }
    if sent.has(id) { crane.reach(sent[id].position) }
  }

  lifted = crane.quay.keys().filter(id => not unloaded.has(id))
  waiting = lifted.filter(id => not sent.has(id)).sorted_by(id => arriving[id].position.tier)
  top = (arriving.values() + sent.values()).map(each => Int(each.position.tier)).max() else 0
  for tier in 1..=top {
    for id, container in sent {
      if container.position.tier != tier { continue }
      if not crane.can_put(container.position) { return none }
      crane.aboard[id] = container
    }

    for id in waiting {
      position = Position { ..arriving[id].position, tier: u8(tier) }
      if not crane.aboard.has(id)
          and tier <= arriving[id].position.tier
          and crane.can_put(position) {
        crane.aboard[id] = Container { ..arriving[id], position }
      }
    }
  }

  if not waiting.all(id => crane.aboard.has(id)) or crane.is_overweight() { return none }
  Worked { departure: crane.aboard, unloaded, lifted: Set.of(lifted) }
}

// Most are in one bay and near the bottom, so that they meet. The ship may not have the position.
fn any_container(edit rng: Rng) -> Container {
  bay = bays[if rng.below(8) == 0 { 1 } else { 0 }]
  stack = StackId { bay, row: u8(rng.below(row_count)), level: Level.all[rng.below(2)] }
  tier = Tier(1 + rng.below(1 + rng.below(max_tiers + 1)))
  position = Position { stack, span: Span.all[rng.below(3)], tier }
  Container { kg: u32(1 + rng.below(if rng.below(20) == 0 { 99 } else { 25 })), position }
}

// Tries a few times for a position that could take a container now.
fn Crane.any_vacancy(self, span: Span, edit rng: Rng) -> Position? {
  for _ in 0..20 {
    position = Position { ..any_container(edit rng).position, span }
    if @can_put(position) { return position }
  }

  none
}

fn any_call(seed: Int) -> Call {
  var rng = random.new(seed), moves: Moves = Map()
  var crane = Crane { ship: any_ship(edit rng) }
  for number in 0..rng.below(200) {
    container = any_container(edit rng)
    if crane.can_put(container.position) { crane.aboard[ContainerId("A{number}")] = container }
  }

  for number in 0..rng.below(5) {
    container = any_container(edit rng)
    new_id = ContainerId("N{number}")
    id = rng.choice(crane.aboard.keys()) else continue
    was = crane.aboard[id].position
    match rng.below(9) {
      0 => moves[new_id] = :load(container)
      1 => if container.position.is_long() == was.is_long() {
        moves[id] = :shift(container.position)
      }
      2 => {
        moves[id] = :unload
        moves[new_id] = :load(Container { ..container, position: was })
      }
      3 | 4 => if crane.any_vacancy(was.span, edit rng) is some(to) { moves[id] = :shift(to) }
      5 => {
        lower = crane.any_vacancy(container.position.span, edit rng) else continue
        upper = Position { ..lower, tier: lower.tier + 1 }
        moves[ContainerId("M{number}")] = :load(Container { ..container, position: upper })
        moves[new_id] = :load(Container { ..container, position: lower })
      }
      else => moves[id] = :unload
    }
  }

  Call { ship: crane.ship, arriving: crane.aboard, moves }
}

fn Call.arrival(self) -> Plan { Plan.new(plan_text.parse(@ship.as_text()).layout, @arriving) }

// Says whether a move takes a container out of a hold stack that has no deck stack above it, though
// there's cargo elsewhere on its cover.
fn Call.works_a_bare_hold(self) -> Bool {
  crane = Crane { ship: @ship, aboard: @arriving }
  @arriving.any((id, container) => {
    stack = container.position.stack
    @moves.has(id)
      and not @ship.stacks.has(StackId { ..stack, level: :deck })
      and @ship.stacks[stack].cover is some(cover)
      and not crane.standing_on(cover).is_empty()
  })
}

test "a port call does what the crane does, and refuses what it can't do" {
  set_time_limit(120s)
  var refused = 0, with_lifts = 0, with_bare_holds = 0
  for seed in 0..5000 {
    call = any_call(seed)
    expected = work(call)
    done = port_call.apply(call.arrival(), call.moves) catch _ {
      expect expected is none
      refused += 1
      continue
    }

    departure = done.departure
    lifted = Set.of(done.lifted.keys())
    expect expected == Worked { departure: departure.cargo, unloaded: done.unloaded, lifted }
    expect plan_file.decode(plan_file.encode(departure)) == departure
    expect plan_text.parse(plan_text.format(departure)) == departure
    if not lifted.is_empty() { with_lifts += 1 }
    if call.works_a_bare_hold() { with_bare_holds += 1 }
  }

  expect refused > 500 and with_lifts > 500 and with_bare_holds > 30
}
