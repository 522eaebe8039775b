// A model of a crane, which moves one container at a time. It uses none of the program's rules.
import ../access { Obstacle }
import ../layout { CoverId }
import ../overstow { Overstow }
import ../plan { Calls, Cargo, Container, ContainerId }
import ../port_call { Diversions, LiftReason, Moves }
import ../position { Position, StackId }
import ./ship { ModelShip, max_tiers }

// One short position.
pub data Cell { stack: StackId, is_aft: Bool, tier: Int }

pub data Crane {
  ship: ModelShip,
  aboard: Cargo = Map(),
  quay: Map<ContainerId, Obstacle> = Map(),  // with why each was taken off
  opened: Set<CoverId> = Set(),
}

pub fn cells(at: Position, tiers_up: Int = 0) -> List<Cell> {
  var found = List<Cell>()
  tier = Int(at.tier) + tiers_up
  if at.span != :aft { found.push(Cell { stack: at.stack, is_aft: false, tier }) }
  if at.span != :fore { found.push(Cell { stack: at.stack, is_aft: true, tier }) }
  found
}

pub fn Crane.standing_on(self, cover: CoverId) -> List<Container> {
  @aboard.values().filter(each => {
    each.position.stack.level == :deck and @ship.stacks[each.position.stack].cover == cover
  })
}

fn Crane.occupant(self, cell: Cell) -> ContainerId? {
  @aboard.keys().first_where(id => cells(@aboard[id].position).has(cell))
}

// Takes off whatever is in these cells, each after what stands on it.
fn Crane.clear(edit self, wanted: [Cell], why: Obstacle) {
  for cell in wanted {
    id = @occupant(cell) else continue
    @clear(cells(@aboard[id].position, tiers_up: 1), why)
    @quay[id] = why
    _ = @aboard.swap_remove(id)
  }
}

// Opens the hatches first, and then digs down to each position.
fn Crane.reach(edit self, positions: [Position]) {
  for at in positions {
    if at.stack.level == :hold and @ship.stacks.get(at.stack)?.cover is some(cover) {
      for container in @standing_on(cover) { @clear(cells(container.position), :on_cover(cover)) }
      @opened.add(cover)
    }
  }

  for at in positions { @clear(cells(at), :in_stack) }
}

// Lowers a container from above, so nothing may be over its position, not even a cover.
fn Crane.put(edit self, id: ContainerId, container: Container) {
  at = container.position
  for tiers_up in 1..max_tiers {
    if cells(at, tiers_up).any(cell => @occupant(cell) is not none) { panic("it's blocked") }
  }

  if at.stack.level == :hold and @ship.stacks[at.stack].cover is some(cover) {
    if not @opened.has(cover) { panic("its cover is shut") }
  }

  @aboard[id] = container
}

pub fn Crane.can_put(self, at: Position) -> Bool {
  stack = @ship.stacks.get(at.stack) else return false
  if at.tier > stack.tiers { return false }
  if cells(at).any(cell => @occupant(cell) is not none) { return false }
  at.tier == 1 or cells(at, tiers_up: -1).all(cell => {
    @occupant(cell) is some(id) and (at.span == :both or @aboard[id].position.span != :both)
  })
}

fn kg_of(containers: [Container]) -> Int { containers.sum(each => Int(each.kg)) }

fn Crane.is_overweight(self) -> Bool {
  all = @aboard.values()
  @ship.stacks.any(
    (id, stack) => kg_of(all.filter(each => each.position.stack == id)) > stack.max_kg
  ) or @ship.cover_limits.any((id, max_kg) => kg_of(@standing_on(id)) > max_kg)
}

// Returns the containers that this one blocks.
pub fn Crane.buried_by(self, id: ContainerId) -> List<ContainerId> {
  upper = @aboard.get(id)?.position else return []
  below =
    List.filled_by(max_tiers, step => cells(upper, tiers_up: -1 - step)).flat_map(each => each)
  @aboard.keys().filter(other => {
    lower = @aboard[other].position
    cells(lower).any(cell => below.has(cell))
      or (upper.stack.level == :deck
        and lower.stack.level == :hold
        and @ship.stacks[upper.stack].cover == @ship.stacks[lower.stack].cover)
  })
}

// Follows the voyage for each container, until it leaves or one that it blocks has to.
fn Crane.overstows(
  self,
  arrived: Crane,
  calls: Calls,
  diversions: Diversions,
) -> Map<ContainerId, Overstow> {
  var found = Map<ContainerId, Overstow>()
  for id, container in @aboard {
    for port in calls {
      if container.port == port { break }
      if @buried_by(id).any(other => @aboard[other].port == port) {
        is_old = arrived.buried_by(id)
          .any(other => { @aboard.has(other) and arrived.aboard[other].port == port })

        found[id] = Overstow { blocked_port: port, is_new: diversions.has(id) or not is_old }
        break
      }
    }
  }

  found
}

pub data Call {
  ship: ModelShip,
  arriving: Cargo,
  moves: Moves,
  diversions: Diversions = Map(),
  calls: Calls = [],
  new_calls: Calls? = none,
  port: Text? = none,
}

pub data Worked {
  departure: Cargo,
  unloaded: Cargo,
  lifted: Map<ContainerId, LiftReason>,
  opened: Set<CoverId>,
  calls: Calls,
  overstows: Map<ContainerId, Overstow>,
}

pub type Outcome = worked(Worked) | wrong_port | bad_moves | unsound | overweight

pub fn by_crane(call: Call) -> Outcome {
  Call { ship, arriving, .. } = call
  var moves = copy call.moves, calls = copy call.calls
  if call.port is some(port) {
    if calls.is_empty() or calls.remove(0) != port { return :wrong_port }
    for id, container in arriving {
      if container.port == port and moves.get_or_insert(id, :unload) != :unload {
        return :bad_moves
      }
    }
  }

  for id, port in call.diversions {
    was = arriving.get(id) else return :bad_moves
    if was.port == port or call.port == port or moves.get(id) == :unload { return :bad_moves }
  }

  if call.new_calls is some(given) { calls = given }
  var crane = Crane { ship, aboard: arriving }, sent: Cargo = Map(), unloaded: Cargo = Map()
  for id, move in moves {
    match move {
      :unload => unloaded[id] = arriving[id]
      :load(container) => sent[id] = container
      :shift(position) => sent[id] = Container {
        kg: arriving[id].kg,
        position,
        port: arriving[id].port,
      }
    }
  }

  leaving = moves.keys().filter_map(id => arriving.get(id)?.position)
  crane.reach(leaving + sent.values().map(each => each.position))

  var lifted = Map<ContainerId, LiftReason>()
  for id, why in crane.quay {
    if not unloaded.has(id) {
      lifted[id] = if sent.has(id) { :shifted } else { :blocking(why) }
    }
  }

  waiting = lifted.keys().filter(id => not sent.has(id)).sorted_by(id => arriving[id].position.tier)
  top = (arriving.values() + sent.values()).map(each => Int(each.position.tier)).max() else 0
  for tier in 1..=top {
    for id, container in sent {
      if container.position.tier != tier { continue }
      if not crane.can_put(container.position) { return :unsound }
      crane.put(id, container)
    }

    for id in waiting {
      position = Position { ..arriving[id].position, tier: u8(tier) }
      if not crane.aboard.has(id)
          and tier <= arriving[id].position.tier
          and crane.can_put(position) {
        crane.put(id, Container { ..arriving[id], position })
      }
    }
  }

  if not waiting.all(id => crane.aboard.has(id)) { return :unsound }

  // The paperwork is done once the crane has finished.
  for id, port in call.diversions { crane.aboard[id].port = port }
  if crane.aboard.any((_, each) => each.port is some(port) and not calls.has(port)) {
    return :unsound
  }

  if crane.is_overweight() { return :overweight }
  overstows = crane.overstows(Crane { ship, aboard: arriving }, calls, call.diversions)
  :worked(Worked {
    departure: crane.aboard,
    unloaded,
    lifted,
    opened: crane.opened,
    calls,
    overstows,
  })
}
