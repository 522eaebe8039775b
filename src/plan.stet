// A stowage plan: a layout, cargo that can really stand in it, and the calls still to make.
import ./layout { Layout }
import ./position { Position, Span, Tier }

// Eleven characters hold an ISO 6346 number. With no small letters, an id has one spelling.
pub type ContainerId = Text
  where 1 <= it.size <= 11 and it.bytes.all(byte => byte is 'A'..='Z' | '0'..='9')

pub type Weight = u32 where it >= 1  // in kilograms

pub const port_code_size = 5

pub type PortCode = Text
  where it.size == port_code_size and it.bytes.all(byte => byte is 'A'..='Z' | '0'..='9')

// The calls still to make, in order. A port may repeat.
pub type Calls = List<PortCode> where it.size <= 255

// A container is long if its position is. `port` is where it's to be discharged.
pub data Container { kg: Weight, position: Position, port: PortCode? }
pub type Cargo = Map<ContainerId, Container>

pub type Plan { pub readonly layout: Layout, pub readonly cargo: Cargo, pub readonly calls: Calls }
  claim not @layout.stacks.is_empty()  // Otherwise an empty file would pass for a ship.
  claim is_aboard(@layout, @cargo)
  claim shares_nothing(@cargo)
  claim is_supported(@cargo)
  claim is_deliverable(@cargo, @calls)

pub type Fault =
  | no_stacks
  | no_such_position(ContainerId, Position)
  | shared_position(ContainerId, Position, other: ContainerId)
  | unsupported(ContainerId, Position)
  | no_call(ContainerId, PortCode)

pub data Unsound { faults: List<Fault> }

// Every container is in a position that the ship has.
spec fn is_aboard(layout: Layout, cargo: Cargo) -> Bool {
  every _, container in cargo {
    layout.stacks.get(container.position.stack) is some(stack)
      and container.position.tier <= stack.tiers
  }
}

// Two containers in the same stack and tier are short ones, at opposite ends.
spec fn shares_nothing(cargo: Cargo) -> Bool {
  every id, one in cargo {
    every other_id, other in cargo { id == other_id or are_apart(one.position, other.position) }
  }
}

spec fn are_apart(a: Position, b: Position) -> Bool {
  a.stack != b.stack or a.tier != b.tier or (a.span, b.span) is (:fore, :aft) | (:aft, :fore)
}

// Each container that shares a position is named in a fault of that kind.
spec fn names_all_sharers(faults: [Fault], cargo: Cargo) -> Bool {
  every id, one in cargo {
    every other_id, other in cargo {
      id == other_id or are_apart(one.position, other.position) or names_sharer(faults, id)
    }
  }
}

spec fn names_sharer(faults: [Fault], id: ContainerId) -> Bool {
  any fault in faults {
    fault is :shared_position(one, _, other) and (one == id or other == id)
  }
}

// Above the first tier, a container stands on one of its own length, or a long one on two short.
spec fn is_supported(cargo: Cargo) -> Bool {
  every _, container in cargo { stands(cargo, container.position) }
}

spec fn stands(cargo: Cargo, at: Position) -> Bool {
  at.tier == 1
    or is_beneath(cargo, at, at.span)
    or (at.span == :both and is_beneath(cargo, at, :fore) and is_beneath(cargo, at, :aft))
}

spec fn is_beneath(cargo: Cargo, at: Position, span: Span) -> Bool {
  any _, other in cargo {
    other.position.stack == at.stack
      and other.position.tier == at.tier - 1
      and other.position.span == span
  }
}

// Every container's port is still to come.
spec fn is_deliverable(cargo: Cargo, calls: [PortCode]) -> Bool {
  every _, container in cargo {
    if container.port is some(port) { calls.has(port) }
  }
}

// Fails with every fault that it finds, or with just `no_stacks` if there's no ship.
pub fn Plan.new(take layout: Layout, take cargo: Cargo, take calls: Calls = []) -> Plan {
  claim succeeds
    == (not (old layout).stacks.is_empty()
      and is_aboard(old layout, old cargo)
      and shares_nothing(old cargo)
      and is_supported(old cargo)
      and is_deliverable(old cargo, old calls))
  claim if succeeds {
    identical(result.layout, old layout)
      and identical(result.cargo, old cargo)
      and result.calls == old calls
  }

  claim if fails Unsound { faults } and not (old layout).stacks.is_empty() {
    names_all_sharers(faults, old cargo)
  }

  if layout.stacks.is_empty() { fail Unsound { faults: [:no_stacks] } }
  faults = position_faults(layout, cargo)
    + sharing_faults(cargo)
    + support_faults(cargo)
    + port_faults(cargo, calls)
  if not faults.is_empty() { fail Unsound { faults } }
  Plan { layout, cargo, calls }
}

fn position_faults(layout: Layout, cargo: Cargo) -> List<Fault> {
  claim result.is_empty() == is_aboard(layout, cargo)

  var faults = List<Fault>()
  for id, container in cargo {
    if not layout.has_position(container.position) {
      faults.push(:no_such_position(id, container.position))
    }
  }

  faults
}

fn sharing_faults(cargo: Cargo) -> List<Fault> {
  claim result.is_empty() == shares_nothing(cargo)
  claim names_all_sharers(result, cargo)

  var faults = List<Fault>(), occupants = Occupants.new()
  for id, container in cargo {
    invariant every position, seen in occupants.by_position {
      not _rest.has(seen) and cargo.get(seen) is some(each) and each.position == position
    }

    invariant every seen, each in cargo {
      _rest.has(seen) or occupants.by_position.has(each.position)
    }

    invariant faults.is_empty() or not shares_nothing(cargo)

    // One that has lost its place among the occupants was named by the one that took it.
    invariant every seen, each in cargo {
      _rest.has(seen)
        or occupants.by_position.get(each.position) == seen
        or names_sharer(faults, seen)
    }

    invariant every a, one in cargo {
      every b, other in cargo {
        a == b
          or _rest.has(a)
          or _rest.has(b)
          or are_apart(one.position, other.position)
          or names_sharer(faults, a)
      }
    }

    clashes = occupants.clashes(id, container.position)
    spec earlier = faults
    faults += clashes
    prove every each: ContainerId {
      if names_sharer(earlier, each) or names_sharer(clashes, each) { names_sharer(faults, each) }
    }

    occupants.put(container.position, id)
  }

  faults
}

fn support_faults(cargo: Cargo) -> List<Fault> {
  claim result.is_empty() == is_supported(cargo)

  filled = positions_of(cargo)
  var faults = List<Fault>()
  for id, container in cargo {
    if not has_support(filled, container.position) {
      faults.push(:unsupported(id, container.position))
    }
  }

  faults
}

fn positions_of(cargo: Cargo) -> Set<Position> {
  claim every _, container in cargo { result.has(container.position) }
  claim every position in result {
    any _, container in cargo { container.position == position }
  }

  var positions = Set<Position>()
  for _, container in cargo { positions.add(container.position) }
  positions
}

fn has_support(filled: Set<Position>, position: Position) -> Bool {
  tier = Tier.of(position.tier - 1) else return true
  below = Position { ..position, tier }
  if filled.has(below) { return true }
  position.is_long()
    and filled.has(Position { ..below, span: :fore })
    and filled.has(Position { ..below, span: :aft })
}

fn port_faults(cargo: Cargo, calls: [PortCode]) -> List<Fault> {
  claim result.is_empty() == is_deliverable(cargo, calls)

  var faults = List<Fault>()
  for id, container in cargo {
    if container.port is some(port) and not calls.has(port) { faults.push(:no_call(id, port)) }
  }

  faults
}

// Finds containers by their positions.
pub type Occupants { by_position: Map<Position, ContainerId> }

pub fn Occupants.new() -> Occupants { Occupants { by_position: Map() } }

pub fn Occupants.put(edit self, position: Position, id: ContainerId) { @by_position[position] = id }

pub fn Occupants.is_free(self, position: Position) -> Bool {
  Span.all.all(
    span => not span.overlaps(position.span) or not @by_position.has(Position { ..position, span })
  )
}

// Returns a fault for each occupant that takes up some of this container's position.
fn Occupants.clashes(self, id: ContainerId, position: Position) -> List<Fault> {
  claim result.is_empty() == every taken, _ in @by_position { are_apart(taken, position) }
  claim every taken, other in @by_position {
    are_apart(taken, position) or (names_sharer(result, id) and names_sharer(result, other))
  }

  var faults = List<Fault>()
  for span in Span.all {
    if span.overlaps(position.span)
        and @by_position.get(Position { ..position, span }) is some(other) {
      faults.push(:shared_position(id, position, other))
    }
  }

  faults
}

pub Fault is Shown {
  fn text(self) -> Text {
    match self {
      :no_stacks => "the ship has no stacks"
      :no_such_position(id, position) => "{id} is at {position}, which this ship doesn't have"
      :shared_position(id, position, other) => "{id} at {position} shares a position with {other}"
      :unsupported(id, position) => {
        needed = if position.is_long() {
          "a long container or two short ones"
        } else {
          "a short container"
        }

        "{id} at {position} has no support: it needs {needed} right below it"
      }
      :no_call(id, port) => "{id} is for {port}, which isn't among the calls still to make"
    }
  }
}
