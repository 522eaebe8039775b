// Where lifted containers go back, when what they stood on may have left.
import ./plan { Cargo, Container, ContainerId, Occupants }
import ./position { Position }

// Lowers each of the loose containers to the lowest free tier of its own stack and span. One that
// finds none stays where it was. Whether the result can stand is for `Plan.new` to say.
pub fn settle(cargo: Cargo, loose: Set<ContainerId>) -> Cargo {
  require every id in loose { cargo.has(id) }

  claim every id: ContainerId { loose.has(id) or result.get(id) == cargo.get(id) }
  claim every id in loose { result.get(id) is some(now) and is_lowered(cargo[id], now) }

  var occupants = Occupants.new()
  for id, container in cargo {
    if not loose.has(id) { occupants.put(container.position, id) }
  }

  // Going from the bottom up keeps each stack in its old order.
  var settled = copy cargo
  for id in loose.keys().sorted_by(id => cargo[id].position.tier) {
    position = lowest_free(occupants, cargo[id].position)
    occupants.put(position, id)
    settled[id] = Container { ..cargo[id], position }
  }

  settled
}

// It's the same container in the same stack and span, and no higher than it was.
pub spec fn is_lowered(was: Container, now: Container) -> Bool {
  now.kg == was.kg
    and now.port == was.port
    and now.position.stack == was.position.stack
    and now.position.span == was.position.span
    and now.position.tier <= was.position.tier
}

fn lowest_free(occupants: Occupants, was: Position) -> Position {
  for tier in 1..was.tier {
    lower = Position { ..was, tier }
    if occupants.is_free(lower) { return lower }
  }

  was
}
