// Finds the departing containers that block others which are due earlier.
import ./access { is_on_cover_over }
import ./layout { CoverId, Layout }
import ./plan { Calls, Cargo, ContainerId, Plan, PortCode }
import ./position { Position, StackId }

// `blocks` is the port of the earliest due container that's blocked.
pub data Overstow { blocks: PortCode, is_new: Bool }

// It's anywhere higher in the same stack and shares an end, or it's on the cover over the other.
spec fn is_blocking(layout: Layout, upper: Position, lower: Position) -> Bool {
  (upper.stack == lower.stack and upper.tier > lower.tier and upper.span.overlaps(lower.span))
    or is_on_cover_over(layout, upper.stack, lower.stack)
}

// The ship calls at one port before it has called at the other. It never calls at no port.
spec fn is_due_before(calls: [PortCode], one: PortCode?, other: PortCode?) -> Bool {
  any at in 0..calls.size {
    one == calls[at] and every made in 0..at + 1 { other != calls[made] }
  }
}

pub fn find(arrival: Plan, departure: Plan) -> Map<ContainerId, Overstow> {
  // It has every departing container that blocks one due earlier, and no other.
  claim every id: ContainerId {
    result.has(id)
      == (departure.cargo.get(id) is some(upper) and any _, lower in departure.cargo {
        is_blocking(departure.layout, upper.position, lower.position)
          and is_due_before(departure.calls, lower.port, upper.port)
      })
  }

  // Each blocks a container for the port that's given, and none that's due before that.
  claim every id, overstow in result {
    departure.cargo.get(id) is some(upper)
      and (any _, lower in departure.cargo {
        is_blocking(departure.layout, upper.position, lower.position)
          and lower.port == overstow.blocks
      })
      and every _, lower in departure.cargo {
        not (is_blocking(departure.layout, upper.position, lower.position)
          and is_due_before(departure.calls, lower.port, overstow.blocks))
      }
  }

  // It's new unless, on arrival, it blocked a container for that port which is still aboard.
  claim every id, overstow in result {
    overstow.is_new
      == not (arrival.cargo.get(id) is some(upper) and any lower_id, lower in arrival.cargo {
        is_blocking(arrival.layout, upper.position, lower.position)
          and lower.port == overstow.blocks
          and departure.cargo.has(lower_id)
      })
  }

  var found = Map<ContainerId, Overstow>()
  calls = departure.calls
  if calls.is_empty() { return found }

  now = Stowed.new(departure.layout, departure.cargo, calls)
  before =
    Stowed.new(arrival.layout, arrival.cargo.filter((id, _) => departure.cargo.has(id)), calls)
  for id, container in departure.cargo {
    earliest = now.blocked_by(departure.layout, container.position).min() else continue
    if earliest >= due_at(calls, container.port) { continue }
    was_blocked = arrival.cargo.get(id) is some(was)
      and before.blocked_by(arrival.layout, was.position).has(earliest)
    found[id] = Overstow { blocks: calls[earliest], is_new: not was_blocked }
  }

  found
}

// The index of a container's call. One with no port is due after the last.
type Due = u8

fn due_at(calls: Calls, port: PortCode?) -> Due {
  u8(calls.find_where(each => port == each) else calls.size)
}

// When the cargo is due, by stack and by cover, so that no search goes through the whole ship.
type Stowed {
  in_stack: Map<StackId, List<(Position, Due)>> = Map(),
  below_cover: Map<CoverId, List<Due>> = Map(),
}

fn Stowed.new(layout: Layout, cargo: Cargo, calls: Calls) -> Stowed {
  var stowed = Stowed {}
  for _, container in cargo {
    at = container.position
    due = due_at(calls, container.port)
    stowed.in_stack.get_or_insert(at.stack, []).push((at, due))
    if layout.cover_over(at.stack) is some(cover) {
      stowed.below_cover.get_or_insert(cover, []).push_unique(due)
    }
  }

  stowed
}

// Returns when the containers that this position blocks are due.
fn Stowed.blocked_by(self, layout: Layout, at: Position) -> List<Due> {
  var dues = List<Due>()
  if layout.cover_under(at.stack) is some(cover) and @below_cover.get(cover) is some(below) {
    dues.extend(below)
  }

  if @in_stack.get(at.stack) is some(stack) {
    for (other, due) in stack {
      if other.tier < at.tier and other.span.overlaps(at.span) { dues.push(due) }
    }
  }

  dues
}
