// Finds the departing containers that block others which are due earlier.
import ./access { is_on_cover_over }
import ./layout { CoverId, Layout }
import ./plan { Calls, Cargo, Container, ContainerId, Plan, PortCode }
import ./position { Position, StackId }

// `blocked_port` is the port of the earliest due container that's blocked.
pub data Overstow { blocked_port: PortCode, is_new: Bool }

// One container blocks another if it's anywhere higher in the same stack and shares an end, or if
// it's on the cover over the other. Unlike `access.is_in_the_way_of`, this never counts the same
// tier, so no container blocks itself.
spec fn is_blocking(layout: Layout, upper: Position, lower: Position) -> Bool {
  (upper.stack == lower.stack and upper.tier > lower.tier and upper.span.overlaps(lower.span))
    or is_on_cover_over(layout, upper.stack, lower.stack)
}

// The ship calls at one port before it has called at the other. It never calls at no port.
spec fn is_due_before(calls: [PortCode], one: PortCode?, other: PortCode?) -> Bool {
  any at in 0..calls.size {
    one == calls[at] and every made in 0..at + 1 { other != calls[made] }
  }
}

// It blocks a container that's due earlier than itself.
spec fn is_overstowing(plan: Plan, upper: Container) -> Bool {
  blocks_one_due_before(plan, upper.position, upper.port)
}

// This position blocks a container that's due before this port.
spec fn blocks_one_due_before(plan: Plan, at: Position, port: PortCode?) -> Bool {
  any _, lower in plan.cargo {
    is_blocking(plan.layout, at, lower.position) and is_due_before(plan.calls, lower.port, port)
  }
}

// It blocks a container for this port, and none that's due before that.
spec fn is_earliest_blocked(plan: Plan, upper: Container, port: PortCode) -> Bool {
  not blocks_one_due_before(plan, upper.position, port) and any _, lower in plan.cargo {
    is_blocking(plan.layout, upper.position, lower.position) and lower.port == port
  }
}

// It arrived aboard, and departs for the port that it had then.
spec fn keeps_its_port(arrival: Plan, departure: Plan, id: ContainerId) -> Bool {
  arrival.cargo.get(id) is some(was)
    and departure.cargo.get(id) is some(now)
    and now.port == was.port
}

// On arrival, it blocked a container that was then for this port, and is still aboard on departure.
spec fn blocked_on_arrival(
  arrival: Plan,
  departure: Plan,
  id: ContainerId,
  port: PortCode,
) -> Bool {
  arrival.cargo.get(id) is some(upper) and any lower_id, lower in arrival.cargo {
    is_blocking(arrival.layout, upper.position, lower.position)
      and lower.port == port
      and departure.cargo.has(lower_id)
  }
}

pub fn find(arrival: Plan, departure: Plan) -> Map<ContainerId, Overstow> {
  claim every id: ContainerId {
    result.has(id) == (departure.cargo.get(id) is some(upper) and is_overstowing(departure, upper))
  }

  claim every id, overstow in result {
    departure.cargo.get(id) is some(upper)
      and is_earliest_blocked(departure, upper, overstow.blocked_port)
  }

  claim every id, overstow in result {
    overstow.is_new
      == not (keeps_its_port(arrival, departure, id)
        and blocked_on_arrival(arrival, departure, id, overstow.blocked_port))
  }

  var found = Map<ContainerId, Overstow>()
  calls = departure.calls
  if calls.is_empty() { return found }

  staying = arrival.cargo.filter((id, _) => departure.cargo.has(id))
  before = DueIndex.new(arrival.layout, staying, calls)
  now = DueIndex.new(departure.layout, departure.cargo, calls)
  for id, container in departure.cargo {
    invariant every each: ContainerId {
      found.has(each)
        == (not _rest.has(each)
          and departure.cargo.get(each) is some(upper)
          and is_overstowing(departure, upper))
    }

    invariant every each, overstow in found {
      departure.cargo.get(each) is some(upper)
        and is_earliest_blocked(departure, upper, overstow.blocked_port)
    }

    invariant every each, overstow in found {
      overstow.is_new
        == not (keeps_its_port(arrival, departure, each)
          and blocked_on_arrival(arrival, departure, each, overstow.blocked_port))
    }

    port = overstowed_port(departure, now, container) else continue
    is_new = not (arrival.cargo.get(id) is some(was)
      and was.port == container.port
      and before.dues_below(arrival.layout, was.position).has(due_at(calls, port)))

    // The index answers for a call's number and for `staying`, but the claim on `is_new` is about a
    // port and the two plans. These steps translate. First, only this port has this port's number.
    prove every other: PortCode? {
      (due_at(calls, other) == due_at(calls, port)) == (other == port)
    }

    // Each container in `staying` is as it arrived, and is still aboard on departure.
    prove every each, lower in staying {
      arrival.cargo.get(each) == lower and departure.cargo.has(each)
    }

    // So the index's answer is that of a search of the staying cargo.
    prove is_new
      == not (arrival.cargo.get(id) is some(was)
        and was.port == container.port
        and blocks_one_due_at(arrival.layout, staying, calls, was.position, due_at(calls, port)))

    // And that's the rule as it's claimed.
    prove is_new
      == not (keeps_its_port(arrival, departure, id)
        and blocked_on_arrival(arrival, departure, id, port))

    found[id] = Overstow { blocked_port: port, is_new }
  }

  found
}

// Returns the port of the earliest due container that this one blocks, if that's due before it.
fn overstowed_port(plan: Plan, index: DueIndex, container: Container) -> PortCode? {
  proved require index.is_of(plan.layout, plan.cargo, plan.calls)

  claim (result is not none) == is_overstowing(plan, container)
  claim if result is some(port) {
    plan.calls.has(port) and is_earliest_blocked(plan, container, port)
  }

  dues = index.dues_below(plan.layout, container.position)
  prove every _, lower in plan.cargo {
    if is_blocking(plan.layout, container.position, lower.position) {
      dues.has(due_at(plan.calls, lower.port))
    }
  }

  earliest = try dues.min()
  prove blocks_one_due_at(plan.layout, plan.cargo, plan.calls, container.position, earliest)
  if earliest < due_at(plan.calls, container.port) { plan.calls[earliest] } else { none }
}

// The number of a container's call, from 0. One with no port is due after the last.
type Due = u8

fn due_at(calls: Calls, port: PortCode?) -> Due {
  claim result <= calls.size
  claim result == calls.size or port == calls[result]
  claim every made in 0..result { port != calls[made] }

  u8(calls.find_where(each => port == each) else calls.size)
}

// When the cargo is due, by stack and by cover, so that no search goes through the whole ship.
type DueIndex { in_stack: InStack, below_cover: BelowCover }
type InStack = Map<StackId, List<(Position, Due)>>
type BelowCover = Map<CoverId, List<Due>>

// Going by the index, this position blocks a container that's due at this call.
spec fn DueIndex.has_below(self, layout: Layout, at: Position, due: Due) -> Bool {
  (layout.cover_under(at.stack) is some(cover) and group_has(@below_cover, cover, due))
    or any lower: Position {
      group_has(@in_stack, at.stack, (lower, due))
        and lower.tier < at.tier
        and lower.span.overlaps(at.span)
    }
}

spec fn group_has<K: Key, V: Equal>(groups: Map<K, List<V>>, key: K, item: V) -> Bool {
  groups.get(key) is some(group) and group.has(item)
}

// Going by the cargo itself, this position blocks a container that's due at this call.
spec fn blocks_one_due_at(
  layout: Layout,
  cargo: Cargo,
  calls: Calls,
  at: Position,
  due: Due,
) -> Bool {
  any _, lower in cargo {
    is_blocking(layout, at, lower.position) and due_at(calls, lower.port) == due
  }
}

// It gives the same answers as a search of this cargo.
spec fn DueIndex.is_of(self, layout: Layout, cargo: Cargo, calls: Calls) -> Bool {
  every at: Position {
    every due: Due {
      @has_below(layout, at, due) == blocks_one_due_at(layout, cargo, calls, at, due)
    }
  }
}

fn DueIndex.new(layout: Layout, cargo: Cargo, calls: Calls) -> DueIndex {
  claim result.is_of(layout, cargo, calls)

  DueIndex { in_stack: by_stack(cargo, calls), below_cover: by_cover(layout, cargo, calls) }
}

fn by_stack(cargo: Cargo, calls: Calls) -> InStack {
  claim every _, each in cargo {
    group_has(result, each.position.stack, (each.position, due_at(calls, each.port)))
  }

  claim every id, stack in result {
    every entry in stack {
      entry.0.stack == id and any _, each in cargo {
        each.position == entry.0 and due_at(calls, each.port) == entry.1
      }
    }
  }

  var stacks: InStack = Map()
  for _, container in cargo {
    invariant every id, each in cargo {
      _rest.has(id)
        or group_has(stacks, each.position.stack, (each.position, due_at(calls, each.port)))
    }

    invariant every id, stack in stacks {
      every entry in stack {
        entry.0.stack == id and any _, each in cargo {
          each.position == entry.0 and due_at(calls, each.port) == entry.1
        }
      }
    }

    at = container.position
    stacks.get_or_insert(at.stack, []).push((at, due_at(calls, container.port)))
  }

  stacks
}

fn by_cover(layout: Layout, cargo: Cargo, calls: Calls) -> BelowCover {
  claim every _, each in cargo {
    if layout.cover_over(each.position.stack) is some(cover) {
      group_has(result, cover, due_at(calls, each.port))
    }
  }

  claim every cover, dues in result {
    every due in dues {
      any _, each in cargo {
        layout.lies_below(each.position.stack, cover) and due_at(calls, each.port) == due
      }
    }
  }

  var covers: BelowCover = Map()
  for _, container in cargo {
    invariant every id, each in cargo {
      if not _rest.has(id) and layout.cover_over(each.position.stack) is some(cover) {
        group_has(covers, cover, due_at(calls, each.port))
      }
    }

    invariant every cover, dues in covers {
      every due in dues {
        any _, each in cargo {
          layout.lies_below(each.position.stack, cover) and due_at(calls, each.port) == due
        }
      }
    }

    if layout.cover_over(container.position.stack) is some(cover) {
      covers.get_or_insert(cover, []).push_unique(due_at(calls, container.port))
    }
  }

  covers
}

// Returns when the containers that this position blocks are due.
fn DueIndex.dues_below(self, layout: Layout, at: Position) -> List<Due> {
  claim every due: Due { result.has(due) == @has_below(layout, at, due) }

  var dues = List<Due>()
  if @in_stack.get(at.stack) is some(stack) {
    for index, (lower, due) in stack {
      invariant every each in dues { @has_below(layout, at, each) }
      invariant every entry in stack[..index] {
        if entry.0.tier < at.tier and entry.0.span.overlaps(at.span) { dues.has(entry.1) }
      }

      if lower.tier < at.tier and lower.span.overlaps(at.span) { dues.push(due) }
    }
  }

  if layout.cover_under(at.stack) is some(cover) and @below_cover.get(cover) is some(below) {
    dues.extend(below)
  }

  dues
}
