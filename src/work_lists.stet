// What's in each of a port call's lists, and in what order. The module report words them.
import ./layout { CoverId }
import ./plan { Cargo, ContainerId, Plan }
import ./port_call { PortCall }
import ./position { Position }

pub data WorkLists {
  unloaded: List<ContainerId>,
  lifted: List<ContainerId>,
  opened: List<CoverId>,
  loaded: List<ContainerId>,
  diverted: List<ContainerId>,
  overstows: List<ContainerId>,
}

pub fn of(arrival: Plan, call: PortCall) -> WorkLists {
  require every id, _ in call.unloaded { arrival.cargo.has(id) }
  require every id, _ in call.lifted { arrival.cargo.has(id) }
  require every id, _ in call.overstows { call.departure.cargo.has(id) }

  // Each list has all that it should and nothing else, and has it once.
  claim every id: ContainerId { result.unloaded.has(id) == call.unloaded.has(id) }
  claim every id: ContainerId { result.lifted.has(id) == call.lifted.has(id) }
  claim every id: ContainerId { result.overstows.has(id) == call.overstows.has(id) }
  claim every cover: CoverId { result.opened.has(cover) == call.opened.has(cover) }
  claim every id: ContainerId {
    result.loaded.has(id) == (call.departure.cargo.has(id) and not arrival.cargo.has(id))
  }

  claim every id: ContainerId {
    result.diverted.has(id)
      == (arrival.cargo.get(id) is some(was)
        and call.departure.cargo.get(id) is some(now)
        and now.port != was.port)
  }

  claim has_no_repeats(result.unloaded) and has_no_repeats(result.lifted)
  claim has_no_repeats(result.opened) and has_no_repeats(result.loaded)
  claim has_no_repeats(result.diverted) and has_no_repeats(result.overstows)

  // Whoever works down a list never finds a later container of it in the way, or needs one as
  // support.
  claim is_top_down(result.unloaded, arrival.cargo) and is_top_down(result.lifted, arrival.cargo)
  claim is_bottom_up(result.loaded, call.departure.cargo)
  claim is_top_down(result.diverted, call.departure.cargo)
  claim is_top_down(result.overstows, call.departure.cargo)

  departing = call.departure.cargo
  diverted =
    departing.filter((id, now) => arrival.cargo.get(id) is some(was) and was.port != now.port)
  WorkLists {
    unloaded: top_down(call.unloaded.keys(), arrival.cargo),
    lifted: top_down(call.lifted.keys(), arrival.cargo),
    opened: call.opened.keys().sorted_by(cover => (cover.bay, cover.number)),
    loaded: bottom_up(departing.keys().filter(id => not arrival.cargo.has(id)), departing),
    diverted: top_down(diverted.keys(), departing),
    overstows: top_down(call.overstows.keys(), departing),
  }
}

spec fn has_no_repeats<T: Exact>(items: [T]) -> Bool {
  every later in 0..items.size {
    every earlier in 0..later { items[earlier] != items[later] }
  }
}

// It's higher in the same stack, or it's on deck and the other is in that bay's hold.
spec fn is_above(upper: Position, lower: Position) -> Bool {
  (upper.stack == lower.stack and upper.tier > lower.tier)
    or (upper.stack.bay == lower.stack.bay
      and upper.stack.level == :deck
      and lower.stack.level == :hold)
}

spec fn is_top_down(ids: [ContainerId], cargo: Cargo) -> Bool {
  every_pair(
    ids,
    cargo,
    (earlier, later) => earlier.stack.bay <= later.stack.bay and not is_above(later, earlier),
  )
}

spec fn is_bottom_up(ids: [ContainerId], cargo: Cargo) -> Bool {
  every_pair(
    ids,
    cargo,
    (earlier, later) => earlier.stack.bay <= later.stack.bay and not is_above(earlier, later),
  )
}

spec fn every_pair(
  ids: [ContainerId],
  cargo: Cargo,
  holds: fn(Position, Position) -> Bool,
) -> Bool {
  every later in 0..ids.size {
    every earlier in 0..later {
      cargo.get(ids[earlier]) is some(first)
        and cargo.get(ids[later]) is some(second)
        and holds(first.position, second.position)
    }
  }
}

// Bay by bay, the deck before the hold, and each stack from its top.
fn top_down(ids: [ContainerId], cargo: Cargo) -> List<ContainerId> {
  require every id in ids { cargo.has(id) }

  claim is_permutation(result, ids) and is_top_down(result, cargo)

  ids.sorted_by(id => {
    at = cargo[id].position
    (at.stack.bay, at.stack.level == :hold, at.stack.row, -Int(at.tier), Int(at.span))
  })
}

// Bay by bay, the hold before the deck, and each stack from its bottom.
fn bottom_up(ids: [ContainerId], cargo: Cargo) -> List<ContainerId> {
  require every id in ids { cargo.has(id) }

  claim is_permutation(result, ids) and is_bottom_up(result, cargo)

  ids.sorted_by(id => {
    at = cargo[id].position
    (at.stack.bay, at.stack.level == :deck, at.stack.row, at.tier, Int(at.span))
  })
}
