// The rules that `apply` claims of a port call, by subject. None of this is built into the program.
part of port_call

// The calls and the ports.

// The departure has the calls that the planner gave, or else the arrival's, less one that was made.
spec fn PortCall.has_right_calls(self, arrival: Plan, listed: MoveList, port: Text?) -> Bool {
  if listed.calls is some(calls) {
    @departure.calls == calls
  } else if port is some(named) {
    [named] + @departure.calls == arrival.calls
  } else {
    @departure.calls == arrival.calls
  }
}

// No container that arrived aboard leaves for this same port, however it came to be for it.
spec fn PortCall.keeps_none_for(self, arrival: Plan, port: Text?) -> Bool {
  every id, now in @departure.cargo {
    if arrival.cargo.has(id) { now.port != port }
  }
}

// Whatever else happens to a container that stays aboard, only its own diversion changes its port.
spec fn PortCall.keeps_other_ports(self, arrival: Plan, diversions: Diversions) -> Bool {
  every id, now in @departure.cargo {
    if arrival.cargo.get(id) is some(was) { (now.port != was.port) == diversions.has(id) }
  }
}

// Each diverted container arrived aboard, and departs for its new port.
spec fn PortCall.makes_diversions(self, arrival: Plan, diversions: Diversions) -> Bool {
  every id, new_port in diversions {
    arrival.cargo.has(id) and @departure.cargo.get(id)?.port == new_port
  }
}

// Where each container ends up.

// Every arriving container departs or is unloaded, and never both.
spec fn PortCall.accounts_for_all(self, arrival: Plan) -> Bool {
  every id, _ in arrival.cargo { @departure.cargo.has(id) != @unloaded.has(id) }
}

// What's unloaded is exactly what was asked for, and all that arrived for this port.
spec fn PortCall.unloads_exactly(self, arrival: Plan, listed: MoveList, port: Text?) -> Bool {
  every id: ContainerId {
    @unloaded.get(id)
      == if listed.moves.get(id) == :unload
          or (port is not none and arrival.cargo.get(id)?.port == port) {
            arrival.cargo.get(id)
          } else {
            none
          }
  }
}

// Nothing appears from nowhere.
spec fn PortCall.adds_only_loads(self, arrival: Plan, listed: MoveList) -> Bool {
  every id, _ in @departure.cargo {
    arrival.cargo.has(id) or listed.moves.get(id) is some(:load(_))
  }
}

// Unloads leave the ship, and loads and shifts end up where they were sent.
spec fn PortCall.makes_moves(self, arrival: Plan, listed: MoveList) -> Bool {
  every id, move in listed.moves {
    is_done(move, readdressed(arrival, listed.diversions, id), @departure.cargo.get(id))
  }
}

spec fn is_done(move: Move, before: Container?, after: Container?) -> Bool {
  match move {
    :unload => before is not none and after is none
    :load(container) => before is none and after == container
    :shift(position) => before is some(was)
      and after is some(now)
      and now.kg == was.kg
      and now.port == was.port
      and now.position == position
      and (position.span == :both) == (was.position.span == :both)
  }
}

// The container as it arrived, but with the port of its diversion, if it has one.
spec fn readdressed(arrival: Plan, diversions: Diversions, id: ContainerId) -> Container? {
  was = try arrival.cargo.get(id)
  if diversions.get(id) is some(port) { Container { ..was, port } } else { was }
}

// What the crane has to do. `work` is the listed moves, with the unloads that the call adds.

// What's lifted is exactly what's shifted, and what stays aboard but is in the way.
spec fn PortCall.lifts_exactly(self, arrival: Plan, work: Moves) -> Bool {
  every id: ContainerId {
    @lifted.has(id)
      == (arrival.cargo.get(id) is some(was)
        and (work.get(id) is some(:shift(_))
          or (not work.has(id) and is_in_the_way(arrival, work, was.position))))
  }
}

spec fn PortCall.gives_true_reasons(self, arrival: Plan, work: Moves) -> Bool {
  every id, reason in @lifted { is_reason(arrival, work, id, reason) }
}

// Exactly the covers that have work below them are opened.
spec fn PortCall.opens_exactly(self, arrival: Plan, work: Moves) -> Bool {
  every cover: CoverId { @opened.has(cover) == is_worked_below(arrival, work, cover) }
}

// Apart from a diversion, a container that no move names is left as it was, or may be lower if it
// was lifted.
spec fn PortCall.leaves_the_rest(self, arrival: Plan, work: Moves, diversions: Diversions) -> Bool {
  every id, _ in arrival.cargo {
    work.has(id)
      or (readdressed(arrival, diversions, id) is some(was)
        and @departure.cargo.get(id) is some(now)
        and if @lifted.has(id) { is_lowered(was, now) } else { now == was })
  }
}

// A crane has to reach where each moved container stands, and where it's going.
spec fn any_goal(arrival: Plan, work: Moves, matches: fn(Position) -> Bool) -> Bool {
  any id, move in work {
    (arrival.cargo.get(id) is some(was) and matches(was.position))
      or (move is :load(container) and matches(container.position))
      or (move is :shift(position) and matches(position))
  }
}

spec fn is_in_the_way(arrival: Plan, work: Moves, at: Position) -> Bool {
  any_goal(arrival, work, goal => is_in_the_way_of(arrival.layout, at, goal))
}

spec fn is_worked_below(arrival: Plan, work: Moves, cover: CoverId) -> Bool {
  any_goal(arrival, work, goal => arrival.layout.lies_below(goal.stack, cover))
}

// Where several reasons are true, a shift comes first, and then a cover.
spec fn is_reason(arrival: Plan, work: Moves, id: ContainerId, reason: LiftReason) -> Bool {
  was = arrival.cargo.get(id) else return false
  at = was.position
  match reason {
    :shifted => work.get(id) is some(:shift(_))
    :blocking(:on_cover(cover)) => not work.has(id)
      and arrival.layout.stands_on(at.stack, cover)
      and is_worked_below(arrival, work, cover)
    :blocking(:in_stack) => not work.has(id)
      and any_goal(arrival, work, goal => is_over(at, goal))
      and not any_goal(
        arrival,
        work,
        goal => is_on_cover_over(arrival.layout, at.stack, goal.stack),
      )
  }
}

// What a crane can't do, whatever the rules above say.

// No container is pulled out from under one that stays in place.
spec fn PortCall.pulls_none_from_under(self, arrival: Plan) -> Bool {
  every lower_id, lower in arrival.cargo {
    every upper_id, upper in arrival.cargo {
      if @takes_off(lower_id) and rests_on(upper, lower) { @takes_off(upper_id) }
    }
  }
}

// No cover is opened with a container still on it.
spec fn PortCall.clears_opened_covers(self, arrival: Plan) -> Bool {
  every id, was in arrival.cargo {
    every cover in @opened {
      if arrival.layout.stands_on(was.position.stack, cover) { @takes_off(id) }
    }
  }
}

// No container comes out through a cover that's shut.
spec fn PortCall.takes_off_through_open_covers(self, arrival: Plan) -> Bool {
  every id, was in arrival.cargo {
    if @takes_off(id) { @is_open(was.position) }
  }
}

// Nor does one go in through a cover that's shut.
spec fn PortCall.puts_on_through_open_covers(self, arrival: Plan, diversions: Diversions) -> Bool {
  every id, now in @departure.cargo {
    if @lifted.has(id) or readdressed(arrival, diversions, id) != now { @is_open(now.position) }
  }
}

spec fn PortCall.takes_off(self, id: ContainerId) -> Bool { @unloaded.has(id) or @lifted.has(id) }

spec fn PortCall.is_open(self, at: Position) -> Bool {
  every cover: CoverId {
    if @departure.layout.lies_below(at.stack, cover) { @opened.has(cover) }
  }
}
