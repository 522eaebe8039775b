// Checks that the drawn calls often meet each case that's worth comparing.
import ../position { StackId }
import ./draws { any_call, call_count }
import ./model { Call, Crane, by_crane }

// Says whether a move takes a container out of a hold stack that has no deck stack above it, though
// there's cargo elsewhere on its cover.
fn Call.works_a_bare_hold(self) -> Bool {
  crane = Crane { ship: @ship, aboard: @arriving }
  @arriving.any((id, container) => {
    stack = container.position.stack
    @moves.has(id)
      and not @ship.stacks.has(StackId { ..stack, level: :deck })
      and @ship.stacks[stack].cover is some(cover)
      and not crane.standing_on(cover).is_empty()
  })
}

type Case = unsound | overweight | lift | shift | in_stack | on_cover | two_covers | bare_hold

fn cases_in(call: Call) -> List<Case> {
  worked = match by_crane(call) {
    :wrong_port | :bad_moves => panic("no port is named")
    :unsound => return [:unsound]
    :overweight => return [:overweight]
    :worked(worked) => worked
  }

  reasons = worked.lifted.values()
  Case.all.filter(case => match case {
    :unsound | :overweight => false
    :lift => not reasons.is_empty()
    :shift => reasons.has(:shifted)
    :in_stack => reasons.has(:blocking(:in_stack))
    :on_cover => reasons.any(reason => reason is :blocking(:on_cover(_)))
    :two_covers => worked.opened.size >= 2
    :bare_hold => call.works_a_bare_hold()
  })
}

test "the random calls often meet each case" {
  set_time_limit(120s)
  var counts = Map<Case, Int>()
  for seed in 0..call_count {
    for case in cases_in(any_call(seed, :plain)) { counts.increment(case) }
  }

  expect counts[:unsound] > 500 and counts[:lift] > 500
  for case in Case.all { expect counts[case] > 100 }
}

type PortCase =
  | wrong_port
  | due_shifted
  | discharged
  | last_call
  | calls_again
  | rerouted
  | new_overstow
  | old_overstow

fn port_cases_in(call: Call) -> List<PortCase> {
  worked = match by_crane(call) {
    :wrong_port => return [:wrong_port]
    :bad_moves => return [:due_shifted]
    :unsound | :overweight => return []
    :worked(worked) => worked
  }

  PortCase.all.filter(case => match case {
    :wrong_port | :due_shifted => false
    :discharged => worked.unloaded.any((id, _) => not call.moves.has(id))
    :last_call => call.port is not none and worked.calls.is_empty()
    :calls_again => worked.calls.any(port => call.port == port)
    :rerouted => call.new_calls is not none
    :new_overstow => worked.overstows.any((_, overstow) => overstow.is_new)
    :old_overstow => worked.overstows.any((_, overstow) => not overstow.is_new)
  })
}

test "the random calls with ports often meet each case" {
  set_time_limit(120s)
  var counts = Map<PortCase, Int>()
  for seed in 0..call_count {
    for case in port_cases_in(any_call(seed, :with_ports)) { counts.increment(case) }
  }

  for case in PortCase.all { expect counts[case] > 100 }
}

type DiversionCase =
  | refused
  | to_this_port
  | had_no_port
  | left_in_place
  | lowered
  | shifted
  | overstowing
  | overstowed

fn diversion_cases_in(call: Call) -> List<DiversionCase> {
  :worked(worked) = by_crane(call) else {
    :worked(undiverted) = by_crane(Call { ..call, diversions: Map() }) else return []
    is_to_this_port =
      call.diversions.any((_, port) => call.port == port and undiverted.calls.has(port))
    return if is_to_this_port { [:refused, :to_this_port] } else { [:refused] }
  }

  departed = Crane { ship: call.ship, aboard: worked.departure }
  DiversionCase.all.filter(case => call.diversions.any((id, _) => match case {
    :refused | :to_this_port => false
    :had_no_port => call.arriving[id].port is none
    :left_in_place => not worked.lifted.has(id)
    :lowered =>
      not call.moves.has(id) and worked.departure[id].position != call.arriving[id].position
    :shifted => call.moves.has(id)
    :overstowing => worked.overstows.has(id)
    :overstowed => worked.overstows.any((upper, _) => departed.buried_by(upper).has(id))
  }))
}

test "the random calls with diversions often meet each case" {
  set_time_limit(120s)
  var counts = Map<DiversionCase, Int>()
  for seed in 0..call_count {
    for case in diversion_cases_in(any_call(seed, :with_diversions)) { counts.increment(case) }
  }

  for case in DiversionCase.all { expect counts[case] > 100 }
}
