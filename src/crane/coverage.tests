// Checks that the drawn calls often meet each case that's worth comparing.
import ../position { StackId }
import ./draws { Kind, any_call, call_count }
import ./model { Call, Crane, Outcome, Worked, by_crane }

// Each case is counted in the calls of one kind, and has to be met more than so many times.
table Case              | kind: Kind       | times: Int {
  unsound               | :plain           | 500
  overweight            | :plain           | 100
  lift                  | :plain           | 500
  shift                 | :plain           | 100
  in_stack              | :plain           | 100
  on_cover              | :plain           | 100
  two_covers            | :plain           | 100
  bare_hold             | :plain           | 100
  wrong_port            | :with_ports      | 100
  due_shifted           | :with_ports      | 100
  discharged            | :with_ports      | 100
  last_call             | :with_ports      | 100
  calls_again           | :with_ports      | 100
  rerouted              | :with_ports      | 100
  new_overstow          | :with_ports      | 100
  old_overstow          | :with_ports      | 100
  diversion_refused     | :with_diversions | 100
  diverted_to_this_port | :with_diversions | 100
  diverted_from_no_port | :with_diversions | 100
  diverted_in_place     | :with_diversions | 100
  diverted_and_lowered  | :with_diversions | 100
  diverted_and_shifted  | :with_diversions | 100
  diverted_overstowing  | :with_diversions | 100
  diverted_overstowed   | :with_diversions | 100
}

// Says whether a move takes a container out of a hold stack that has no deck stack above it, though
// there's cargo elsewhere on its cover.
fn Call.works_a_bare_hold(self) -> Bool {
  crane = Crane { ship: @ship, aboard: @arriving }
  @arriving.any((id, container) => {
    stack = container.position.stack
    @moves.has(id)
      and not @ship.stacks.has(StackId { ..stack, level: :deck })
      and @ship.stacks[stack].cover is some(cover)
      and not crane.standing_on(cover).is_empty()
  })
}

fn Call.without_diversions(self) -> Outcome { by_crane(Call { ..self, diversions: Map() }) }

fn Call.is_refused_as(self, case: Case, outcome: Outcome) -> Bool {
  match case {
    :unsound => outcome is :unsound
    :overweight => outcome is :overweight
    :wrong_port => outcome is :wrong_port
    :due_shifted => outcome is :bad_moves
    :diversion_refused => @without_diversions() is :worked(_)
    :diverted_to_this_port => @without_diversions() is :worked(undiverted)
      and @diversions.any((_, port) => @port == port and undiverted.calls.has(port))
    else => false
  }
}

fn Call.is_worked_as(self, case: Case, worked: Worked) -> Bool {
  reasons = worked.lifted.values()
  diverted = @diversions.keys()
  match case {
    :lift => not reasons.is_empty()
    :shift => reasons.has(:shifted)
    :in_stack => reasons.has(:blocking(:in_stack))
    :on_cover => reasons.any(reason => reason is :blocking(:on_cover(_)))
    :two_covers => worked.opened.size >= 2
    :bare_hold => @works_a_bare_hold()
    :discharged => worked.unloaded.any((id, _) => not @moves.has(id))
    :last_call => @port is not none and worked.calls.is_empty()
    :calls_again => worked.calls.any(port => @port == port)
    :rerouted => @new_calls is not none
    :new_overstow => worked.overstows.any((_, overstow) => overstow.is_new)
    :old_overstow => worked.overstows.any((_, overstow) => not overstow.is_new)
    :diverted_from_no_port => diverted.any(id => @arriving[id].port is none)
    :diverted_in_place => diverted.any(id => not worked.lifted.has(id))
    :diverted_and_lowered => diverted.any(id => {
      not @moves.has(id) and worked.departure[id].position != @arriving[id].position
    })
    :diverted_and_shifted => diverted.any(id => @moves.has(id))
    :diverted_overstowing => diverted.any(id => worked.overstows.has(id))
    :diverted_overstowed => {
      departed = Crane { ship: @ship, aboard: worked.departure }
      worked.overstows.any((upper, _) => departed.buried_by(upper).any(id => diverted.has(id)))
    }
    else => false
  }
}

test "the random calls of each kind often meet each of its cases" {
  set_time_limit(120s)
  kind = each(Kind.all)
  cases = Case.all.filter(case => case.kind == kind)
  var counts = Map<Case, Int>()
  for seed in 0..call_count {
    call = any_call(seed, kind)
    outcome = by_crane(call)
    if kind == :plain { expect outcome is not (:wrong_port | :bad_moves) }
    for case in cases {
      is_met = match outcome {
        :worked(worked) => call.is_worked_as(case, worked)
        else => call.is_refused_as(case, outcome)
      }

      if is_met { counts.increment(case) }
    }
  }

  for case in cases { expect counts[case] > case.times }
}
