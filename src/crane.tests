// Compares the program with a model of a crane, in port calls on random ships. The model, the
// drawing of calls and the expected text are in crane/.
import ./crane/draws { Kind, any_call, call_count }
import ./crane/expected_lists { lines_for }
import ./crane/model { Call, Outcome, Worked, by_crane }
import ./plan { Plan, Unsound }
import ./plan_file
import ./plan_text
import ./port_call { BadMoves, MoveList, Overweight, WrongPort }
import ./report

fn Call.arrival(self) -> Plan {
  Plan.new(plan_text.parse(@ship.as_text()).layout, @arriving, @calls)
}

fn Call.apply_to(self, arrival: Plan) -> port_call.PortCall {
  port_call.apply(
    arrival,
    MoveList { moves: @moves, diversions: @diversions, calls: @new_calls },
    @port,
  )
}

fn by_program(call: Call) -> Outcome {
  arrival = call.arrival()
  done = call.apply_to(arrival) catch e {
    return match e {
      WrongPort(_) => :wrong_port
      BadMoves(bad) => {
        if not bad.errors.all(error => error is :due_here(_) | :not_diverted(_, _)) {
          panic("each generated move matches the cargo")
        }

        :bad_moves
      }
      Unsound(_) => :unsound
      Overweight(_) => :overweight
    }
  }

  port_call.PortCall { departure, unloaded, lifted, opened, overstows } = take done
  :worked(Worked {
    departure: departure.cargo,
    unloaded,
    lifted,
    opened,
    calls: departure.calls,
    overstows,
  })
}

test "a port call does what the crane does, and refuses what it can't do" {
  set_time_limit(120s)
  kind = each(Kind.all)
  for seed in 0..call_count {
    call = any_call(seed, kind)
    expected = by_crane(call)
    expect by_program(call) == expected

    backward = Map.of(call.moves.keys().reversed(), id => (id, call.moves[id]))
    expect by_program(Call { ..call, moves: backward }) == expected
  }
}

test "the printed lists say what the crane did, word for word" {
  set_time_limit(120s)
  kind = each(Kind.all)
  for seed in 0..call_count {
    call = any_call(seed, kind)
    :worked(worked) = by_crane(call) else continue
    arrival = call.arrival()
    printed = report.format(arrival, call.apply_to(arrival))
    expect not printed.contains(" \n")
    expect printed.lines().map(line => line.words().list().join(" "))
      == lines_for(worked, call.arriving, call.diversions)
  }
}

test "each departure reads back the same, from its file and from its text" {
  set_time_limit(120s)
  kind = each(Kind.all)
  for seed in 0..call_count {
    call = any_call(seed, kind)
    departure = (call.apply_to(call.arrival()) catch _ { continue }).departure

    expect plan_file.decode(plan_file.encode(departure)) == departure
    expect plan_text.parse(plan_text.format(departure)) == departure
  }
}
