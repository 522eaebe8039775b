// Applies a port's moves to a plan. All that comes off does so before anything goes on, so the
// order of the moves doesn't matter.
part port_call_rules

import ./access { Obstacle, is_in_the_way_of, is_on_cover_over, is_over, rests_on }
import ./layout { CoverId }
import ./overstow { Overstow }
import ./plan { Calls, Cargo, Container, ContainerId, Plan, PortCode }
import ./position { Position }
import ./settle { is_lowered }
import ./weight { Overload }

// A shift takes a container off and puts it back where the planner says.
pub type Move = unload | load(Container) | shift(Position)
pub type Moves = Map<ContainerId, Move>

// The new port of each diverted container. They're kept apart from the moves, which are crane work.
pub type Diversions = Map<ContainerId, PortCode>

// What the planner asks for. `calls` are the departure's, if the planner gives them.
pub data MoveList { moves: Moves, diversions: Diversions = Map(), calls: Calls? = none }

pub type LiftReason = shifted | blocking(Obstacle)

pub data PortCall {
  departure: Plan,
  unloaded: Cargo,                       // as they were on arrival
  lifted: Map<ContainerId, LiftReason>,  // taken off, and put back
  opened: Set<CoverId>,
  overstows: Map<ContainerId, Overstow>,
}

pub type MoveError =
  | not_aboard(ContainerId)
  | already_aboard(ContainerId)
  | wrong_length(ContainerId, Position)
  | due_here(ContainerId)
  | not_diverted(ContainerId, DiversionError)

pub table DiversionError | reason: Str {
  not_aboard             | "it didn't arrive aboard"
  to_this_port           | "that's the port of this call: to take it off here, use `unload`"
  due_here               | "it's for this port"
  unloaded               | "it's to be unloaded"
  same_port              | "it's already for that port"
}

pub data WrongPort { named: Text, due: PortCode? }
pub data BadMoves { errors: List<MoveError> }
pub data Overweight { overloads: List<Overload> }

// With a `port`, this is the plan's first call. Without one, only the listed moves are made.
// The rules that it claims are spelled out in port_call_rules.stet.
pub fn apply(arrival: Plan, listed: MoveList, port: Text? = none) -> PortCall {
  // Only the first call can be made, and only a diversion changes a container's port. Plan claims
  // that each departing container's port is still to come.
  claim (fails WrongPort) == (port is some(named) and arrival.calls.first() != named)
  claim if succeeds { result.has_right_calls(arrival, listed, port) }
  claim if succeeds and port is not none { result.keeps_none_for(arrival, port) }
  claim if succeeds { result.keeps_other_ports(arrival, listed.diversions) }
  claim if succeeds { result.makes_diversions(arrival, listed.diversions) }

  // Each container ends up where it should. By the first two, none is carried past its port.
  claim if succeeds { result.accounts_for_all(arrival) }
  claim if succeeds { result.unloads_exactly(arrival, listed, port) }
  claim if succeeds { result.adds_only_loads(arrival, listed) }
  claim if succeeds { result.makes_moves(arrival, listed) }

  // The crane does just what its work needs. That's the listed moves, and this port's unloads.
  claim if succeeds {
    work = with_discharge(listed.moves, arrival.cargo, port)
    result.lifts_exactly(arrival, work)
      and result.gives_true_reasons(arrival, work)
      and result.opens_exactly(arrival, work)
      and result.leaves_the_rest(arrival, work, listed.diversions)
  }

  // It's never asked to do the impossible.
  claim if succeeds { result.pulls_none_from_under(arrival) }
  claim if succeeds { result.clears_opened_covers(arrival) }
  claim if succeeds { result.takes_off_through_open_covers(arrival) }
  claim if succeeds {
    result.puts_on_through_open_covers(arrival, listed.diversions)
  }

  // The same ship departs, within its weight limits, and with the overstows that it then has.
  claim if succeeds { identical(result.departure.layout, arrival.layout) }
  claim if succeeds { weight.is_within_limits(result.departure) }
  claim if succeeds {
    identical(result.overstows, overstow.find(arrival, result.departure))
  }

  remaining = calls_after(arrival.calls, port)
  work = with_discharge(listed.moves, arrival.cargo, port)
  errors = move_errors(arrival.cargo, work, port) + diversion_errors(arrival.cargo, listed, port)
  if not errors.is_empty() { fail BadMoves { errors } }

  goals = goals_of(arrival.cargo, work)
  lifted = lifted_by(work, access.obstacles(arrival, goals))
  settled = settle.settle(moved(arrival.cargo, work), unnamed(lifted, work))
  cargo = diverted(settled, listed.diversions)
  departure = Plan.new(arrival.layout, cargo, listed.calls else remaining)
  overloads = weight.overloads(departure)
  if not overloads.is_empty() { fail Overweight { overloads } }

  // What stands on a cover that opens is in the way of a goal below it, so it comes off.
  prove every id, was in arrival.cargo {
    every goal in goals {
      if is_in_the_way_of(arrival.layout, was.position, goal) { work.has(id) or lifted.has(id) }
    }
  }

  // What stands on a container that comes off is in the way of the same goal.
  prove every lower_id, lower in arrival.cargo {
    every upper_id, upper in arrival.cargo {
      if (work.has(lower_id) or lifted.has(lower_id)) and rests_on(upper, lower) {
        work.has(upper_id) or lifted.has(upper_id)
      }
    }
  }

  overstows = overstow.find(arrival, departure)
  PortCall {
    departure,
    unloaded: unloaded_by(work, arrival.cargo),
    lifted,
    opened: access.covers_to_open(arrival.layout, goals),
    overstows,
  }
}

// Whatever is diverted, the same moves lift the same containers and open the same covers.
pub proof fn diversions_cause_no_work(arrival: Plan, one: MoveList, other: MoveList, port: Text?) {
  require identical(one.moves, other.moves)
  require apply(arrival, one, port) succeeds, apply(arrival, other, port) succeeds

  claim every id: ContainerId {
    apply(arrival, one, port).lifted.has(id) == apply(arrival, other, port).lifted.has(id)
  }

  claim every cover: CoverId {
    apply(arrival, one, port).opened.has(cover) == apply(arrival, other, port).opened.has(cover)
  }
}

fn calls_after(calls: Calls, port: Text?) -> Calls {
  named = port else return calls
  if calls.first() != named { fail WrongPort { named, due: calls.first() } }
  copy calls[1..]
}

fn is_for(container: Container, port: Text?) -> Bool { port is not none and container.port == port }

// Adds an unload for each container that's for this port. One that has a move keeps it, so that a
// shift or a load of it can be refused.
fn with_discharge(listed: Moves, arriving: Cargo, port: Text?) -> Moves {
  claim every id, move in listed { result.get(id) == move }
  claim every id: ContainerId {
    listed.has(id)
      or result.get(id)
        == if port is not none and arriving.get(id)?.port == port { :unload } else { none }
  }

  var moves = copy listed
  for id, container in arriving {
    if is_for(container, port) and not listed.has(id) { moves[id] = :unload }
  }

  moves
}

fn move_errors(cargo: Cargo, moves: Moves, port: Text?) -> List<MoveError> {
  claim result.is_empty()
    == every id, move in moves { move_error(id, move, cargo.get(id), port) is none }

  var errors = List<MoveError>()
  for id, move in moves {
    if move_error(id, move, cargo.get(id), port) is some(error) { errors.push(error) }
  }

  errors
}

fn move_error(id: ContainerId, move: Move, aboard: Container?, port: Text?) -> MoveError? {
  match (move, aboard) {
    (:load(_), some(_)) => :already_aboard(id)
    (:unload | :shift(_), none) => :not_aboard(id)
    (:shift(_), some(was)) if is_for(was, port) => :due_here(id)
    (:shift(to), some(was)) if to.is_long() != was.position.is_long() => :wrong_length(id, to)
    else => none
  }
}

fn diversion_errors(cargo: Cargo, listed: MoveList, port: Text?) -> List<MoveError> {
  claim result.is_empty() == every id, new_port in listed.diversions {
    diversion_error(new_port, cargo.get(id), listed.moves.get(id), port) is none
  }

  var errors = List<MoveError>()
  for id, new_port in listed.diversions {
    if diversion_error(new_port, cargo.get(id), listed.moves.get(id), port) is some(error) {
      errors.push(:not_diverted(id, error))
    }
  }

  errors
}

// Whether the ship will call at the new port is for `Plan.new` to say.
fn diversion_error(
  new_port: PortCode,
  aboard: Container?,
  move: Move?,
  port: Text?,
) -> DiversionError? {
  was = aboard else return :not_aboard
  if port == new_port { return :to_this_port }
  if is_for(was, port) { return :due_here }
  if move == :unload { return :unloaded }
  if was.port == new_port { :same_port } else { none }
}

fn target(move: Move) -> Position? {
  match move {
    :unload => none
    :load(container) => container.position
    :shift(position) => position
  }
}

fn goals_of(cargo: Cargo, moves: Moves) -> List<Position> {
  claim every id, move in moves {
    (if cargo.get(id) is some(was) { result.has(was.position) })
      and (if target(move) is some(goal) { result.has(goal) })
  }

  claim every goal in result {
    any id, move in moves { cargo.get(id)?.position == goal or target(move) == goal }
  }

  var goals = List<Position>()
  for id, move in moves {
    if cargo.get(id) is some(container) { goals.push(container.position) }
    if target(move) is some(position) { goals.push(position) }
  }

  goals
}

fn lifted_by(moves: Moves, obstacles: Map<ContainerId, Obstacle>) -> Map<ContainerId, LiftReason> {
  claim every id: ContainerId {
    result.has(id)
      == if moves.get(id) is some(move) { move is :shift(_) } else { obstacles.has(id) }
  }

  claim every id, reason in result {
    match reason {
      :shifted => moves.get(id) is some(:shift(_))
      :blocking(obstacle) => not moves.has(id) and obstacles.get(id) == obstacle
    }
  }

  var lifted = Map<ContainerId, LiftReason>()
  for id, obstacle in obstacles {
    invariant every each: ContainerId {
      lifted.has(each) == (obstacles.has(each) and not _rest.has(each) and not moves.has(each))
    }

    if not moves.has(id) { lifted[id] = :blocking(obstacle) }
  }

  for id, move in moves {
    invariant every each: ContainerId {
      lifted.has(each)
        == if moves.get(each) is some(its) {
          its is :shift(_) and not _rest.has(each)
        } else {
          obstacles.has(each)
        }
    }

    if move is :shift(_) { lifted[id] = :shifted }
  }

  lifted
}

// Returns the lifted containers that no move gives a position.
fn unnamed(lifted: Map<ContainerId, LiftReason>, moves: Moves) -> Set<ContainerId> {
  claim every id: ContainerId { result.has(id) == (lifted.has(id) and not moves.has(id)) }

  var ids = Set<ContainerId>()
  for id, _ in lifted {
    if not moves.has(id) { ids.add(id) }
  }

  ids
}

// Makes the moves, and leaves all the other containers where they were, even in midair.
fn moved(arriving: Cargo, moves: Moves) -> Cargo {
  // The moves only have to match the cargo. Which port this is makes no difference to making them.
  require every id, move in moves { move_error(id, move, arriving.get(id), port: none) is none }

  claim every id: ContainerId { moves.has(id) or result.get(id) == arriving.get(id) }
  claim every id, move in moves { is_done(move, arriving.get(id), result.get(id)) }

  var cargo = copy arriving
  for id, move in moves {
    match move {
      :unload => _ = cargo.swap_remove(id)
      :load(container) => cargo[id] = container
      :shift(position) => cargo[id] = Container { ..arriving[id], position }
    }
  }

  cargo
}

// Gives the diverted containers their new ports, and changes nothing else.
fn diverted(take cargo: Cargo, diversions: Diversions) -> Cargo {
  require every id, _ in diversions { cargo.has(id) }

  claim every id: ContainerId { diversions.has(id) or result.get(id) == (old cargo).get(id) }
  claim every id, port in diversions { result.get(id) == Container { ..(old cargo)[id], port } }

  for id, port in diversions { cargo[id].port = port }
  cargo
}

fn unloaded_by(moves: Moves, arriving: Cargo) -> Cargo {
  claim every id: ContainerId {
    result.get(id) == if moves.get(id) == :unload { arriving.get(id) } else { none }
  }

  var unloaded: Cargo = Map()
  for id, container in arriving {
    if moves.get(id) == :unload { unloaded[id] = container }
  }

  unloaded
}

pub MoveError is Shown {
  fn text(self) -> Text {
    match self {
      :not_aboard(id) => "{id} isn't aboard"
      :already_aboard(id) => "{id} can't be loaded, since it's already aboard"
      :wrong_length(id, position) => "{id} is the wrong length for {position}"
      :due_here(id) => "{id} can't be shifted, since it's for this port"
      :not_diverted(id, error) => "{id} can't be diverted, since {error.reason}"
    }
  }
}

pub WrongPort is Shown {
  fn text(self) -> Text {
    if @due is some(due) {
      "the call that's due is at {due}, and not at {@named}"
    } else {
      "no call is due, so none can be made at {@named}"
    }
  }
}
