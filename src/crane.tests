// Compares port calls with a model of a crane, which moves one container at a time on a random
// ship. The model uses none of the program's rules.
import random { Rng }
import ./access { Obstacle }
import ./layout { CoverId, CoverNumber }
import ./model_ship { ModelShip, any_ship, bays, max_tiers, row_count }
import ./overstow { Overstow }
import ./plan { Calls, Cargo, Container, ContainerId, Plan, PortCode, Unsound }
import ./plan_file
import ./plan_text
import ./port_call { BadMoves, Diversions, LiftReason, MoveList, Moves, Overweight, WrongPort }
import ./position { Level, Position, Span, StackId, Tier }
import ./report

// One short position.
data Cell { stack: StackId, is_aft: Bool, tier: Int }

data Crane {
  ship: ModelShip,
  aboard: Cargo = Map(),
  quay: Map<ContainerId, Obstacle> = Map(),  // with why each was taken off
  opened: Set<CoverId> = Set(),
}

fn cells(at: Position, tiers_up: Int = 0) -> List<Cell> {
  var found = List<Cell>()
  tier = Int(at.tier) + tiers_up
  if at.span != :aft { found.push(Cell { stack: at.stack, is_aft: false, tier }) }
  if at.span != :fore { found.push(Cell { stack: at.stack, is_aft: true, tier }) }
  found
}

fn Crane.standing_on(self, cover: CoverId) -> List<Container> {
  @aboard.values().filter(each => {
    each.position.stack.level == :deck and @ship.stacks[each.position.stack].cover == cover
  })
}

fn Crane.occupant(self, cell: Cell) -> ContainerId? {
  @aboard.keys().first_where(id => cells(@aboard[id].position).has(cell))
}

// Takes off whatever is in these cells, each after what stands on it.
fn Crane.clear(edit self, wanted: [Cell], why: Obstacle) {
  for cell in wanted {
    id = @occupant(cell) else continue
    @clear(cells(@aboard[id].position, tiers_up: 1), why)
    @quay[id] = why
    _ = @aboard.swap_remove(id)
  }
}

// Opens the hatches first, and then digs down to each position.
fn Crane.reach(edit self, positions: [Position]) {
  for at in positions {
    if at.stack.level == :hold and @ship.stacks.get(at.stack)?.cover is some(cover) {
      for container in @standing_on(cover) { @clear(cells(container.position), :on_cover(cover)) }
      @opened.add(cover)
    }
  }

  for at in positions { @clear(cells(at), :in_stack) }
}

// Lowers a container from above, so nothing may be over its position, not even a cover.
fn Crane.put(edit self, id: ContainerId, container: Container) {
  at = container.position
  for tiers_up in 1..max_tiers {
    if cells(at, tiers_up).any(cell => @occupant(cell) is not none) { panic("it's blocked") }
  }

  if at.stack.level == :hold and @ship.stacks[at.stack].cover is some(cover) {
    if not @opened.has(cover) { panic("its cover is shut") }
  }

  @aboard[id] = container
}

fn Crane.can_put(self, at: Position) -> Bool {
  stack = @ship.stacks.get(at.stack) else return false
  if at.tier > stack.tiers { return false }
  if cells(at).any(cell => @occupant(cell) is not none) { return false }
  at.tier == 1 or cells(at, tiers_up: -1).all(cell => {
    @occupant(cell) is some(id) and (at.span == :both or @aboard[id].position.span != :both)
  })
}

fn kg_of(containers: [Container]) -> Int { containers.sum(each => Int(each.kg)) }

fn Crane.is_overweight(self) -> Bool {
  all = @aboard.values()
  @ship.stacks.any(
    (id, stack) => kg_of(all.filter(each => each.position.stack == id)) > stack.max_kg
  ) or @ship.cover_limits.any((id, max_kg) => kg_of(@standing_on(id)) > max_kg)
}

// Returns the containers that this one blocks.
fn Crane.buried_by(self, id: ContainerId) -> List<ContainerId> {
  upper = @aboard.get(id)?.position else return []
  below =
    List.filled_by(max_tiers, step => cells(upper, tiers_up: -1 - step)).flat_map(each => each)
  @aboard.keys().filter(other => {
    lower = @aboard[other].position
    cells(lower).any(cell => below.has(cell))
      or (upper.stack.level == :deck
        and lower.stack.level == :hold
        and @ship.stacks[upper.stack].cover == @ship.stacks[lower.stack].cover)
  })
}

// Follows the voyage for each container, until it leaves or one that it blocks has to.
fn Crane.overstows(
  self,
  arrived: Crane,
  calls: Calls,
  diversions: Diversions,
) -> Map<ContainerId, Overstow> {
  var found = Map<ContainerId, Overstow>()
  for id, container in @aboard {
    for port in calls {
      if container.port == port { break }
      if @buried_by(id).any(other => @aboard[other].port == port) {
        is_old = arrived.buried_by(id)
          .any(other => { @aboard.has(other) and arrived.aboard[other].port == port })

        found[id] = Overstow { blocks: port, is_new: diversions.has(id) or not is_old }
        break
      }
    }
  }

  found
}

data Call {
  ship: ModelShip,
  arriving: Cargo,
  moves: Moves,
  diversions: Diversions = Map(),
  calls: Calls = [],
  new_calls: Calls? = none,
  port: Text? = none,
}

data Worked {
  departure: Cargo,
  unloaded: Cargo,
  lifted: Map<ContainerId, LiftReason>,
  opened: Set<CoverId>,
  calls: Calls,
  overstows: Map<ContainerId, Overstow>,
}

type Outcome = worked(Worked) | wrong_port | bad_moves | unsound | overweight

fn by_crane(call: Call) -> Outcome {
  Call { ship, arriving, .. } = call
  var moves = copy call.moves, calls = copy call.calls
  if call.port is some(port) {
    if calls.is_empty() or calls.remove(0) != port { return :wrong_port }
    for id, container in arriving {
      if container.port == port and moves.get_or_insert(id, :unload) != :unload {
        return :bad_moves
      }
    }
  }

  for id, port in call.diversions {
    was = arriving.get(id) else return :bad_moves
    if was.port == port or call.port == port or moves.get(id) == :unload { return :bad_moves }
  }

  if call.new_calls is some(given) { calls = given }
  var crane = Crane { ship, aboard: arriving }, sent: Cargo = Map(), unloaded: Cargo = Map()
  for id, move in moves {
    match move {
      :unload => unloaded[id] = arriving[id]
      :load(container) => sent[id] = container
      :shift(position) => sent[id] = Container {
        kg: arriving[id].kg,
        position,
        port: arriving[id].port,
      }
    }
  }

  leaving = moves.keys().filter_map(id => arriving.get(id)?.position)
  crane.reach(leaving + sent.values().map(each => each.position))

  var lifted = Map<ContainerId, LiftReason>()
  for id, why in crane.quay {
    if not unloaded.has(id) {
      lifted[id] = if sent.has(id) { :shifted } else { :blocking(why) }
    }
  }

  waiting = lifted.keys().filter(id => not sent.has(id)).sorted_by(id => arriving[id].position.tier)
  top = (arriving.values() + sent.values()).map(each => Int(each.position.tier)).max() else 0
  for tier in 1..=top {
    for id, container in sent {
      if container.position.tier != tier { continue }
      if not crane.can_put(container.position) { return :unsound }
      crane.put(id, container)
    }

    for id in waiting {
      position = Position { ..arriving[id].position, tier: u8(tier) }
      if not crane.aboard.has(id)
          and tier <= arriving[id].position.tier
          and crane.can_put(position) {
        crane.put(id, Container { ..arriving[id], position })
      }
    }
  }

  if not waiting.all(id => crane.aboard.has(id)) { return :unsound }

  // The paperwork is done once the crane has finished.
  for id, port in call.diversions { crane.aboard[id].port = port }
  if crane.aboard.any((_, each) => each.port is some(port) and not calls.has(port)) {
    return :unsound
  }

  if crane.is_overweight() { return :overweight }
  overstows = crane.overstows(Crane { ship, aboard: arriving }, calls, call.diversions)
  :worked(Worked {
    departure: crane.aboard,
    unloaded,
    lifted,
    opened: crane.opened,
    calls,
    overstows,
  })
}

fn by_program(call: Call) -> Outcome {
  arrival = call.arrival()
  done = call.apply_to(arrival) catch e {
    return match e {
      WrongPort(_) => :wrong_port
      BadMoves(bad) => {
        if not bad.errors.all(error => error is :due_here(_) | :not_diverted(_, _)) {
          panic("each generated move matches the cargo")
        }

        :bad_moves
      }
      Unsound(_) => :unsound
      Overweight(_) => :overweight
    }
  }

  port_call.PortCall { departure, unloaded, lifted, opened, overstows } = take done
  :worked(Worked {
    departure: departure.cargo,
    unloaded,
    lifted,
    opened,
    calls: departure.calls,
    overstows,
  })
}

// Most are in one bay and near the bottom, so that they meet. The ship may not have the position.
fn any_container(edit rng: Rng) -> Container {
  bay = bays[if rng.below(8) == 0 { 1 } else { 0 }]
  stack = StackId { bay, row: u8(rng.below(row_count)), level: Level.all[rng.below(2)] }
  tier = Tier(1 + rng.below(1 + rng.below(max_tiers + 1)))
  position = Position { stack, span: Span.all[rng.below(3)], tier }
  Container {
    kg: u32(1 + rng.below(if rng.below(20) == 0 { 99 } else { 25 })),
    position,
    port: none,
  }
}

// Tries a few times for a position that could take a container now.
fn Crane.any_vacancy(self, span: Span, edit rng: Rng) -> Position? {
  for _ in 0..20 {
    position = Position { ..any_container(edit rng).position, span }
    if @can_put(position) { return position }
  }

  none
}

type Kind = plain | with_ports | with_diversions

fn any_call(seed: Int, kind: Kind) -> Call {
  var rng = random.new(seed), moves: Moves = Map()
  var crane = Crane { ship: any_ship(edit rng) }
  for number in 0..rng.below(200) {
    container = any_container(edit rng)
    if crane.can_put(container.position) { crane.aboard[ContainerId("A{number}")] = container }
  }

  for number in 0..rng.below(5) {
    container = any_container(edit rng)
    new_id = ContainerId("N{number}")
    id = rng.choice(crane.aboard.keys()) else continue
    was = crane.aboard[id].position
    match rng.below(9) {
      0 => moves[new_id] = :load(container)
      1 => if container.position.is_long() == was.is_long() {
        moves[id] = :shift(container.position)
      }
      2 => {
        moves[id] = :unload
        moves[new_id] = :load(Container { ..container, position: was })
      }
      3 | 4 => if crane.any_vacancy(was.span, edit rng) is some(to) { moves[id] = :shift(to) }
      5 => {
        lower = crane.any_vacancy(container.position.span, edit rng) else continue
        upper = Position { ..lower, tier: lower.tier + 1 }
        moves[ContainerId("M{number}")] = :load(Container { ..container, position: upper })
        moves[new_id] = :load(Container { ..container, position: lower })
      }
      else => moves[id] = :unload
    }
  }

  var call = Call { ship: crane.ship, arriving: crane.aboard, moves }
  if kind != :plain { call.add_ports(edit rng) }
  if kind == :with_diversions { call.add_diversions(edit rng) }
  call
}

const ports: List<PortCode> = ["SGSIN", "MYPKG", "LKCMB", "NLRTM"]

fn any_calls(edit rng: Rng) -> Calls {
  List.filled_by(1 + rng.below(7), _ => ports[rng.below(ports.size)])
}

// Most calls are at the port that's due, and most loads are for a port that's still to come.
fn Call.add_ports(edit self, edit rng: Rng) {
  if rng.below(10) != 0 { @calls = any_calls(edit rng) }
  if rng.below(4) == 0 { @new_calls = any_calls(edit rng) }
  match rng.below(10) {
    0 => @port = ports[rng.below(ports.size)]
    1..=6 => @port = @calls.first()
    else => {}
  }

  for id in @arriving.keys() {
    if rng.below(4) != 0 { @arriving[id].port = rng.choice(@calls) }
  }

  for id in @moves.keys() {
    if @moves[id] is :load(container) and rng.below(4) != 0 {
      @moves[id] = :load(Container { ..container, port: rng.choice(@new_calls else @calls) })
    }
  }
}

// Most can be made. The rest name any container, and any port or that of this call.
fn Call.add_diversions(edit self, edit rng: Rng) {
  to_come = (@new_calls else @calls).filter(port => @port != port)
  for id, container in @arriving {
    port = rng.choice(to_come) else break
    is_leaving = @moves.get(id) == :unload or (@port is not none and container.port == @port)
    is_chosen = @moves.has(id) or rng.below(3) == 0  // Shifts are few, so each is tried.
    if is_chosen and not is_leaving and container.port != port { @diversions[id] = port }
  }

  if rng.below(3) == 0 and rng.choice(@arriving.keys() + @moves.keys()) is some(id) {
    is_to_this_port = rng.below(2) == 0
    @diversions[id] = if is_to_this_port and @port is some(port) {
      PortCode(port)
    } else {
      ports[rng.below(ports.size)]
    }
  }
}

fn Call.arrival(self) -> Plan {
  Plan.new(plan_text.parse(@ship.as_text()).layout, @arriving, @calls)
}

fn Call.apply_to(self, arrival: Plan) -> port_call.PortCall {
  port_call.apply(
    arrival,
    MoveList { moves: @moves, diversions: @diversions, calls: @new_calls },
    @port,
  )
}

// Says whether a move takes a container out of a hold stack that has no deck stack above it, though
// there's cargo elsewhere on its cover.
fn Call.works_a_bare_hold(self) -> Bool {
  crane = Crane { ship: @ship, aboard: @arriving }
  @arriving.any((id, container) => {
    stack = container.position.stack
    @moves.has(id)
      and not @ship.stacks.has(StackId { ..stack, level: :deck })
      and @ship.stacks[stack].cover is some(cover)
      and not crane.standing_on(cover).is_empty()
  })
}

const call_count = 5000

test "a port call does what the crane does, and refuses what it can't do" {
  set_time_limit(120s)
  kind = each(Kind.all)
  for seed in 0..call_count {
    call = any_call(seed, kind)
    expected = by_crane(call)
    expect by_program(call) == expected

    backward = Map.of(call.moves.keys().reversed(), id => (id, call.moves[id]))
    expect by_program(Call { ..call, moves: backward }) == expected
  }
}

// Visits each position of the ship in the order of a list, and returns the containers that it
// meets.
fn walk(cargo: Cargo, is_upward: Bool) -> List<ContainerId> {
  by_position = Map.of(cargo.keys(), id => (cargo[id].position, id))
  levels: [Level; 2] = if is_upward { [:hold, :deck] } else { [:deck, :hold] }
  var met = List<ContainerId>()
  for bay in bays {
    for level in levels {
      for row in 0..row_count {
        stack = StackId { bay, row: u8(row), level }
        for step in 0..max_tiers {
          tier = Tier(if is_upward { 1 + step } else { max_tiers - step })
          met += Span.all.filter_map(span => by_position.get(Position { stack, span, tier }))
        }
      }
    }
  }

  met
}

fn describe(id: ContainerId, container: Container, direction: Str) -> Text {
  length = if cells(container.position).size == 2 { "long" } else { "short" }
  "{id} {length} {container.kg} kg {direction} {container.position}"
}

fn port_words(container: Container) -> Text {
  if container.port is some(port) { " for {port}" } else { "" }
}

// The lines that should be printed, with one space between words.
fn Worked.lines(self, arriving: Cargo, diversions: Diversions) -> List<Text> {
  coming_off = walk(arriving, is_upward: false)
  var lines: List<Text> = ["Unloaded: {@unloaded.size}"]
  for id in coming_off {
    if @unloaded.has(id) {
      lines.push(describe(id, arriving[id], "from") + port_words(arriving[id]))
    }
  }

  lines.push("Lifted off temporarily: {@lifted.size}")
  for id in coming_off {
    reason = @lifted.get(id) else continue
    why: Text = match reason {
      :shifted => "shifted"
      :blocking(:in_stack) => "in the way in its stack"
      :blocking(:on_cover(cover)) => "on cover {cover}"
    }

    lines.push("{describe(id, arriving[id], "from")} back to {@departure[id].position} {why}")
  }

  lines.push("Covers opened: {@opened.size}")
  lines += @opened.map(cover => "{cover}").sorted()

  loaded = walk(@departure, is_upward: true).filter(id => not arriving.has(id))
  lines.push("Loaded: {loaded.size}")
  lines += loaded.map(id => describe(id, @departure[id], "to") + port_words(@departure[id]))
  if not diversions.is_empty() { lines.push("Diverted: {diversions.size}") }
  for id in walk(@departure, is_upward: false) {
    port = diversions.get(id) else continue
    was: Str = arriving[id].port else "none"
    lines.push("{describe(id, @departure[id], "at")} for {port} was {was}")
  }

  if not @calls.is_empty() { lines.push("Overstows: {@overstows.size}") }
  for id in walk(@departure, is_upward: false) {
    overstow = @overstows.get(id) else continue
    port: Str = @departure[id].port else "none"
    mark = if overstow.is_new { " new" } else { "" }
    lines.push("{describe(id, @departure[id], "at")} for {port} blocks {overstow.blocks}{mark}")
  }

  lines.push("Aboard: {arriving.size} on arrival, {@departure.size} on departure")
  lines
}

test "the printed lists say what the crane did, word for word" {
  set_time_limit(120s)
  kind = each(Kind.all)
  for seed in 0..call_count {
    call = any_call(seed, kind)
    :worked(worked) = by_crane(call) else continue
    arrival = call.arrival()
    printed = report.format(arrival, call.apply_to(arrival))
    expect not printed.contains(" \n")
    expect printed.lines().map(line => line.words().list().join(" "))
      == worked.lines(call.arriving, call.diversions)
  }
}

test "each departure reads back the same, from its file and from its text" {
  set_time_limit(120s)
  kind = each(Kind.all)
  for seed in 0..call_count {
    call = any_call(seed, kind)
    departure = (call.apply_to(call.arrival()) catch _ { continue }).departure

    expect plan_file.decode(plan_file.encode(departure)) == departure
    expect plan_text.parse(plan_text.format(departure)) == departure
  }
}

type Case = unsound | overweight | lift | shift | in_stack | on_cover | two_covers | bare_hold

fn cases_in(call: Call) -> List<Case> {
  worked = match by_crane(call) {
    :wrong_port | :bad_moves => panic("no port is named")
    :unsound => return [:unsound]
    :overweight => return [:overweight]
    :worked(worked) => worked
  }

  reasons = worked.lifted.values()
  Case.all.filter(case => match case {
    :unsound | :overweight => false
    :lift => not reasons.is_empty()
    :shift => reasons.has(:shifted)
    :in_stack => reasons.has(:blocking(:in_stack))
    :on_cover => reasons.any(reason => reason is :blocking(:on_cover(_)))
    :two_covers => worked.opened.size >= 2
    :bare_hold => call.works_a_bare_hold()
  })
}

test "the random calls often meet each case" {
  set_time_limit(120s)
  var counts = Map<Case, Int>()
  for seed in 0..call_count {
    for case in cases_in(any_call(seed, :plain)) { counts.increment(case) }
  }

  expect counts[:unsound] > 500 and counts[:lift] > 500
  for case in Case.all { expect counts[case] > 100 }
}

type PortCase =
  | wrong_port
  | due_shifted
  | discharged
  | last_call
  | calls_again
  | rerouted
  | new_overstow
  | old_overstow

fn port_cases_in(call: Call) -> List<PortCase> {
  worked = match by_crane(call) {
    :wrong_port => return [:wrong_port]
    :bad_moves => return [:due_shifted]
    :unsound | :overweight => return []
    :worked(worked) => worked
  }

  PortCase.all.filter(case => match case {
    :wrong_port | :due_shifted => false
    :discharged => worked.unloaded.any((id, _) => not call.moves.has(id))
    :last_call => call.port is not none and worked.calls.is_empty()
    :calls_again => worked.calls.any(port => call.port == port)
    :rerouted => call.new_calls is not none
    :new_overstow => worked.overstows.any((_, overstow) => overstow.is_new)
    :old_overstow => worked.overstows.any((_, overstow) => not overstow.is_new)
  })
}

test "the random calls with ports often meet each case" {
  set_time_limit(120s)
  var counts = Map<PortCase, Int>()
  for seed in 0..call_count {
    for case in port_cases_in(any_call(seed, :with_ports)) { counts.increment(case) }
  }

  for case in PortCase.all { expect counts[case] > 100 }
}

type DiversionCase =
  | refused
  | to_this_port
  | had_no_port
  | left_in_place
  | lowered
  | shifted
  | overstowing
  | overstowed

fn diversion_cases_in(call: Call) -> List<DiversionCase> {
  :worked(worked) = by_crane(call) else {
    :worked(undiverted) = by_crane(Call { ..call, diversions: Map() }) else return []
    is_to_this_port =
      call.diversions.any((_, port) => call.port == port and undiverted.calls.has(port))
    return if is_to_this_port { [:refused, :to_this_port] } else { [:refused] }
  }

  departed = Crane { ship: call.ship, aboard: worked.departure }
  DiversionCase.all.filter(case => call.diversions.any((id, _) => match case {
    :refused | :to_this_port => false
    :had_no_port => call.arriving[id].port is none
    :left_in_place => not worked.lifted.has(id)
    :lowered =>
      not call.moves.has(id) and worked.departure[id].position != call.arriving[id].position
    :shifted => call.moves.has(id)
    :overstowing => worked.overstows.has(id)
    :overstowed => worked.overstows.any((upper, _) => departed.buried_by(upper).has(id))
  }))
}

test "the random calls with diversions often meet each case" {
  set_time_limit(120s)
  var counts = Map<DiversionCase, Int>()
  for seed in 0..call_count {
    for case in diversion_cases_in(any_call(seed, :with_diversions)) { counts.increment(case) }
  }

  for case in DiversionCase.all { expect counts[case] > 100 }
}
