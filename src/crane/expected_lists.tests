// The text that should be printed for what the crane did.
import ../plan { Cargo, Container, ContainerId }
import ../port_call { Diversions }
import ../position { Level, Position, Span, StackId, Tier }
import ./model { Worked, cells }
import ./ship { bays, max_tiers, row_count }

// Visits each position of the ship in the order of a list, and returns the containers that it
// meets.
fn walk(cargo: Cargo, is_upward: Bool) -> List<ContainerId> {
  by_position = Map.of(cargo.keys(), id => (cargo[id].position, id))
  levels: [Level; 2] = if is_upward { [:hold, :deck] } else { [:deck, :hold] }
  var met = List<ContainerId>()
  for bay in bays {
    for level in levels {
      for row in 0..row_count {
        stack = StackId { bay, row: u8(row), level }
        for step in 0..max_tiers {
          tier = Tier(if is_upward { 1 + step } else { max_tiers - step })
          met += Span.all.filter_map(span => by_position.get(Position { stack, span, tier }))
        }
      }
    }
  }

  met
}

fn describe(id: ContainerId, container: Container, direction: Str) -> Text {
  length = if cells(container.position).size == 2 { "long" } else { "short" }
  "{id} {length} {container.kg} kg {direction} {container.position}"
}

fn port_words(container: Container) -> Text {
  if container.port is some(port) { " for {port}" } else { "" }
}

// The lines that should be printed, with one space between words.
pub fn lines_for(worked: Worked, arriving: Cargo, diversions: Diversions) -> List<Text> {
  coming_off = walk(arriving, is_upward: false)
  var lines: List<Text> = ["Unloaded: {worked.unloaded.size}"]
  for id in coming_off {
    if worked.unloaded.has(id) {
      lines.push(describe(id, arriving[id], "from") + port_words(arriving[id]))
    }
  }

  lines.push("Lifted off temporarily: {worked.lifted.size}")
  for id in coming_off {
    reason = worked.lifted.get(id) else continue
    why: Text = match reason {
      :shifted => "shifted"
      :blocking(:in_stack) => "in the way in its stack"
      :blocking(:on_cover(cover)) => "on cover {cover}"
    }

    lines.push("{describe(id, arriving[id], "from")} back to {worked.departure[id].position} {why}")
  }

  lines.push("Covers opened: {worked.opened.size}")
  lines += worked.opened.map(cover => "{cover}").sorted()

  loaded = walk(worked.departure, is_upward: true).filter(id => not arriving.has(id))
  lines.push("Loaded: {loaded.size}")
  lines += loaded.map(
    id => describe(id, worked.departure[id], "to") + port_words(worked.departure[id])
  )
  if not diversions.is_empty() { lines.push("Diverted: {diversions.size}") }
  for id in walk(worked.departure, is_upward: false) {
    port = diversions.get(id) else continue
    was: Str = arriving[id].port else "none"
    lines.push("{describe(id, worked.departure[id], "at")} for {port} was {was}")
  }

  if not worked.calls.is_empty() { lines.push("Overstows: {worked.overstows.size}") }
  for id in walk(worked.departure, is_upward: false) {
    overstow = worked.overstows.get(id) else continue
    port: Str = worked.departure[id].port else "none"
    mark = if overstow.is_new { " new" } else { "" }
    lines.push(
      "{describe(id, worked.departure[id], "at")} for {port} blocks {overstow.blocked_port}{mark}"
    )
  }

  lines.push("Aboard: {arriving.size} on arrival, {worked.departure.size} on departure")
  lines
}
