// The lists that a planner gets for a port call.
import unicode
import ./lines { length_of }
import ./plan { Cargo, Container, ContainerId, Plan }
import ./port_call { LiftReason, PortCall }

pub fn format(arrival: Plan, call: PortCall) -> Text {
  departing = call.departure.cargo
  unloaded =
    top_down(call.unloaded.keys(), arrival.cargo).map(id => row(id, arrival.cargo[id], "from"))
  lifted = top_down(call.lifted.keys(), arrival.cargo).map(id => {
    row(id, arrival.cargo[id], "from")
      + ["back to {departing[id].position}", explain(call.lifted[id])]
  })

  opened: List<List<Text>> =
    call.opened.keys().sorted_by(cover => (cover.bay, cover.number)).map(cover => ["{cover}"])
  new_ids = departing.keys().filter(id => not arrival.cargo.has(id))
  loaded = bottom_up(new_ids, departing).map(id => row(id, departing[id], "to"))

  section("Unloaded", unloaded)
    + section("Lifted off temporarily", lifted)
    + section("Covers opened", opened)
    + section("Loaded", loaded)
    + "Aboard: {arrival.cargo.size} on arrival, {departing.size} on departure\n"
}

// Bay by bay, the deck before the hold, and each stack from its top.
fn top_down(ids: [ContainerId], cargo: Cargo) -> List<ContainerId> {
  ids.sorted_by(id => {
    at = cargo[id].position
    (at.stack.bay, at.stack.level == :hold, at.stack.row, -Int(at.tier), Int(at.span))
  })
}

// Bay by bay, the hold before the deck, and each stack from its bottom.
fn bottom_up(ids: [ContainerId], cargo: Cargo) -> List<ContainerId> {
  ids.sorted_by(id => {
    at = cargo[id].position
    (at.stack.bay, at.stack.level == :deck, at.stack.row, at.tier, Int(at.span))
  })
}

fn row(id: ContainerId, container: Container, direction: Str) -> List<Text> {
  position = container.position
  [id, length_of(position), "{container.kg} kg", "{direction} {position}"]
}

fn explain(reason: LiftReason) -> Text {
  match reason {
    :shifted => "shifted"
    :blocking(:in_stack) => "in the way in its stack"
    :blocking(:on_cover(cover)) => "on cover {cover}"
  }
}

fn section(title: Str, rows: [List<Text>]) -> Text {
  var text = "{title}: {rows.size}\n"
  for line in unicode.format_table(rows, [:left, :left, :right]).lines() { text.add("  {line}\n") }
  text
}
