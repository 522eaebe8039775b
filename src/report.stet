// The lists that a planner gets for a port call.
import unicode
import ./lines { length_of }
import ./overstow { Overstow }
import ./plan { Container, ContainerId, Plan }
import ./port_call { LiftReason, PortCall }
import ./work_lists

pub fn format(arrival: Plan, call: PortCall) -> Text {
  departing = call.departure.cargo
  lists = work_lists.of(arrival, call)
  unloaded = lists.unloaded.map(id => row_with_port(id, arrival.cargo[id], "from"))
  lifted = lists.lifted.map(id => {
    row(id, arrival.cargo[id], "from")
      + ["back to {departing[id].position}", explain(call.lifted[id])]
  })

  opened: List<List<Text>> = lists.opened.map(cover => ["{cover}"])
  loaded = lists.loaded.map(id => row_with_port(id, departing[id], "to"))
  diverted = lists.diverted.map(id => diverted_row(id, arrival.cargo[id], departing[id]))
  overstows = lists.overstows.map(id => overstow_row(id, departing[id], call.overstows[id]))

  section("Unloaded", unloaded)
    + section("Lifted off temporarily", lifted)
    + section("Covers opened", opened)
    + section("Loaded", loaded)
    + (if diverted.is_empty() { "" } else { section("Diverted", diverted) })
    + (if call.departure.calls.is_empty() { "" } else { section("Overstows", overstows) })
    + "Aboard: {arrival.cargo.size} on arrival, {departing.size} on departure\n"
}

fn row(id: ContainerId, container: Container, direction: Str) -> List<Text> {
  position = container.position
  [id, length_of(position), "{container.kg} kg", "{direction} {position}"]
}

fn row_with_port(id: ContainerId, container: Container, direction: Str) -> List<Text> {
  var cells = row(id, container, direction)
  if container.port is some(port) { cells.push("for {port}") }
  cells
}

fn diverted_row(id: ContainerId, was: Container, now: Container) -> List<Text> {
  row(id, now, "at") + ["for {port_of(now)}", "was {port_of(was)}"]
}

fn overstow_row(id: ContainerId, container: Container, overstow: Overstow) -> List<Text> {
  var cells =
    row(id, container, "at") + ["for {port_of(container)}", "blocks {overstow.blocked_port}"]
  if overstow.is_new { cells.push("new") }
  cells
}

fn port_of(container: Container) -> Str { container.port else "none" }

fn explain(reason: LiftReason) -> Text {
  match reason {
    :shifted => "shifted"
    :blocking(:in_stack) => "in the way in its stack"
    :blocking(:on_cover(cover)) => "on cover {cover}"
  }
}

fn section(title: Str, rows: [List<Text>]) -> Text {
  var text = "{title}: {rows.size}\n"
  for line in unicode.format_table(rows, [:left, :left, :right]).lines() { text.add("  {line}\n") }
  text
}
