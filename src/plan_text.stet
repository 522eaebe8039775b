// A plan as text, for people to read and write.
import ./layout { CoverId, CoverNumber, Layout, Stack }
import ./lines { Mistake, expected, length_of }
import ./outline
import ./plan { Calls, Cargo, Plan }
import ./position { Bay, Tier, parse_stack }

const line_forms = "expected `ports PORT...`, `cover NAME max KG`,"
  + " `stack NAME tiers N max KG [cover N]` or `container ID LENGTH KG POSITION [for PORT]`"

pub fn parse(file: [u8]) -> Plan {
  var layout = Layout.new(), cargo: Cargo = Map(), calls: Calls? = none
  lines.each_line(file, words => {
    read_line(words, edit layout, edit cargo, edit calls) catch layout.LayoutError(error) {
      fail Mistake { message: "{error}" }
    }
  })

  Plan.new(layout, cargo, calls else [])
}

fn read_line(words: [Str], edit layout: Layout, edit cargo: Cargo, edit calls: Calls?) {
  match words {
    ["ports", ..] => calls = lines.read_calls(words[1..], calls)
    ["cover", name, "max", limit] => {
      id = parse_cover(name) else fail expected("a cover such as 06-C1", name)
      layout.add_cover(id, read_limit(limit))
    }
    ["stack", name, "tiers", tiers, "max", limit] =>
      add_stack(edit layout, name, tiers, limit, none)
    ["stack", name, "tiers", tiers, "max", limit, "cover", number] => {
      cover = parse_cover_number(number) else fail expected("a cover from 1 to 255", number)
      add_stack(edit layout, name, tiers, limit, cover)
    }
    ["container", name, length, weight, place]
        | ["container", name, length, weight, place, "for", _] => {
      id = lines.read_id(name)
      if cargo.has(id) { fail Mistake { message: "container {id} is listed twice" } }
      cargo[id] = lines.read_container(length, weight, place, words.get(6))
    }
    else => fail Mistake { message: line_forms }
  }
}

fn add_stack(edit layout: Layout, name: Str, height: Str, limit: Str, cover: CoverNumber?) {
  id = parse_stack(name) else fail expected("a stack such as 02-01-H or 06-03-D", name)
  tiers = parse_tiers(height) else fail expected("1 to 255 tiers", height)
  layout.add_stack(id, Stack { tiers, max_kg: read_limit(limit), cover })
}

fn read_limit(word: Str) -> u32 {
  parse_limit(word) else fail expected("a limit from 0 to 4294967295 kg", word)
}

fn parse_limit(word: Str) -> u32? { u32.of(try word.parse_digits(10)) }
fn parse_tiers(word: Str) -> Tier? { Tier.of(try word.parse_digits(10)) }
fn parse_cover_number(word: Str) -> CoverNumber? { CoverNumber.of(try word.parse_digits(10)) }

fn parse_cover(name: Str) -> CoverId? {
  (bay, number) = name.cut_text("-C")
  CoverId { bay: try Bay.of(try bay.parse_digits(10)), number: try parse_cover_number(try number) }
}

// `parse` reads what this writes.
pub fn format(plan: Plan) -> Text {
  var text = ""
  if not plan.calls.is_empty() { text.add("ports {plan.calls.join(" ")}\n") }
  for bay in outline.of(plan) {
    if not text.is_empty() { text.add("\n") }
    for (id, max_kg) in bay.covers { text.add("cover {id} max {max_kg}\n") }
    for each in bay.stacks {
      text.add("stack {each.id} tiers {each.stack.tiers} max {each.stack.max_kg}")
      if each.stack.cover is some(number) { text.add(" cover {number}") }
      text.add("\n")
      for (id, container) in each.containers {
        position = container.position
        text.add("  container {id} {length_of(position)} {container.kg} {position}")
        if container.port is some(port) { text.add(" for {port}") }
        text.add("\n")
      }
    }
  }

  text
}
