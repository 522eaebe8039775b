// Reads and writes the binary file that FORMAT.md describes.
import crc
import cursor { Cursor }
import ./layout { CoverId, CoverNumber, Layout, Stack }
import ./outline { StackOutline }
import ./plan { Calls, Cargo, Container, ContainerId, Plan, PortCode, Weight, port_code_size }
import ./position { Bay, Level, Position, Span, StackId, Tier }

const magic = "STOW"
const version_without_ports: u8 = 1
const version_with_ports: u8 = 2
const checksum_size = 4
const no_cover: u8 = 0

// A case's position in its list is its code in the file.
const levels: [Level; 2] = [:hold, :deck]
const spans: [Span; 3] = [:fore, :aft, :both]

pub type FileError =
  | not_a_plan
  | unknown_version(u8)
  | bad_checksum
  | cut_short
  | extra_bytes(offset: Int)
  | bad_field(name: Text, offset: Int)
  | repeated_bay(Bay)
  | repeated_container(ContainerId)

pub fn decode(file: [u8]) -> Plan {
  if not file.starts_with(magic) { fail FileError.not_a_plan }
  if file.size < magic.size + 1 + checksum_size { fail FileError.cut_short }
  version = file[magic.size]
  has_ports = version == version_with_ports
  if not has_ports and version != version_without_ports { fail FileError.unknown_version(version) }
  body = file[..file.size - checksum_size]
  if file.be32(body.size) != crc.crc32(0, body) { fail FileError.bad_checksum }

  var input = cursor.new(body), layout = Layout.new(), cargo: Cargo = Map(), calls: Calls = []
  {
    _ = input.bytes(magic.size + 1)
    if has_ports { calls = read_calls(edit input) }
    read_bays(edit input, has_ports, edit layout, edit cargo)
  } catch cursor.Error(_) {
    fail FileError.cut_short
  }

  if not input.is_at_end() { fail FileError.extra_bytes(input.position()) }
  Plan.new(layout, cargo, calls)
}

fn read_calls(edit input: Cursor) -> Calls {
  count = input.u8()
  if count == 0 { fail bad_field("count of calls", input, 1) }
  List.filled_by(count, _ => read_port(edit input, port_code_size))
}

fn read_port(edit input: Cursor, size: Size) -> PortCode {
  PortCode.of(input.bytes(size).utf8_lossy()) else fail bad_field("port", input, size)
}

fn read_bays(edit input: Cursor, has_ports: Bool, edit layout: Layout, edit cargo: Cargo) {
  var seen = Set<Bay>()
  for _ in 0..input.be16() {
    bay = Bay.of(input.be16()) else fail bad_field("bay number", input, 2)
    if seen.has(bay) { fail FileError.repeated_bay(bay) }
    seen.add(bay)
    for _ in 0..input.u8() {
      number = CoverNumber.of(input.u8()) else fail bad_field("cover number", input, 1)
      layout.add_cover(CoverId { bay, number }, input.be32())
    }

    for _ in 0..input.be16() {
      stack = read_stack(edit input, bay, edit layout)
      for _ in 0..input.be16() { read_container(edit input, has_ports, stack, edit cargo) }
    }
  }
}

fn read_stack(edit input: Cursor, bay: Bay, edit layout: Layout) -> StackId {
  row = input.u8()
  level = levels.get(input.u8()) else fail bad_field("level", input, 1)
  cover = CoverNumber.of(input.u8())  // This is none for `no_cover`.
  tiers = Tier.of(input.u8()) else fail bad_field("count of tiers", input, 1)
  id = StackId { bay, row, level }
  layout.add_stack(id, Stack { tiers, max_kg: input.be32(), cover })
  id
}

fn read_container(edit input: Cursor, has_ports: Bool, stack: StackId, edit cargo: Cargo) {
  span = spans.get(input.u8()) else fail bad_field("span", input, 1)
  tier = Tier.of(input.u8()) else fail bad_field("tier", input, 1)
  kg = Weight.of(input.be32()) else fail bad_field("weight", input, 4)
  size = input.u8()
  id = ContainerId.of(input.bytes(size).utf8_lossy())
    else fail bad_field("container id", input, size)
  if cargo.has(id) { fail FileError.repeated_container(id) }
  port_size = if has_ports { input.u8() } else { 0 }
  port: PortCode? = if port_size == 0 { none } else { read_port(edit input, port_size) }
  cargo[id] = Container { kg, position: Position { stack, span, tier }, port }
}

// Blames the last `size` bytes that were read.
fn bad_field(name: Str, input: Cursor, size: Int) -> FileError {
  :bad_field(name, input.position() - size)
}

// What's proved of a plan only helps if the file holds that plan, so it's read back to make sure.
pub fn encode(plan: Plan) -> List<u8> {
  claim decode(result) succeeds and decode(result) == plan

  file = write_file(plan)
  read = decode(file) catch _ { panic("the encoded plan can't be read back") }
  if read.cargo != plan.cargo or read.layout != plan.layout or read.calls != plan.calls {
    panic("the encoded plan reads back differently")
  }

  file
}

// Each count fits its field, since there are only so many bays, covers, stacks and positions.
fn write_file(plan: Plan) -> List<u8> {
  bays = outline.of(plan)
  var file = copy magic.bytes
  has_ports = not plan.calls.is_empty()
  file.push(if has_ports { version_with_ports } else { version_without_ports })
  if has_ports {
    file.push(u8(plan.calls.size))
    for port in plan.calls { file.extend(port) }
  }

  file.put_be16(u16(bays.size))
  for bay in bays {
    file.put_be16(bay.bay)
    file.push(u8(bay.covers.size))
    for (id, max_kg) in bay.covers {
      file.push(id.number)
      file.put_be32(max_kg)
    }

    file.put_be16(u16(bay.stacks.size))
    for stack in bay.stacks { write_stack(edit file, has_ports, stack) }
  }

  file.put_be32(crc.crc32(0, file))
  file
}

fn write_stack(edit file: List<u8>, has_ports: Bool, outline: StackOutline) {
  file.push(outline.id.row)
  file.push(u8(levels.find(outline.id.level) else panic("every level has a code")))
  file.push(outline.stack.cover else no_cover)
  file.push(outline.stack.tiers)
  file.put_be32(outline.stack.max_kg)
  file.put_be16(u16(outline.containers.size))
  for (id, container) in outline.containers {
    file.push(u8(spans.find(container.position.span) else panic("every span has a code")))
    file.push(container.position.tier)
    file.put_be32(container.kg)
    file.push(u8(id.size))
    file.extend(id)
    if has_ports {
      code: Str = container.port else ""
      file.push(u8(code.size))
      file.extend(code)
    }
  }
}

pub FileError is Shown {
  fn text(self) -> Text {
    match self {
      :not_a_plan => "this isn't a binary stowage plan"
      :unknown_version(found) => "the file is of version {found}, and only"
        + " {version_without_ports} and {version_with_ports} can be read"
      :bad_checksum => "the file is damaged or cut short: its checksum is wrong"
      :cut_short => "the file ends too soon"
      :extra_bytes(offset) => "byte {offset}: there's more after the last bay"
      :bad_field(name, offset) => "byte {offset}: this isn't a valid {name}"
      :repeated_bay(bay) => "bay {bay.zero_pad(2)} is listed twice"
      :repeated_container(id) => "container {id} is listed twice"
    }
  }
}
