// Positions on a ship, and how they're written.

// Bays are numbered 2, 6, 10 and so on, as on real ships. That leaves the odd number on each side
// of a bay for its two short positions.
pub type Bay = u16 where it % 4 == 2

// Tier 1 stands on the floor of the hold, or on the deck.
pub type Tier = u8 where it >= 1

pub table Level | letter: Str {
  hold          | "H"
  deck          | "D"
}

// How much of a stack's length a container takes up. A long one takes both ends.
pub table Span | bay_offset: Int {
  fore         | -1
  aft          | 1
  both         | 0
}

pub data StackId { bay: Bay, row: u8, level: Level }
pub data Position { stack: StackId, span: Span, tier: Tier }

pub fn Span.overlaps(self, other: Span) -> Bool {
  // Only the two ends are apart.
  claim result == not ((self, other) is (:fore, :aft) | (:aft, :fore))

  self == other or self == :both or other == :both
}

pub fn Position.is_long(self) -> Bool { @span == :both }

// Sorts by bay and row, with the hold before the deck, and then from the bottom up.
pub fn Position.order(self) -> (Int, Int, Int, Int, Int) {
  (Int(@stack.bay), Int(@stack.row), Int(@stack.level), Int(@tier), Int(@span))
}

pub StackId is Shown {
  fn text(self) -> Text { "{@bay.zero_pad(2)}-{@row.zero_pad(2)}-{@level.letter}" }
}

pub Position is Shown {
  fn text(self) -> Text {
    bay = Int(@stack.bay) + @span.bay_offset
    "{bay.zero_pad(2)}-{@stack.row.zero_pad(2)}-{@stack.level.letter}{@tier}"
  }
}

// Reads a stack's name, such as 06-03-D.
pub fn parse_stack(text: Str) -> StackId? {
  (stack, span, tier) = try parse_parts(text)
  if span == :both and tier.is_empty() { stack } else { none }
}

// Reads a position, such as 06-03-D2 for a long container, or 05-03-D2 for a short one.
pub fn parse_position(text: Str) -> Position? {
  (stack, span, tier) = try parse_parts(text)
  Position { stack, span, tier: try Tier.of(try tier.parse_digits(10)) }
}

// Returns the stack and the span that the text starts with, and what follows the level's letter.
fn parse_parts(text: Str) -> (StackId, Span, Str)? {
  [bay_digits, row_digits, rest] = text.split('-').list() else return none
  number = Int(try u16.of(try bay_digits.parse_digits(10)))
  span = try Span.all.first_where(each => (number - each.bay_offset) % 4 == 2)
  level = try Level.all.first_where(each => rest.starts_with(each.letter))
  bay = try Bay.of(number - span.bay_offset)
  row = try u8.of(try row_digits.parse_digits(10))
  (StackId { bay, row, level }, span, rest[1..])
}
