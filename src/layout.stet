// The fixed parts of a ship: its stacks, its hatch covers and their weight limits.
import ./position { Bay, Position, StackId, Tier }

pub type CoverNumber = u8 where it >= 1
pub data CoverId { bay: Bay, number: CoverNumber }

// `cover` is the hatch cover in this bay that the stack stands on, or lies below.
pub data Stack { tiers: Tier, max_kg: u32, cover: CoverNumber? }

pub type Layout {
  pub readonly cover_limits: Map<CoverId, u32> = Map(),  // in kilograms
  pub readonly stacks: Map<StackId, Stack> = Map(),
}
  // Every hold stack is below a cover, and every cover that a stack names exists.
  claim every id, stack in @stacks { id.level == :deck or stack.cover is not none }
  claim every id, stack in @stacks {
    if stack.cover is some(number) { @cover_limits.has(CoverId { bay: id.bay, number }) }
  }

  // Otherwise, clearing a hold stack's cover could leave containers right above it.
  claim every id, stack in @stacks {
    if @stacks.get(opposite(id)) is some(other) { other.cover == stack.cover }
  }

pub type LayoutError =
  | repeated_cover(CoverId)
  | repeated_stack(StackId)
  | unknown_cover(StackId, CoverId)
  | uncovered_hold(StackId)
  | different_covers(StackId, StackId)

pub fn Layout.new() -> Layout { Layout {} }

pub fn Layout.add_cover(edit self, id: CoverId, max_kg: u32) {
  if @cover_limits.has(id) { fail LayoutError.repeated_cover(id) }
  @cover_limits[id] = max_kg
}

// The stack's cover has to be added first.
pub fn Layout.add_stack(edit self, id: StackId, stack: Stack) {
  if @stacks.has(id) { fail LayoutError.repeated_stack(id) }
  if stack.cover is some(number) {
    cover = CoverId { bay: id.bay, number }
    if not @cover_limits.has(cover) { fail LayoutError.unknown_cover(id, cover) }
  } else if id.level == :hold {
    fail LayoutError.uncovered_hold(id)
  }

  if @stacks.get(opposite(id)) is some(other) and other.cover != stack.cover {
    fail LayoutError.different_covers(id, opposite(id))
  }

  @stacks[id] = stack
}

// Returns the stack in the same bay and row, on the other side of the deck.
fn opposite(id: StackId) -> StackId {
  StackId { ..id, level: if id.level == :hold { :deck } else { :hold } }
}

pub fn Layout.has_position(self, position: Position) -> Bool {
  @stacks.get(position.stack) is some(stack) and position.tier <= stack.tiers
}

pub spec fn Layout.stands_on(self, id: StackId, cover: CoverId) -> Bool {
  id.level == :deck
    and id.bay == cover.bay
    and @stacks.get(id) is some(stack)
    and stack.cover == cover.number
}

pub spec fn Layout.lies_below(self, id: StackId, cover: CoverId) -> Bool {
  id.level == :hold
    and id.bay == cover.bay
    and @stacks.get(id) is some(stack)
    and stack.cover == cover.number
}

// Returns the cover that a deck stack stands on.
pub fn Layout.cover_under(self, id: StackId) -> CoverId? {
  claim every cover: CoverId { (result == cover) == @stands_on(id, cover) }

  if id.level == :deck { @cover_of(id) } else { none }
}

// Returns the cover that a hold stack lies below.
pub fn Layout.cover_over(self, id: StackId) -> CoverId? {
  claim every cover: CoverId { (result == cover) == @lies_below(id, cover) }

  if id.level == :hold { @cover_of(id) } else { none }
}

fn Layout.cover_of(self, id: StackId) -> CoverId? {
  stack = try @stacks.get(id)
  CoverId { bay: id.bay, number: try stack.cover }
}

pub CoverId is Shown {
  fn text(self) -> Text { "{@bay.zero_pad(2)}-C{@number}" }
}

pub LayoutError is Shown {
  fn text(self) -> Text {
    match self {
      :repeated_cover(id) => "cover {id} is listed twice"
      :repeated_stack(id) => "stack {id} is listed twice"
      :unknown_cover(id, cover) => "stack {id} names cover {cover}, which isn't listed before it"
      :uncovered_hold(id) => "stack {id} is in the hold, so it needs a cover"
      :different_covers(id, other) => "stacks {id} and {other} share a row, but not a cover"
    }
  }
}
