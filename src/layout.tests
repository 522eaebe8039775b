const cover = CoverId { bay: 2, number: 1 }
const hold = StackId { bay: 2, row: 1, level: :hold }
const deck = StackId { bay: 2, row: 1, level: :deck }

fn stack_with(number: CoverNumber?) -> Stack { Stack { tiers: 3, max_kg: 90_000, cover: number } }

fn one_hold() -> Layout {
  var layout = Layout.new()
  layout.add_cover(cover, 100_000)
  layout.add_stack(hold, stack_with(1))
  layout
}

test "a cover is over its hold stacks and under its deck stacks" {
  var layout = one_hold()
  layout.add_stack(deck, stack_with(1))
  expect layout.cover_over(hold) == cover and layout.cover_under(hold) is none
  expect layout.cover_under(deck) == cover and layout.cover_over(deck) is none
}

test "a deck stack with no hold below it needs no cover" {
  var layout = one_hold()
  outboard = StackId { ..deck, row: 9 }
  layout.add_stack(outboard, stack_with(none))
  expect layout.cover_under(outboard) is none
}

test "a position has to be in a stack, and no higher than its top tier" {
  layout = one_hold()
  expect layout.has_position(Position { stack: hold, span: :aft, tier: 3 })
  expect not layout.has_position(Position { stack: hold, span: :aft, tier: 4 })
  expect not layout.has_position(Position { stack: deck, span: :aft, tier: 1 })
}

test "a layout that no ship could have is refused" {
  var layout = one_hold()
  layout.add_cover(CoverId { bay: 2, number: 2 }, 100_000)
  expect layout.add_cover(cover, 1) fails :repeated_cover(_)
  expect layout.add_stack(hold, stack_with(1)) fails :repeated_stack(_)
  expect layout.add_stack(StackId { ..hold, bay: 6 }, stack_with(1)) fails :unknown_cover(_, _)
  expect layout.add_stack(StackId { ..hold, row: 2 }, stack_with(none)) fails :uncovered_hold(_)
  expect layout.add_stack(deck, stack_with(2)) fails :different_covers(_, _)
  expect layout.add_stack(deck, stack_with(none)) fails :different_covers(_, _)
}
