// Random ships for the model of a crane. They don't use Layout, so that a slip in it would show.
import random { Rng }
import ../layout { CoverId, CoverNumber }
import ../position { Bay, Level, StackId }

pub data ModelStack { tiers: Int, max_kg: Int, cover: CoverId? }

pub data ModelShip {
  cover_limits: Map<CoverId, Int> = Map(),
  stacks: Map<StackId, ModelStack> = Map(),
}

pub const bays: [Bay; 2] = [2, 6]
pub const row_count = 4
pub const max_tiers = 5

// Each bay has two covers. A row may have a hold stack, a deck stack, both or neither, and each
// stack has a height and a limit of its own.
pub fn any_ship(edit rng: Rng) -> ModelShip {
  var ship = ModelShip {}
  for bay in bays {
    for number in 1..=2 {
      ship.cover_limits[CoverId { bay, number: CoverNumber(number) }] = 60 + rng.below(300)
    }

    for row in 0..row_count {
      levels = Level.all.filter(_ => rng.below(5) != 0)
      is_covered = levels.has(:hold) or rng.below(2) == 0
      number = CoverNumber(1 + rng.below(2))
      for level in levels {
        ship.stacks[StackId { bay, row: u8(row), level }] = ModelStack {
          tiers: 1 + rng.below(max_tiers),
          max_kg: 50 + rng.below(200),
          cover: if is_covered { CoverId { bay, number } } else { none },
        }
      }
    }
  }

  ship
}

// As `pack` reads it.
pub fn ModelShip.as_text(self) -> Text {
  var text = ""
  for id, max_kg in @cover_limits { text.add("cover {id} max {max_kg}\n") }
  for id, stack in @stacks {
    text.add("stack {id} tiers {stack.tiers} max {stack.max_kg}")
    text.add(if stack.cover is some(cover) { " cover {cover.number}\n" } else { "\n" })
  }

  text
}
