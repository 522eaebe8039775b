// What has to come off before a crane can reach a position.
import ./layout { CoverId, Layout }
import ./plan { Container, ContainerId, Plan }
import ./position { Position, Span, StackId, Tier }

// A container at `at` is in the way of reaching `goal` if it's in or above that position, or if it
// stands on the cover that `goal` lies below. Unlike `overstow.is_blocking`, this counts a
// container in the goal's own tier, since a goal may be a position that has to be emptied.
pub spec fn is_in_the_way_of(layout: Layout, at: Position, goal: Position) -> Bool {
  is_over(at, goal) or is_on_cover_over(layout, at.stack, goal.stack)
}

pub spec fn is_over(at: Position, goal: Position) -> Bool {
  at.stack == goal.stack and at.tier >= goal.tier and at.span.overlaps(goal.span)
}

pub spec fn is_on_cover_over(layout: Layout, upper: StackId, lower: StackId) -> Bool {
  upper.level == :deck
    and lower.level == :hold
    and upper.bay == lower.bay
    and layout.stacks.get(upper) is some(deck)
    and layout.stacks.get(lower) is some(hold)
    and deck.cover == hold.cover
}

pub type Obstacle = in_stack | on_cover(CoverId)

// A container on a cover that has to open is put down to that, even if it's over a goal too.
spec fn explains(layout: Layout, goals: [Position], at: Position, obstacle: Obstacle) -> Bool {
  match obstacle {
    :on_cover(cover) => layout.stands_on(at.stack, cover)
      and any goal in goals { layout.lies_below(goal.stack, cover) }
    :in_stack => (any goal in goals { is_over(at, goal) })
      and every goal in goals { not is_on_cover_over(layout, at.stack, goal.stack) }
  }
}

// Finds the containers that are in the way of any of the goals.
pub fn obstacles(plan: Plan, goals: [Position]) -> Map<ContainerId, Obstacle> {
  claim every id: ContainerId {
    result.has(id)
      == (plan.cargo.get(id) is some(container)
        and any goal in goals { is_in_the_way_of(plan.layout, container.position, goal) })
  }

  claim every id, obstacle in result {
    plan.cargo.get(id) is some(container)
      and explains(plan.layout, goals, container.position, obstacle)
  }

  opened = covers_to_open(plan.layout, goals)
  lowest = lowest_goals(goals)
  var found = Map<ContainerId, Obstacle>()
  for id, container in plan.cargo {
    at = container.position
    if plan.layout.cover_under(at.stack) is some(cover) and opened.has(cover) {
      found[id] = :on_cover(cover)
    } else if is_over_any(lowest, at) {
      found[id] = :in_stack
    }
  }

  found
}

pub fn covers_to_open(layout: Layout, goals: [Position]) -> Set<CoverId> {
  claim every cover: CoverId {
    result.has(cover) == any goal in goals { layout.lies_below(goal.stack, cover) }
  }

  var covers = Set<CoverId>()
  for goal in goals {
    if layout.cover_over(goal.stack) is some(cover) { covers.add(cover) }
  }

  covers
}

// The tier of the lowest goal in each span of each stack that has any.
type LowestGoals = Map<(StackId, Span), Tier>

fn lowest_goals(goals: [Position]) -> LowestGoals {
  claim every goal in goals {
    result.get((goal.stack, goal.span)) is some(tier) and tier <= goal.tier
  }

  claim every key, tier in result { goals.has(Position { stack: key.0, span: key.1, tier }) }

  var lowest: LowestGoals = Map()
  for goal in goals {
    edit tier = lowest.get_or_insert((goal.stack, goal.span), goal.tier)
    tier = min(tier, goal.tier)
  }

  lowest
}

fn is_over_any(lowest: LowestGoals, at: Position) -> Bool {
  Span.all.any(span => {
    at.span.overlaps(span) and lowest.get((at.stack, span)) is some(tier) and tier <= at.tier
  })
}

// A crane never reaches into the hold through a container on the deck above.
pub proof fn deck_above_is_cleared(layout: Layout, at: Position, goal: Position) {
  require layout.has_position(at), layout.has_position(goal)
  require at.stack == StackId { ..goal.stack, level: :deck }, goal.stack.level == :hold

  claim is_in_the_way_of(layout, at, goal)
}

// A container is never lifted with another left standing on it.
pub proof fn load_on_top_is_cleared(
  plan: Plan,
  lower: ContainerId,
  upper: ContainerId,
  goal: Position,
) {
  require plan.cargo.has(lower), plan.cargo.has(upper)
  require rests_on(plan.cargo[upper], plan.cargo[lower])
  require is_in_the_way_of(plan.layout, plan.cargo[lower].position, goal)

  claim is_in_the_way_of(plan.layout, plan.cargo[upper].position, goal)
}

pub spec fn rests_on(upper: Container, lower: Container) -> Bool {
  is_over(upper.position, lower.position) and upper.position.tier == lower.position.tier + 1
}
