// The weight limits. They aren't part of what makes a Plan, since a ship may arrive overweight.
import ./layout { CoverId, Layout }
import ./plan { Container, Plan }
import ./position { StackId }

pub type Bearer = stack(StackId) | cover(CoverId)
pub data Overload { bearer: Bearer, kg: Int, max_kg: u32 }

pub spec fn is_within_limits(plan: Plan) -> Bool {
  containers = plan.cargo.values()
  (every id, stack in plan.layout.stacks { kg_in_stack(containers, id) <= stack.max_kg })
    and (every id, max_kg in plan.layout.cover_limits {
      kg_on_cover(plan.layout, containers, id) <= max_kg
    })
}

spec fn kg_in_stack(containers: [Container], id: StackId) -> Int {
  containers.sum(each => if each.position.stack == id { Int(each.kg) } else { 0 })
}

spec fn kg_on_cover(layout: Layout, containers: [Container], id: CoverId) -> Int {
  containers.sum(each => if layout.stands_on(each.position.stack, id) { Int(each.kg) } else { 0 })
}

// Lists the stacks, and then the covers, that bear more than their limits.
pub fn overloads(plan: Plan) -> List<Overload> {
  claim result.is_empty() == is_within_limits(plan)

  containers = plan.cargo.values()
  stack_overloads(plan.layout, containers) + cover_overloads(plan.layout, containers)
}

fn stack_overloads(layout: Layout, containers: [Container]) -> List<Overload> {
  claim result.is_empty()
    == every id, stack in layout.stacks { kg_in_stack(containers, id) <= stack.max_kg }

  var weights = Map<StackId, Int>()
  for at, container in containers {
    invariant every id: StackId {
      (weights.get(id) else 0) == kg_in_stack(containers[..at], id)
    }

    weights.get_or_insert(container.position.stack, 0) += container.kg
  }

  var found = List<Overload>()
  for id, stack in layout.stacks {
    if weights.get(id) is some(kg) and kg > stack.max_kg {
      found.push(Overload { bearer: :stack(id), kg, max_kg: stack.max_kg })
    }
  }

  found
}

fn cover_overloads(layout: Layout, containers: [Container]) -> List<Overload> {
  claim result.is_empty()
    == every id, max_kg in layout.cover_limits { kg_on_cover(layout, containers, id) <= max_kg }

  var weights = Map<CoverId, Int>()
  for at, container in containers {
    invariant every id: CoverId {
      (weights.get(id) else 0) == kg_on_cover(layout, containers[..at], id)
    }

    if layout.cover_under(container.position.stack) is some(cover) {
      weights.get_or_insert(cover, 0) += container.kg
    }
  }

  var found = List<Overload>()
  for id, max_kg in layout.cover_limits {
    if weights.get(id) is some(kg) and kg > max_kg {
      found.push(Overload { bearer: :cover(id), kg, max_kg })
    }
  }

  found
}

pub Overload is Shown {
  fn text(self) -> Text {
    bearer = match @bearer {
      :stack(id) => "stack {id}"
      :cover(id) => "cover {id}"
    }

    "{bearer} bears {@kg} kg, which is {@kg - @max_kg} kg over its limit of {@max_kg} kg"
  }
}
