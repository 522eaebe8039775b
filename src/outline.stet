// Arranges a plan by bays and stacks, in the order in which it's written.
import ./layout { CoverId, Stack }
import ./plan { Container, ContainerId, Plan }
import ./position { Bay, StackId }

pub data BayOutline {
  bay: Bay,
  covers: List<(CoverId, u32)> = [],  // with their weight limits
  stacks: List<StackOutline> = [],
}

pub data StackOutline { id: StackId, stack: Stack, containers: List<(ContainerId, Container)> }

pub fn of(plan: Plan) -> List<BayOutline> {
  var contents = Map<StackId, List<(ContainerId, Container)>>()
  for id, container in plan.cargo {
    contents.get_or_insert(container.position.stack, []).push((id, container))
  }

  var bays = Map<Bay, BayOutline>()
  for id, max_kg in plan.layout.cover_limits {
    bays.get_or_insert(id.bay, BayOutline { bay: id.bay }).covers.push((id, max_kg))
  }

  for id, stack in plan.layout.stacks {
    var containers = contents.swap_remove(id) else []
    containers.sort_by(((_, container)) => container.position.order())
    bays.get_or_insert(id.bay, BayOutline { bay: id.bay }).stacks
      .push(StackOutline { id, stack, containers })
  }

  var outlines = bays.values()
  outlines.sort_by(outline => outline.bay)
  for edit outline in outlines {
    outline.covers.sort_by(((id, _)) => id.number)
    outline.stacks.sort_by(each => (each.id.row, Int(each.id.level)))
  }

  outlines
}
