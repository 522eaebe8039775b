// What's accepted, but is so often a mistake that it gets a warning.
import ./plan { Cargo, ContainerId, Plan, PortCode, Weight }
import ./port_call { Moves }

// No container weighs less, so a lower weight was probably given in tonnes.
const min_kg = 1000

pub data TooLight { id: ContainerId, kg: Weight }

// The call that was due is no longer first, though it wasn't made, and `count` containers are for
// it.
pub data SkippedCall { port: PortCode, count: Int }

pub fn light_cargo(cargo: Cargo) -> List<TooLight> {
  claim every light: TooLight {
    result.has(light) == (light.kg < 1000 and cargo.get(light.id)?.kg == light.kg)
  }

  var found = List<TooLight>()
  for id, container in cargo {
    invariant every light: TooLight {
      found.has(light)
        == (light.kg < 1000 and cargo.get(light.id)?.kg == light.kg and not _rest.has(light.id))
    }

    if container.kg < min_kg { found.push(TooLight { id, kg: container.kg }) }
  }

  found
}

pub fn light_loads(moves: Moves) -> List<TooLight> {
  claim every light: TooLight {
    result.has(light)
      == (light.kg < 1000 and moves.get(light.id) is some(:load(loaded)) and loaded.kg == light.kg)
  }

  var loads: Cargo = Map()
  for id, move in moves {
    invariant every each: ContainerId {
      loads.get(each)
        == if moves.get(each) is some(:load(loaded)) and not _rest.has(each) {
          loaded
        } else {
          none
        }
    }

    if move is :load(container) { loads[id] = container }
  }

  light_cargo(loads)
}

// `port` is that of the call that was made, if one was.
pub fn skipped_call(arrival: Plan, departure: Plan, port: Text?) -> SkippedCall? {
  // Unless a call was made, cargo for the call that was due goes there first, or there's a warning.
  claim (result is none)
    == (port is not none or every _, container in departure.cargo {
      if container.port is some(its) and arrival.calls.first() == its {
        departure.calls.first() == its
      }
    })

  claim if result is some(skipped) {
    arrival.calls.first() == skipped.port
      and skipped.count == departure.cargo.values().count(each => each.port == skipped.port)
  }

  due = try arrival.calls.first()
  if port is not none or departure.calls.first() == due { return none }
  count = departure.cargo.values().count(each => each.port == due)
  if count == 0 { none } else { SkippedCall { port: due, count } }
}

pub TooLight is Shown {
  fn text(self) -> Text {
    "{@id} weighs {@kg} kg, which is too light for a container: weights are in kilograms"
  }
}

pub SkippedCall is Shown {
  fn text(self) -> Text {
    "{@port} is no longer the first call, but the ship departs with"
      + " {@count.with_noun("container", "containers")} for it:"
      + " to make that call now, add --port {@port}"
  }
}
