// What's accepted, but is so often a mistake that it gets a warning.
import ./plan { Plan, PortCode }

// The call that was due is no longer first, though it wasn't made, and `count` containers are for
// it.
pub data SkippedCall { port: PortCode, count: Int }

// `port` is that of the call that was made, if one was.
pub fn skipped_call(arrival: Plan, departure: Plan, port: Text?) -> SkippedCall? {
  // Unless a call was made, cargo for the call that was due goes there first, or there's a warning.
  claim (result is none)
    == (port is not none or every _, container in departure.cargo {
      if container.port is some(its) and arrival.calls.first() == its {
        departure.calls.first() == its
      }
    })

  claim if result is some(skipped) {
    arrival.calls.first() == skipped.port
      and skipped.count == departure.cargo.values().count(each => each.port == skipped.port)
  }

  due = try arrival.calls.first()
  if port is not none or departure.calls.first() == due { return none }
  count = departure.cargo.values().count(each => each.port == due)
  if count == 0 { none } else { SkippedCall { port: due, count } }
}

pub SkippedCall is Shown {
  fn text(self) -> Text {
    "{@port} is no longer the first call, but the ship departs with"
      + " {@count.with_noun("container", "containers")} for it:"
      + " to make that call now, add --port {@port}"
  }
}
