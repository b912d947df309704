// Reports what one dial or hang-up did to the other calls.
import ./blame { Blame }
import ./calls { Call }
import ./units { Rate }

// `call` has its new rate. If that's lower, `by` is the call that displaced it.
pub type Change {
  pub readonly call: Call,
  pub readonly previous_rate: Rate,
  pub readonly by: Call?,
}
  claim @call.rate != @previous_rate
  claim (@by is not none) == (@call.rate < @previous_rate)

  // **Precedence.** A call is never displaced by one of equal or lower priority.
  claim if @by is some(urgent) { urgent.request.priority > @call.request.priority }

// Every call of `before` whose rate is different in `after` has a change that says so.
pub spec fn are_reported(before: [Call], after: [Call], changes: [Change]) -> Bool {
  before.size <= after.size and every at, call in before {
    call.rate == after[at].rate or any change in changes {
      change.call == after[at] and change.previous_rate == call.rate
    }
  }
}

// Returns the changes to the first `count` calls.
pub fn report(all: [Call], blames: [Blame], count: Size) -> List<Change> {
  var found = List<Change>()
  for next in 0..count {
    call = all[next]
    if call.rate == call.previous_rate { continue }
    by: Call? = if blames[next] is :displaced_by(urgent) { all[urgent] } else { none }
    found.push(Change { call, previous_rate: call.previous_rate, by })
  }

  found
}
