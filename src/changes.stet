// Works out what one dial or hang-up did to the other calls, and who displaced whom.
import ./calls { Call }
import ./displacing { can_place }
import ./links { Links }
import ./units { Rate }

// `call` has its new rate. If that's lower, `by` is the last call that took some of it.
pub type Change {
  pub readonly call: Call,
  pub readonly previous_rate: Rate,
  pub readonly by: Call?,
}
  claim @call.rate != @previous_rate
  claim (@by is not none) == (@call.rate < @previous_rate)

  // **Precedence.** A call is never displaced by one of equal or lower priority.
  claim if @by is some(urgent) { urgent.request.priority > @call.request.priority }

// Every call of `before` whose rate is different in `after` has a change that says so.
pub spec fn are_reported(before: [Call], after: [Call], changes: [Change]) -> Bool {
  before.size <= after.size and every at, call in before {
    call.rate == after[at].rate or any change in changes {
      change.call == after[at] and change.previous_rate == call.rate
    }
  }
}

// Remembers the rates at the start of a step, so that only its net effect on each call is reported.
pub type Tracker { pub readonly rates: List<Rate>, displacers: List<Call?> }
  claim @rates.size == @displacers.size

pub fn Tracker.new(links: Links) -> Tracker {
  Tracker {
    rates: links.calls.map(call => call.rate),
    displacers: List.filled(links.calls.size, none),
  }
}

// Each call that has lost something has lost it to a more urgent one.
pub spec fn Tracker.explains(self, all: [Call]) -> Bool {
  all.size <= @rates.size and every at, call in all {
    if call.rate < @rates[at] {
      @displacers.get(at) is some(some(urgent)) and urgent.request.priority > call.request.priority
    }
  }
}

// Places a call, and notes whom it displaces.
pub fn Tracker.place(edit self, edit links: Links, at: Size) {
  require at < links.calls.size
  proved require links.calls[at].rate == 0 and can_place(links, links.calls[at].request)
  proved require @explains(links.calls)
  claim @explains(links.calls) and @rates == old @rates

  rates = links.calls.map(call => call.rate)
  displacing.place(edit links, at)
  for other, call in links.calls {
    invariant @displacers.size == old @displacers.size
    invariant every done in 0..links.calls.size {
      @displacers[done]
        == if done < other and links.calls[done].rate < rates[done] {
          links.calls[at]
        } else {
          (old @displacers)[done]
        }
    }

    if call.rate < rates[other] { @displacers[other] = links.calls[at] }
  }
}

pub fn Tracker.changes(self, all: [Call]) -> List<Change> {
  proved require @explains(all)
  claim every at, call in all {
    call.rate == @rates[at]
      or any change in result { change.call == call and change.previous_rate == @rates[at] }
  }

  var found = List<Change>()
  for next, call in all {
    previous_rate = @rates[next]
    if call.rate == previous_rate { continue }
    by = if call.rate < previous_rate { @displacers[next] } else { none }
    found.push(Change { call, previous_rate, by })
  }

  found
}
