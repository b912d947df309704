// Reports what one step did to the calls that were in progress.
import ./blame { Blame }
import ./calls { Call }
import ./fairness { is_displaced_by, is_displaced_by_fade }
import ./links { Links }
import ./units { Rate, SiteId }

pub type Cause = call(Call) | link(SiteId)

// `call` has its new rate. If that's lower, `by` is the call or the link that displaced it.
pub type Change {
  pub readonly call: Call,
  pub readonly previous_rate: Rate,
  pub readonly by: Cause?,
}
  claim @call.rate != @previous_rate and @previous_rate == @call.previous_rate
  claim (@by is not none) == (@call.rate < @previous_rate)

  // **Precedence.** A call is never displaced by one of equal or lower priority.
  claim if @by is some(:call(urgent)) { urgent.request.priority > @call.request.priority }

// Every call of `before` whose rate is different in `after` has a change that says so.
pub spec fn are_reported(before: [Call], after: [Call], changes: [Change]) -> Bool {
  before.size <= after.size and every at, call in before {
    call.rate == after[at].rate or any change in changes {
      change.call == after[at] and change.previous_rate == call.rate
    }
  }
}

// The changes are those of the first `count` calls, once each and in order, and each loss names a
// call or a link that displaced it.
pub spec fn are_truthful(links: Links, count: Int, changes: [Change]) -> Bool {
  0 <= count <= links.calls.size
    and changes.map(change => change.call)
      == links.calls[..count].filter(call => call.rate != call.previous_rate)
    and every change in changes {
      match change.by {
        some(:call(urgent)) =>
          links.calls.has(urgent) and is_displaced_by(links, change.call, urgent)
        some(:link(link)) => is_displaced_by_fade(links, change.call, link)
        none => true
      }
    }
}

// Returns the changes to the first `count` calls.
pub fn report(links: Links, blames: [Blame], count: Size) -> List<Change> {
  require count <= links.calls.size
  proved require blame.explain_losses(links, blames)
  claim are_truthful(links, count, result)
  claim every at in 0..count {
    links.calls[at].rate == links.calls[at].previous_rate
      or any change in result { change.call == links.calls[at] }
  }

  var found = List<Change>()
  for next in 0..count {
    call = links.calls[next]
    if call.rate == call.previous_rate { continue }
    by: Cause? = match blames[next] {
      :displaced_by(urgent) if call.has_lost() => :call(links.calls[urgent])
      :faded(link) if call.has_lost() => :link(link)
      else => none
    }

    found.push(Change { call, previous_rate: call.previous_rate, by })
  }

  found
}
