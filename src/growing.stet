// A call that began below its preferred rate may grow, but not into room that a displaced call once
// had. It couldn't be made to give that back to an equal, who might then never be restored.
part proofs/growing

import ./calls { Call, best_load, best_share, gap_in_sums, load, share }
import ./fairness { capacity, were_only_raised }
import ./links { Links }
import ./restoring { is_settled, speed_up }
import ./units { Rate }

// Each of these calls has had a rate, and none has room on these links to grow beyond its best.
pub spec fn are_grown(capacities: [Rate], all: [Call]) -> Bool {
  every call in all { call.best_rate > 0 and is_at_limit(capacities, all, call) }
}

// A call has had its preferred rate, or the best rates of `all` would fill one of its links.
pub spec fn is_at_limit(capacities: [Rate], all: [Call], call: Call) -> Bool {
  call.best_rate == call.request.preferred or unclaimed_room(capacities, all, call) <= 0
}

// What would be free at both ends of a call, if `all` had their best rates.
spec fn unclaimed_room(capacities: [Rate], all: [Call], call: Call) -> Int {
  min(
    (capacities.get(call.request.from) else 0) - best_load(all, call.request.from),
    (capacities.get(call.request.to) else 0) - best_load(all, call.request.to),
  )
}

pub fn grow(edit links: Links) {
  proved require is_settled(links) and every call in links.calls { call.best_rate > 0 }
  claim is_settled(links) and are_grown(links.capacities, links.calls)
  claim were_only_raised(old links, links)
  claim if are_grown(links.capacities, old links.calls) {
    calls.same_best_rates(old links.calls, links.calls)
  }

  promised = promise_room(links)
  speed_up(edit links, promised.map(call => call.best_rate))
  prove every at, call in promised { links.calls[at].best_rate == call.best_rate } by {
    promise_is_kept(links, promised, at)
  }

  proof stay_at_limit(links.capacities, promised, links.calls)
  prove every at, call in links.calls {
    if call.rate == 0 { is_at_limit(links.capacities, links.calls, call) }
  } by {
    blocked_is_at_limit(links, at)
  }
}

// Returns the calls, with the best rates that they may grow to.
fn promise_room(links: Links) -> List<Call> {
  claim are_affordable(links, result)
  claim every call in result {
    call.rate == 0 or is_at_limit(links.capacities, result, call)
  }

  claim if are_grown(links.capacities, links.calls) { result == links.calls }

  var unclaimed: List<Int> = links.capacities.map(rate => Int(rate))
  for at, call in links.calls {
    invariant every link, room in unclaimed {
      room == capacity(links, link) - best_load(links.calls[..at], link)
    }

    unclaimed[call.request.from] -= call.best_rate
    unclaimed[call.request.to] -= call.best_rate
  }

  var promised = links.calls
  positions = List.filled_by(promised.size, at => at)
  spec unsorted = positions
  order = positions.sorted_by(at => -links.calls[at].request.priority)
  prove every at in 0..promised.size { order.has(unsorted[at]) }
  for done, at in order {
    invariant are_affordable(links, promised)
    invariant if are_grown(links.capacities, links.calls) { promised == links.calls }
    invariant every link, room in unclaimed {
      room == capacity(links, link) - best_load(promised, link)
    }

    invariant every earlier in order[..done] {
      promised[earlier].rate == 0 or is_at_limit(links.capacities, promised, promised[earlier])
    }

    call = promised[at]
    room = min(unclaimed[call.request.from], unclaimed[call.request.to])
    extra = min(room, call.request.preferred - call.best_rate)
    if extra <= 0 or not call.is_running() { continue }
    promised[at].best_rate += extra
    unclaimed[call.request.from] -= extra
    unclaimed[call.request.to] -= extra
  }

  promised
}

// Only running calls are promised more, and only on links that can carry all that's promised.
spec fn are_affordable(links: Links, promised: [Call]) -> Bool {
  promised.size == links.calls.size and every at, call in links.calls {
    promised[at].request == call.request
      and promised[at].rate == call.rate
      and promised[at].best_rate >= call.best_rate
      and if promised[at].best_rate > call.best_rate {
        call.rate > 0 and unclaimed_room(links.capacities, promised, call) >= 0
      }
  }
}
