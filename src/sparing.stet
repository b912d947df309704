// Finds the calls that a step has suspended but could spare, now that it has made more moves.
import ./calls { Call }
import ./fairness { could_keep, has_faded }
import ./links { Links }
import ./pressures { Pressures, presses_on, stops_at_firm }
import ./units { Urgency }

// At each end of a call, the priority below which other calls may be slowed in order to spare it.
pub data Leeway { from: Urgency, to: Urgency }

pub spec fn is_needless(links: Links, call: Call, leeway: Leeway) -> Bool {
  request = call.request
  call.rate == 0
    and call.previous_rate > 0
    and could_keep(links, call, request.from, leeway.from)
    and is_leeway(links, request.from, request.priority, leeway.from)
    and could_keep(links, call, request.to, leeway.to)
    and is_leeway(links, request.to, request.priority, leeway.to)
}

spec fn is_leeway(links: Links, link: Int, priority: Int, leeway: Int) -> Bool {
  (leeway == priority or has_faded(links, link) or any call in links.calls {
    presses_on(call, link, priority) and call.request.priority >= leeway
  })
    and every call in links.calls {
      if presses_on(call, link, priority) { call.request.priority >= leeway }
    }
    and stops_at_firm(links.calls, link, priority, leeway)
}

pub spec fn none_to_spare(links: Links, measured: Pressures) -> Bool {
  measured.describe(links) and every call in links.calls {
    if call.has_lost() { leeway_to_spare(call, measured) is none }
  }
}

// The most urgent goes first, and then the smallest, which leaves the most room for the others.
pub fn next_to_spare(links: Links, measured: Pressures) -> (Size, Leeway)? {
  proved require measured.describe(links)
  claim if result is some((at, leeway)) {
    at < links.calls.size and is_needless(links, links.calls[at], leeway)
  } else {
    none_to_spare(links, measured)
  }

  var needless = List<(Size, Leeway)>()
  for next, call in links.calls {
    invariant every pair in needless {
      pair.0 < links.calls.size and is_needless(links, links.calls[pair.0], pair.1)
    }

    invariant if needless.is_empty() {
      every at in 0..next {
        if links.calls[at].has_lost() { leeway_to_spare(links.calls[at], measured) is none }
      }
    }

    if call.has_lost() and leeway_to_spare(call, measured) is some(leeway) {
      needless.push((next, leeway))
    }
  }

  needless.min_by(((at, _)) => (-links.calls[at].request.priority, links.calls[at].request.minimum))
}

// Returns none unless the call is suspended, and slowing others would make room at both its ends.
fn leeway_to_spare(call: Call, measured: Pressures) -> Leeway? {
  proved require measured.cover(call)

  if call.is_running() { return none }
  (from, to) = measured.at_ends(call)
  if min(from.room_by_slowing, to.room_by_slowing) < call.request.minimum { return none }
  Leeway { from: from.leeway, to: to.leeway }
}
