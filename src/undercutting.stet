// Slowing a call frees room at its far end too. A lesser call may resume there, and suspend the
// very call that the slowing was meant to spare. This finds the calls that were slowed in vain.
import ./calls { Call }
import ./fairness { due_load, is_exposed, none_is_undercut, resumed_below }
import ./links { Links }
import ./units { Priority, Rate, SiteId, top_priority }

// Call `at` is slowed, and a lesser call has resumed in room that it could have kept.
pub data Clash {
  at: Size,
  alike: List<Size>,  // It and its equals that are in the same position.
  rival: Priority,    // The lowest priority of the lesser calls that have resumed beside them.
}

pub spec fn Clash.is_in(self, links: Links) -> Bool {
  call = links.calls.get(@at) else return false
  0 < call.rate < call.previous_rate
    and @rival <= call.request.priority
    and @alike.has(@at)
    and fairness.are_exposed(links, @alike)
}

// The most urgent call goes first.
pub fn find_clash(links: Links) -> Clash? {
  claim if result is some(clash) { clash.is_in(links) } else { none_is_undercut(links) }

  if not links.calls.any(call => call.is_slowed()) { return none }
  for priority in reverse 1..top_priority + 1 {
    invariant every call in links.calls {
      if call.is_slowed() and call.request.priority >= priority {
        not is_exposed(links, call.request)
      }
    }

    if not links.calls.any(call => call.is_slowed() and call.request.priority == priority) {
      continue
    }

    exposed = find_exposed(links, priority)
    if exposed.any(at => links.calls[at].is_slowed()) { return choose(links, priority, exposed) }
  }

  none
}

// Returns the calls of this priority that would be undercut if they were slowed.
fn find_exposed(links: Links, priority: Priority) -> List<Size> {
  claim fairness.are_exposed(links, result)
  claim every at in result { links.calls[at].request.priority == priority }
  claim every at, call in links.calls {
    if call.request.priority == priority and is_exposed(links, call.request) { result.has(at) }
  }

  due = links.add_up((call, _) => due_rate(call, priority))
  resumed = count_rivals(links, priority)
  var found = List<Size>()
  for next, call in links.calls {
    (from, to) = (call.request.from, call.request.to)
    if call.request.priority == priority
        and (resumed[from] > 0 or resumed[to] > 0)
        and due[from] < links.capacities[from]
        and due[to] < links.capacities[to] {
      found.push(next)
    }
  }

  found
}

fn count_rivals(links: Links, priority: Priority) -> List<Int> {
  claim result.size == links.capacities.size
  claim every link, count in result { count == resumed_below(links.calls, link, priority) }

  links.add_up((call, _) => if is_rival(call, priority) { 1 } else { 0 })
}

fn is_rival(call: Call, priority: Priority) -> Bool {
  call.has_started() and call.request.priority < priority
}

// What a call keeps, even if that leaves one of this priority slowed.
fn due_rate(call: Call, priority: Priority) -> Rate {
  if is_rival(call, priority) { return 0 }
  if call.request.priority < priority { return min(call.rate, call.request.minimum) }
  min(call.rate, max(call.previous_rate, call.request.minimum))
}

// A call with rivals at both ends is likely the one that let them in, so it goes first. Equals are
// taken together, along with any that share their ends and would just be slowed in their place.
// Otherwise a crowd of them would start the lesser calls over once each.
fn choose(links: Links, priority: Priority, exposed: [Size]) -> Clash {
  proved require fairness.are_exposed(links, exposed)
  proved require every at in exposed { links.calls[at].request.priority == priority }
  proved require any at in exposed { links.calls[at].is_slowed() }
  claim result.is_in(links)

  resumed = count_rivals(links, priority)
  slowed = exposed.filter(at => links.calls[at].is_slowed())
  first =
    slowed.max_by(at => is_hemmed_in(links.calls[at], resumed)) else panic("one of them is slowed")
  batch = slowed.filter(at => {
    is_hemmed_in(links.calls[at], resumed) == is_hemmed_in(links.calls[first], resumed)
  })

  routes = Set.of(batch.map(at => route(links.calls[at])))
  Clash {
    at: first,
    alike: exposed.filter(at => at == first or routes.has(route(links.calls[at]))),
    rival: lowest_rival(links.calls, priority, routes),
  }
}

fn is_hemmed_in(call: Call, resumed: [Int]) -> Bool {
  resumed[call.request.from] > 0 and resumed[call.request.to] > 0
}

// A call's two links, whichever dialed.
fn route(call: Call) -> (SiteId, SiteId) {
  (min(call.request.from, call.request.to), max(call.request.from, call.request.to))
}

fn lowest_rival(all: [Call], priority: Priority, routes: Set<(SiteId, SiteId)>) -> Priority {
  claim result <= priority

  ends = Set.of(routes.map(pair => pair.0)).union(Set.of(routes.map(pair => pair.1)))
  var lowest = priority
  for call in all {
    request = call.request
    if call.has_started() and (ends.has(request.from) or ends.has(request.to)) {
      lowest = min(lowest, request.priority)
    }
  }

  lowest
}
