// Measures what the calls that have lost something are up against, from a step's net effect so far.
// The order in which things happened doesn't matter, since callers never see it.
import ./calls { Call }
import ./fairness { capacity, has_faded, is_firm_against, is_modest, is_on, kept_load, wanted_load }
import ./links { Links }
import ./units { Priority, Rate, SiteId, Urgency, fade_priority, top_priority }

// What the calls of one priority are up against on one link.
pub data Pressure {
  // The least urgent of the more urgent calls that have started here, and the newest of those.
  displacer: Size?,

  // Only calls below the displacer's priority may be slowed, or one would pay for its equal. If
  // there's none and the link has faded, any call may. But none may that outranks a firm call.
  leeway: Urgency,

  room_by_slowing: Int,  // what that would leave for a call that this step suspended
  free_room: Int,
  fair_room: Int,  // with lesser calls slowed, and only more urgent ones started
  shortfall: Int,  // what the more urgent calls lacked, once the lesser ones were slowed

  // If the link has faded, what that alone would leave for a call that this step suspended.
  room_after_fade: Int?,
}

// `by_priority[p - 1][link]` is the pressure on calls of priority p. A priority at which no call
// has lost anything isn't measured.
pub type Pressures { by_priority: [List<Pressure>; top_priority] }

pub fn Pressures.new(links: Links) -> Pressures {
  proved require is_modest(links)
  claim result.describe(links)

  var by_priority = [List<Pressure>(); top_priority]
  for next, call in links.calls {
    invariant every level, by_link in by_priority {
      by_link.is_empty() or are_pressures_on(links, level + 1, by_link)
    }

    invariant every earlier in links.calls[..next] {
      if earlier.has_lost() { not by_priority[earlier.request.priority - 1].is_empty() }
    }

    priority = call.request.priority
    if call.has_lost() and by_priority[priority - 1].is_empty() {
      by_priority[priority - 1] = pressures_on(links, priority)
    }
  }

  Pressures { by_priority }
}

// Returns the pressure on a call at its dialer's end, and then at the other.
pub fn Pressures.at_ends(self, call: Call) -> (Pressure, Pressure) {
  proved require @cover(call)

  by_link = @by_priority[call.request.priority - 1]
  (by_link[call.request.from], by_link[call.request.to])
}

fn pressures_on(links: Links, priority: Priority) -> List<Pressure> {
  proved require is_modest(links)
  claim are_pressures_on(links, priority, result)

  displacers = find_displacers(links, priority)
  held = links.add_up((call, _) => call.previous_rate)
  var leeways = List<Urgency>.filled_by(links.capacities.size, link => match displacers[link] {
    some(at) => links.calls[at].request.priority
    none => if held[link] > links.capacities[link] { fade_priority } else { priority }
  })

  limit_leeways(links, priority, edit leeways)
  kept = links.add_up((call, link) => kept_rate(call, priority, leeways[link]))
  fair = links.add_up((call, _) => fair_rate(call, priority))
  wanted = links.add_up((call, _) => wanted_rate(call, priority))
  List.filled_by(links.capacities.size, link => Pressure {
    displacer: displacers[link],
    leeway: leeways[link],
    room_by_slowing: links.capacities[link] - kept[link],
    free_room: links.room_on(link),
    fair_room: links.capacities[link] - fair[link],
    shortfall: wanted[link] - links.capacities[link],
    room_after_fade: if held[link] > links.capacities[link] {
      room_if_none_resumed(links, link, priority)
    } else {
      none
    },
  })
}

// The room on a link if every call were at its minimum, lesser ones gave way, and none had resumed.
fn room_if_none_resumed(links: Links, link: SiteId, priority: Priority) -> Int {
  require link < links.capacities.size
  claim result >= capacity(links, link) - kept_load(links.calls, link, priority, fade_priority)

  minimums = links.add_up((call, _) => {
    if call.has_started() or call.request.priority < priority { return 0 }
    min(call.rate, call.request.minimum)
  })

  links.capacities[link] - minimums[link]
}

fn limit_leeways(links: Links, priority: Priority, edit leeways: List<Urgency>) {
  require leeways.size == links.capacities.size
  claim leeways.size == links.capacities.size
  claim every link, leeway in leeways {
    is_limited(links.calls, link, priority, (old leeways)[link], leeway)
  }

  for call in links.calls {
    request = call.request
    if not call.is_firm or request.priority <= priority { continue }
    leeways[request.from] = min(leeways[request.from], request.priority + 1)
    leeways[request.to] = min(leeways[request.to], request.priority + 1)
  }
}

fn find_displacers(links: Links, priority: Priority) -> List<Size?> {
  claim result.size == links.capacities.size
  claim every link, each in result {
    is_displacer(links.calls, links.calls.size, link, priority, each)
  }

  var found = List<Size?>.filled(links.capacities.size, none)
  for next, call in links.calls {
    invariant every link, each in found { is_displacer(links.calls, next, link, priority, each) }

    request = call.request
    if not call.has_started() or request.priority <= priority { continue }
    if is_named_over(links, next, found[request.from]) { found[request.from] = next }
    if is_named_over(links, next, found[request.to]) { found[request.to] = next }
  }

  found
}

// Of two calls that could be named, it's the less urgent, and then the newer.
pub fn is_named_over(links: Links, at: Size, rival: Size?) -> Bool {
  other = rival else return true
  (mine, theirs) = (links.calls[at].request.priority, links.calls[other].request.priority)
  mine < theirs or (mine == theirs and at > other)
}

// What a call keeps, even if that leaves one of this priority suspended.
fn kept_rate(call: Call, priority: Priority, leeway: Urgency) -> Rate {
  own = call.request.priority
  if own < priority or (own == priority and call.has_started()) { return 0 }
  if own < leeway and call.would_spare(priority) {
    min(call.rate, call.request.minimum)
  } else {
    call.rate
  }
}

fn fair_rate(call: Call, priority: Priority) -> Rate {
  if call.has_started() and call.request.priority <= priority { return 0 }
  if call.request.priority < priority { min(call.rate, call.request.minimum) } else { call.rate }
}

fn wanted_rate(call: Call, priority: Priority) -> Rate {
  if call.has_started() { return fair_rate(call, priority) }
  if call.request.priority < priority { return min(call.previous_rate, call.request.minimum) }
  if call.is_running() { call.previous_rate } else { 0 }
}

// ## What the measures mean

pub spec fn Pressures.describe(self, links: Links) -> Bool {
  every call in links.calls {
    if call.has_lost() { @describe_call(links, call) }
  }
}

pub spec fn Pressures.describe_call(self, links: Links, call: Call) -> Bool {
  if not @cover(call) { return false }
  (from, to) = @at_ends(call)
  from.describes(links, call.request.from, call.request.priority)
    and to.describes(links, call.request.to, call.request.priority)
}

pub spec fn Pressures.cover(self, call: Call) -> Bool {
  max(call.request.from, call.request.to) < @by_priority[call.request.priority - 1].size
}

spec fn are_pressures_on(links: Links, priority: Int, by_link: [Pressure]) -> Bool {
  by_link.size == links.capacities.size
    and every link, pressure in by_link { pressure.describes(links, link, priority) }
}

pub spec fn Pressure.describes(self, links: Links, link: Int, priority: Int) -> Bool {
  is_displacer(links.calls, links.calls.size, link, priority, @displacer)
    and is_limited(
      links.calls,
      link,
      priority,
      if @displacer is some(at) {
        links.calls[at].request.priority
      } else if has_faded(links, link) {
        fade_priority
      } else {
        priority
      },
      @leeway,
    )
    and @room_by_slowing == capacity(links, link) - kept_load(links.calls, link, priority, @leeway)
    and @shortfall == wanted_load(links.calls, link, priority) - capacity(links, link)
    and if @room_after_fade is some(room) {
      has_faded(links, link)
        and room >= capacity(links, link) - kept_load(links.calls, link, priority, fade_priority)
    }
}

// Of the first `count` calls, `found` is the least urgent that presses on the link.
spec fn is_displacer(all: [Call], count: Int, link: Int, priority: Int, found: Size?) -> Bool {
  count <= all.size
    and if found is some(at) {
      at < count and presses_on(all[at], link, priority) and every other in 0..count {
        if presses_on(all[other], link, priority) {
          all[at].request.priority <= all[other].request.priority
        }
      }
    } else {
      every other in 0..count { not presses_on(all[other], link, priority) }
    }
}

// A call above this priority has started on this link.
pub spec fn presses_on(call: Call, link: Int, priority: Int) -> Bool {
  call.has_started() and is_on(call, link) and call.request.priority > priority
}

// `leeway` is `urgency`, or just as much lower as a firm call makes it.
spec fn is_limited(all: [Call], link: Int, priority: Int, urgency: Int, leeway: Int) -> Bool {
  leeway <= urgency
    and stops_at_firm(all, link, priority, leeway)
    and (leeway == urgency or any call in all {
      is_on(call, link) and is_firm_against(call, priority) and leeway == call.request.priority + 1
    })
}

// No call below `leeway` outranks one on this link that's firm against this priority.
pub spec fn stops_at_firm(all: [Call], link: Int, priority: Int, leeway: Int) -> Bool {
  every call in all {
    if is_on(call, link) and is_firm_against(call, priority) { leeway <= call.request.priority + 1 }
  }
}
