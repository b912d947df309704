// Works out who is to blame for each loss in a step, from its net effect so far. The order in which
// things happened doesn't matter, since callers never see it.
part proofs/blame

import ./calls { Call }
import ./fairness {
  accounts_for, capacity, could_keep, kept_load, has_faded, is_between_moves, is_displaced_by,
  is_displaced_by_fade, is_modest, is_on, is_firm_against, wanted_load,
}
import ./links { Links }
import ./units { Priority, Rate, SiteId, Urgency, fade_priority, top_priority }

// At each end of a call, the priority below which other calls may be slowed in order to spare it.
pub data Leeway { from: Urgency, to: Urgency }

pub type Blame =
  | no_loss
  | displaced_by(Size)  // the position of the more urgent call
  | faded(SiteId)       // the link that no longer has room for it
  | needless(Leeway)    // It's suspended, but could be spared.

// Each call that has lost something names a call or a link that displaced it.
pub spec fn explain_losses(links: Links, blames: [Blame]) -> Bool {
  blames.size == links.calls.size and every at, call in links.calls {
    if call.rate < call.previous_rate {
      match blames[at] {
        :displaced_by(urgent) =>
          urgent < links.calls.size and is_displaced_by(links, call, links.calls[urgent])
        :faded(link) => is_displaced_by_fade(links, call, link)
        :no_loss | :needless(_) => false
      }
    }
  }
}

pub spec fn are_right(links: Links, blames: [Blame]) -> Bool {
  blames.size == links.calls.size
    and every at, call in links.calls { is_right(links, call, blames[at]) }
}

spec fn is_right(links: Links, call: Call, verdict: Blame) -> Bool {
  match verdict {
    :no_loss => call.rate >= call.previous_rate
    :displaced_by(at) => at < links.calls.size and is_displaced_by(links, call, links.calls[at])
    :faded(link) => is_displaced_by_fade(links, call, link)
    :needless(leeway) => is_needless(links, call, leeway)
  }
}

pub spec fn is_needless(links: Links, call: Call, leeway: Leeway) -> Bool {
  request = call.request
  call.rate == 0
    and call.previous_rate > 0
    and could_keep(links, call, request.from, leeway.from)
    and is_leeway(links, request.from, request.priority, leeway.from)
    and could_keep(links, call, request.to, leeway.to)
    and is_leeway(links, request.to, request.priority, leeway.to)
}

spec fn is_leeway(links: Links, link: Int, priority: Int, leeway: Int) -> Bool {
  (leeway == priority or has_faded(links, link) or any call in links.calls {
    presses_on(call, link, priority) and call.request.priority >= leeway
  })
    and every call in links.calls {
      if presses_on(call, link, priority) { call.request.priority >= leeway }
    }
    and stops_at_firm(links.calls, link, priority, leeway)
}

// No call below `leeway` outranks one on this link that's firm against this priority.
pub spec fn stops_at_firm(all: [Call], link: Int, priority: Int, leeway: Int) -> Bool {
  every call in all {
    if is_on(call, link) and is_firm_against(call, priority) { leeway <= call.request.priority + 1 }
  }
}

// `leeway` is `urgency`, or just as much lower as a firm call makes it.
spec fn is_limited(all: [Call], link: Int, priority: Int, urgency: Int, leeway: Int) -> Bool {
  leeway <= urgency
    and stops_at_firm(all, link, priority, leeway)
    and (leeway == urgency or any call in all {
      is_on(call, link) and is_firm_against(call, priority) and leeway == call.request.priority + 1
    })
}

// A call above this priority has started on this link.
spec fn presses_on(call: Call, link: Int, priority: Int) -> Bool {
  call.has_started() and is_on(call, link) and call.request.priority > priority
}

// Returns the blame for each call.
pub fn assign(links: Links) -> List<Blame> {
  proved require is_between_moves(links)
  claim are_right(links, result)

  var blames = List<Blame>.filled(links.calls.size, :no_loss)
  for priority in 1..top_priority + 1 {
    invariant every at, call in links.calls {
      (call.has_lost() and call.request.priority >= priority) or is_right(links, call, blames[at])
    }

    if not links.calls.any(call => call.has_lost() and call.request.priority == priority) {
      continue
    }

    pressures = pressures_on(links, priority)
    for next, call in links.calls {
      if call.has_lost() and call.request.priority == priority {
        blames[next] =
          blame_for(links, call, pressures[call.request.from], pressures[call.request.to])
      }
    }
  }

  blames
}

// What the calls of one priority are up against on one link.
data Pressure {
  // The least urgent of the more urgent calls that have started here, and the newest of those.
  displacer: Size?,

  // Only calls below the displacer's priority may be slowed, or one would pay for its equal. If
  // there's none and the link has faded, any call may. But none may that outranks a firm call.
  leeway: Urgency,

  room_by_slowing: Int,  // what that would leave for a call that this step suspended
  free_room: Int,
  fair_room: Int,  // with lesser calls slowed, and only more urgent ones started
  shortfall: Int,  // what the more urgent calls lacked, once the lesser ones were slowed

  // If the link has faded, what that alone would leave for a call that this step suspended.
  room_after_fade: Int?,
}

spec fn Pressure.describes(self, links: Links, link: Int, priority: Int) -> Bool {
  is_displacer(links.calls, links.calls.size, link, priority, @displacer)
    and is_limited(
      links.calls,
      link,
      priority,
      if @displacer is some(at) {
        links.calls[at].request.priority
      } else if has_faded(links, link) {
        fade_priority
      } else {
        priority
      },
      @leeway,
    )
    and @room_by_slowing == capacity(links, link) - kept_load(links.calls, link, priority, @leeway)
    and @shortfall == wanted_load(links.calls, link, priority) - capacity(links, link)
    and if @room_after_fade is some(room) {
      has_faded(links, link)
        and room >= capacity(links, link) - kept_load(links.calls, link, priority, fade_priority)
    }
}

// Of the first `count` calls, `found` is the least urgent that presses on the link.
spec fn is_displacer(all: [Call], count: Int, link: Int, priority: Int, found: Size?) -> Bool {
  count <= all.size
    and if found is some(at) {
      at < count and presses_on(all[at], link, priority) and every other in 0..count {
        if presses_on(all[other], link, priority) {
          all[at].request.priority <= all[other].request.priority
        }
      }
    } else {
      every other in 0..count { not presses_on(all[other], link, priority) }
    }
}

fn pressures_on(links: Links, priority: Priority) -> List<Pressure> {
  proved require is_modest(links)
  claim result.size == links.capacities.size
  claim every link, pressure in result { pressure.describes(links, link, priority) }

  displacers = find_displacers(links, priority)
  held = links.add_up((call, _) => call.previous_rate)
  var leeways = List<Urgency>.filled_by(links.capacities.size, link => match displacers[link] {
    some(at) => links.calls[at].request.priority
    none => if held[link] > links.capacities[link] { fade_priority } else { priority }
  })

  limit_leeways(links, priority, edit leeways)
  kept = links.add_up((call, link) => kept_rate(call, priority, leeways[link]))
  fair = links.add_up((call, _) => fair_rate(call, priority))
  wanted = links.add_up((call, _) => wanted_rate(call, priority))
  List.filled_by(links.capacities.size, link => Pressure {
    displacer: displacers[link],
    leeway: leeways[link],
    room_by_slowing: links.capacities[link] - kept[link],
    free_room: links.room_on(link),
    fair_room: links.capacities[link] - fair[link],
    shortfall: wanted[link] - links.capacities[link],
    room_after_fade: if held[link] > links.capacities[link] {
      room_if_none_resumed(links, link, priority)
    } else {
      none
    },
  })
}

// The room on a link if every call were at its minimum, lesser ones gave way, and none had resumed.
fn room_if_none_resumed(links: Links, link: SiteId, priority: Priority) -> Int {
  require link < links.capacities.size
  claim result >= capacity(links, link) - kept_load(links.calls, link, priority, fade_priority)

  minimums = links.add_up((call, _) => {
    if call.has_started() or call.request.priority < priority { return 0 }
    min(call.rate, call.request.minimum)
  })

  links.capacities[link] - minimums[link]
}

fn limit_leeways(links: Links, priority: Priority, edit leeways: List<Urgency>) {
  require leeways.size == links.capacities.size
  claim leeways.size == links.capacities.size
  claim every link, leeway in leeways {
    is_limited(links.calls, link, priority, (old leeways)[link], leeway)
  }

  for call in links.calls {
    request = call.request
    if not call.is_firm or request.priority <= priority { continue }
    leeways[request.from] = min(leeways[request.from], request.priority + 1)
    leeways[request.to] = min(leeways[request.to], request.priority + 1)
  }
}

fn find_displacers(links: Links, priority: Priority) -> List<Size?> {
  claim result.size == links.capacities.size
  claim every link, each in result {
    is_displacer(links.calls, links.calls.size, link, priority, each)
  }

  var found = List<Size?>.filled(links.capacities.size, none)
  for next, call in links.calls {
    invariant every link, each in found { is_displacer(links.calls, next, link, priority, each) }

    request = call.request
    if not call.has_started() or request.priority <= priority { continue }
    if is_named_over(links, next, found[request.from]) { found[request.from] = next }
    if is_named_over(links, next, found[request.to]) { found[request.to] = next }
  }

  found
}

// Of two calls that could be named, it's the less urgent, and then the newer.
fn is_named_over(links: Links, at: Size, rival: Size?) -> Bool {
  other = rival else return true
  (mine, theirs) = (links.calls[at].request.priority, links.calls[other].request.priority)
  mine < theirs or (mine == theirs and at > other)
}

// What a call keeps, even if that leaves one of this priority suspended.
fn kept_rate(call: Call, priority: Priority, leeway: Urgency) -> Rate {
  own = call.request.priority
  if own < priority or (own == priority and call.has_started()) { return 0 }
  if own < leeway and call.would_spare(priority) {
    min(call.rate, call.request.minimum)
  } else {
    call.rate
  }
}

fn fair_rate(call: Call, priority: Priority) -> Rate {
  if call.has_started() and call.request.priority <= priority { return 0 }
  if call.request.priority < priority { min(call.rate, call.request.minimum) } else { call.rate }
}

fn wanted_rate(call: Call, priority: Priority) -> Rate {
  if call.has_started() { return fair_rate(call, priority) }
  if call.request.priority < priority { return min(call.previous_rate, call.request.minimum) }
  if call.is_running() { call.previous_rate } else { 0 }
}

fn blame_for(links: Links, call: Call, from: Pressure, to: Pressure) -> Blame {
  proved require links.reaches(call.request) and call.has_lost()
  proved require from.describes(links, call.request.from, call.request.priority)
  proved require to.describes(links, call.request.to, call.request.priority)
  proved require call.rate == 0
    or accounts_for(links, call, call.request.from)
    or accounts_for(links, call, call.request.to)
  proved require is_modest(links) and links.calls.has(call)
  claim is_right(links, call, result)

  proof only_a_start_is_short(links, call, call.request.from)  // The cause may be at this end,
  proof only_a_start_is_short(links, call, call.request.to)    // or at the other.

  // Such a call hasn't given way to those that resumed.
  if from.is_fade_enough(call) { return :faded(call.request.from) }
  if to.is_fade_enough(call) { return :faded(call.request.to) }

  (at_from, at_to) = (from.shortage(call), to.shortage(call))
  if at_from is :not_short and at_to is :not_short {
    return :needless(Leeway { from: from.leeway, to: to.leeway })
  }

  is_from_named = if at_from == at_to {
    from.displacer is some(at) and is_named_over(links, at, to.displacer)
  } else {
    Int(at_from) > Int(at_to)
  }

  if is_from_named { cause_on(call.request.from, from) } else { cause_on(call.request.to, to) }
}

// Whether a suspended call wouldn't fit on a faded link even if nobody had resumed.
fn Pressure.is_fade_enough(self, call: Call) -> Bool {
  not call.is_running() and @room_after_fade is some(room) and room < call.request.minimum
}

// How well a link explains a call's loss, from worst to best.
type Shortage =
  | not_short    // It doesn't lack enough to explain the loss.
  | short        // It does. For a suspended call, there's no more to say.
  | full         // It also has no free room, so a slowed call can't speed up.
  | full_anyway  // It would have none even with lesser calls slowed, and only urgent ones started.

fn Pressure.shortage(self, call: Call) -> Shortage {
  if not call.is_running() {
    return if @room_by_slowing < call.request.minimum { :short } else { :not_short }
  }

  if @shortfall < call.previous_rate - call.rate { return :not_short }
  if @fair_room == 0 { :full_anyway } else if @free_room == 0 { :full } else { :short }
}

// A link that's short with no displacer has faded.
fn cause_on(link: SiteId, pressure: Pressure) -> Blame {
  if pressure.displacer is some(at) { :displaced_by(at) } else { :faded(link) }
}
