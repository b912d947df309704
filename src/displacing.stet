// Makes room for one call or one fade, by slowing lesser calls and then by suspending some of them.
part proofs/displacing

import ./calls { Call, Request, load, same_calls, share }
import ./links { Links }
import ./sharing { hand_out, is_stuck }
import ./units { Rate, SiteId, Urgency, fade_priority }

// Whether a call's minimum fits beside the calls that it may not disturb.
pub fn can_place(links: Links, request: Request) -> Bool {
  require links.reaches(request)
  claim result == links.has_room(request, request.minimum, request.priority)

  links.room_on(request.from, request.priority) >= request.minimum
    and links.room_on(request.to, request.priority) >= request.minimum
}

// Starts a new or suspended call at its minimum rate.
pub fn place(edit links: Links, at: Size) {
  require at < links.calls.size
  proved require links.calls[at].rate == 0 and can_place(links, links.calls[at].request)
  spec before = old links.calls
  spec urgent = before[at].request

  claim links.capacities == old links.capacities and same_calls(before, links.calls)
  claim links.calls[at].rate == urgent.minimum

  // No other call gains anything, and only lesser ones lose.
  claim every other, call in links.calls { other == at or call.rate <= before[other].rate }
  claim every other, call in links.calls {
    if call.rate < before[other].rate { call.request.priority < urgent.priority }
  }

  // Nobody is disturbed if the call fits in the free room, or loses more than they have to.
  claim every other, call in links.calls {
    if call.rate < before[other].rate {
      not (old links).has_room(urgent, urgent.minimum, 1) and is_stuck(links, other)
    }
  }

  // **Sparing.** No call that this suspends could have been spared on its own, even by slowing all
  // the lesser calls to their minimums.
  claim every other, call in links.calls {
    if call.rate == 0 and before[other].rate > 0 {
      not could_spare(links, call.request, urgent.priority)
    }
  }

  request = links.calls[at].request
  if links.free_room(request) >= request.minimum { return links.set_rate(at, request.minimum) }

  // Take every lesser call off, and put back what fits: all the minimums first, so that nobody is
  // suspended to keep another call fast. Calls on other links get back all that they had.
  minimums = running_minimums(links)
  rates = links.calls.map(call => call.rate)
  short = short_ends(request, link => links.room_on(link) < request.minimum)
  suspend_below(edit links, request.priority)
  links.set_rate(at, request.minimum)
  hand_out(edit links, minimums, short)
  spec slowed = links
  hand_out(edit links, rates, short)
  proof only_sped_up(slowed, links, request.priority)
}

// Lowers a link's capacity, and takes the room as `place` would for a call that outranked them all.
pub fn shrink(edit links: Links, link: SiteId, capacity: Rate) {
  require link < links.capacities.size
  claim links.capacities == (old links.capacities).with_item_at(link, capacity)
  claim same_calls(old links.calls, links.calls)
  claim every at, call in old links.calls { links.calls[at].rate <= call.rate }

  minimums = running_minimums(links)
  rates = links.calls.map(call => call.rate)
  suspend_below(edit links, fade_priority)
  links.set_capacity(link, capacity)
  hand_out(edit links, minimums, short: (link, link))
  hand_out(edit links, rates, short: (link, link))
}

// Returns a call's links, or one of them twice if it alone is short. A link that has room mustn't
// sway who gives way.
pub fn short_ends(request: Request, is_short: fn(SiteId) -> Bool) -> (SiteId, SiteId) {
  match (is_short(request.from), is_short(request.to)) {
    (true, false) => (request.from, request.from)
    (false, true) => (request.to, request.to)
    else => (request.from, request.to)
  }
}

fn running_minimums(links: Links) -> List<Rate> {
  links.calls.map(call => if call.is_running() { call.request.minimum } else { 0 })
}

pub fn suspend_below(edit links: Links, priority: Urgency) {
  spec before = old links.calls

  claim links.capacities == old links.capacities and same_calls(before, links.calls)
  claim every at, call in links.calls {
    call.rate == if call.request.priority < priority { 0 } else { before[at].rate }
  }

  claim every link in 0..links.capacities.size {
    load(links.calls, link, 1) <= load(before, link, priority)
  }

  for next in 0..links.calls.size {
    invariant every at, call in links.calls {
      call.rate == if at < next and call.request.priority < priority { 0 } else { before[at].rate }
    }

    if links.calls[next].request.priority < priority { links.set_rate(next, 0) }
  }
}

// A suspended call would fit if every running call below `priority` were slowed to its minimum.
pub spec fn could_spare(links: Links, request: Request, priority: Int) -> Bool {
  slowed_load(links.calls, request.from, priority) + request.minimum
      <= (links.capacities.get(request.from) else 0)
    and slowed_load(links.calls, request.to, priority) + request.minimum
      <= (links.capacities.get(request.to) else 0)
}

pub spec fn slowed_load(all: [Call], link: Int, priority: Int) -> Int {
  all.sum(call => slowed_share(call, link, priority))
}

pub spec fn slowed_share(call: Call, link: Int, priority: Int) -> Int {
  held = share(call, link, 1)
  if call.request.priority < priority { min(held, call.request.minimum) } else { held }
}
