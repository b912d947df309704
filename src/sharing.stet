// Hands free room out to the calls that want it. Nothing here lowers a rate.
import ./calls { same_calls }
import ./choosing
import ./links { Links }
import ./units { Priority, Rate, SiteId, top_priority }

// A call can't be given more from the free room. If it's running, a link at one of its ends is
// full. If it's suspended, one of them has less free than its minimum.
pub spec fn is_stuck(links: Links, at: Int) -> Bool {
  call = links.calls.get(at) else return false
  needed = if call.rate == 0 { call.request.minimum } else { 1 }
  not links.has_room(call.request, needed, 1)
}

// Raises each call toward its target, as far as there's room. Higher priorities go first, and then
// older calls. But if `short` names the only two links that lack room, as many calls of each
// priority as possible reach their targets.
pub fn hand_out(edit links: Links, targets: [Rate], short: (SiteId, SiteId)? = none) {
  require targets.size == links.calls.size
  proved require are_allowed(links, targets)
  claim rose_toward(old links, links, targets)
  claim every at in 0..targets.size {
    if is_stuck(old links, at) { is_stuck(links, at) }
  }

  claim every at, call in links.calls { call.rate >= targets[at] or is_stuck(links, at) }

  for priority in reverse 1..top_priority + 1 {
    invariant every at, call in links.calls {
      call.request.priority < priority or call.rate >= targets[at] or is_stuck(links, at)
    }

    if short is some(ends) {
      raise_each(edit links, targets, choosing.most_that_fit(links, targets, priority, ends))
    }

    hand_out_at(edit links, targets, priority)
  }
}

fn raise_each(edit links: Links, targets: [Rate], chosen: [Size]) {
  require targets.size == links.calls.size
  proved require are_allowed(links, targets)
  claim rose_toward(old links, links, targets)
  claim every at in 0..targets.size {
    if is_stuck(old links, at) { is_stuck(links, at) }
  }

  for next in chosen { raise(edit links, targets, next) }
}

pub fn hand_out_at(edit links: Links, targets: [Rate], priority: Priority) {
  require targets.size == links.calls.size
  proved require are_allowed(links, targets)
  claim rose_toward(old links, links, targets)
  claim every at in 0..targets.size {
    if is_stuck(old links, at) { is_stuck(links, at) }
  }

  claim every at, call in links.calls {
    call.request.priority != priority or call.rate >= targets[at] or is_stuck(links, at)
  }

  claim every at, call in old links.calls {
    call.request.priority == priority or links.calls[at].rate == call.rate
  }

  for next in 0..targets.size {
    if links.calls[next].request.priority == priority { raise(edit links, targets, next) }
  }
}

pub fn raise(edit links: Links, targets: [Rate], at: Size) {
  require at < targets.size and targets.size == links.calls.size
  proved require are_allowed(links, targets)
  claim rose_toward(old links, links, targets)
  claim every other in 0..targets.size {
    if is_stuck(old links, other) { is_stuck(links, other) }
  }

  claim links.calls[at].rate >= targets[at] or is_stuck(links, at)

  call = links.calls[at]
  rate = min(targets[at], call.rate + links.free_room(call.request))
  if rate > call.rate and rate >= call.request.minimum { links.set_rate(at, rate) }
}

// Each target is 0, or a rate that its call accepts.
pub spec fn are_allowed(links: Links, targets: [Rate]) -> Bool {
  targets.size == links.calls.size
    and every at, call in links.calls { call.request.accepts(targets[at]) }
}

// No rate fell, and none rose past its target.
pub spec fn rose_toward(before: Links, after: Links, targets: [Rate]) -> Bool {
  before.capacities == after.capacities
    and same_calls(before.calls, after.calls)
    and calls.same_firm_calls(before.calls, after.calls)
    and targets.size == before.calls.size
    and every at in 0..targets.size {
      before.calls[at].rate <= after.calls[at].rate <= max(before.calls[at].rate, targets[at])
        and after.calls[at].best_rate == max(before.calls[at].best_rate, after.calls[at].rate)
    }
}
