// The terms in which a whole step is judged. They compare each call's rate with the one that it
// began the step with, which is all that callers see.
part proofs/fairness

import ./calls { Call, Request, previous_load, same_calls, share }
import ./links { Links }
import ./units { fade_priority }

// **Precedence and sparing.** Each call that has lost something had to lose it to a more urgent
// one, or to a link that faded.
pub spec fn is_fair(links: Links) -> Bool {
  nobody_profits(links) and every call in links.calls {
    if call.rate < call.previous_rate {
      any urgent in links.calls { is_displaced_by(links, call, urgent) }
        or is_displaced_by_fade(links, call, call.request.from)
        or is_displaced_by_fade(links, call, call.request.to)
    }
  }
}

// `urgent` outranks `call`, and has started in this step on a link that
// they share, which left that link short.
pub spec fn is_displaced_by(links: Links, call: Call, urgent: Call) -> Bool {
  urgent.previous_rate == 0
    and urgent.rate > 0
    and urgent.request.priority > call.request.priority
    and (is_displaced_on(links, call, urgent, call.request.from)
      or is_displaced_on(links, call, urgent, call.request.to))
}

pub spec fn is_displaced_on(links: Links, call: Call, urgent: Call, link: Int) -> Bool {
  is_on(urgent, link)
    and if call.rate == 0 {
      is_crowded_out(links, call, link, urgent.request.priority)
    } else {
      accounts_for(links, call, link)
    }
}

// One of the call's links has faded, which left it short as a call more urgent than any would have.
pub spec fn is_displaced_by_fade(links: Links, call: Call, link: Int) -> Bool {
  is_on(call, link)
    and has_faded(links, link)
    and if call.rate == 0 {
      is_crowded_out(links, call, link, fade_priority)
    } else {
      accounts_for(links, call, link)
    }
}

// A link now carries less than its calls held when this step began.
pub spec fn has_faded(links: Links, link: Int) -> Bool {
  previous_load(links.calls, link) > capacity(links, link)
}

pub spec fn none_has_faded(links: Links) -> Bool {
  every link in 0..links.capacities.size { not has_faded(links, link) }
}

pub spec fn is_on(call: Call, link: Int) -> Bool {
  call.request.from == link or call.request.to == link
}

pub spec fn capacity(links: Links, link: Int) -> Int { links.capacities.get(link) else 0 }

// ## Suspended calls

// Slowing the calls below `urgency` wouldn't be enough. The lowest priority is slowed first, so if
// a firm call on this link can't be, nor can any that's more urgent still.
pub spec fn is_crowded_out(links: Links, call: Call, link: Int, urgency: Int) -> Bool {
  not could_keep(links, call, link, urgency) or any other in links.calls {
    is_on(other, link)
      and is_firm_against(other, call.request.priority)
      and not could_keep(links, call, link, other.request.priority + 1)
  }
}

// A call isn't slowed to spare one of this priority, since a lesser call would resume in its room.
pub spec fn is_firm_against(call: Call, priority: Int) -> Bool {
  call.is_firm and call.request.priority > priority
}

// A suspended call would fit on this link if every call below `leeway` were slowed to its minimum,
// unless it's firm, every lesser call gave way, no equal had resumed, and nobody had sped up.
pub spec fn could_keep(links: Links, call: Call, link: Int, leeway: Int) -> Bool {
  kept_load(links.calls, link, call.request.priority, leeway) + call.request.minimum
    <= capacity(links, link)
}

// What the other calls would keep on that link.
pub spec fn kept_load(all: [Call], link: Int, priority: Int, leeway: Int) -> Int {
  all.sum(call => kept_share(call, link, priority, leeway))
}

pub spec fn kept_share(call: Call, link: Int, priority: Int, leeway: Int) -> Int {
  if call.request.priority == priority and call.previous_rate == 0 { return 0 }
  if call.request.priority < leeway and not is_firm_against(call, priority) {
    return min(share(call, link, priority), call.request.minimum)
  }

  min(share(call, link, priority), max(call.previous_rate, call.request.minimum))
}

// ## Slowed calls

// A slowed call has lost no more than the more urgent calls that started on this link would lack,
// if every lesser call ran on at its minimum, and no equal or lesser call resumed.
pub spec fn accounts_for(links: Links, call: Call, link: Int) -> Bool {
  call.previous_rate - call.rate
    <= wanted_load(links.calls, link, call.request.priority) - capacity(links, link)
}

pub spec fn wanted_load(all: [Call], link: Int, priority: Int) -> Int {
  all.sum(call => wanted_share(call, link, priority))
}

pub spec fn wanted_share(call: Call, link: Int, priority: Int) -> Int {
  if not is_on(call, link) { return 0 }
  if call.request.priority < priority { return min(call.previous_rate, call.request.minimum) }
  if call.rate == 0 { return 0 }
  if call.request.priority == priority {
    call.previous_rate
  } else {
    max(call.previous_rate, call.request.minimum)
  }
}

// Each slowed call has a link that's full even without what anyone gained by speeding up, and it
// isn't undercut.
pub spec fn nobody_profits(links: Links) -> Bool {
  none_is_undercut(links) and every call in links.calls {
    if 0 < call.rate < call.previous_rate {
      load_without_gains(links.calls, call.request.from) >= capacity(links, call.request.from)
        or load_without_gains(links.calls, call.request.to) >= capacity(links, call.request.to)
    }
  }
}

// What a link would carry if nobody had sped up.
pub spec fn load_without_gains(all: [Call], link: Int) -> Int {
  all.sum(call => min(share(call, link, 1), max(call.previous_rate, call.request.minimum)))
}

// **Undercutting.** No call is slowed while a lesser one resumes in room that it could have kept.
pub spec fn none_is_undercut(links: Links) -> Bool {
  every call in links.calls {
    if 0 < call.rate < call.previous_rate { not is_exposed(links, call.request) }
  }
}

// A lesser call has resumed on one of these links, and only lesser calls could be filling either.
pub spec fn is_exposed(links: Links, request: Request) -> Bool {
  (from, to, priority) = (request.from, request.to, request.priority)
  (resumed_below(links.calls, from, priority) > 0 or resumed_below(links.calls, to, priority) > 0)
    and due_load(links.calls, from, priority) < capacity(links, from)
    and due_load(links.calls, to, priority) < capacity(links, to)
}

pub spec fn are_exposed(links: Links, chosen: [Size]) -> Bool {
  every at in chosen {
    at < links.calls.size and is_exposed(links, links.calls[at].request)
  }
}

// The number of calls below this priority that have started on a link.
pub spec fn resumed_below(all: [Call], link: Int, priority: Int) -> Int {
  all.sum(call => {
    has_started = call.previous_rate == 0 and call.rate > 0
    if has_started and is_on(call, link) and call.request.priority < priority { 1 } else { 0 }
  })
}

// What a link would carry if no call below this priority had resumed or had more than its minimum,
// and nobody had sped up.
pub spec fn due_load(all: [Call], link: Int, priority: Int) -> Int {
  all.sum(call => due_share(call, link, priority))
}

pub spec fn due_share(call: Call, link: Int, priority: Int) -> Int {
  due = if call.request.priority < priority {
    min(call.previous_rate, call.request.minimum)
  } else {
    max(call.previous_rate, call.request.minimum)
  }

  min(share(call, link, 1), due)
}

// ## What holds between the moves of a step

// The step has made no move yet.
pub spec fn is_unmoved(links: Links) -> Bool {
  every call in links.calls { call.rate == call.previous_rate }
}

// No call has sped up, and those that started have only their minimums.
pub spec fn is_modest(links: Links) -> Bool {
  every call in links.calls { call.rate <= max(call.previous_rate, call.request.minimum) }
}

// One of its links accounts for the loss of each slowed call of priority `lowest` or above.
pub spec fn is_accounted_for(links: Links, lowest: Int) -> Bool {
  every call in links.calls {
    if 0 < call.rate < call.previous_rate and call.request.priority >= lowest {
      accounts_for(links, call, call.request.from) or accounts_for(links, call, call.request.to)
    }
  }
}

// No slowed call could speed up in the free room.
pub spec fn is_given_back(links: Links) -> Bool {
  every call in links.calls {
    if 0 < call.rate < call.previous_rate { not links.has_room(call.request, 1, 1) }
  }
}

pub spec fn is_between_moves(links: Links) -> Bool {
  is_modest(links) and is_accounted_for(links, 1) and is_given_back(links)
}

pub spec fn is_same_step(before: Links, after: Links) -> Bool {
  before.capacities == after.capacities and same_calls(before.calls, after.calls)
}

// The calls are the same, and none of priority `lowest` or above has lost anything.
pub spec fn is_undisturbed(before: Links, after: Links, lowest: Int) -> Bool {
  is_same_step(before, after) and every at, call in before.calls {
    call.request.priority < lowest or call.rate <= after.calls[at].rate
  }
}

// Of the calls of priority `lowest` or above, none that this step suspended has been put back.
pub spec fn none_put_back(before: Links, after: Links, lowest: Int) -> Bool {
  before.calls.size == after.calls.size and every at, call in before.calls {
    if call.request.priority >= lowest and call.rate == 0 and call.previous_rate > 0 {
      after.calls[at].rate == 0
    }
  }
}

// Free room has been handed out to running calls, and nothing else has changed.
pub spec fn were_only_raised(before: Links, after: Links) -> Bool {
  is_undisturbed(before, after, 1) and every at, call in before.calls {
    after.calls[at].is_firm == call.is_firm and (call.rate > 0 or after.calls[at].rate == 0)
  }
}

// A call's right to run. Each priority has two ranks: the lower for calls that were waiting when
// the step began, and the higher for those that were running.
pub spec fn rank(call: Call) -> Int {
  priority = call.request.priority
  if call.previous_rate > 0 { running_rank(priority) } else { waiting_rank(priority) }
}

pub spec fn waiting_rank(priority: Int) -> Int { 2 * priority }

pub spec fn running_rank(priority: Int) -> Int { 2 * priority + 1 }

// No call of rank `lowest` or above has been suspended, or slowed if it's firm against that rank.
pub spec fn still_run(before: Links, after: Links, lowest: Int) -> Bool {
  is_same_step(before, after) and every at, call in before.calls {
    rate = after.calls[at].rate
    (rank(call) < lowest or call.rate == 0 or rate > 0)
      and if call.is_firm and waiting_rank(call.request.priority) >= lowest { rate >= call.rate }
  }
}
