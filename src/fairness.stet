// The terms in which a whole step is judged. They compare each call's rate with the one that it
// began the step with, which is all that callers see.
import ./calls { Call, Request, previous_load, same_calls, share }
import ./links { Links }
import ./units { fade_priority, top_priority }

// **Precedence and sparing.** Each call that has lost something had to lose it to a more urgent
// one, or to a link that faded.
pub spec fn is_fair(links: Links) -> Bool {
  nobody_profits(links) and every call in links.calls {
    if call.rate < call.previous_rate {
      any urgent in links.calls { is_displaced_by(links, call, urgent) }
        or is_displaced_by_fade(links, call, call.request.from)
        or is_displaced_by_fade(links, call, call.request.to)
    }
  }
}

// `urgent` outranks `call`, and has started in this step on a link that
// they share, which left that link short.
pub spec fn is_displaced_by(links: Links, call: Call, urgent: Call) -> Bool {
  urgent.previous_rate == 0
    and urgent.rate > 0
    and urgent.request.priority > call.request.priority
    and (is_displaced_on(links, call, urgent, call.request.from)
      or is_displaced_on(links, call, urgent, call.request.to))
}

pub spec fn is_displaced_on(links: Links, call: Call, urgent: Call, link: Int) -> Bool {
  is_on(urgent, link)
    and if call.rate == 0 {
      not could_keep(links, call, link, urgent.request.priority)
    } else {
      accounts_for(links, call, link)
    }
}

// One of the call's links has faded, which left it short as a call more urgent than any would have.
pub spec fn is_displaced_by_fade(links: Links, call: Call, link: Int) -> Bool {
  is_on(call, link)
    and has_faded(links, link)
    and if call.rate == 0 {
      not could_keep(links, call, link, fade_priority)
    } else {
      accounts_for(links, call, link)
    }
}

// A link now carries less than its calls held when this step began.
pub spec fn has_faded(links: Links, link: Int) -> Bool {
  previous_load(links.calls, link) > capacity(links, link)
}

pub spec fn none_has_faded(links: Links) -> Bool {
  every link in 0..links.capacities.size { not has_faded(links, link) }
}

pub spec fn is_on(call: Call, link: Int) -> Bool {
  call.request.from == link or call.request.to == link
}

pub spec fn capacity(links: Links, link: Int) -> Int { links.capacities.get(link) else 0 }

// ## Suspended calls

// A suspended call would fit on this link if every call below `leeway` were slowed to its minimum,
// every lesser call gave way, no equal had resumed, and nobody had sped up.
pub spec fn could_keep(links: Links, call: Call, link: Int, leeway: Int) -> Bool {
  firm_load(links.calls, link, call.request.priority, leeway) + call.request.minimum
    <= capacity(links, link)
}

pub spec fn firm_load(all: [Call], link: Int, priority: Int, leeway: Int) -> Int {
  all.sum(call => firm_share(call, link, priority, leeway))
}

pub spec fn firm_share(call: Call, link: Int, priority: Int, leeway: Int) -> Int {
  if call.request.priority == priority and call.previous_rate == 0 { return 0 }
  if call.request.priority < leeway {
    return min(share(call, link, priority), call.request.minimum)
  }

  min(share(call, link, priority), max(call.previous_rate, call.request.minimum))
}

// ## Slowed calls

// A slowed call has lost no more than the more urgent calls that started on this link would lack,
// if every lesser call ran on at its minimum, and no equal or lesser call resumed.
pub spec fn accounts_for(links: Links, call: Call, link: Int) -> Bool {
  call.previous_rate - call.rate
    <= wanted_load(links.calls, link, call.request.priority) - capacity(links, link)
}

pub spec fn wanted_load(all: [Call], link: Int, priority: Int) -> Int {
  all.sum(call => wanted_share(call, link, priority))
}

pub spec fn wanted_share(call: Call, link: Int, priority: Int) -> Int {
  if not is_on(call, link) { return 0 }
  if call.request.priority < priority { return min(call.previous_rate, call.request.minimum) }
  if call.rate == 0 { return 0 }
  if call.request.priority == priority {
    call.previous_rate
  } else {
    max(call.previous_rate, call.request.minimum)
  }
}

// Each slowed call has a link that's full even without what anyone gained by speeding up, and it
// isn't undercut.
pub spec fn nobody_profits(links: Links) -> Bool {
  none_is_undercut(links) and every call in links.calls {
    if 0 < call.rate < call.previous_rate {
      firm_load(links.calls, call.request.from, 0, 0) >= capacity(links, call.request.from)
        or firm_load(links.calls, call.request.to, 0, 0) >= capacity(links, call.request.to)
    }
  }
}

// **Undercutting.** No call is slowed while a lesser one resumes in room that it could have kept.
pub spec fn none_is_undercut(links: Links) -> Bool {
  every call in links.calls {
    if 0 < call.rate < call.previous_rate { not is_exposed(links, call.request) }
  }
}

// A lesser call has resumed on one of these links, and only lesser calls could be filling either.
pub spec fn is_exposed(links: Links, request: Request) -> Bool {
  (from, to, priority) = (request.from, request.to, request.priority)
  (resumed_below(links.calls, from, priority) > 0 or resumed_below(links.calls, to, priority) > 0)
    and due_load(links.calls, from, priority) < capacity(links, from)
    and due_load(links.calls, to, priority) < capacity(links, to)
}

// The number of calls below this priority that have started on a link.
pub spec fn resumed_below(all: [Call], link: Int, priority: Int) -> Int {
  all.sum(call => {
    has_started = call.previous_rate == 0 and call.rate > 0
    if has_started and is_on(call, link) and call.request.priority < priority { 1 } else { 0 }
  })
}

// What a link would carry if no call below this priority had resumed or had more than its minimum,
// and nobody had sped up.
pub spec fn due_load(all: [Call], link: Int, priority: Int) -> Int {
  all.sum(call => due_share(call, link, priority))
}

pub spec fn due_share(call: Call, link: Int, priority: Int) -> Int {
  due = if call.request.priority < priority {
    min(call.previous_rate, call.request.minimum)
  } else {
    max(call.previous_rate, call.request.minimum)
  }

  min(share(call, link, 1), due)
}

// ## What holds between the moves of a step

// The step has made no move yet.
pub spec fn is_unmoved(links: Links) -> Bool {
  every call in links.calls { call.rate == call.previous_rate }
}

// No call has sped up, and those that started have only their minimums.
pub spec fn is_modest(links: Links) -> Bool {
  every call in links.calls { call.rate <= max(call.previous_rate, call.request.minimum) }
}

// One of its links accounts for the loss of each slowed call of priority `lowest` or above.
pub spec fn is_accounted_for(links: Links, lowest: Int) -> Bool {
  every call in links.calls {
    if 0 < call.rate < call.previous_rate and call.request.priority >= lowest {
      accounts_for(links, call, call.request.from) or accounts_for(links, call, call.request.to)
    }
  }
}

// No slowed call could speed up in the free room.
pub spec fn is_given_back(links: Links) -> Bool {
  every call in links.calls {
    if 0 < call.rate < call.previous_rate { not links.has_room(call.request, 1, 1) }
  }
}

pub spec fn is_between_moves(links: Links) -> Bool {
  is_modest(links) and is_accounted_for(links, 1) and is_given_back(links)
}

pub spec fn is_same_step(before: Links, after: Links) -> Bool {
  before.capacities == after.capacities and same_calls(before.calls, after.calls)
}

// The calls are the same, and none of priority `lowest` or above has lost anything.
pub spec fn is_undisturbed(before: Links, after: Links, lowest: Int) -> Bool {
  is_same_step(before, after) and every at, call in before.calls {
    call.request.priority < lowest or call.rate <= after.calls[at].rate
  }
}

// Of the calls of priority `lowest` or above, none that this step suspended has been put back.
pub spec fn none_put_back(before: Links, after: Links, lowest: Int) -> Bool {
  before.calls.size == after.calls.size and every at, call in before.calls {
    if call.request.priority >= lowest and call.rate == 0 and call.previous_rate > 0 {
      after.calls[at].rate == 0
    }
  }
}

pub const top_rank = 2 * top_priority + 1

// A call's right to run. Among equals, one that was running when the step began has the better.
pub spec fn rank(call: Call) -> Int {
  2 * call.request.priority + if call.previous_rate > 0 { 1 } else { 0 }
}

// No call of rank `lowest` or above has been suspended.
pub spec fn still_run(before: Links, after: Links, lowest: Int) -> Bool {
  is_same_step(before, after) and every at, call in before.calls {
    if rank(call) >= lowest and call.rate > 0 { after.calls[at].rate > 0 }
  }
}

// ## Lemmas

// What more urgent calls lack only shrinks if one of the calls that count is suspended.
pub proof fn still_wanted(before: Links, after: Links, lowest: Int) {
  require is_same_step(before, after)
  require every at, call in before.calls {
    if call.request.priority >= lowest and call.rate > 0 { after.calls[at].rate > 0 }
  }

  claim every call in before.calls {
    if call.request.priority >= lowest {
      wanted_load(before.calls, call.request.from, call.request.priority)
          <= wanted_load(after.calls, call.request.from, call.request.priority)
        and wanted_load(before.calls, call.request.to, call.request.priority)
          <= wanted_load(after.calls, call.request.to, call.request.priority)
    }
  }
}

pub proof fn stays_accounted_for(before: Links, after: Links, lowest: Int) {
  require is_accounted_for(before, lowest)
  require is_undisturbed(before, after, lowest) and none_put_back(before, after, lowest)
  claim is_accounted_for(after, lowest)

  still_wanted(before, after, lowest)
}

// Handing out free room leaves every loss as necessary as it was.
pub proof fn stays_displaced(before: Links, after: Links, at: Size, urgent: Size) {
  require is_undisturbed(before, after, 1) and none_put_back(before, after, 1)
  require at < before.calls.size and urgent < before.calls.size
  require is_displaced_by(before, before.calls[at], before.calls[urgent])
  claim is_displaced_by(after, after.calls[at], after.calls[urgent])
}

pub proof fn stays_displaced_by_fade(before: Links, after: Links, at: Size, link: Int) {
  require is_undisturbed(before, after, 1) and none_put_back(before, after, 1)
  require at < before.calls.size and is_displaced_by_fade(before, before.calls[at], link)
  claim is_displaced_by_fade(after, after.calls[at], link)
}

pub proof fn same_fades(before: Links, after: Links) {
  require is_same_step(before, after)
  claim every link in 0..before.capacities.size {
    has_faded(after, link) == has_faded(before, link)
  }
}

pub proof fn nobody_has_sped_up(links: Links) {
  require is_modest(links) and is_given_back(links)
  claim nobody_profits(links)
}
