part of starting

// A link would be full even with every call below this one at its minimum.
spec fn is_tight(links: Links, call: Call, link: Int) -> Bool {
  slowed_load(links.calls, link, call.request.priority) >= capacity(links, link)
}

spec fn are_tight(links: Links, lowest: Int, ceiling: Int) -> Bool {
  every call in links.calls {
    if 0 < call.rate < call.previous_rate and lowest <= call.request.priority < ceiling {
      is_tight(links, call, call.request.from) or is_tight(links, call, call.request.to)
    }
  }
}

proof fn nothing_to_regain(links: Links, ceiling: Int) {
  require every call in links.calls {
    if 0 < call.rate < call.previous_rate {
      not links.has_room(call.request, 1, call.request.priority)
    }
  }

  claim is_given_back(links) and are_tight(links, 1, ceiling)
}

proof fn one_more_is_tight(before: Links, after: Links, priority: Int, ceiling: Int) {
  require is_undisturbed(before, after, 1) and none_put_back(before, after, priority + 1)
  require are_tight(before, priority + 1, ceiling)
  require every call in before.calls {
    if 0 < call.rate < call.previous_rate and call.request.priority > priority {
      not before.has_room(call.request, 1, 1)
    }
  }

  require every call in after.calls {
    if call.request.priority < min(priority, ceiling) { call.rate <= call.request.minimum }
  }

  require every call in after.calls {
    if 0 < call.rate < call.previous_rate and call.request.priority == priority {
      not after.has_room(call.request, 1, 1)
    }
  }

  claim are_tight(after, priority, ceiling)
  claim every call in after.calls {
    if 0 < call.rate < call.previous_rate and call.request.priority >= priority {
      not after.has_room(call.request, 1, 1)
    }
  }

  prove every link in 0..after.capacities.size {
    every level in 1..=top_priority {
      slowed_load(before.calls, link, level) <= slowed_load(after.calls, link, level)
    }
  }

  prove every link in 0..after.capacities.size {
    if priority < ceiling {
      load(after.calls, link, 1) <= slowed_load(after.calls, link, priority)
    }
  }
}

// On a tight link, only more urgent calls can hold what a call has lost, if no other has started.
proof fn tight_is_accounted_for(links: Links, ceiling: Int) {
  require is_modest(links) and is_accounted_for(links, ceiling) and are_tight(links, 1, ceiling)
  require every call in links.calls {
    if call.has_started() { call.request.priority >= ceiling }
  }

  claim is_accounted_for(links, 1)

  prove every at, call in links.calls {
    if 0 < call.rate < call.previous_rate and call.request.priority < ceiling {
      accounts_for(links, call, call.request.from) or accounts_for(links, call, call.request.to)
    }
  } by {
    loss_is_wanted(links, at, call.request.from)  // The tight link may be the dialer's,
    loss_is_wanted(links, at, call.request.to)    // or the other end's.
  }
}

proof fn loss_is_wanted(links: Links, at: Size, link: Int) {
  require at < links.calls.size and links.calls[at].rate > 0 and is_on(links.calls[at], link)
  require is_modest(links) and none_started_on(links, link, links.calls[at].request.priority + 1)
  claim if is_tight(links, links.calls[at], link) { accounts_for(links, links.calls[at], link) }

  priority = links.calls[at].request.priority
  gap_in_sums(
    links.calls,
    call => slowed_share(call, link, priority),
    call => wanted_share(call, link, priority),
    at,
  )
}

proof fn slowed_to_spare(links: Links, at: Size, spared: Size, link: Int) {
  require at < links.calls.size and links.calls[at].rate > 0 and is_on(links.calls[at], link)
  require spared < links.calls.size and is_on(links.calls[spared], link)
  require links.calls[spared].rate == 0 and links.calls[spared].previous_rate > 0
  require links.calls[spared].request.priority < links.calls[at].request.priority
  require is_modest(links) and none_started_on(links, link, links.calls[at].request.priority + 1)
  require every call in links.calls {
    if is_on(call, link)
        and links.calls[spared].request.priority
          <= call.request.priority
          < links.calls[at].request.priority {
      call.rate <= call.request.minimum
    }
  }

  require load(links.calls, link, links.calls[spared].request.priority)
      + links.calls[spared].request.minimum
    >= capacity(links, link)
  claim accounts_for(links, links.calls[at], link)

  priority = links.calls[at].request.priority
  lowest = links.calls[spared].request.priority

  // What's wanted exceeds what's held by the slowed call's loss and the spared call's minimum.
  two_gaps_in_sums(
    links.calls,
    call => share(call, link, lowest),
    call => wanted_share(call, link, priority),
    at,
    spared,
  )
}

// With the lesser calls slowed and their starts undone, an undercut call has room at both ends.
proof fn only_dues_are_left(before: Links, after: Links, priority: Int) {
  require is_modest(before) and is_same_step(before, after)
  require every at, call in after.calls {
    call.rate <= before.calls[at].rate
      and (call.request.priority >= priority
        or call.rate <= min(call.previous_rate, call.request.minimum))
  }

  claim every link in 0..after.capacities.size {
    load(after.calls, link, 1) <= fairness.due_load(before.calls, link, priority)
  }
}
