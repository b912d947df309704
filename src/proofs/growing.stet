part of growing

// A call that has less than its promise has room for more.
proof fn promise_is_kept(links: Links, promised: [Call], at: Size) {
  require at < promised.size and promised.size == links.calls.size
  require every other, call in links.calls {
    call.request == promised[other].request and call.best_rate <= promised[other].best_rate
  }

  spec call = links.calls[at]
  claim if call.best_rate < promised[at].best_rate
      and unclaimed_room(links.capacities, promised, call) >= 0 {
    links.has_room(call.request, 1, 1)
  }

  lesser = promised.with_item_at(at, call)

  // What the call lacks of its promise is free at the dialer's end,
  prove load(links.calls, call.request.from, 1) <= best_load(lesser, call.request.from)

  // and at the other.
  prove load(links.calls, call.request.to, 1) <= best_load(lesser, call.request.to)
}

// Higher best rates leave nobody more room to grow.
pub proof fn stay_at_limit(capacities: [Rate], before: [Call], after: [Call]) {
  require before.size <= after.size
  require every at, call in before {
    after[at].request.has_terms_of(call.request) and after[at].best_rate >= call.best_rate
  }

  claim every at, call in before {
    if is_at_limit(capacities, before, call) { is_at_limit(capacities, after, after[at]) }
  }

  prove every link: Int { best_load(before, link) <= best_load(after, link) } by {
    prove best_load(before, link) <= best_load(after[..before.size], link)
  }
}

// A suspended call is owed more than one of its links has free.
proof fn blocked_is_at_limit(links: Links, at: Size) {
  require at < links.calls.size and links.calls[at].best_rate > 0 and is_settled(links)

  spec waiting = links.calls[at]

  claim if waiting.rate == 0 { is_at_limit(links.capacities, links.calls, waiting) }

  calls.Request { from, to, priority, .. } = waiting.request
  gap_in_sums(links.calls, call => share(call, from, priority), call => best_share(call, from), at)
  gap_in_sums(links.calls, call => share(call, to, priority), call => best_share(call, to), at)
}
