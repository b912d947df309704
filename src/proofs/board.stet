part of board

// ## A new call's rate

// What one call gains beyond its best rate comes out of the surplus on both of its links.
proof fn gain_leaves_less(before: Links, after: Links, at: Size) {
  require is_same_step(before, after) and at < before.calls.size
  require every other, call in before.calls { other == at or after.calls[other] == call }

  spec request = before.calls[at].request
  spec gain = after.calls[at].best_rate - before.calls[at].best_rate

  claim after.surplus(request.from, request.priority)
    == before.surplus(request.from, request.priority) - gain
  claim after.surplus(request.to, request.priority)
    == before.surplus(request.to, request.priority) - gain
}

proof fn no_surplus_is_limit(links: Links, call: calls.Call) {
  spec request = call.request

  claim if min(
    links.surplus(request.from, request.priority),
    links.surplus(request.to, request.priority),
  ) <= 0 {
    growing.is_at_limit(links.capacities, links.calls, call)
  }
}

// ## Links that come back

pub type Setting = capacity(link: SiteId, rate: Rate) | priority(at: Size, priority: Priority)

// **Coming back.** If nobody was displaced, and links fade and come back to what they were, every
// call has its old rate again, even if priorities have changed. Nothing calls this. It's proved for
// every board and list of changes.
pub fn fades_are_undone(first: Board, settings: [Setting]) -> ProofOnly<Bool> {
  proved require every call in first.links.calls { call.rate == call.best_rate }
  proved require every setting in settings {
    match setting {
      :capacity(link, rate) =>
        link < first.links.capacities.size and rate <= first.links.capacities[link]
      :priority(at, _) => at < first.links.calls.size
    }
  }

  claim result

  var later = copy first
  for setting in settings {
    invariant is_faded_from(first.links, later.links)

    _ = match setting {
      :capacity(link, rate) => later.set_capacity(link, rate)
      :priority(at, priority) => later.set_priority(at, priority)
    }
  }

  prove every at, call in first.links.calls {
    if later.links.capacities == first.links.capacities { later.links.calls[at].rate == call.rate }
  } by {
    old_rate_fits(first.links, later.links, at)
  }

  are_links_back = later.links.capacities == first.links.capacities
  proof_only(not are_links_back or has_same_rates(first.links, later.links))
}

spec fn has_same_rates(first: Links, later: Links) -> Bool {
  first.calls.size == later.calls.size and every at, call in first.calls {
    later.calls[at].id == call.id and later.calls[at].rate == call.rate
  }
}

// Once the links are back, what a call lacks of its old rate is free at both of its ends.
proof fn old_rate_fits(first: Links, later: Links, at: Size) {
  require is_faded_from(first, later) and at < first.calls.size
  require every call in first.calls { call.rate == call.best_rate }

  spec request = later.calls[at].request
  claim if later.capacities == first.capacities {
    later.has_room(request, first.calls[at].rate - later.calls[at].rate, 1)
  }

  restored = later.calls.with_item_at(at, first.calls[at])
  prove load(restored, request.from, 1) <= load(first.calls, request.from, 1)
  prove load(restored, request.to, 1) <= load(first.calls, request.to, 1)
}

// The calls have the same best rates, and no link carries more than it did.
spec fn is_faded_from(first: Links, later: Links) -> Bool {
  carries_no_more(first, later)
    and first.calls.size == later.calls.size
    and every at, call in first.calls {
      later.calls[at].id == call.id
        and later.calls[at].request.has_terms_of(call.request)
        and later.calls[at].best_rate == call.best_rate
    }
}

spec fn carries_no_more(first: Links, later: Links) -> Bool {
  first.capacities.size == later.capacities.size
    and every link, capacity in later.capacities { capacity <= first.capacities[link] }
}
