part of board

// **Coming back.** If nobody was displaced, and links fade and come back to what they were, every
// call has its old rate again. Nothing calls this. It's proved for every board and list of changes.
pub fn fades_are_undone(first: Board, settings: [(SiteId, Rate)]) -> ProofOnly<Bool> {
  proved require every call in first.links.calls { call.rate == call.best_rate }
  proved require every setting in settings {
    setting.0 < first.links.capacities.size and setting.1 <= first.links.capacities[setting.0]
  }

  claim result

  var later = copy first
  for (link, capacity) in settings {
    invariant is_faded_from(first.links, later.links)

    _ = later.set_capacity(link, capacity)
  }

  proof_only(
    later.links.capacities != first.links.capacities or every at,
    call in first.links.calls {
      later.links.calls[at].id == call.id and later.links.calls[at].rate == call.rate
    },
  )
}

// The calls have the same best rates, and no link carries more than it did.
spec fn is_faded_from(first: Links, later: Links) -> Bool {
  same_best_rates(first.calls, later.calls) and carries_no_more(first, later)
}

spec fn carries_no_more(first: Links, later: Links) -> Bool {
  first.capacities.size == later.capacities.size
    and every link, capacity in later.capacities { capacity <= first.capacities[link] }
}

proof fn no_surplus_is_limit(links: Links, call: calls.Call) {
  spec request = call.request

  claim if min(
    links.surplus(request.from, request.priority),
    links.surplus(request.to, request.priority),
  ) <= 0 {
    growing.is_at_limit(links.capacities, links.calls, call)
  }
}
