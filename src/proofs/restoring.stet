part of restoring

proof fn blocked_stays_off(before: Links, after: Links, at: Size) {
  require is_undisturbed(before, after, 1)
  require at < before.calls.size and before.calls[at].rate == 0 and is_blocked(before, at)
  claim after.calls[at].rate == 0

  request = before.calls[at].request
  changed = before.calls.with_item_at(at, after.calls[at])
  prove calls.load(changed, request.from, request.priority)
    <= calls.load(after.calls, request.from, 1)
  prove calls.load(changed, request.to, request.priority) <= calls.load(after.calls, request.to, 1)
}

proof fn stays_decided(before: Links, after: Links, ceiling: Int) {
  require is_decided(before, ceiling)
  require is_undisturbed(before, after, ceiling) and none_started(before, after, ceiling)
  claim is_decided(after, ceiling)

  stays_blocked(before, after, ceiling)
  fairness.same_fades(before, after)
}

// A call that slowing couldn't spare can't start without it either.
proof fn displaced_are_blocked(links: Links, blames: [Blame]) {
  require explain_losses(links, blames)
  claim every at, call in links.calls {
    if call.rate == 0 and call.previous_rate > 0 { is_blocked(links, at) }
  }
}

// What happens to lesser calls never unblocks a more urgent one.
pub proof fn stays_blocked(before: Links, after: Links, lowest: Int) {
  require is_undisturbed(before, after, lowest)
  claim every at, call in before.calls {
    if call.request.priority >= lowest and is_blocked(before, at) { is_blocked(after, at) }
  }
}

// ## Why a step ends

// The number of suspended calls of one rank.
spec fn count_off(links: Links, level: Int) -> Int {
  links.calls.sum(call => if rank(call) == level and call.rate == 0 { 1 } else { 0 })
}

// More calls of this rank are running, and no fewer of any higher one.
spec fn has_advanced(before: Links, after: Links, level: Int) -> Bool {
  count_off(after, level) < count_off(before, level)
    and every higher in level..=top_rank { count_off(after, higher) <= count_off(before, higher) }
}

proof fn one_more_runs(before: Links, after: Links, at: Size) {
  require at < before.calls.size and still_run(before, after, rank(before.calls[at]))
  require before.calls[at].rate == 0 and after.calls[at].rate > 0
  claim has_advanced(before, after, rank(before.calls[at]))
}
