part of restoring

proof fn blocked_stays_off(before: Links, after: Links, at: Size) {
  require is_undisturbed(before, after, 1)
  require at < before.calls.size and before.calls[at].rate == 0 and is_blocked(before, at)
  claim after.calls[at].rate == 0

  request = before.calls[at].request
  changed = before.calls.with_item_at(at, after.calls[at])
  prove calls.load(changed, request.from, request.priority)
    <= calls.load(after.calls, request.from, 1)
  prove calls.load(changed, request.to, request.priority) <= calls.load(after.calls, request.to, 1)
}

proof fn stays_decided(before: Links, after: Links, ceiling: Int) {
  require is_decided(before, ceiling)
  require is_undisturbed(before, after, ceiling) and none_started(before, after, ceiling)
  claim is_decided(after, ceiling)

  stays_blocked(before, after, ceiling)
  fairness.same_fades(before, after)
}

// A call that slowing couldn't spare can't start without it either.
proof fn displaced_are_blocked(links: Links, blames: [Blame]) {
  require explain_losses(links, blames)
  claim every at, call in links.calls {
    if call.rate == 0 and call.previous_rate > 0 { is_blocked(links, at) }
  } by {
    crowded_out_has_no_room(links, call, call.request.from)
    crowded_out_has_no_room(links, call, call.request.to)
  }
}

proof fn crowded_out_has_no_room(links: Links, call: Call, link: Int) {
  spec held = calls.load(links.calls, link, call.request.priority)

  claim every urgency: Int {
    if fairness.is_crowded_out(links, call, link, urgency) {
      held + call.request.minimum > fairness.capacity(links, link)
    }
  }
}

// What happens to lesser calls never unblocks a more urgent one.
pub proof fn stays_blocked(before: Links, after: Links, lowest: Int) {
  require is_undisturbed(before, after, lowest)
  claim every at, call in before.calls {
    if call.request.priority >= lowest and is_blocked(before, at) { is_blocked(after, at) }
  }
}

// ## Why a step ends

// The number of suspended calls of one rank. At the waiting rank of each priority, it also falls as
// that priority's firm calls speed up.
spec fn still_lacking(links: Links, level: Int) -> Int {
  claim result >= 0

  links.calls.sum(call => {
    if rank(call) == level {
      return if call.rate == 0 { 1 } else { 0 }
    }

    if waiting_rank(call.request.priority) != level { return 0 }
    call.request.preferred - if call.is_firm { call.rate } else { 0 }
  })
}

// This rank is better off, and no higher one is worse off.
spec fn has_advanced(before: Links, after: Links, level: Int) -> Bool {
  still_lacking(after, level) < still_lacking(before, level)
    and every higher in level..=running_rank(top_priority) {
      still_lacking(after, higher) <= still_lacking(before, higher)
    }
}

proof fn one_more_runs(before: Links, after: Links, at: Size) {
  require at < before.calls.size and still_run(before, after, rank(before.calls[at]))
  require before.calls[at].rate == 0 and after.calls[at].rate > 0
  claim has_advanced(before, after, rank(before.calls[at]))
}

proof fn firm_call_gains(before: Links, after: Links, at: Size) {
  require at < before.calls.size
  require is_undisturbed(before, after, before.calls[at].request.priority)
  require before.calls[at].previous_rate > 0
  require after.calls[at].is_firm and after.calls[at].rate > before.calls[at].rate
  claim has_advanced(before, after, waiting_rank(before.calls[at].request.priority))
}
