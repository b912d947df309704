// The moves that a step is made of: fading a link, starting a call that was waiting, sparing one
// that an earlier move suspended, and restoring one that was slowed in vain.
part proofs/starting

import ./calls { Call, gap_in_sums, load, same_firm_calls, share, two_gaps_in_sums }
import ./displacing { can_place, place, slowed_load, slowed_share }
import ./fairness {
  accounts_for, capacity, could_keep, is_accounted_for, is_between_moves, is_given_back, is_modest,
  is_on, is_same_step, is_undisturbed, none_put_back, rank, stays_accounted_for, still_run,
  wanted_load, wanted_share,
}
import ./links { Links }
import ./pressures { stops_at_firm }
import ./sharing { hand_out, hand_out_at, is_stuck }
import ./sparing { Leeway, is_needless }
import ./undercutting { Clash }
import ./units { Priority, Rate, SiteId, Urgency, fade_priority, top_priority }

// Lowers a link's capacity to less than its calls hold. This can only be a step's first move.
pub fn fade(edit links: Links, link: SiteId, rate: Rate) {
  require link < links.capacities.size
  proved require fairness.is_unmoved(links)
  claim links.capacities == (old links.capacities).with_item_at(link, rate)
  claim calls.same_calls(old links.calls, links.calls) and is_between_moves(links)

  displacing.shrink(edit links, link, rate)
  give_back(edit links, fade_priority)
}

// Starts a new call, or one that was suspended before this step, at its minimum.
pub fn start(edit links: Links, at: Size) {
  require at < links.calls.size
  proved require links.calls[at].rate == 0 and can_place(links, links.calls[at].request)
  proved require links.calls[at].previous_rate == 0 and is_between_moves(links)
  claim is_between_moves(links) and links.calls[at].rate > 0
  claim is_undisturbed(old links, links, links.calls[at].request.priority)
  claim every other, call in old links.calls {
    if other != at and call.previous_rate == 0 { links.calls[other].rate <= call.rate }
  }

  claim if (old links).has_room(links.calls[at].request, links.calls[at].request.minimum, 1) {
    is_undisturbed(old links, links, 1)
  }

  request = links.calls[at].request
  if links.free_room(request) >= request.minimum { return links.set_rate(at, request.minimum) }
  undo_starts_below(edit links, request.priority)
  place(edit links, at)
  proof stays_accounted_for(old links, links, request.priority)
  give_back(edit links, request.priority)
}

// Puts back a call that this step needn't have suspended.
pub fn spare(edit links: Links, at: Size, leeway: Leeway) {
  require at < links.calls.size
  proved require is_between_moves(links) and is_needless(links, links.calls[at], leeway)
  spec priority = old links.calls[at].request.priority

  claim is_between_moves(links) and links.calls[at].rate > 0
  claim is_undisturbed(old links, links, max(max(leeway.from, leeway.to), priority + 1))
  claim still_run(old links, links, rank(links.calls[at]))
  claim every other, call in old links.calls {
    if call.previous_rate == 0 { links.calls[other].rate <= call.rate }
  }

  request = links.calls[at].request
  undo_starts_below(edit links, request.priority + 1)
  slow_for(edit links, at, request.from, leeway.from)
  spec halfway = links
  slow_for(edit links, at, request.to, leeway.to)
  prove load(links.calls, request.from, priority) <= load(halfway.calls, request.from, priority)
  spec slowed = links
  place(edit links, at)
  proof stays_accounted_for(slowed, links, priority + 1)
  give_back(edit links, request.priority + 1)
}

// Gives undercut calls their rates back, at the cost of the calls that their rival could have
// suspended.
pub fn take_rates_back(edit links: Links, clash: Clash) {
  proved require is_between_moves(links) and clash.is_in(links)
  spec undercut = old links.calls[clash.at]

  claim is_between_moves(links) and is_undisturbed(old links, links, undercut.request.priority)
  claim links.calls[clash.at].is_firm and links.calls[clash.at].rate > undercut.rate
  claim every other, call in old links.calls {
    if call.previous_rate == 0 { links.calls[other].rate <= call.rate }
  }

  request = links.calls[clash.at].request
  links.make_firm(clash.alike)
  undo_starts_below(edit links, request.priority)
  slow_below(edit links, request.priority)
  displacing.suspend_below(edit links, clash.rival)
  proof only_dues_are_left(old links, links, request.priority)
  share_afresh(edit links, clash.at)
  proof stays_accounted_for(old links, links, request.priority)
  give_back(edit links, request.priority)
}

// Gives the free room to firm calls, beginning with call `at`. The lesser calls that were running
// are then chosen among as they would be for a dial.
fn share_afresh(edit links: Links, at: Size) {
  require at < links.calls.size
  proved require is_modest(links) and links.calls[at].is_firm and links.calls[at].is_slowed()
  proved require links.has_room(links.calls[at].request, 1, 1)
  claim is_modest(links) and were_only_restored(old links, links, links.calls[at].request.priority)
  claim links.calls[at].rate > old links.calls[at].rate

  request = links.calls[at].request
  needs: List<Rate> = links.calls.map(call => {
    if call.request.priority < request.priority {
      return min(call.previous_rate, call.request.minimum)
    }

    if call.is_firm and call.is_running() { call.previous_rate } else { 0 }
  })

  rates: List<Rate> = links.calls.map(call => {
    if call.request.priority < request.priority { call.previous_rate } else { 0 }
  })

  wanted = links.add_up((call, _) => max(call.rate, call.previous_rate))
  short = displacing.short_ends(request, link => wanted[link] > links.capacities[link])
  sharing.raise(edit links, needs, at)
  hand_out(edit links, needs, short)
  hand_out(edit links, rates, short)
}

// A call that started earlier in the step may hold room that others now have a better right to, so
// it waits for its turn again. Nobody has been told yet.
fn undo_starts_below(edit links: Links, priority: Int) {
  claim is_same_step(old links, links) and same_firm_calls(old links.calls, links.calls)
  claim every at, call in old links.calls {
    links.calls[at].rate
      == if call.previous_rate == 0 and call.request.priority < priority { 0 } else { call.rate }
  }

  for next in 0..links.calls.size {
    invariant is_same_step(old links, links) and same_firm_calls(old links.calls, links.calls)
    invariant every at, call in old links.calls {
      links.calls[at].rate
        == if at < next and call.previous_rate == 0 and call.request.priority < priority {
          0
        } else {
          call.rate
        }
    }

    call = links.calls[next]
    if call.has_started() and call.request.priority < priority { links.set_rate(next, 0) }
  }
}

// Slows the calls below `leeway` on one link, until only lesser calls are in the way of call `at`.
fn slow_for(edit links: Links, at: Size, link: SiteId, leeway: Urgency) {
  require at < links.calls.size and links.calls[at].request.crosses(link)
  proved require links.calls[at].rate == 0 and links.calls[at].previous_rate > 0
  proved require is_modest(links) and is_accounted_for(links, links.calls[at].request.priority + 1)
  proved require none_started_on(links, link, max(leeway, links.calls[at].request.priority + 1))
  proved require could_keep(links, links.calls[at], link, leeway)
  proved require stops_at_firm(links.calls, link, links.calls[at].request.priority, leeway)
  spec spared = old links.calls[at]

  claim were_only_slowed(old links, links, leeway)
    and is_accounted_for(links, spared.request.priority + 1)
  claim firm_calls_keep_rates(old links, links, spared.request.priority)
  claim load(links.calls, link, spared.request.priority) + spared.request.minimum
    <= capacity(links, link)

  request = links.calls[at].request
  while links.room_on(link, request.priority) < request.minimum {
    invariant were_only_slowed(old links, links, leeway)
    invariant firm_calls_keep_rates(old links, links, request.priority)
    decreases load(links.calls, link, request.priority)

    found = next_to_slow(links.calls, link, request.priority, leeway)
    prove if found is none {
      load(links.calls, link, request.priority)
        <= fairness.kept_load(old links.calls, link, request.priority, leeway)
    }

    // There is always another call to slow, so this never panics.
    prove found is not none
    next = found else panic("slowing is enough")
    lack = request.minimum - links.room_on(link, request.priority)
    spec before = links
    links.set_rate(next, max(links.calls[next].rate - lack, links.calls[next].request.minimum))
    proof fairness.still_wanted(before, links, 1)
    prove if links.calls[next].request.priority > request.priority {
      accounts_for(links, links.calls[next], link)
    } by {
      slowed_to_spare(links, next, at, link)
    }
  }
}

spec fn firm_calls_keep_rates(before: Links, after: Links, priority: Int) -> Bool {
  before.calls.size == after.calls.size and every at, call in before.calls {
    if fairness.is_firm_against(call, priority) { after.calls[at].rate == call.rate }
  }
}

spec fn none_started_on(links: Links, link: Int, below: Int) -> Bool {
  every call in links.calls {
    if call.has_started() and is_on(call, link) { call.request.priority >= below }
  }
}

// Calls below `leeway` may have been slowed, but not suspended, and nothing else has changed.
spec fn were_only_slowed(before: Links, after: Links, leeway: Int) -> Bool {
  is_undisturbed(before, after, leeway)
    and same_firm_calls(before.calls, after.calls)
    and every at, call in before.calls {
      min(call.rate, call.request.minimum) <= after.calls[at].rate <= call.rate
    }
}

// The lowest priority goes first. So as to disturb few, the next is then one that has been slowed
// already, the one with the most to give, and the newest.
fn next_to_slow(all: [Call], link: SiteId, lowest: Priority, leeway: Urgency) -> Size? {
  claim if result is some(at) { at < all.size and can_slow(all[at], link, lowest, leeway) }
  claim every call in all {
    if can_slow(call, link, lowest, leeway) {
      result is some(at) and all[at].request.priority <= call.request.priority
    }
  }

  var best: Size? = none
  for next, call in all {
    if not can_slow(call, link, lowest, leeway) { continue }
    if best is some(at) and slowing_order(all[at]) < slowing_order(call) { continue }
    best = next
  }

  best
}

fn slowing_order(call: Call) -> (Int, Bool, Int) {
  (call.request.priority, not call.has_lost(), call.request.minimum - call.rate)
}

fn can_slow(call: Call, link: SiteId, lowest: Priority, leeway: Urgency) -> Bool {
  request = call.request
  request.crosses(link)
    and lowest <= request.priority < leeway
    and call.would_spare(lowest)
    and call.rate > request.minimum
}

// A suspension frees room at the call's far end too. Those who lost something in this step have
// the first right to it, or they would have lost it to whoever took it, however low their priority.
fn give_back(edit links: Links, ceiling: Int) {
  proved require is_modest(links) and is_accounted_for(links, ceiling)
  proved require every call in links.calls {
    if call.has_started() { call.request.priority >= ceiling }
  }

  claim is_between_moves(links) and were_only_restored(old links, links, ceiling)

  if links.calls.any(call => may_regain(links, call)) {
    reshare(edit links, ceiling)
  } else {
    proof nothing_to_regain(links, ceiling)
  }

  proof stays_accounted_for(old links, links, ceiling)
  proof tight_is_accounted_for(links, ceiling)
}

fn may_regain(links: Links, call: Call) -> Bool {
  if not call.has_lost() { return false }
  request = call.request
  room =
    min(links.room_on(request.from, request.priority), links.room_on(request.to, request.priority))
  room >= if call.is_running() { 1 } else { request.minimum }
}

// Below `ceiling`, a call may take its rate back from lesser ones too, since the lowest priority is
// the first to be slowed.
fn reshare(edit links: Links, ceiling: Int) {
  proved require is_modest(links)
  claim is_modest(links) and is_given_back(links) and are_tight(links, 1, ceiling)
  claim were_only_restored(old links, links, ceiling)

  // From `ceiling` up, a suspended call is left to `spare`, which undoes the starts in its way.
  rates = links.calls.map(call => call.rate)
  previous_rates: List<Rate> = links.calls.map(call => {
    if call.is_running() or call.request.priority < ceiling { call.previous_rate } else { 0 }
  })

  slow_below(edit links, ceiling)
  for priority in reverse 1..top_priority + 1 {
    invariant is_modest(links) and were_only_restored(old links, links, ceiling)

    invariant every call in links.calls {
      if 0 < call.rate < call.previous_rate and call.request.priority >= priority {
        not links.has_room(call.request, 1, 1)
      }
    }

    invariant are_tight(links, priority, ceiling)

    spec before = links
    hand_out_at(edit links, rates, priority)
    hand_out_at(edit links, previous_rates, priority)
    proof one_more_is_tight(before, links, priority, ceiling)
  }
}

fn slow_below(edit links: Links, priority: Int) {
  claim were_only_slowed(old links, links, priority)
  claim every call in links.calls {
    call.request.priority >= priority or call.rate <= call.request.minimum
  }

  for next in 0..links.calls.size {
    call = links.calls[next]
    if call.request.priority < priority and call.rate > call.request.minimum {
      links.set_rate(next, call.request.minimum)
    }
  }
}

// No call has been suspended or started. From `ceiling` up, none has been slowed or put back.
spec fn were_only_restored(before: Links, after: Links, ceiling: Int) -> Bool {
  is_undisturbed(before, after, ceiling)
    and none_put_back(before, after, ceiling)
    and every at, call in before.calls {
      (call.rate == 0 or after.calls[at].rate > 0)
        and (call.previous_rate > 0 or after.calls[at].rate == call.rate)
    }
}
