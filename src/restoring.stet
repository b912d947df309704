// Gives returning room back, in the reverse of the order in which it was taken: suspended calls
// resume, and then slowed ones speed up.
import ./calls { same_calls }
import ./changes { Tracker }
import ./displacing { can_place }
import ./links { Links }
import ./sharing { hand_out, is_stuck }
import ./units { Priority, Rate, top_priority }

// A suspended call wouldn't fit even if every lesser call gave way.
pub spec fn is_blocked(links: Links, at: Int) -> Bool {
  call = links.calls.get(at) else return false
  not links.has_room(call.request, call.request.minimum, call.request.priority)
}

// No call of priority `lowest` or above is waiting for room that it could have.
pub spec fn none_can_start(links: Links, lowest: Int) -> Bool {
  every at, call in links.calls {
    if call.rate == 0 and call.request.priority >= lowest { is_blocked(links, at) }
  }
}

// There's nothing left to restore.
pub spec fn is_settled(links: Links) -> Bool {
  none_can_start(links, 1)
    and every at, call in links.calls { call.rate == call.best_rate or is_stuck(links, at) }
}

// The calls are the same, and none of priority `lowest` or above has lost anything.
pub spec fn is_undisturbed(before: Links, after: Links, lowest: Int) -> Bool {
  before.capacities == after.capacities
    and same_calls(before.calls, after.calls)
    and every at, call in before.calls {
      call.request.priority < lowest or call.rate <= after.calls[at].rate
    }
}

// Starts every waiting call that can start, and speeds up the slowed ones. A suspended call has the
// same rights as a new one, or lesser calls could keep it off the line for good.
pub fn settle(edit links: Links, edit tracker: Tracker) {
  proved require tracker.explains(links.calls)
  claim tracker.explains(links.calls) and tracker.rates == old tracker.rates
  claim links.capacities == old links.capacities and same_calls(old links.calls, links.calls)
  claim is_settled(links)

  // A call is disturbed only if a more urgent one could start.
  claim every lowest in 1..=top_priority + 1 {
    if none_can_start(old links, lowest) { is_undisturbed(old links, links, lowest - 1) }
  }

  for priority in reverse 1..top_priority + 1 {
    // Starting a call frees only lesser calls' room, so one pass down the priorities is enough.
    invariant none_can_start(links, priority)
    invariant every lowest in 1..=top_priority + 1 {
      if none_can_start(old links, lowest) {
        is_undisturbed(old links, links, lowest - 1) and none_can_start(links, lowest)
      }
    }

    start_waiting(edit links, edit tracker, priority)
  }

  best_rates = links.calls.map(call => call.best_rate)
  speed_up(edit links, best_rates)
}

// Starts the waiting calls of one priority that fit, oldest first.
fn start_waiting(edit links: Links, edit tracker: Tracker, priority: Priority) {
  proved require none_can_start(links, priority + 1) and tracker.explains(links.calls)
  claim tracker.explains(links.calls) and tracker.rates == old tracker.rates
  claim is_undisturbed(old links, links, priority)
  claim none_can_start(links, priority)
  claim if none_can_start(old links, priority) { identical(links, old links) }

  for next in 0..links.calls.size {
    invariant is_undisturbed(old links, links, priority)
    invariant none_can_start(links, priority + 1)
    invariant if none_can_start(old links, priority) { identical(links, old links) }

    call = links.calls[next]
    if call.request.priority == priority
        and not call.is_running()
        and can_place(links, call.request) {
      spec before = links
      tracker.place(edit links, next)
      give_back(edit links)
      proof stays_blocked(before, links, priority)
    }
  }
}

// A suspension frees room at the call's far end too. Those who lost something in this step have
// the first right to it, or they would have lost it to whoever took it, however low their priority.
fn give_back(edit links: Links) {
  if links.calls.any(call => call.has_lost() and sharing.can_raise(links, call)) {
    previous_rates = links.calls.map(call => call.previous_rate)
    hand_out(edit links, previous_rates)
  }
}

// Hands out free room, which never lets a blocked call start.
pub fn speed_up(edit links: Links, targets: [Rate]) {
  require targets.size == links.calls.size
  proved require sharing.are_allowed(links, targets) and none_can_start(links, 1)
  claim sharing.rose_toward(old links, links, targets) and none_can_start(links, 1)
  claim every at, call in links.calls { call.rate >= targets[at] or is_stuck(links, at) }
  claim if is_settled(old links) { is_settled(links) }

  hand_out(edit links, targets)
  proof stays_blocked(old links, links, 1)
}

// What happens to lesser calls never unblocks a more urgent one.
pub proof fn stays_blocked(before: Links, after: Links, lowest: Int) {
  require is_undisturbed(before, after, lowest)
  claim every at, call in before.calls {
    if call.request.priority >= lowest and is_blocked(before, at) { is_blocked(after, at) }
  }
}
