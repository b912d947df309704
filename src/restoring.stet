// Gives returning room back, in the reverse of the order in which it was taken: suspended calls
// resume, and then slowed ones speed up.
part proofs/restoring

import ./blame { Blame, explain_losses }
import ./calls { Call, restored_rate, same_calls }
import ./displacing { can_place }
import ./fairness {
  is_between_moves, is_undisturbed, nobody_profits, none_has_faded, none_is_undercut, rank,
  running_rank, still_run, waiting_rank, were_only_raised,
}
import ./links { Links }
import ./pressures { Pressures }
import ./sharing { hand_out, is_stuck }
import ./sparing { next_to_spare, none_to_spare }
import ./starting { spare, take_rates_back, start }
import ./undercutting { find_clash }
import ./units { Priority, Rate, fade_priority, top_priority }

// A suspended call wouldn't fit even if every lesser call gave way.
pub spec fn is_blocked(links: Links, at: Int) -> Bool {
  call = links.calls.get(at) else return false
  not links.has_room(call.request, call.request.minimum, call.request.priority)
}

// No call of priority `lowest` or above is waiting for room that it could have.
pub spec fn none_can_start(links: Links, lowest: Int) -> Bool {
  every at, call in links.calls {
    if call.rate == 0 and call.request.priority >= lowest { is_blocked(links, at) }
  }
}

pub fn can_any_resume(links: Links) -> Bool {
  claim result == not none_can_start(links, 1)

  links.calls.any(call => not call.is_running() and can_place(links, call.request))
}

// There's nothing left to restore.
pub spec fn is_settled(links: Links) -> Bool {
  none_can_start(links, 1)
    and every at, call in links.calls { call.rate == call.best_rate or is_stuck(links, at) }
}

// The calls from `ceiling` up have nothing at stake in this step: none has lost anything or can
// start, and none that has started outranks another. A fade puts every call at stake.
pub spec fn is_decided(links: Links, ceiling: Int) -> Bool {
  if ceiling < fade_priority and not none_has_faded(links) { return false }
  none_can_start(links, ceiling) and every call in links.calls {
    (call.request.priority < ceiling or call.rate >= call.previous_rate)
      and (call.request.priority <= ceiling or not call.has_started())
  }
}

// Nobody has lost anything, and nobody can start.
pub spec fn is_quiet(links: Links) -> Bool {
  none_can_start(links, 1) and every call in links.calls { call.rate >= call.previous_rate }
}

// Starts every waiting call that can start, and speeds up the slowed ones. Returns who is to blame
// for each call's loss.
pub fn settle(edit links: Links, ceiling: Int = fade_priority) -> List<Blame> {
  proved require is_between_moves(links) and is_decided(links, ceiling)
  claim is_settled(links) and explain_losses(links, result) and nobody_profits(links)
  claim is_undisturbed(old links, links, ceiling)
  claim if is_quiet(old links) { is_undisturbed(old links, links, 1) }
  claim every at, call in old links.calls { links.calls[at].best_rate <= restored_rate(call) }

  blames = decide_who_runs(edit links, ceiling)
  spec decided = links
  proof fairness.nobody_has_sped_up(links)
  best_rates = links.calls.map(call => call.best_rate)
  speed_up(edit links, best_rates)
  proof blame.stay_explained(decided, links, blames)
  blames
}

// A suspended call has the same rights as a new one, or lesser calls could keep it off the line for
// good. Each one that resumes may make an earlier suspension needless, and sparing that call may
// let another resume, so this goes on until neither can happen, and nobody is undercut.
fn decide_who_runs(edit links: Links, ceiling: Int) -> List<Blame> {
  proved require is_between_moves(links) and is_decided(links, ceiling)
  claim is_between_moves(links) and none_can_start(links, 1) and explain_losses(links, result)
  claim is_undisturbed(old links, links, ceiling) and none_is_undercut(links)
  claim if is_quiet(old links) { identical(links, old links) }

  loop {
    // Every move leaves each slowed call's loss justified, so only suspensions are left to judge.
    invariant is_between_moves(links)

    // Each move puts a call on the line or speeds up a firm one, at a cost only to lower ranks.
    // So this lists both ranks of every priority, from `top_priority` down.
    decreases (
      still_lacking(links, running_rank(5)),
      still_lacking(links, waiting_rank(5)),
      still_lacking(links, running_rank(4)),
      still_lacking(links, waiting_rank(4)),
      still_lacking(links, running_rank(3)),
      still_lacking(links, waiting_rank(3)),
      still_lacking(links, running_rank(2)),
      still_lacking(links, waiting_rank(2)),
      still_lacking(links, running_rank(1)),
      still_lacking(links, waiting_rank(1)),
    )

    measured = Pressures(links)
    if not make_next_move(edit links, measured, ceiling) {
      blames = blame.assign(links, measured)
      proof displaced_are_blocked(links, blames)
      return blames
    }
  }
}

// The most urgent call goes first, and among equals one that was running. Undercutting is judged
// last, so that slowing comes first in every step that ends without it. Returns false if there's
// nothing left to do.
fn make_next_move(edit links: Links, measured: Pressures, ceiling: Int) -> Bool {
  proved require is_between_moves(links) and is_decided(links, ceiling) and measured.describe(links)
  claim is_between_moves(links) and is_decided(links, ceiling)
  claim is_undisturbed(old links, links, ceiling)
  claim if is_quiet(old links) { not result }
  claim if result {
    any level in waiting_rank(1)..=running_rank(top_priority) {
      has_advanced(old links, links, level)
    }
  }

  claim if not result {
    identical(links, old links)
      and none_to_spare(links, measured)
      and none_is_undercut(links)
      and every call in links.calls { not is_ready(links, call) }
  }

  waiting = highest_that_can_start(links, ceiling)
  if next_to_spare(links, measured) is some((at, leeway))
      and links.calls[at].request.priority >= (waiting else 1) {
    spare(edit links, at, leeway)
    proof one_more_runs(old links, links, at)
    proof stays_decided(old links, links, ceiling)
  } else if waiting is some(priority) {
    start_waiting(edit links, priority)
    proof stays_decided(old links, links, ceiling)
  } else if find_clash(links) is some(clash) {
    take_rates_back(edit links, clash)
    proof firm_call_gains(old links, links, clash.at)
    proof stays_decided(old links, links, ceiling)
  } else {
    return false
  }

  true
}

fn can_start(links: Links, call: Call) -> Bool {
  require links.reaches(call.request)

  call.rate == 0 and call.previous_rate == 0 and can_place(links, call.request)
}

spec fn is_ready(links: Links, call: Call) -> Bool {
  call.rate == 0
    and call.previous_rate == 0
    and links.has_room(call.request, call.request.minimum, call.request.priority)
}

fn highest_that_can_start(links: Links, ceiling: Int) -> Priority? {
  claim if result is some(priority) {
    priority < ceiling
      and any call in links.calls { call.request.priority == priority and is_ready(links, call) }
  } else {
    every call in links.calls {
      call.request.priority >= ceiling or not is_ready(links, call)
    }
  }

  ready = links.calls.filter(call => call.request.priority < ceiling and can_start(links, call))
  ready.max_by(call => call.request.priority).map(call => call.request.priority)
}

// Starts the waiting calls of one priority that fit, oldest first.
fn start_waiting(edit links: Links, priority: Priority) {
  proved require is_between_moves(links)
  claim is_between_moves(links) and is_undisturbed(old links, links, priority)
  claim none_started(old links, links, priority + 1)
  claim if any call in old links.calls {
    call.request.priority == priority and is_ready(old links, call)
  } {
    has_advanced(old links, links, waiting_rank(priority))
  }

  spec var started: Size? = none

  for next in 0..links.calls.size {
    invariant is_between_moves(links) and is_undisturbed(old links, links, priority)
    invariant if started is some(at) {
      at < next
        and rank(links.calls[at]) == waiting_rank(priority)
        and (old links).calls[at].rate == 0
        and links.calls[at].rate > 0
    } else {
      identical(links, old links) and every at in 0..next {
        links.calls[at].request.priority != priority or not is_ready(links, links.calls[at])
      }
    }

    call = links.calls[next]
    if call.request.priority == priority and can_start(links, call) {
      start(edit links, next)
      spec started = next
    }
  }

  prove if started is not none { has_advanced(old links, links, waiting_rank(priority)) } by {
    if started is some(at) { one_more_runs(old links, links, at) }
  }
}

// Of the calls of priority `lowest` or above, none that was waiting has started since.
spec fn none_started(before: Links, after: Links, lowest: Int) -> Bool {
  before.calls.size == after.calls.size and every at, call in before.calls {
    if call.request.priority >= lowest and call.previous_rate == 0 {
      after.calls[at].rate <= call.rate
    }
  }
}

// Hands out free room, which never lets a blocked call start.
pub fn speed_up(edit links: Links, targets: [Rate]) {
  require targets.size == links.calls.size
  proved require sharing.are_allowed(links, targets) and none_can_start(links, 1)
  claim sharing.rose_toward(old links, links, targets) and none_can_start(links, 1)
  claim every at, call in links.calls { call.rate >= targets[at] or is_stuck(links, at) }
  claim if is_settled(old links) { is_settled(links) }
  claim were_only_raised(old links, links)

  hand_out(edit links, targets)
  proof stays_blocked(old links, links, 1)
  prove every at, call in old links.calls {
    if call.rate == 0 { links.calls[at].rate == 0 }
  } by {
    blocked_stays_off(old links, links, at)
  }
}
