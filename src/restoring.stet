// Gives returning room back, in the reverse of the order in which it was taken: suspended calls
// resume, and then slowed ones speed up.
import ./blame { Blame, Leeway }
import ./calls { Call, same_calls }
import ./displacing { can_place }
import ./links { Links }
import ./sharing { hand_out, is_stuck }
import ./starting { spare, start }
import ./units { Priority, Rate }

// A suspended call wouldn't fit even if every lesser call gave way.
pub spec fn is_blocked(links: Links, at: Int) -> Bool {
  call = links.calls.get(at) else return false
  not links.has_room(call.request, call.request.minimum, call.request.priority)
}

// No call of priority `lowest` or above is waiting for room that it could have.
pub spec fn none_can_start(links: Links, lowest: Int) -> Bool {
  every at, call in links.calls {
    if call.rate == 0 and call.request.priority >= lowest { is_blocked(links, at) }
  }
}

// There's nothing left to restore.
pub spec fn is_settled(links: Links) -> Bool {
  none_can_start(links, 1)
    and every at, call in links.calls { call.rate == call.best_rate or is_stuck(links, at) }
}

// The calls are the same, and none of priority `lowest` or above has lost anything.
pub spec fn is_undisturbed(before: Links, after: Links, lowest: Int) -> Bool {
  before.capacities == after.capacities
    and same_calls(before.calls, after.calls)
    and every at, call in before.calls {
      call.request.priority < lowest or call.rate <= after.calls[at].rate
    }
}

// Starts every waiting call that can start, and speeds up the slowed ones. Returns who is to blame
// for each call's loss.
pub fn settle(edit links: Links) -> List<Blame> {
  claim links.capacities == old links.capacities and same_calls(old links.calls, links.calls)
  claim is_settled(links)

  blames = decide_who_runs(edit links)
  best_rates = links.calls.map(call => call.best_rate)
  speed_up(edit links, best_rates)
  blames
}

// A suspended call has the same rights as a new one, or lesser calls could keep it off the line for
// good. Each one that resumes may make an earlier suspension needless, and sparing that call may
// let another resume, so this goes on until neither can happen.
fn decide_who_runs(edit links: Links) -> List<Blame> {
  loop {
    blames = blame.assign(links)
    waiting = highest_that_can_start(links)
    if next_to_spare(links, blames) is some((at, leeway))
        and links.calls[at].request.priority >= (waiting else 1) {
      spare(edit links, at, leeway)
    } else if waiting is some(priority) {
      start_waiting(edit links, priority)
    } else {
      return blames
    }
  }
}

// The most urgent goes first, and then the smallest, which leaves the most room for the others.
fn next_to_spare(links: Links, blames: [Blame]) -> (Size, Leeway)? {
  var needless = List<(Size, Leeway)>()
  for at, each in blames {
    if each is :needless(leeway) { needless.push((at, leeway)) }
  }

  needless.min_by(((at, _)) => (-links.calls[at].request.priority, links.calls[at].request.minimum))
}

fn can_start(links: Links, call: Call) -> Bool {
  call.rate == 0 and call.previous_rate == 0 and can_place(links, call.request)
}

fn highest_that_can_start(links: Links) -> Priority? {
  var highest: Priority? = none
  for call in links.calls {
    if call.request.priority > (highest else 0) and can_start(links, call) {
      highest = call.request.priority
    }
  }

  highest
}

// Starts the waiting calls of one priority that fit, oldest first.
fn start_waiting(edit links: Links, priority: Priority) {
  claim is_undisturbed(old links, links, priority)

  for next in 0..links.calls.size {
    call = links.calls[next]
    if call.request.priority == priority and can_start(links, call) { start(edit links, next) }
  }
}

// Hands out free room, which never lets a blocked call start.
pub fn speed_up(edit links: Links, targets: [Rate]) {
  require targets.size == links.calls.size
  proved require sharing.are_allowed(links, targets) and none_can_start(links, 1)
  claim sharing.rose_toward(old links, links, targets) and none_can_start(links, 1)
  claim every at, call in links.calls { call.rate >= targets[at] or is_stuck(links, at) }
  claim if is_settled(old links) { is_settled(links) }

  hand_out(edit links, targets)
  proof stays_blocked(old links, links, 1)
}

// What happens to lesser calls never unblocks a more urgent one.
pub proof fn stays_blocked(before: Links, after: Links, lowest: Int) {
  require is_undisturbed(before, after, lowest)
  claim every at, call in before.calls {
    if call.request.priority >= lowest and is_blocked(before, at) { is_blocked(after, at) }
  }
}
