// The two moves that a step is made of: starting a call that was waiting, and sparing one that an
// earlier move suspended.
import ./blame { Leeway }
import ./calls { Call, Request }
import ./displacing { can_place, place }
import ./links { Links }
import ./sharing { hand_out_at }
import ./units { Priority, SiteId, top_priority }

// Starts a new call, or one that was suspended before this step, at its minimum.
pub fn start(edit links: Links, at: Size) {
  require at < links.calls.size
  proved require links.calls[at].rate == 0 and can_place(links, links.calls[at].request)

  request = links.calls[at].request
  if links.free_room(request) >= request.minimum { return links.set_rate(at, request.minimum) }
  undo_starts_below(edit links, request.priority)
  place(edit links, at)
  give_back(edit links, request.priority)
}

// Puts back a call that this step needn't have suspended.
pub fn spare(edit links: Links, at: Size, leeway: Leeway) {
  require at < links.calls.size

  request = links.calls[at].request
  undo_starts_below(edit links, request.priority + 1)
  slow_for(edit links, at, request.from, leeway.from)
  slow_for(edit links, at, request.to, leeway.to)
  place(edit links, at)
  give_back(edit links, request.priority)
}

// A call that started earlier in the step may hold room that others now have a better right to, so
// it waits for its turn again. Nobody has been told yet.
fn undo_starts_below(edit links: Links, priority: Int) {
  for next in 0..links.calls.size {
    call = links.calls[next]
    if call.has_started() and call.request.priority < priority { links.set_rate(next, 0) }
  }
}

// Slows the calls below `leeway` on one link, until only lesser calls are in the way of call `at`.
fn slow_for(edit links: Links, at: Size, link: SiteId, leeway: Priority) {
  request = links.calls[at].request
  while links.room_on(link, request.priority) < request.minimum {
    next = next_to_slow(links.calls, link, request.priority, leeway) else panic("slowing is enough")
    lack = request.minimum - links.room_on(link, request.priority)
    links.set_rate(next, max(links.calls[next].rate - lack, links.calls[next].request.minimum))
  }
}

// The lowest priority goes first. So as to disturb few, the next is then one that has been slowed
// already, the one with the most to give, and the newest.
fn next_to_slow(all: [Call], link: SiteId, lowest: Priority, leeway: Priority) -> Size? {
  positions = List<Size>.filled_by(all.size, at => at).filter(at => {
    request = all[at].request
    request.crosses(link) and lowest <= request.priority < leeway and all[at].rate > request.minimum
  })

  positions.min_by(at => {
    call = all[at]
    (call.request.priority, not call.has_lost(), call.request.minimum - call.rate, -at)
  })
}

// A suspension frees room at the call's far end too. Those who lost something in this step have
// the first right to it, or they would have lost it to whoever took it, however low their priority.
fn give_back(edit links: Links, priority: Priority) {
  if not links.calls.any(call => may_regain(links, call)) { return }

  // Below the call that has just been placed, the lowest priority is still the first to be slowed.
  rates = links.calls.map(call => call.rate)
  previous_rates = links.calls.map(call => call.previous_rate)
  slow_below(edit links, priority)
  for level in reverse 1..top_priority + 1 {
    hand_out_at(edit links, rates, level)
    hand_out_at(edit links, previous_rates, level)
  }
}

fn may_regain(links: Links, call: Call) -> Bool {
  if not call.has_lost() { return false }
  request = call.request
  room =
    min(links.room_on(request.from, request.priority), links.room_on(request.to, request.priority))
  room >= if call.is_running() { 1 } else { request.minimum }
}

fn slow_below(edit links: Links, priority: Priority) {
  for next in 0..links.calls.size {
    call = links.calls[next]
    if call.request.priority < priority and call.rate > call.request.minimum {
      links.set_rate(next, call.request.minimum)
    }
  }
}
