// The switchboard, which decides every call's rate. Calls come and go only through `dial` and
// `end`.
part proofs/board

import ./blame { Blame, stay_explained }
import ./calls { CallId, Request, began_with, load, owed, same_best_rates }
import ./changes { Change, are_reported, are_truthful }
import ./choosing
import ./displacing { can_place }
import ./fairness {
  is_between_moves, is_fair, is_on, is_same_step, nobody_profits, none_has_faded, same_fades,
}
import ./growing { are_grown, grow, stay_at_limit }
import ./links { Links }
import ./restoring { is_settled, settle, speed_up, stays_blocked }
import ./sharing
import ./starting
import ./units { Priority, Rate, SiteId }

pub type Board { pub readonly links: Links }
  // **Restoring.** No call stays suspended if it would fit beside the calls of its own priority and
  // above, and none stays slowed while both of its links have room.
  claim is_settled(@links)

  // **Growing.** A call has had its preferred rate, unless one of its links is all held or owed.
  claim are_grown(@links.capacities, @links.calls)

  // **Rates.** A running call has at least its minimum, and at most its preferred rate.
  claim every call in @links.calls {
    call.rate == 0 or call.request.minimum <= call.rate <= call.request.preferred
  }

pub fn Board.new(capacities: [Rate]) -> Board {
  claim result.links.capacities == capacities and result.links.calls.is_empty()

  Board { links: Links(capacities) }
}

pub data Busy {}

// Adds a call, and returns what that did to the others.
pub fn Board.dial(edit self, id: CallId, request: Request) -> List<Change> {
  require @links.reaches(request)
  spec before = old @links

  claim terminates
  claim never panics except [
    Links.add_up,
    choosing.most_that_fit,
    choosing.Group.new,
    choosing.Group.count_within,
    choosing.Group.smallest,
    sharing.raise_each,
  ]

  // **Admission.** A call goes through exactly when its minimum fits beside the calls of its own
  // priority and above. If it doesn't, nobody is disturbed.
  claim succeeds == before.has_room(request, request.minimum, request.priority)
  claim if fails { identical(self, old self) }
  claim if succeeds {
    @links.calls.size == before.calls.size + 1
      and @links.calls.last() is some(call)
      and call.id == id
      and call.request == request
      and call.rate >= request.minimum
  }

  // **Owed room.** A call that gets more than its minimum leaves free all that its equals and more
  // urgent calls are owed. One that gets less than it prefers leaves no more than that.
  claim if succeeds and @links.calls.last() is some(call) {
    left = min(
      @links.surplus(request.from, request.priority),
      @links.surplus(request.to, request.priority),
    )
    (call.rate == request.minimum or left >= 0) and (call.rate == request.preferred or left <= 0)
  }

  // **Precedence.** No call is dropped, and one is slowed or suspended only if it's of lower
  // priority and the new call didn't fit in the free room.
  claim @links.capacities == before.capacities
  claim if succeeds { began_with(before.calls, @links.calls) }
  claim every at, call in before.calls {
    if @links.calls[at].rate < call.rate {
      call.request.priority < request.priority and not before.has_room(request, request.minimum, 1)
    }
  }

  // **Sparing.** By the end of the step, nobody has lost what they could have kept.
  claim if succeeds { is_fair(@links) and none_has_faded(@links) }

  // **Reporting.** Every change is reported and no other, and each loss names its cause.
  claim if succeeds { are_reported(before.calls, @links.calls, result) }
  claim if succeeds { are_truthful(@links, before.calls.size, result) }

  if not can_place(@links, request) { fail Busy {} }
  newest = @links.calls.size
  @links.begin_step()
  @links.add(id, request)
  spec added = @links
  prove began_with(before.calls, added.calls)
  prove none_has_faded(added)
  starting.start(edit @links, newest)
  spec lowest_kept = if before.has_room(request, request.minimum, 1) { 1 } else { request.priority }
  proof stays_blocked(added, @links, lowest_kept)
  prove restoring.none_can_start(@links, lowest_kept)
  proof same_fades(added, @links)
  blames = settle(edit @links, request.priority)
  spec settled = @links

  // Beyond its minimum, the new call gets only what nobody else can use.
  var targets = List<Rate>.filled(@links.calls.size, 0)
  targets[newest] = opening_rate(@links, request)
  prove settled.calls[newest].best_rate == request.minimum
  speed_up(edit @links, targets)
  proof gain_leaves_less(settled, @links, newest)
  proof stay_explained(settled, @links, blames)
  proof same_fades(added, @links)
  proof stay_at_limit(@links.capacities, before.calls, @links.calls)
  proof no_surplus_is_limit(@links, @links.calls[newest])
  changes.report(@links, blames, newest)
}

// The rate for a new call that's running at its minimum. It leaves what's owed to its equals and to
// more urgent calls, since it wouldn't be slowed to give that back.
fn opening_rate(links: Links, request: Request) -> Rate {
  require links.reaches(request)

  extra = min(
    unowed_room(links, request.from, request.priority),
    unowed_room(links, request.to, request.priority),
  )
  min(request.minimum + extra, request.preferred)
}

// The free room on a link that isn't owed to calls of priority `lowest` or above. They may be owed
// more than is free.
fn unowed_room(links: Links, link: SiteId, lowest: Priority) -> Int {
  require link < links.capacities.size
  claim result == max(links.surplus(link, lowest), 0)

  var room = links.room_on(link)
  for at, call in links.calls {
    invariant room == max(links.room_on(link) - owed(links.calls[..at], link, lowest), 0)

    if call.request.crosses(link) and call.request.priority >= lowest {
      room -= min(call.best_rate - call.rate, room)
    }
  }

  room
}

// Ends these calls together, so that none of them resumes in the room that another has left.
pub fn Board.end(edit self, ids: Set<CallId>) -> List<Change> {
  spec kept = (old @links.calls).filter(call => not ids.has(call.id))

  claim terminates
  claim never panics except [
    Links.add_up,
    choosing.most_that_fit,
    choosing.Group.new,
    choosing.Group.count_within,
    choosing.Group.smallest,
    sharing.raise_each,
    growing.promise_room,
  ]
  claim @links.capacities == old @links.capacities and @links.calls.size == kept.size
  claim began_with(kept, @links.calls)
  claim are_reported(kept, @links.calls, result)
  claim are_truthful(@links, kept.size, result)
  claim is_fair(@links) and none_has_faded(@links)

  // A call loses something only if a more urgent one resumes on one of its links.
  claim every at, call in kept {
    if @links.calls[at].rate < call.rate {
      any other in 0..kept.size {
        kept[other].rate == 0
          and @links.calls[other].rate > 0
          and kept[other].request.priority > call.request.priority
          and (is_on(kept[other], call.request.from) or is_on(kept[other], call.request.to))
      }
    }
  }

  @links.remove(ids)
  @links.begin_step()
  blames = give_out_room(edit @links)
  changes.report(@links, blames, blames.size)
}

// Sets what a link carries now, and returns what that did to the calls.
pub fn Board.set_capacity(edit self, link: SiteId, capacity: Rate) -> List<Change> {
  require link < @links.capacities.size
  spec before = old @links

  claim terminates
  claim never panics except [
    Links.add_up,
    choosing.most_that_fit,
    choosing.Group.new,
    choosing.Group.count_within,
    choosing.Group.smallest,
    sharing.raise_each,
    growing.promise_room,
  ]
  claim @links.capacities == before.capacities.with_item_at(link, capacity)

  // **Fading.** No call is ended, and none loses what it could have kept.
  claim @links.calls.size == before.calls.size and began_with(before.calls, @links.calls)
  claim is_fair(@links)
  claim are_reported(before.calls, @links.calls, result)
  claim are_truthful(@links, before.calls.size, result)

  // A fall that the rates still fit changes no call.
  claim if load(before.calls, link, 1) <= capacity <= before.capacities[link] { result.is_empty() }

  // No call grows, unless the new capacity leaves room that nobody holds or is owed.
  claim if are_grown(@links.capacities, before.calls) {
    same_best_rates(before.calls, @links.calls)
  }

  has_risen = capacity > @links.capacities[link]
  @links.begin_step()
  if capacity < @links.used_on(link) {
    starting.fade(edit @links, link, capacity)
  } else {
    @links.set_capacity(link, capacity)
    if not has_risen { return [] }
  }

  prove same_best_rates(before.calls, @links.calls)
  proof stay_at_limit(@links.capacities, before.calls, @links.calls)
  blames = give_out_room(edit @links)
  changes.report(@links, blames, blames.size)
}

// Gives a call a new priority, and returns what that did to the calls, itself included.
pub fn Board.set_priority(edit self, at: Size, priority: Priority) -> List<Change> {
  require at < @links.calls.size
  spec before = old @links.calls

  claim terminates
  claim never panics except [
    Links.add_up,
    choosing.most_that_fit,
    choosing.Group.new,
    choosing.Group.count_within,
    choosing.Group.smallest,
    sharing.raise_each,
  ]

  // **Changing priority.** No call is ended, and no other call's priority changes. Each keeps its
  // number, its age, the rest of its request, and the rate that it's restored to.
  claim @links.capacities == old @links.capacities and @links.calls.size == before.size
  claim every other, call in before {
    kept = @links.calls[other]
    kept.id == call.id
      and kept.request
        == if other == at { Request { ..call.request, priority } } else { call.request }
      and kept.best_rate == call.best_rate
      and kept.previous_rate == call.rate
  }

  // A call loses something only to one that resumes and now outranks it, and no more than it must.
  claim is_fair(@links) and none_has_faded(@links)
  claim are_reported(before, @links.calls, result)
  claim are_truthful(@links, before.size, result)

  @links.set_priority(at, priority)
  @links.begin_step()
  spec begun = @links
  prove none_has_faded(begun)

  // Nobody can grow, since as much of each link is held or owed as before.
  blames = settle(edit @links)
  proof same_fades(begun, @links)
  proof stay_at_limit(@links.capacities, before, @links.calls)
  changes.report(@links, blames, blames.size)
}

// Calls resume, are restored, and then grow. Returns who is to blame for each call's loss.
fn give_out_room(edit links: Links) -> List<Blame> {
  proved require is_between_moves(links)
    and every call in links.calls { call.best_rate >= max(call.previous_rate, 1) }
  claim is_same_step(old links, links) and is_settled(links)
  claim blame.explain_losses(links, result) and nobody_profits(links)
  claim are_grown(links.capacities, links.calls)
  claim if are_grown(links.capacities, old links.calls) {
    same_best_rates(old links.calls, links.calls)
  }

  blames = settle(edit links)
  spec settled = links
  grow(edit links)
  proof stay_explained(settled, links, blames)
  blames
}
