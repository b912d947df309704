// Names the call or the link that's to blame for each loss, once a step has decided who runs.
part proofs/blame

import ./calls { Call }
import ./fairness {
  accounts_for, could_keep, has_faded, is_between_moves, is_displaced_by, is_displaced_by_fade,
  is_modest, is_on,
}
import ./links { Links }
import ./pressures { Pressure, Pressures, is_named_over, presses_on }
import ./sparing { none_to_spare }
import ./units { SiteId }

pub type Blame =
  | no_loss
  | displaced_by(Size)  // the position of the more urgent call
  | faded(SiteId)       // the link that no longer has room for it

// Each call that has lost something names a call or a link that displaced it.
pub spec fn explain_losses(links: Links, blames: [Blame]) -> Bool {
  blames.size == links.calls.size and every at, call in links.calls {
    if call.rate < call.previous_rate { is_right(links, call, blames[at]) }
  }
}

spec fn is_right(links: Links, call: Call, verdict: Blame) -> Bool {
  match verdict {
    :no_loss => call.rate >= call.previous_rate
    :displaced_by(at) => at < links.calls.size and is_displaced_by(links, call, links.calls[at])
    :faded(link) => is_displaced_by_fade(links, call, link)
  }
}

// Returns the blame for each call.
pub fn assign(links: Links, measured: Pressures) -> List<Blame> {
  proved require is_between_moves(links) and none_to_spare(links, measured)
  claim result.size == links.calls.size
  claim every at, call in links.calls { is_right(links, call, result[at]) }

  var blames = List<Blame>.filled(links.calls.size, :no_loss)
  for next, call in links.calls {
    if not call.has_lost() { continue }
    (from, to) = measured.at_ends(call)
    blames[next] = blame_for(links, call, from, to)
  }

  blames
}

fn blame_for(links: Links, call: Call, from: Pressure, to: Pressure) -> Blame {
  proved require links.reaches(call.request) and call.has_lost()
  proved require from.describes(links, call.request.from, call.request.priority)
  proved require to.describes(links, call.request.to, call.request.priority)
  proved require call.rate == 0
    or accounts_for(links, call, call.request.from)
    or accounts_for(links, call, call.request.to)
  proved require call.rate > 0
    or min(from.room_by_slowing, to.room_by_slowing) < call.request.minimum
  proved require is_modest(links) and links.calls.has(call)
  claim is_right(links, call, result)

  proof only_a_start_is_short(links, call, call.request.from)  // The cause may be at this end,
  proof only_a_start_is_short(links, call, call.request.to)    // or at the other.

  // If a fade alone is enough to suspend the call, it hasn't given way to those that resumed.
  if is_fade_enough(call, from) { return :faded(call.request.from) }
  if is_fade_enough(call, to) { return :faded(call.request.to) }

  (at_from, at_to) = (shortage(call, from), shortage(call, to))
  is_from_named = if at_from == at_to {
    from.displacer is some(at) and is_named_over(links, at, to.displacer)
  } else {
    Int(at_from) > Int(at_to)
  }

  if is_from_named { cause_on(call.request.from, from) } else { cause_on(call.request.to, to) }
}

// Whether a suspended call wouldn't fit on a faded link even if nobody had resumed.
fn is_fade_enough(call: Call, pressure: Pressure) -> Bool {
  not call.is_running() and pressure.room_after_fade is some(room) and room < call.request.minimum
}

// How well a link explains a call's loss, from worst to best.
type Shortage =
  | not_short    // It doesn't lack enough to explain the loss.
  | short        // It does. For a suspended call, there's no more to say.
  | full         // It also has no free room, so a slowed call can't speed up.
  | full_anyway  // It would have none even with lesser calls slowed, and only urgent ones started.

fn shortage(call: Call, pressure: Pressure) -> Shortage {
  if not call.is_running() {
    return if pressure.room_by_slowing < call.request.minimum { :short } else { :not_short }
  }

  if pressure.shortfall < call.previous_rate - call.rate { return :not_short }
  if pressure.fair_room == 0 {
    :full_anyway
  } else if pressure.free_room == 0 {
    :full
  } else {
    :short
  }
}

// A link that's short with no displacer has faded.
fn cause_on(link: SiteId, pressure: Pressure) -> Blame {
  if pressure.displacer is some(at) { :displaced_by(at) } else { :faded(link) }
}
