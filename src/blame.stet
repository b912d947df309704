// Works out who is to blame for each loss in a step, from its net effect so far. The order in which
// things happened doesn't matter, since callers never see it.
import ./calls { Call }
import ./links { Links }
import ./units { Priority, Rate, SiteId, top_priority }

// At each end of a call, the priority below which other calls may be slowed in order to spare it.
pub data Leeway { from: Priority, to: Priority }

pub type Blame =
  | no_loss
  | displaced_by(Size)  // the position of the more urgent call
  | needless(Leeway)    // It's suspended, but could be spared.

// Returns the blame for each call.
pub fn assign(links: Links) -> List<Blame> {
  var blames = List<Blame>.filled(links.calls.size, :no_loss)
  for priority in 1..top_priority + 1 {
    if not links.calls.any(call => call.has_lost() and call.request.priority == priority) {
      continue
    }

    pressures = pressures_on(links, priority)
    for next, call in links.calls {
      if call.has_lost() and call.request.priority == priority {
        blames[next] =
          blame_for(links, call, pressures[call.request.from], pressures[call.request.to])
      }
    }
  }

  blames
}

// What the calls of one priority are up against on one link.
data Pressure {
  // The least urgent of the more urgent calls that have started here, and the newest of those.
  displacer: Size?,

  // Only calls below the displacer's priority may be slowed, or one would pay for its equal.
  leeway: Priority,

  room_by_slowing: Int,  // what that would leave for a call that this step suspended
  free_room: Int,
  fair_room: Int,  // with lesser calls slowed, and only more urgent ones started
  shortfall: Int,  // what the more urgent calls lacked, once the lesser ones were slowed
}

fn pressures_on(links: Links, priority: Priority) -> List<Pressure> {
  displacers = find_displacers(links, priority)
  leeways: List<Priority> = displacers.map(found => {
    if found is some(at) { links.calls[at].request.priority } else { priority }
  })

  firm = add_up(links, (call, link) => firm_rate(call, priority, leeways[link]))
  fair = add_up(links, (call, _) => fair_rate(call, priority))
  wanted = add_up(links, (call, _) => wanted_rate(call, priority))
  List.filled_by(links.capacities.size, link => Pressure {
    displacer: displacers[link],
    leeway: leeways[link],
    room_by_slowing: links.capacities[link] - firm[link],
    free_room: links.room_on(link),
    fair_room: links.capacities[link] - fair[link],
    shortfall: wanted[link] - links.capacities[link],
  })
}

fn find_displacers(links: Links, priority: Priority) -> List<Size?> {
  var found = List<Size?>.filled(links.capacities.size, none)
  for next, call in links.calls {
    request = call.request
    if not call.has_started() or request.priority <= priority { continue }
    if is_named_over(links, next, found[request.from]) { found[request.from] = next }
    if is_named_over(links, next, found[request.to]) { found[request.to] = next }
  }

  found
}

// Of two calls that could be named, it's the less urgent, and then the newer.
fn is_named_over(links: Links, at: Size, rival: Size?) -> Bool {
  other = rival else return true
  (mine, theirs) = (links.calls[at].request.priority, links.calls[other].request.priority)
  mine < theirs or (mine == theirs and at > other)
}

// Returns each link's total over the calls that cross it.
fn add_up(links: Links, amount: fn(Call, SiteId) -> Rate) -> List<Int> {
  var totals = List.filled(links.capacities.size, 0)
  for call in links.calls {
    totals[call.request.from] += amount(call, call.request.from)
    totals[call.request.to] += amount(call, call.request.to)
  }

  totals
}

// What a call keeps, even if that leaves one of this priority suspended.
fn firm_rate(call: Call, priority: Priority, leeway: Priority) -> Rate {
  own = call.request.priority
  if own < priority or (own == priority and call.has_started()) { return 0 }
  if own < leeway { min(call.rate, call.request.minimum) } else { call.rate }
}

fn fair_rate(call: Call, priority: Priority) -> Rate {
  if call.has_started() and call.request.priority <= priority { return 0 }
  if call.request.priority < priority { min(call.rate, call.request.minimum) } else { call.rate }
}

fn wanted_rate(call: Call, priority: Priority) -> Rate {
  if call.has_started() { return fair_rate(call, priority) }
  if call.request.priority < priority { return min(call.previous_rate, call.request.minimum) }
  if call.is_running() { call.previous_rate } else { 0 }
}

fn blame_for(links: Links, call: Call, from: Pressure, to: Pressure) -> Blame {
  (first, second) = (from.strength(call), to.strength(call))
  if first > 0
      and from.displacer is some(at)
      and (first > second or (first == second and is_named_over(links, at, to.displacer))) {
    return :displaced_by(at)
  }

  if second > 0 and to.displacer is some(at) { return :displaced_by(at) }
  :needless(Leeway { from: from.leeway, to: to.leeway })
}

// How well this link explains a call's loss, or 0 if it doesn't.
fn Pressure.strength(self, call: Call) -> Int {
  if not call.is_running() {
    return if @room_by_slowing < call.request.minimum { 1 } else { 0 }
  }

  if @shortfall < call.previous_rate - call.rate { return 0 }
  if @fair_room == 0 { 3 } else if @free_room == 0 { 2 } else { 1 }
}
