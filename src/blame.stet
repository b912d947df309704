// Works out who is to blame for each loss in a step, from its net effect so far. The order in which
// things happened doesn't matter, since callers never see it.
import ./calls { Call }
import ./links { Links }
import ./units { Priority, SiteId, top_priority }

// At each end of a call, the priority below which other calls may be slowed in order to spare it.
pub data Leeway { from: Priority, to: Priority }

pub type Blame =
  | no_loss
  | displaced_by(Size)  // the position of the more urgent call
  | needless(Leeway)    // It's suspended, but could be spared.

// Returns the blame for each call.
pub fn assign(links: Links) -> List<Blame> {
  var blames = List<Blame>.filled(links.calls.size, :no_loss)
  for priority in 1..top_priority + 1 {
    if not links.calls.any(call => call.has_lost() and call.request.priority == priority) {
      continue
    }

    pressures = pressures_on(links, priority)
    for next, call in links.calls {
      if call.has_lost() and call.request.priority == priority {
        blames[next] =
          blame_for(links, call, pressures[call.request.from], pressures[call.request.to])
      }
    }
  }

  blames
}

// What the calls of one priority are up against on one link.
data Pressure {
  // The least urgent of the more urgent calls that have started here, and the newest of those.
  displacer: Size?,

  // Only calls below the displacer's priority may be slowed, or one would pay for its equal.
  leeway: Priority,

  // The room that slowing them would leave for a call that this step suspended.
  room: Int,
}

fn pressures_on(links: Links, priority: Priority) -> List<Pressure> {
  displacers = find_displacers(links, priority)
  leeways: List<Priority> = displacers.map(found => if found is some(at) {
    links.calls[at].request.priority
  } else {
    priority
  })

  rooms = firm_rooms(links, priority, leeways)
  List.filled_by(rooms.size, link => Pressure {
    displacer: displacers[link],
    leeway: leeways[link],
    room: rooms[link],
  })
}

fn find_displacers(links: Links, priority: Priority) -> List<Size?> {
  var found = List<Size?>.filled(links.capacities.size, none)
  for next, call in links.calls {
    request = call.request
    if not call.has_started() or request.priority <= priority { continue }
    if is_named_over(links, next, found[request.from]) { found[request.from] = next }
    if is_named_over(links, next, found[request.to]) { found[request.to] = next }
  }

  found
}

// Of two calls that could be named, it's the less urgent, and then the newer.
fn is_named_over(links: Links, at: Size, rival: Size?) -> Bool {
  other = rival else return true
  (mine, theirs) = (links.calls[at].request.priority, links.calls[other].request.priority)
  mine < theirs or (mine == theirs and at > other)
}

fn firm_rooms(links: Links, priority: Priority, leeways: [Priority]) -> List<Int> {
  require leeways.size == links.capacities.size

  var rooms: List<Int> = links.capacities.map(capacity => Int(capacity))
  for call in links.calls {
    rooms[call.request.from] -= firm_rate(call, priority, leeways[call.request.from])
    rooms[call.request.to] -= firm_rate(call, priority, leeways[call.request.to])
  }

  rooms
}

// What a call keeps, even if that leaves one of this priority suspended.
fn firm_rate(call: Call, priority: Priority, leeway: Priority) -> Int {
  own = call.request.priority
  if own < priority or (own == priority and call.has_started()) { return 0 }
  if own < leeway { min(call.rate, call.request.minimum) } else { call.rate }
}

fn blame_for(links: Links, call: Call, from: Pressure, to: Pressure) -> Blame {
  request = call.request
  first = if is_short(links, call, request.from, from) { from.displacer } else { none }
  second = if is_short(links, call, request.to, to) { to.displacer } else { none }
  if either(links, first, second) is some(at) { return :displaced_by(at) }
  if call.is_running() and either(links, from.displacer, to.displacer) is some(at) {
    return :displaced_by(at)
  }

  :needless(Leeway { from: from.leeway, to: to.leeway })
}

// Whether this is a link that holds the call back.
fn is_short(links: Links, call: Call, link: SiteId, pressure: Pressure) -> Bool {
  if call.is_running() { links.room_on(link) == 0 } else { pressure.room < call.request.minimum }
}

fn either(links: Links, first: Size?, second: Size?) -> Size? {
  if first is some(at) and is_named_over(links, at, second) { first } else { second }
}
