// The links and the calls on them. Only this module can change a rate, and it can't overfill a
// link.
import ./calls { Call, CallId, Request, load, owed, same_calls }
import ./fairness
import ./units { Priority, Rate, SiteId, top_priority }

pub type Links {
  pub readonly capacities: List<Rate>,  // what each link carries now
  pub readonly calls: List<Call> = [],  // oldest first

  // `loads[link][p - 1]` is what calls of priority p or above hold on that link.
  loads: List<[Int; top_priority]>,
}
  claim @loads.size == @capacities.size
  claim every call in @calls {
    call.request.from < @capacities.size and call.request.to < @capacities.size
  }
  claim every link in 0..@loads.size {
    every level in 0..top_priority { @loads[link][level] == load(@calls, link, level + 1) }
  }

  // **Capacity.** The rates granted on a link never add up to more than its capacity.
  claim every link in 0..@capacities.size { load(@calls, link, 1) <= @capacities[link] }

pub fn Links.new(capacities: [Rate]) -> Links {
  claim result.capacities == capacities and result.calls.is_empty()

  Links { capacities: copy capacities, loads: List.filled(capacities.size, [0; top_priority]) }
}

pub fn Links.find(self, id: CallId) -> Size? { @calls.find_where(call => call.id == id) }

pub fn Links.reaches(self, request: Request) -> Bool {
  request.from < @capacities.size and request.to < @capacities.size
}

// The room that a link would have without its calls below priority `lowest`.
pub fn Links.room_on(self, link: SiteId, lowest: Priority = 1) -> Int {
  require link < @capacities.size
  claim result == @capacities[link] - load(@calls, link, lowest)

  @capacities[link] - @loads[link][lowest - 1]
}

// The total of the rates that are granted on a link.
pub fn Links.used_on(self, link: SiteId) -> Int {
  require link < @capacities.size

  @capacities[link] - @room_on(link)
}

// Returns each link's total over the calls that cross it.
pub fn Links.add_up(self, amount: fn(Call, SiteId) -> Rate) -> List<Int> {
  claim result.size == @capacities.size
  claim every link, total in result {
    total == @calls.sum(call => if fairness.is_on(call, link) { amount(call, link) } else { 0 })
  }

  var totals = List.filled(@capacities.size, 0)
  for call in @calls {
    totals[call.request.from] += amount(call, call.request.from)
    totals[call.request.to] += amount(call, call.request.to)
  }

  totals
}

// The room that's free at both ends of a call.
pub fn Links.free_room(self, request: Request) -> Int {
  require @reaches(request)

  min(@room_on(request.from), @room_on(request.to))
}

// Both ends of a call have room for `rate` more, beside the calls of priority `lowest` or above.
pub spec fn Links.has_room(self, request: Request, rate: Int, lowest: Int) -> Bool {
  load(@calls, request.from, lowest) + rate <= (@capacities.get(request.from) else 0)
    and load(@calls, request.to, lowest) + rate <= (@capacities.get(request.to) else 0)
}

// A link's free room, less what calls of priority `lowest` or above are owed there.
pub spec fn Links.surplus(self, link: Int, lowest: Int) -> Int {
  (@capacities.get(link) else 0) - load(@calls, link, 1) - owed(@calls, link, lowest)
}

// Notes each call's rate, so that a step can be judged by its net effect.
pub fn Links.begin_step(edit self) {
  claim @capacities == old @capacities
  claim @calls
    == (old @calls).map(call => Call { ..call, previous_rate: call.rate, is_firm: false })

  for edit call in @calls {
    call.previous_rate = call.rate
    call.is_firm = false
  }
}

// This is the only way for a call to be let off sparing lesser ones.
pub fn Links.make_firm(edit self, chosen: [Size]) {
  proved require fairness.are_exposed(self, chosen)
  proved require any at in chosen { @calls[at].is_slowed() }
  claim @capacities == old @capacities and @calls.size == old @calls.size
  claim every at, call in old @calls {
    @calls[at] == Call { ..call, is_firm: call.is_firm or chosen.has(at) }
  }

  for next in chosen { @calls[next].is_firm = true }
}

pub fn Links.set_capacity(edit self, link: SiteId, capacity: Rate) {
  require link < @capacities.size
  proved require load(@calls, link, 1) <= capacity
  claim @capacities == (old @capacities).with_item_at(link, capacity) and @calls == old @calls

  @capacities[link] = capacity
}

// Adds a call that has no rate yet.
pub fn Links.add(edit self, id: CallId, request: Request) {
  require @reaches(request)
  claim @capacities == old @capacities
  claim @calls == old @calls + [Call { id, request }]

  @calls.push(Call { id, request })
}

pub fn Links.set_rate(edit self, at: Size, rate: Rate) {
  require at < @calls.size
  proved require @calls[at].request.accepts(rate)
  proved require rate <= @calls[at].rate + @free_room(@calls[at].request)
  claim @capacities == old @capacities
  claim @calls == (old @calls).with_item_at(at, Call {
    ..old @calls[at],
    rate,
    best_rate: max(old @calls[at].best_rate, rate),
  })

  call = @calls[at]
  add_load(edit @loads[call.request.from], call.request.priority, rate - call.rate)
  add_load(edit @loads[call.request.to], call.request.priority, rate - call.rate)
  @calls[at] = Call { ..call, rate, best_rate: max(call.best_rate, rate) }
}

pub fn Links.set_priority(edit self, at: Size, priority: Priority) {
  require at < @calls.size
  claim @capacities == old @capacities
  claim @calls == (old @calls).with_item_at(at, (old @calls[at]).with_priority(priority))

  call = @calls[at]
  @set_rate(at, 0)
  @calls[at] = @calls[at].with_priority(priority)
  @set_rate(at, call.rate)
}

fn add_load(edit loads: [Int; top_priority], priority: Priority, change: Int) {
  claim every level in 0..top_priority {
    loads[level] == (old loads)[level] + if level < priority { change } else { 0 }
  }

  for level in 0..priority { loads[level] += change }
}

pub fn Links.remove(edit self, ids: Set<CallId>) {
  claim @capacities == old @capacities
  claim @calls == (old @calls).filter(call => not ids.has(call.id))

  for at in reverse 0..@calls.size {
    invariant @calls == (old @calls)[..at] + (old @calls)[at..].filter(call => not ids.has(call.id))

    if ids.has(@calls[at].id) { @remove_at(at) }
  }
}

fn Links.remove_at(edit self, at: Size) {
  require at < @calls.size
  claim @capacities == old @capacities
  claim @calls == (old @calls).without(at)

  @set_rate(at, 0)
  _ = @calls.remove(at)
}
