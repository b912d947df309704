// Generated traffic, in which the audit follows every step.
import sim
import /src/exchange { Crowd, Street }
import /src/protocol { page_size }

fn Street.dial_any(edit self, priority: Int, largest_minimum: Int, stretch: Int = 1) {
  from = Sim.below(@phones.size)
  to = (from + 1 + Sim.below(@phones.size - 1)) % @phones.size
  minimum = 1 + Sim.below(largest_minimum)
  @dial((from, to, priority, minimum + Sim.below(stretch * largest_minimum), minimum))
}

// Takes a step that keeps about `crowd` calls in progress.
fn Street.take_any_step(edit self, crowd: Int) {
  match Sim.below(30) {
    0 => @reconnect(Sim.below(@phones.size))
    1 => @let_ring(35s)
    _ if Sim.below(crowd) < @audit.calls.size => @hang_up(sim.one_of(@audit.calls).id)
    else => @dial_any(1 + Sim.below(5), 9)
  }
}

fn Street.set_any_capacity(edit self) {
  link = Sim.below(@phones.size)
  listed = @state.sites[link].capacity
  @set_capacity(link, min(Sim.below(listed * 3 / 2), listed))
}

// The call's dialer changes it, after everyone else has been refused.
fn Street.set_any_priority(edit self) {
  if @audit.calls.is_empty() { return }
  call = sim.one_of(@audit.calls)
  for site in 0..@phones.size {
    if site == call.from { continue }
    line = "PRIORITY {call.id} {1 + Sim.below(5)}"
    if site == call.to {
      expect @send(site, line) fails :not_allowed
    } else {
      expect @send(site, line) fails :no_such_call
    }
  }

  @set_priority(call.id, 1 + Sim.below(5))
}

test "what callers are told always keeps the rules, and all of it is recorded" (crowd: Crowd) {
  var street = Street([24, 16, 12, 20])
  for _ in 0..80 { street.take_any_step(crowd) }
}

test "the rules hold while links fade and come back" (crowd: Crowd) {
  var street = Street([24, 16, 12, 20])
  for _ in 0..80 {
    street.take_any_step(crowd)
    if Sim.below(2) == 0 { street.set_any_capacity() }
  }
}

test "the rules hold while priorities change" (crowd: Crowd) {
  var street = Street([24, 16, 12, 20])
  for _ in 0..80 {
    street.take_any_step(crowd)
    street.set_any_priority()
    if Sim.below(8) == 0 { street.set_any_capacity() }
  }
}

// Traffic that's spread evenly seldom sets off a chain. This fills the links, leaves calls waiting
// at every priority, lets lesser calls take the room at their far ends, and then dials urgently.
test "the rules hold for steps that set off chains of displacements" (crowd: Crowd) {
  (capacity_changes, priority_changes) = each((0, 0), (10, 0), (2, 20))
  site_count = 5 + Sim.below(4)
  var street = Street(List.filled_by(site_count, _ => 4 + Sim.below(crowd)))
  for _ in 0..4 {
    for priority in [1, 2, 1, 3, 2, 1, 4, 3, 2, 1, 5] {
      for _ in 0..4 {
        if street.audit.calls.size < page_size { street.dial_any(priority, 5) }
      }
    }

    for _ in 0..capacity_changes { street.set_any_capacity() }
    for _ in 0..priority_changes { street.set_any_priority() }
    for call in copy street.audit.calls {
      if call.priority > 2 + Sim.below(3) { street.hang_up(call.id) }
    }
  }
}

test "the rules hold where slowing urgent calls makes room for lesser ones" (crowd: Crowd) {
  var street = Street([24, 16, 12, 20])
  for _ in 0..25 {
    street.dial_any(2 + Sim.below(2), 4)
    street.dial_any(4 + Sim.below(2), 4, stretch: 3)
    street.dial_any(1, 4)
    street.set_any_capacity()
    while street.audit.calls.size > 6 + crowd { street.hang_up(sim.one_of(street.audit.calls).id) }
  }
}
