// Notices on an urgent call's link, and the counts that keep them from crowding it.
import sim
import tasks
import /src/calls { Call, CallId }
import /src/exchange {
  Crowd, Street, a, b, c, center, city_names, clinic, d, depot, e, f, letters, shelter,
}

// The longest names make the longest notices, so that a few calls are enough for a flood.
const long_names: List<Text> = letters.map(letter => letter.repeat(64))

// Call 1 is an urgent one to the center, and depot's routine calls fill the rest of that link.
fn crowded_city() -> Street {
  var street = Street([264, 64, 256, 256], city_names)
  street.send(shelter, "DIAL center 5 8 8")
  for _ in 0..256 { street.send(depot, "DIAL center 1 1 1") }
  for id in 1..=257 { street.send(center, "ANSWER {id}") }
  _ = street.receive(center)
  street
}

// Has depot displace all of its routine calls, and let them resume.
fn Street.make_round(edit self, to: Str = "center") {
  @send(depot, "DIAL {to} 2 256 256")
  @send(depot, "HANGUP {@last_call()}")
}

// Depot's call 258 is at priority 1, and suspended. At 3 it suspends all 256 of clinic's.
fn city_with_seesaw() -> Street {
  var street = Street([264, 64, 256, 256], city_names)
  street.send(shelter, "DIAL center 5 8 8")
  for _ in 0..256 { street.send(clinic, "DIAL center 2 1 1") }
  street.send(depot, "DIAL center 3 256 256")
  street.send(depot, "PRIORITY 258 1")
  for id in 1..=258 { street.send(center, "ANSWER {id}") }
  _ = tasks.sleep(1m)
  _ = street.receive(center)
  street
}

// For five minutes, `flood` runs ten times a second, and call 1's words have to arrive within two.
fn Street.talk_through(edit self, flood: fn(edit Street)) {
  bytes_per_second = 32_000
  var unread = 0
  for _ in 0..3_000 {
    flood(edit self)
    _ = @receive(depot)

    @send(shelter, "SAY 1 the roof is down")
    sent = @receive(center)
    unread += sent.size
    expect sent.ends_with("HEAR 1 the roof is down\n")
    expect unread <= 2 * bytes_per_second

    _ = tasks.sleep(100ms)
    unread = max(unread - bytes_per_second / 10, 0)
  }
}

// ## A model of the counts

// The bytes that callers have received, by dialing site, priority and link.
type Tally = Map<(Size, Int, Size), Int>

fn Street.count_notices(edit self, edit tally: Tally, from: Size, priority: Int) {
  for link in 0..@phones.size {
    text = @receive(link)
    for line in text.lines() {
      if not line.starts_with("OK") {
        tally.get_or_insert((from, priority, link), 0) += line.size + 1
      }
    }
  }
}

// In 32 ms, a quarter of a link carries a byte for each kbit/s.
fn Street.drain(self, edit tally: Tally, ticks: Int) {
  _ = tasks.sleep(32ms * ticks)
  for key in tally.keys() {
    tally[key] = max(tally[key] - ticks * @audit.capacities[key.2], 0)
  }
}

// Nothing that this sends is added to the tally.
fn Street.set_uncounted(edit self, link: Size, rate: Int) {
  @send(Sim.below(@phones.size), "CAPACITY {@name(link)} {rate}")
  @audit.capacities[link] = rate
  for site in 0..@phones.size { _ = @receive(site) }
}

fn Street.must_wait(self, tally: Tally, from: Size, priority: Int, own: CallId? = none) -> Bool {
  @board_calls().any(call => {
    ends = [call.request.from, call.request.to]
    call.rate > 0
      and call.id != own
      and call.request.priority > priority
      and ends.any(link => (tally.get((from, priority, link)) else 0) > 16_384)
  })
}

fn Street.set_counted_priority(edit self, edit tally: Tally, call: Call, priority: Int) {
  from = call.request.from
  line = "PRIORITY {call.id} {priority}"
  if priority != call.request.priority and @must_wait(tally, from, priority, call.id) {
    expect @send(from, line) fails :too_fast
  } else {
    @send(from, line)
  }

  @count_notices(edit tally, from, priority)
}

// ## Tests

test "a site's dials wait for its notices to drain, on its own links or any other" {
  to = each("center", "clinic")
  var street = crowded_city()
  for _ in 0..2 {
    street.make_round(to)
    expect street.receive(center).size == if to == "center" { 13_139 } else { 13_100 }
  }

  for _ in 0..2 {
    expect street.make_round(to) fails :too_fast
    expect street.send(depot, "DIAL shelter 2 1 1") fails :too_fast
    expect street.receive(center).is_empty() and street.last_call() == 259
    _ = tasks.sleep(1s)
  }

  street.make_round(to)
}

test "notices hold back only their own site and priority, and only for a more urgent call" {
  var street = crowded_city()
  for _ in 0..2 { street.make_round() }
  street.send(clinic, "DIAL center 2 1 1")
  street.send(clinic, "HANGUP 260")
  street.send(depot, "HANGUP 2")
  _ = tasks.sleep(200ms)  // The routine calls used up the burst at their priority.
  street.send(depot, "DIAL center 1 1 1")
  expect street.make_round() fails :too_fast

  street.send(shelter, "HANGUP 1")
  street.make_round()
}

test "a count drains at the capacity that its link had at each moment" {
  var street = crowded_city()
  for _ in 0..2 { street.make_round() }
  expect street.receive(center).size == 26_278
  _ = tasks.sleep(1s)
  street.send(center, "CAPACITY center 8")
  _ = tasks.sleep(6s)
  expect street.send(depot, "DIAL clinic 2 1 1") fails :too_fast
  _ = tasks.sleep(1s)
  street.send(depot, "DIAL clinic 2 1 1")
}

test "the notices of a change of capacity hold nobody back" {
  var street = crowded_city()
  _ = tasks.sleep(200ms)  // The routine calls used up the burst at their priority.
  for rate in [8, 264, 8, 264, 8, 264, 8] { street.send(center, "CAPACITY center {rate}") }
  expect street.receive(center).size > 2 * 16_384
  street.send(center, "CAPACITY center 264")
  street.send(depot, "HANGUP 2")
  street.send(each(center, shelter, depot), "DIAL clinic {each(1..=5)} 1 1")
}

test "urgent words arrive within two seconds while a lesser site floods for five minutes" {
  var street = crowded_city()
  street.talk_through(city => {
    loop {
      city.make_round() catch :too_fast { break }
    }
  })
}

test "urgent words arrive within two seconds while a lesser call keeps changing its priority" {
  higher = each(2, 3)  // At 2 it displaces nobody, and only its own notices flood the link.
  var street = city_with_seesaw()
  street.talk_through(city => {
    for _ in 0..1_000 {
      priority = if city.priority_of(258) == 1 { higher } else { 1 }
      city.send(depot, "PRIORITY 258 {priority}") catch :too_fast { break }
    }

    _ = city.receive(clinic)
  })
}

test "a change's notices hold back only its own site, at the priority that it asked for" {
  var street = city_with_seesaw()
  for priority in [3, 1, 3, 1] { street.send(depot, "PRIORITY 258 {priority}") }
  _ = street.receive(center)
  before = street.board_calls()
  expect street.send(depot, "PRIORITY 258 3") fails :too_fast
  expect street.send(depot, "DIAL shelter 3 1 1") fails :too_fast
  expect street.receive(center).is_empty() and street.board_calls() == before

  street.send(clinic, "PRIORITY 2 3")
  street.send(clinic, "DIAL shelter 3 1 1")
  priority = each(1, 2, 4, 5)
  street.send(depot, "DIAL shelter {priority} 1 1")
  street.send(depot, "PRIORITY 258 {priority}")
}

test "a call that's lowered isn't held back for its own sake" {
  var street = Street([1, 1])
  street.send(a, "DIAL b 5 1 1")
  for round in 0..3_000 {
    for priority in [1, 5] { street.send(a, "PRIORITY 1 {priority}") }
    if round >= 255 { _ = tasks.sleep(200ms) }  // The counts still grow faster than they drain.
  }

  expect street.receive(b).size > 2 * 16_384
}

// Link a carries an urgent call from b, and a crowd from c. Site d keeps slowing or suspending the
// crowd at either of its ends, and at every priority that can.
test "however a site floods, a link with a more urgent call keeps up" (crowd: Crowd) {
  capacity = crowd * 2 + 1
  var street = Street([capacity, 1, crowd * 2, crowd * 2], long_names)
  street.send(b, "DIAL {long_names[a]} 5 1 1")
  for _ in 0..crowd { street.send(c, "DIAL {long_names[a]} 1 2 1") }
  for id in 1..=crowd + 1 { street.send(a, "ANSWER {id}") }
  _ = street.receive(a)

  var unread = 0, largest_round = 0
  for _ in 0..300 {
    _ = tasks.sleep(200ms)
    unread = max(unread - capacity * 25, 0)

    to = sim.one_of([a, c])
    rate = crowd + Sim.below(crowd + 1)
    street.send(d, "DIAL {long_names[to]} {2 + Sim.below(3)} {rate} {rate}") catch :too_fast {
      continue
    }

    if Sim.below(3) == 0 {
      street.drop_and_sign_in(d)
    } else {
      street.send(sim.one_of([d, to]), "HANGUP {street.last_call()}")
    }

    // Each of the three priorities may be ahead by its allowance and one more round.
    sent = street.receive(a).size
    largest_round = max(largest_round, sent)
    unread += sent
    expect unread <= 3 * (16_384 + largest_round)
  }
}

test "when calls end together, the changes count for the one whose dial changed the most" {
  var street = Street([101, 1, 100, 100, 1_000, 1_000], long_names)
  street.send(b, "DIAL {long_names[a]} 5 1 1")
  for _ in 0..100 { street.send(c, "DIAL {long_names[a]} 1 1 1") }
  for id in 1..=101 { street.send(a, "ANSWER {id}") }
  _ = street.receive(a)

  // The warnings to a are just within the allowance, and the calls' resuming goes over it.
  street.send(e, "DIAL {long_names[f]} 4 300 300")
  street.send(e, "DIAL {long_names[c]} 3 100 100")
  street.send(e, "DIAL {long_names[f]} 2 300 300")
  expect street.receive(a).size <= 16_384
  street.drop_and_sign_in(e)

  expect street.send(e, "DIAL {long_names[f]} 3 1 1") fails :too_fast
  for priority in [2, 4] { street.send(e, "DIAL {long_names[f]} {priority} 1 1") }
}

test "nothing is counted for a link on which nobody gets the notice" {
  var street = Street([2, 1, 1])
  street.send(b, "DIAL a 5 1 1")
  street.send(c, "DIAL a 1 1 1")
  street.send(a, "ANSWER 2")

  // One more byte would be too many, but the only caller to tell at a is the one who has left.
  street.add_to_count(2, a, 16_384 - "RING 2 c 1 1\n".size)
  street.drop_and_sign_in(a)
  street.send(c, "DIAL a 1 1 1")
}

// No site dials often enough here to meet the pace for dialing.
test "a dial waits exactly when its own notices are crowding a more urgent call" (crowd: Crowd) {
  (do_links_fade, do_priorities_change) = each((false, false), (true, false), (true, true))
  var street = Street([40, 40, 40, 40], long_names), tally = Tally()
  for site in 0..4 { _ = street.sign_in(site) }  // Each call rings for two callers.

  for step in 0..crowd + 200 {
    from = if step < crowd { a } else { Sim.below(4) }
    to = if step < crowd { b } else { (from + 1 + Sim.below(3)) % 4 }
    (priority, rate) = if step < crowd {
      (1, 1)
    } else {
      sim.one_of([(2, 38), (2, 38), (3, 38), (1 + Sim.below(5), 1)])
    }

    line = "DIAL {long_names[to]} {priority} {rate} {rate}"
    if street.must_wait(tally, from, priority) {
      expect street.send(from, line) fails :too_fast
    } else {
      street.send(from, line) catch :busy {}
    }

    street.count_notices(edit tally, from, priority)
    for call in street.board_calls().filter(call => call.id > crowd) {
      if Sim.below(40) > call.request.minimum + 2 { continue }
      street.send(sim.one_of([call.request.from, call.request.to]), "HANGUP {call.id}")
      street.count_notices(edit tally, call.request.from, call.request.priority)
    }

    if do_priorities_change {
      for call in street.board_calls().filter(call => call.id > crowd) {
        street.set_counted_priority(edit tally, call, 1 + Sim.below(4))
      }
    }

    street.drain(edit tally, Sim.below(6))
    if do_links_fade and Sim.below(8) == 0 {
      street.set_uncounted(Sim.below(4), sim.one_of([40, 40, 40, 1 + Sim.below(40)]))
    }
  }
}
