// Runs traffic through the exchange, and checks the rules against what callers are told. It takes
// nothing from the board, so it also covers the code between the board and the wire.
import sim
import tasks
import ./audit { Audit, Known, by_link }
import ./history { Event }

const letters: List<Text> = ["a", "b", "c", "d", "e", "f", "g", "h"]

// An exchange with one caller at each site.
type Street { state: Exchange, phones: List<CallerId> = [], audit: Audit, entry_count: Int = 0 }

fn Street.new(capacities: [Int], names: [Text] = letters) -> Street {
  all_sites = List.filled_by(capacities.size, at => Site {
    name: names[at],
    capacity: capacities[at],
    max_priority: 5,
    operator: true,
  })

  state = Exchange(all_sites, all_sites.map(site => site.capacity), 0, 0)
  var street = Street { state, audit: Audit { capacities } }
  for site in 0..capacities.size {
    phone = street.sign_in(site)
    street.phones.push(phone)
  }

  street
}

fn Street.name(self, site: Size) -> Text { @state.sites[site].name }

fn Street.sign_in(edit self, site: Size) -> CallerId {
  var tx = Tx.for_test()
  @state.join(edit tx, @name(site)) else panic("the site is empty")
}

fn Street.drop_and_sign_in(edit self, site: Size) {
  var tx = Tx.for_test()
  @state.leave(edit tx, @phones[site], Clock.monotonic())
  @phones[site] = @sign_in(site)
}

fn number(word: Str) -> Int { word.to_int() else panic("{word} isn't a number") }

fn Street.send(edit self, site: Size, line: Str) {
  :command(command) = protocol.parse(line) else panic("it isn't a command")
  var tx = Tx.for_test()
  @state.run(edit tx, @phones[site], command, Clock.monotonic())
}

// Has a site's caller read all that's waiting for them.
fn Street.receive(edit self, site: Size) -> Text {
  @state.callers.note_received(@phones[site], Int.max_value())
  @state.callers.take_output(@phones[site]).text
}

// ## Following a step

fn Street.label(self, call: Known) -> Label {
  Label { id: call.id, from: @name(call.from), to: @name(call.to), priority: call.priority }
}

fn Street.culprit(self, id: Int) -> Culprit {
  if id != by_link { return :call(@label(@audit.call(id))) }
  :link(@name(@audit.faded else panic("a link is named, but none has faded")))
}

fn Street.expected_notice(self, call: Known) -> Text {
  if call.by is some(id) {
    effect = if call.rate == 0 { "SUSPENDED" } else { "SLOWED" }
    return match @culprit(id) {
      :call(by) => "{effect} {call.id} {call.rate} BY {id} {by.from} {by.to} {by.priority}"
      :link(site) => "{effect} {call.id} {call.rate} BY LINK {site}"
    }
  }

  "{if call.previous_rate == 0 { "RESUMED" } else { "RAISED" }} {call.id} {call.rate}"
}

// Notes what a site's caller has been sent, and returns the notices about rates.
fn Street.listen(edit self, site: Size) -> List<Text> {
  var heard = List<Text>()
  output = @state.callers.take_output(@phones[site])
  for line in output.text.lines() {
    words = line.words().list()
    match words {
      ["ENDED", id, _] => @audit.calls.retain(call => call.id != number(id))
      ["OK" | "SLOWED" | "SUSPENDED" | "RESUMED" | "RAISED", id, rate, ..] => {
        edit call = @audit.calls.first_where(each => each.id == number(id))
          else panic("a notice is about a call in progress")
        call.rate = number(rate)
        call.by = words.get(4).map(word => if word == "LINK" { by_link } else { number(word) })
        if words[0] != "OK" { heard.push(line) }
      }
      ["CAPACITY" | "PRIORITY", ..] => heard.push(line)
      else => {}
    }
  }

  heard
}

// Both ends and nobody else must hear of each change once, and the history must say the same.
fn Street.finish_step(
  edit self,
  dialed: CallId? = none,
  set: CapacityChange? = none,
  relabeled: Known? = none,
) {
  var heard = List<List<Text>>()
  for site in 0..@phones.size { heard.push(@listen(site)) }
  changed = @audit.calls.filter(call => call.rate != call.previous_rate and call.id != dialed)
  for site, lines in heard {
    theirs = changed.filter(call => call.ends().has(site))
    var expected = theirs.map(call => @expected_notice(call))
    if set is some(change) and change.site == @name(site) {
      expected.insert(0, "CAPACITY {change.site} {change.capacity}")
    }

    if relabeled is some(call) and call.ends().has(site) {
      expected.insert(0, "PRIORITY {call.id} {call.priority}")
    }

    expect lines == expected
  }

  var events = changed.map(call => Event.rate(RateChange {
    call: @label(call),
    previous_rate: call.previous_rate,
    rate: call.rate,
    by: call.by.map(id => @culprit(id)),
  }))

  if set is some(change) { events.insert(0, :capacity(change)) }
  entries = List.filled_by(
    events.size,
    at => (@entry_count + at + 1, Entry { at: Clock.now(), event: events[at] }),
  )
  expect @state.backlog.next_batch() == entries
  var tx = Tx.for_test()
  @state.backlog.remove_oldest(edit tx, entries.size)
  @entry_count += entries.size

  // A change that nobody was told of would show here.
  expect @state.call_lines(0)
    == @audit.calls.map(call => "CALL {@label(call)} {call.rate} {call.preferred} {call.minimum}")
  @audit.finish_step()
}

// ## What callers do

// A dial's sites, priority, preferred rate and minimum.
type Terms = (Size, Size, Int, Int, Int)

fn Street.dial(edit self, terms: Terms) {
  (from, to, priority, preferred, minimum) = terms
  call = Known { id: @state.last_call + 1, from, to, priority, preferred, minimum }
  has_right = @audit.has_right_to_run(call)
  @send(from, "DIAL {@name(to)} {priority} {preferred} {minimum}") catch refusal {
    is_down = call.ends().any(link => @audit.capacities[link] == 0)
    expect refusal == if is_down { Refusal.link_down } else { Refusal.busy }
    expect not has_right and @state.backlog.is_empty()
    return @finish_step()
  }

  expect has_right
  if @audit.free_room(call) >= minimum { expect @state.backlog.is_empty() }
  @audit.calls.push(call)
  @finish_step(call.id)
  expect @audit.call(call.id).rate == @audit.unowed_room(call).clamp(minimum, preferred)
}

fn Street.hang_up(edit self, id: CallId) {
  @send(@audit.call(id).to, "HANGUP {id}")
  @finish_step()
  expect @audit.calls.all(call => call.id != id)
}

fn Street.set_capacity(edit self, link: Size, capacity: Int) {
  operator = Sim.below(@phones.size)
  change = CapacityChange {
    site: @name(link),
    previous_capacity: @audit.capacities[link],
    capacity,
    listed_capacity: @state.sites[link].capacity,
    operator: @name(operator),
  }

  before = @rates()
  @send(operator, "CAPACITY {@name(link)} {capacity}")
  @audit.set_capacity(link, capacity)
  is_harmless = capacity <= change.previous_capacity and @audit.faded is none
  @finish_step(set: if capacity == change.previous_capacity { none } else { change })
  expect @audit.calls.size == before.size
  if is_harmless { expect @rates() == before }
}

fn Street.set_priority(edit self, id: CallId, priority: Int) {
  before = @audit.calls
  at = before.find_where(call => call.id == id) else panic("the call is in progress")
  @send(before[at].from, "PRIORITY {id} {priority}")
  @audit.calls[at].priority = priority
  @finish_step(relabeled: if priority == before[at].priority { none } else { @audit.call(id) })
  expect @audit.calls.map(call => (call.id, call.best_rate))
    == before.map(call => (call.id, call.best_rate))
}

fn Street.reconnect(edit self, site: Size) {
  for call in copy @audit.calls {
    // A call that was left ringing here would have nobody at this end to tell.
    if call.to == site {
      @send(site, "ANSWER {call.id}") catch :no_such_call {}
    }
  }

  @drop_and_sign_in(site)
  @finish_step()
  expect @audit.calls.all(call => not call.ends().has(site))
}

fn Street.let_ring(edit self, time: Duration) {
  _ = tasks.sleep(time)
  var tx = Tx.for_test()
  @state.end_unanswered(edit tx, Clock.monotonic())
  @finish_step()
}

// ## Steps in which one displacement leads to another

// In these, the last dial suspends the call from b to c. That lets the one from c to d resume,
// which suspends the one from a to d, and so frees room on a after the dial has made its choice
// there.
const a = 0
const b = 1
const c = 2
const d = 3
const e = 4
const f = 5

fn Street.dial_all(edit self, dials: [Terms]) {
  for terms in dials { @dial(terms) }
}

fn Street.rates(self) -> List<Int> { @audit.calls.map(call => call.rate) }

test "a call isn't slowed or suspended while its equal resumes in its room" {
  var street = Street([9, 4, 4, 4, 99, 5])
  street.dial_all([(a, f, 1, 5, each(2, 5)), (f, e, 2, 5, 5), (c, d, 2, 4, 4), (b, c, 3, 4, 4)])

  // The last dial chooses the call to e, as the one that it can slow or else as the newer. If that
  // call can be slowed, it has to come first to get all of its rate.
  can_slow = each(true, false)
  if can_slow { street.dial((a, e, 1, 4, 1)) }
  street.dial((a, d, 1, 4, 4))
  if not can_slow { street.dial((a, e, 1, 4, 4)) }
  street.hang_up(2)
  expect street.rates() == [0, 0, 4, 4, 4]

  street.dial((a, b, 5, 4, 4))
  expect street.rates() == if can_slow { [0, 4, 0, 4, 0, 4] } else { [0, 4, 0, 0, 4, 4] }
}

test "a call is spared if slowing another is enough by the end of the step" {
  var street = Street([10, 4, 4, 4, 99])
  street.dial_all([(c, d, 2, 4, 4), (b, c, 3, 4, 4), (a, e, each(1..5), 4, 2), (a, d, 1, 2, 2)])
  street.dial_all([(a, e, 1, 4, 4), (a, b, 5, 4, 4)])
  expect street.rates() == [4, 0, 2, 0, 4, 4]
}

// ## What a displaced call is owed

const city_names: List<Text> = ["center", "shelter", "depot", "clinic"]
const center = 0
const shelter = 1
const depot = 2
const clinic = 3

fn city_after(dials: [Terms]) -> Street {
  var street = Street([64, 64, 100, 100], city_names)
  street.dial_all(dials)
  street
}

test "a routine call leaves a suspended one its room, and grows once that isn't owed" {
  var street = city_after([(shelter, center, 4, 64, 32), (depot, center, 5, 40, 40)])
  street.dial((depot, center, 1, 24, 1))
  expect street.rates() == [0, 40, 1]

  if each(true, false) {
    street.hang_up(2)
    expect street.rates() == [63, 1]
    street.hang_up(3)
    expect street.rates() == [64]
  } else {
    street.hang_up(1)
    expect street.rates() == [40, 24]
  }
}

test "a slowed call is owed room at its far end too" {
  var street = city_after([(shelter, center, 4, 48, 16), (depot, center, 5, 40, 40)])
  street.dial((clinic, shelter, 1, 40, 8))
  expect street.rates() == [24, 40, 16]
  street.hang_up(2)
  expect street.rates() == [48, 16]
}

test "owed room goes only to a more urgent call, or to reach a minimum" {
  (priority, minimum, rate) = each((4, 8, 16), (5, 8, 40), (1, 30, 30))
  var street = city_after([(shelter, center, 4, 48, 16), (depot, center, 5, 40, 40)])
  street.dial((clinic, shelter, priority, 40, minimum))
  expect street.rates() == [24, 40, rate]
}

test "a new call leaves its suspended equal the room to resume in" {
  var street = city_after([(shelter, center, 2, 48, 48), (depot, center, 5, 40, 40)])
  street.dial((depot, center, 2, 24, 8))
  expect street.rates() == [0, 40, 8]
  street.hang_up(2)
  expect street.rates() == [48, 16]
}

// ## Calls that would be slowed in vain

// The center's link is full, and slowing call 1 would let call 2 resume at the depot.
fn city_with_call_waiting(waiting_rate: Int, others: [Terms]) -> Street {
  var street = Street([64, 99, 48, 99], city_names)
  street.dial_all([(center, depot, 4, 32, 8), (depot, center, 2, waiting_rate, waiting_rate)])
  street.dial((shelter, depot, 4, 16, 16))
  street.dial_all(others)
  street
}

// Takes 16 from the center's link in either way, and returns the rates of the earlier calls.
fn Street.squeeze_center(edit self) -> List<Int> {
  count = @audit.calls.size
  if each(true, false) { @set_capacity(center, 48) } else { @dial((clinic, center, 5, 16, 16)) }
  copy @rates()[..count]
}

test "the urgent call keeps all of its rate, though the waiting one would have taken less" {
  var street = city_with_call_waiting(12, List.filled(8, (shelter, center, 1, 4, 4)))
  expect street.squeeze_center() == [32, 0, 16, 4, 4, 4, 4, 0, 0, 0, 0]
}

test "once a call has taken its room back, an equal is slowed, but a more urgent call isn't" {
  (priority, rates) = each((4, [30, 0, 16, 4, 14]), (5, [30, 0, 16, 18, 0]))
  var street =
    city_with_call_waiting(14, [(shelter, center, priority, 18, 2), (shelter, center, 1, 14, 14)])
  expect street.squeeze_center() == rates
}

test "the urgent call is still slowed to spare one that the waiting call couldn't suspend" {
  var street =
    city_with_call_waiting(12, [(clinic, center, each(2, 3), 20, 20), (shelter, center, 1, 12, 12)])
  expect street.squeeze_center() == [28, 0, 16, 20, 0]
}

test "the calls that go in the urgent one's place are chosen as for any dial" {
  var street = Street([64, 99, 64, 99], city_names)
  street.dial_all([(center, depot, 4, 32, 8), (depot, center, 2, 20, 20)])
  street.dial_all([(shelter, depot, 4, 24, 24), (depot, center, 1, 8, 8)])
  street.dial_all(List.filled(3, (shelter, center, 1, 8, 8)))
  expect street.squeeze_center() == [32, 0, 24, 8, 8, 0, 0]
}

test "a lesser call may resume in room that the slowed one couldn't have kept" {
  var street = Street([64, 99, 48, 99], city_names)
  street.dial_all([(center, depot, 4, 32, 8), (depot, shelter, 2, 16, 16)])
  street.dial_all([(shelter, depot, 4, 16, 16), (shelter, center, 1, 32, 32)])
  expect street.squeeze_center() == [16, 16, 16, 32]
}

test "a call that kept its rate in one step is slowed as usual in the next" {
  var street = city_with_call_waiting(16, [(shelter, center, 1, 32, 32)])
  for capacity in [48, 64] { street.set_capacity(center, capacity) }
  street.hang_up(2)
  expect street.state.board.links.calls.all(call => not call.is_firm)
  expect street.squeeze_center() == [16, 16, 32]
}

// ## Generated traffic

fn Street.dial_any(edit self, priority: Int, largest_minimum: Int, stretch: Int = 1) {
  from = Sim.below(@phones.size)
  to = (from + 1 + Sim.below(@phones.size - 1)) % @phones.size
  minimum = 1 + Sim.below(largest_minimum)
  @dial((from, to, priority, minimum + Sim.below(stretch * largest_minimum), minimum))
}

// Takes a step that keeps about `crowd` calls in progress.
fn Street.take_any_step(edit self, crowd: Int) {
  match Sim.below(30) {
    0 => @reconnect(Sim.below(@phones.size))
    1 => @let_ring(35s)
    _ if Sim.below(crowd) < @audit.calls.size => @hang_up(sim.one_of(@audit.calls).id)
    else => @dial_any(1 + Sim.below(5), 9)
  }
}

type Crowd = Int where 1 <= it <= 30

test "what callers are told always keeps the rules, and all of it is recorded" (crowd: Crowd) {
  var street = Street([24, 16, 12, 20])
  for _ in 0..80 { street.take_any_step(crowd) }
}

fn Street.set_any_capacity(edit self) {
  link = Sim.below(@phones.size)
  listed = @state.sites[link].capacity
  @set_capacity(link, min(Sim.below(listed * 3 / 2), listed))
}

test "the rules hold while links fade and come back" (crowd: Crowd) {
  var street = Street([24, 16, 12, 20])
  for _ in 0..80 {
    street.take_any_step(crowd)
    if Sim.below(2) == 0 { street.set_any_capacity() }
  }
}

// The call's dialer changes it, after everyone else has been refused.
fn Street.set_any_priority(edit self) {
  if @audit.calls.is_empty() { return }
  call = sim.one_of(@audit.calls)
  for site in 0..@phones.size {
    if site == call.from { continue }
    line = "PRIORITY {call.id} {1 + Sim.below(5)}"
    if site == call.to {
      expect @send(site, line) fails :not_allowed
    } else {
      expect @send(site, line) fails :no_such_call
    }
  }

  @set_priority(call.id, 1 + Sim.below(5))
}

test "the rules hold while priorities change" (crowd: Crowd) {
  var street = Street([24, 16, 12, 20])
  for _ in 0..80 {
    street.take_any_step(crowd)
    street.set_any_priority()
    if Sim.below(8) == 0 { street.set_any_capacity() }
  }
}

// Traffic that's spread evenly seldom sets off a chain. This fills the links, leaves calls waiting
// at every priority, lets lesser calls take the room at their far ends, and then dials urgently.
test "the rules hold for steps that set off chains of displacements" (crowd: Crowd) {
  (capacity_changes, priority_changes) = each((0, 0), (10, 0), (2, 20))
  site_count = 5 + Sim.below(4)
  var street = Street(List.filled_by(site_count, _ => 4 + Sim.below(crowd)))
  for _ in 0..4 {
    for priority in [1, 2, 1, 3, 2, 1, 4, 3, 2, 1, 5] {
      for _ in 0..4 {
        if street.audit.calls.size < page_size { street.dial_any(priority, 5) }
      }
    }

    for _ in 0..capacity_changes { street.set_any_capacity() }
    for _ in 0..priority_changes { street.set_any_priority() }
    for call in copy street.audit.calls {
      if call.priority > 2 + Sim.below(3) { street.hang_up(call.id) }
    }
  }
}

test "the rules hold where slowing urgent calls makes room for lesser ones" (crowd: Crowd) {
  var street = Street([24, 16, 12, 20])
  for _ in 0..25 {
    street.dial_any(2 + Sim.below(2), 4)
    street.dial_any(4 + Sim.below(2), 4, stretch: 3)
    street.dial_any(1, 4)
    street.set_any_capacity()
    while street.audit.calls.size > 6 + crowd { street.hang_up(sim.one_of(street.audit.calls).id) }
  }
}

// ## Speech

test "a speaker is held back only by unread words of their own priority and above" (crowd: Crowd) {
  var street = Street([9_000, 9_000])
  for id in 1..=crowd {
    street.dial((a, b, 1 + Sim.below(5), 100, 100))
    street.send(b, "ANSWER {id}")
  }

  var unread = List<(Int, Int)>()  // each line's priority and size
  for _ in 0..300 {
    _ = tasks.sleep(1s)  // This keeps every speaker within their rate.
    call = sim.one_of(street.audit.calls)
    words = "x".repeat(Sim.below(1_000))
    ahead = unread.sum(((priority, size)) => if priority < call.priority { 0 } else { size })
    if ahead < 64 << 10 {
      street.send(a, "SAY {call.id} {words}")
      unread.push((call.priority, "HEAR {call.id} {words}\n".size))
    } else {
      expect street.send(a, "SAY {call.id} {words}") fails :too_fast
    }

    // The hearer is sent notices too, and now and then catches up.
    street.send(a, "DIAL b 1 1 1")
    street.send(a, "HANGUP {street.state.last_call}")
    if Sim.below(200) == 0 {
      _ = street.receive(b)
      unread.clear()
    }
  }
}

// ## Floods

type Throng = Int where 33 <= it <= 256

test "a site displaces 8,192 calls in one burst, give or take a dial" (throng: Throng) {
  var street = Street([throng, throng])
  for _ in 0..throng { street.send(a, "DIAL b 1 1 1") }

  var displaced = 0
  loop {
    count = max(throng - Sim.below(32), 32)
    street.send(b, "DIAL a 2 {count} {count}") catch :too_fast { break }
    street.send(b, "HANGUP {street.state.last_call}")
    displaced += count
  }

  expect 8_192 - 32 < displaced < 8_192 + throng

  // The wait is never longer than for any other dial, and other priorities don't share it.
  street.send(b, "DIAL a 3 1 1")
  street.send(b, "HANGUP {street.state.last_call}")  // While it runs, the notices count too.
  _ = tasks.sleep(200ms)
  street.send(b, "DIAL a 2 1 1")
}

test "changes to a priority alter 8,192 rates in one burst, give or take one" (throng: Throng) {
  var street = Street([throng, throng + 1, 1])
  for _ in 0..throng { street.send(a, "DIAL b 4 1 1") }
  (large, small) = (throng + 1, throng + 2)
  street.send(b, "DIAL a 5 {throng} {throng}")
  street.send(b, "DIAL c 1 1 1")

  var altered = throng
  loop {
    street.send(b, "PRIORITY {large} 3")
    street.send(b, "PRIORITY {large} 5") catch :too_fast { break }
    altered += throng + 1  // The call itself resumes.
    expect altered < 8_192 + throng
  }

  expect altered > 8_192 - 32 and street.state.call(large).request.priority == 3

  // A change that alters no rate doesn't wait, and one that does waits no longer than a dial.
  street.send(b, "PRIORITY {small} 5")
  _ = tasks.sleep(200ms)
  street.send(b, "PRIORITY {large} 5")
}

test "changes and dials that alter no rate don't hold each other back" {
  var street = Street([2, 2])
  street.send(a, "DIAL b 1 1 1")
  for turn in 0..510 { street.send(a, "PRIORITY 1 {2 - turn % 2}") }
  for id in 2..258 {
    street.send(a, "DIAL b 2 1 1")
    street.send(a, "HANGUP {id}")
  }

  street.send(b, "DIAL a 3 2 2")
  street.send(b, "PRIORITY 258 1")
  street.send(a, "PRIORITY 1 2")
  expect street.receive(a).contains("PRIORITY 1 2\nRESUMED 1 1\n")
}

// Has depot change a call between priorities 1 and 2 until it's refused, and returns how often.
fn Street.seesaw(edit self, id: CallId) -> Int {
  for count in 0..50_000 {
    @send(depot, "PRIORITY {id} {3 - @state.call(id).request.priority}") catch :too_fast {
      return count
    }
  }

  panic("it was never refused")
}

test "a flood of changes doesn't bury the next call's RING" {
  var street = Street([64, 64, 48], city_names)
  street.send(depot, "DIAL center 1 1 1")
  expect street.seesaw(1) == 512
  street.send(depot, "PRIORITY 1 1")
  _ = tasks.sleep(1s)
  expect street.seesaw(1) == 10

  street.send(shelter, "DIAL center 4 32 32")
  sent = street.receive(center)
  expect sent.ends_with("RING 2 shelter 4 32\n") and sent.size < 8_000
}

test "changes don't make the words late on a call that nearly fills its link" {
  var street = Street([64, 64, 48], city_names), unread = 0
  street.send(shelter, "DIAL center 4 56 56")
  street.send(depot, "DIAL center 1 1 1")
  for id in [1, 2] { street.send(center, "ANSWER {id}") }
  for _ in 0..1_200 {
    _ = street.seesaw(2)
    street.send(shelter, "SAY 1 {"x".repeat(641)}")
    unread += street.receive(center).size
    expect unread <= 3 * 8_000

    _ = tasks.sleep(100ms)
    unread = max(unread - 800, 0)
  }
}

// Every call fits, and the notices drain quickly, so no other limit is met.
test "a site may make 256 changes to each priority at once, and then five a second" (crowd: Crowd) {
  var street = Street([9_000, 9_000, 9_000]), left = [[256; 3]; 2]
  for id in 1..=crowd { street.send(id % 2, "DIAL c 1 1 1") }
  for _ in 0..12 {
    id = 1 + Sim.below(crowd)
    (site, first) = (id % 2, Sim.below(3))
    for turn in 0..600 - Sim.below(600) {
      level = (first + turn % 2) % 3
      line = "PRIORITY {id} {level + 1}"
      if street.state.call(id).request.priority == level + 1 {
        street.send(site, line)
      } else if left[site][level] > 0 {
        street.send(site, line)
        left[site][level] -= 1
      } else {
        expect street.send(site, line) fails :too_fast
      }
    }

    // Dials and refused changes use none of it, and the other refusals come first.
    street.send(site, "DIAL c {first + 1} 1 1")
    street.send(site, "HANGUP {street.state.last_call}")
    expect street.send(c, "PRIORITY {id} {first + 1}") fails :not_allowed

    fifths = sim.one_of([0, 1, 7, 300])
    _ = tasks.sleep(200ms * fifths)
    for edit levels in left {
      for edit count in levels { count = min(count + fifths, 256) }
    }
  }
}

// ## Notices on an urgent call's link

// Call 1 is an urgent one to the center, and depot's routine calls fill the rest of that link.
fn crowded_city() -> Street {
  var street = Street([264, 64, 256, 256], city_names)
  street.send(shelter, "DIAL center 5 8 8")
  for _ in 0..256 { street.send(depot, "DIAL center 1 1 1") }
  for id in 1..=257 { street.send(center, "ANSWER {id}") }
  _ = street.receive(center)
  street
}

// Has depot displace all of its routine calls, and let them resume.
fn Street.make_round(edit self, to: Str = "center") {
  @send(depot, "DIAL {to} 2 256 256")
  @send(depot, "HANGUP {@state.last_call}")
}

test "a site's dials wait for its notices to drain, on its own links or any other" {
  to = each("center", "clinic")
  var street = crowded_city()
  for _ in 0..2 {
    street.make_round(to)
    expect street.receive(center).size == if to == "center" { 13_139 } else { 13_100 }
  }

  for _ in 0..2 {
    expect street.make_round(to) fails :too_fast
    expect street.send(depot, "DIAL shelter 2 1 1") fails :too_fast
    expect street.receive(center).is_empty() and street.state.last_call == 259
    _ = tasks.sleep(1s)
  }

  street.make_round(to)
}

test "notices hold back only their own site and priority, and only for a more urgent call" {
  var street = crowded_city()
  for _ in 0..2 { street.make_round() }
  street.send(clinic, "DIAL center 2 1 1")
  street.send(clinic, "HANGUP 260")
  street.send(depot, "HANGUP 2")
  _ = tasks.sleep(200ms)  // The routine calls used up the burst at their priority.
  street.send(depot, "DIAL center 1 1 1")
  expect street.make_round() fails :too_fast

  street.send(shelter, "HANGUP 1")
  street.make_round()
}

test "a count drains at the capacity that its link had at each moment" {
  var street = crowded_city()
  for _ in 0..2 { street.make_round() }
  expect street.receive(center).size == 26_278
  _ = tasks.sleep(1s)
  street.send(center, "CAPACITY center 8")
  _ = tasks.sleep(6s)
  expect street.send(depot, "DIAL clinic 2 1 1") fails :too_fast
  _ = tasks.sleep(1s)
  street.send(depot, "DIAL clinic 2 1 1")
}

test "the notices of a change of capacity hold nobody back" {
  var street = crowded_city()
  _ = tasks.sleep(200ms)  // The routine calls used up the burst at their priority.
  for rate in [8, 264, 8, 264, 8, 264, 8] { street.send(center, "CAPACITY center {rate}") }
  expect street.receive(center).size > 2 * 16_384
  street.send(center, "CAPACITY center 264")
  street.send(depot, "HANGUP 2")
  street.send(each(center, shelter, depot), "DIAL clinic {each(1..=5)} 1 1")
}

// For five minutes, `flood` runs ten times a second, and call 1's words have to arrive within two.
fn Street.talk_through(edit self, flood: fn(edit Street)) {
  bytes_per_second = 32_000
  var unread = 0
  for _ in 0..3_000 {
    flood(edit self)
    _ = @receive(depot)

    @send(shelter, "SAY 1 the roof is down")
    sent = @receive(center)
    unread += sent.size
    expect sent.ends_with("HEAR 1 the roof is down\n")
    expect unread <= 2 * bytes_per_second

    _ = tasks.sleep(100ms)
    unread = max(unread - bytes_per_second / 10, 0)
  }
}

test "urgent words arrive within two seconds while a lesser site floods for five minutes" {
  var street = crowded_city()
  street.talk_through(city => {
    loop {
      city.make_round() catch :too_fast { break }
    }
  })
}

// Depot's call 258 is at priority 1, and suspended. At 3 it suspends all 256 of clinic's.
fn city_with_seesaw() -> Street {
  var street = Street([264, 64, 256, 256], city_names)
  street.send(shelter, "DIAL center 5 8 8")
  for _ in 0..256 { street.send(clinic, "DIAL center 2 1 1") }
  street.send(depot, "DIAL center 3 256 256")
  street.send(depot, "PRIORITY 258 1")
  for id in 1..=258 { street.send(center, "ANSWER {id}") }
  _ = tasks.sleep(1m)
  _ = street.receive(center)
  street
}

test "urgent words arrive within two seconds while a lesser call keeps changing its priority" {
  higher = each(2, 3)  // At 2 it displaces nobody, and only its own notices flood the link.
  var street = city_with_seesaw()
  street.talk_through(city => {
    for _ in 0..1_000 {
      priority = if city.state.call(258).request.priority == 1 { higher } else { 1 }
      city.send(depot, "PRIORITY 258 {priority}") catch :too_fast { break }
    }

    _ = city.receive(clinic)
  })
}

test "a change's notices hold back only its own site, at the priority that it asked for" {
  var street = city_with_seesaw()
  for priority in [3, 1, 3, 1] { street.send(depot, "PRIORITY 258 {priority}") }
  _ = street.receive(center)
  before = street.state.board.links.calls
  expect street.send(depot, "PRIORITY 258 3") fails :too_fast
  expect street.send(depot, "DIAL shelter 3 1 1") fails :too_fast
  expect street.receive(center).is_empty() and street.state.board.links.calls == before

  street.send(clinic, "PRIORITY 2 3")
  street.send(clinic, "DIAL shelter 3 1 1")
  priority = each(1, 2, 4, 5)
  street.send(depot, "DIAL shelter {priority} 1 1")
  street.send(depot, "PRIORITY 258 {priority}")
}

test "a call that's lowered isn't held back for its own sake" {
  var street = Street([1, 1])
  street.send(a, "DIAL b 5 1 1")
  for round in 0..3_000 {
    for priority in [1, 5] { street.send(a, "PRIORITY 1 {priority}") }
    if round >= 255 { _ = tasks.sleep(200ms) }  // The counts still grow faster than they drain.
  }

  expect street.receive(b).size > 2 * 16_384
}

// The longest names make the longest notices, so that a few calls are enough for a flood.
const long_names: List<Text> = letters.map(letter => letter.repeat(64))

// Link a carries an urgent call from b, and a crowd from c. Site d keeps slowing or suspending the
// crowd at either of its ends, and at every priority that can.
test "however a site floods, a link with a more urgent call keeps up" (crowd: Crowd) {
  capacity = crowd * 2 + 1
  var street = Street([capacity, 1, crowd * 2, crowd * 2], long_names)
  street.send(b, "DIAL {long_names[a]} 5 1 1")
  for _ in 0..crowd { street.send(c, "DIAL {long_names[a]} 1 2 1") }
  for id in 1..=crowd + 1 { street.send(a, "ANSWER {id}") }
  _ = street.receive(a)

  var unread = 0, largest_round = 0
  for _ in 0..300 {
    _ = tasks.sleep(200ms)
    unread = max(unread - capacity * 25, 0)

    to = sim.one_of([a, c])
    rate = crowd + Sim.below(crowd + 1)
    street.send(d, "DIAL {long_names[to]} {2 + Sim.below(3)} {rate} {rate}") catch :too_fast {
      continue
    }

    if Sim.below(3) == 0 {
      street.drop_and_sign_in(d)
    } else {
      street.send(sim.one_of([d, to]), "HANGUP {street.state.last_call}")
    }

    // Each of the three priorities may be ahead by its allowance and one more round.
    sent = street.receive(a).size
    largest_round = max(largest_round, sent)
    unread += sent
    expect unread <= 3 * (16_384 + largest_round)
  }
}

test "when calls end together, the changes count for the one whose dial changed the most" {
  var street = Street([101, 1, 100, 100, 1_000, 1_000], long_names)
  street.send(b, "DIAL {long_names[a]} 5 1 1")
  for _ in 0..100 { street.send(c, "DIAL {long_names[a]} 1 1 1") }
  for id in 1..=101 { street.send(a, "ANSWER {id}") }
  _ = street.receive(a)

  // The warnings to a are just within the allowance, and the calls' resuming goes over it.
  street.send(e, "DIAL {long_names[f]} 4 300 300")
  street.send(e, "DIAL {long_names[c]} 3 100 100")
  street.send(e, "DIAL {long_names[f]} 2 300 300")
  expect street.receive(a).size <= 16_384
  street.drop_and_sign_in(e)

  expect street.send(e, "DIAL {long_names[f]} 3 1 1") fails :too_fast
  for priority in [2, 4] { street.send(e, "DIAL {long_names[f]} {priority} 1 1") }
}

test "nothing is counted for a link on which nobody gets the notice" {
  var street = Street([2, 1, 1])
  street.send(b, "DIAL a 5 1 1")
  street.send(c, "DIAL a 1 1 1")
  street.send(a, "ANSWER 2")

  // One more byte would be too many, but the only caller to tell at a is the one who has left.
  links = street.state.board.links
  rest = 16_384 - "RING 2 c 1 1\n".size
  street.state.notice_counts.add(links, links.calls[1].request, a, rest, Clock.monotonic())
  street.drop_and_sign_in(a)
  street.send(c, "DIAL a 1 1 1")
}

// ## A model of the counts

// The bytes that callers have received, by dialing site, priority and link.
type Tally = Map<(Size, Int, Size), Int>

fn Street.count_notices(edit self, edit tally: Tally, from: Size, priority: Int) {
  for link in 0..@phones.size {
    text = @receive(link)
    for line in text.lines() {
      if not line.starts_with("OK") {
        tally.get_or_insert((from, priority, link), 0) += line.size + 1
      }
    }
  }
}

// In 32 ms, a quarter of a link carries a byte for each kbit/s.
fn Street.drain(self, edit tally: Tally, ticks: Int) {
  _ = tasks.sleep(32ms * ticks)
  for key in tally.keys() {
    tally[key] = max(tally[key] - ticks * @audit.capacities[key.2], 0)
  }
}

// Nothing that this sends is added to the tally.
fn Street.set_uncounted(edit self, link: Size, rate: Int) {
  @send(Sim.below(@phones.size), "CAPACITY {@name(link)} {rate}")
  @audit.capacities[link] = rate
  for site in 0..@phones.size { _ = @receive(site) }
}

fn Street.must_wait(self, tally: Tally, from: Size, priority: Int, own: CallId? = none) -> Bool {
  @state.board.links.calls.any(call => {
    ends = [call.request.from, call.request.to]
    call.rate > 0
      and call.id != own
      and call.request.priority > priority
      and ends.any(link => (tally.get((from, priority, link)) else 0) > 16_384)
  })
}

fn Street.set_counted_priority(edit self, edit tally: Tally, call: Call, priority: Int) {
  from = call.request.from
  line = "PRIORITY {call.id} {priority}"
  if priority != call.request.priority and @must_wait(tally, from, priority, call.id) {
    expect @send(from, line) fails :too_fast
  } else {
    @send(from, line)
  }

  @count_notices(edit tally, from, priority)
}

// No site dials often enough here to meet the pace for dialing.
test "a dial waits exactly when its own notices are crowding a more urgent call" (crowd: Crowd) {
  (do_links_fade, do_priorities_change) = each((false, false), (true, false), (true, true))
  var street = Street([40, 40, 40, 40], long_names), tally = Tally()
  for site in 0..4 { _ = street.sign_in(site) }  // Each call rings for two callers.

  for step in 0..crowd + 200 {
    from = if step < crowd { a } else { Sim.below(4) }
    to = if step < crowd { b } else { (from + 1 + Sim.below(3)) % 4 }
    (priority, rate) = if step < crowd {
      (1, 1)
    } else {
      sim.one_of([(2, 38), (2, 38), (3, 38), (1 + Sim.below(5), 1)])
    }

    line = "DIAL {long_names[to]} {priority} {rate} {rate}"
    if street.must_wait(tally, from, priority) {
      expect street.send(from, line) fails :too_fast
    } else {
      street.send(from, line) catch :busy {}
    }

    street.count_notices(edit tally, from, priority)
    for call in street.state.board.links.calls.filter(call => call.id > crowd) {
      if Sim.below(40) > call.request.minimum + 2 { continue }
      street.send(sim.one_of([call.request.from, call.request.to]), "HANGUP {call.id}")
      street.count_notices(edit tally, call.request.from, call.request.priority)
    }

    if do_priorities_change {
      for call in street.state.board.links.calls.filter(call => call.id > crowd) {
        street.set_counted_priority(edit tally, call, 1 + Sim.below(4))
      }
    }

    street.drain(edit tally, Sim.below(6))
    if do_links_fade and Sim.below(8) == 0 {
      street.set_uncounted(Sim.below(4), sim.one_of([40, 40, 40, 1 + Sim.below(40)]))
    }
  }
}
