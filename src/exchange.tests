// The rig for the tests in traffic/, which run commands on an exchange without a network. It's here
// because only this file can see inside one, as is the one test at its end.
import sim
import tasks
import ./audit { Audit, Known, by_link }
import ./history { Event }

// A site is known by its position in one of these two lists of names.
pub const letters: List<Text> = ["a", "b", "c", "d", "e", "f", "g", "h"]
pub const a = 0
pub const b = 1
pub const c = 2
pub const d = 3
pub const e = 4
pub const f = 5

pub const city_names: List<Text> = ["center", "shelter", "depot", "clinic"]
pub const center = 0
pub const shelter = 1
pub const depot = 2
pub const clinic = 3

// About how many calls a generated test keeps in progress.
pub type Crowd = Int where 1 <= it <= 30

// An exchange with one caller at each site.
pub type Street {
  state: Exchange,
  pub readonly phones: List<CallerId> = [],
  pub audit: Audit,
  entry_count: Int = 0,
}

pub fn Street.new(capacities: [Int], names: [Text] = letters) -> Street {
  all_sites = List.filled_by(capacities.size, at => Site {
    name: names[at],
    capacity: capacities[at],
    max_priority: 5,
    operator: true,
  })

  state = Exchange(all_sites, all_sites.map(site => site.capacity), 0, 0)
  var street = Street { state, audit: Audit { capacities } }
  for site in 0..capacities.size {
    phone = street.sign_in(site)
    street.phones.push(phone)
  }

  street
}

pub fn Street.name(self, site: Size) -> Text { @state.sites[site].name }

pub fn Street.sign_in(edit self, site: Size) -> CallerId {
  var tx = Tx.for_test()
  @state.join(edit tx, @name(site), socket: none) else panic("the site is empty")
}

pub fn Street.drop_and_sign_in(edit self, site: Size) {
  var tx = Tx.for_test()
  @state.leave(edit tx, @phones[site], Clock.monotonic())
  @phones[site] = @sign_in(site)
}

pub fn Street.send(edit self, site: Size, line: Str) {
  :command(command) = protocol.parse(line) else panic("it isn't a command")
  var tx = Tx.for_test()
  @state.run(edit tx, @phones[site], command, Clock.monotonic())
}

// Has a site's caller read all that's waiting for them.
pub fn Street.receive(edit self, site: Size) -> Text {
  @state.callers.note_received(@phones[site], Int.max_value())
  @state.callers.take_output(@phones[site]).text
}

// ## Inside the exchange

pub fn Street.last_call(self) -> CallId { @state.last_call }

pub fn Street.board_calls(self) -> List<Call> { @state.board.links.calls }

pub fn Street.priority_of(self, id: CallId) -> Int { @state.call(id).request.priority }

// Counts bytes as if a call had set them off on this link.
pub fn Street.add_to_count(edit self, id: CallId, link: Size, bytes: Int) {
  cause = @state.call(id).request
  @state.notice_counts.add(@state.board.links, cause, link, bytes, Clock.monotonic())
}

// ## Following a step

// These check the rules against what callers are told. They take nothing from the board, so they
// also cover the code between the board and the wire.

fn number(word: Str) -> Int { word.to_int() else panic("{word} isn't a number") }

pub fn Street.rates(self) -> List<Int> { @audit.calls.map(call => call.rate) }

fn Street.label(self, call: Known) -> Label {
  Label { id: call.id, from: @name(call.from), to: @name(call.to), priority: call.priority }
}

fn Street.culprit(self, id: Int) -> Culprit {
  if id != by_link { return :call(@label(@audit.call(id))) }
  :link(@name(@audit.faded else panic("a link is named, but none has faded")))
}

fn Street.expected_notice(self, call: Known) -> Text {
  if call.by is some(id) {
    effect = if call.rate == 0 { "SUSPENDED" } else { "SLOWED" }
    return match @culprit(id) {
      :call(by) => "{effect} {call.id} {call.rate} BY {id} {by.from} {by.to} {by.priority}"
      :link(site) => "{effect} {call.id} {call.rate} BY LINK {site}"
    }
  }

  "{if call.previous_rate == 0 { "RESUMED" } else { "RAISED" }} {call.id} {call.rate}"
}

// Notes what a site's caller has been sent, and returns the notices about rates.
fn Street.listen(edit self, site: Size) -> List<Text> {
  var heard = List<Text>()
  output = @state.callers.take_output(@phones[site])
  for line in output.text.lines() {
    words = line.words().list()
    match words {
      ["ENDED", id, _] => @audit.calls.retain(call => call.id != number(id))
      ["OK" | "SLOWED" | "SUSPENDED" | "RESUMED" | "RAISED", id, rate, ..] => {
        edit call = @audit.calls.first_where(each => each.id == number(id))
          else panic("a notice is about a call in progress")
        call.rate = number(rate)
        call.by = words.get(4).map(word => if word == "LINK" { by_link } else { number(word) })
        if words[0] != "OK" { heard.push(line) }
      }
      ["CAPACITY" | "PRIORITY", ..] => heard.push(line)
      else => {}
    }
  }

  heard
}

// Both ends and nobody else must hear of each change once, and the history must say the same.
fn Street.finish_step(
  edit self,
  dialed: CallId? = none,
  set: CapacityChange? = none,
  relabeled: Known? = none,
) {
  var heard = List<List<Text>>()
  for site in 0..@phones.size { heard.push(@listen(site)) }
  changed = @audit.calls.filter(call => call.rate != call.previous_rate and call.id != dialed)
  for site, lines in heard {
    theirs = changed.filter(call => call.ends().has(site))
    var expected = theirs.map(call => @expected_notice(call))
    if set is some(change) and change.site == @name(site) {
      expected.insert(0, "CAPACITY {change.site} {change.capacity}")
    }

    if relabeled is some(call) and call.ends().has(site) {
      expected.insert(0, "PRIORITY {call.id} {call.priority}")
    }

    expect lines == expected
  }

  var events = changed.map(call => Event.rate(RateChange {
    call: @label(call),
    previous_rate: call.previous_rate,
    rate: call.rate,
    by: call.by.map(id => @culprit(id)),
  }))

  if set is some(change) { events.insert(0, :capacity(change)) }
  entries = List.filled_by(
    events.size,
    at => (@entry_count + at + 1, Entry { at: Clock.now(), event: events[at] }),
  )
  expect @state.backlog.next_batch() == entries
  var tx = Tx.for_test()
  @state.backlog.remove_oldest(edit tx, entries.size)
  @entry_count += entries.size

  // A change that nobody was told of would show here.
  expect @state.call_lines(0)
    == @audit.calls.map(call => "CALL {@label(call)} {call.rate} {call.preferred} {call.minimum}")
  @audit.finish_step()
}

// ## Steps that the audit follows

// A dial's sites, priority, preferred rate and minimum.
pub type Terms = (Size, Size, Int, Int, Int)

pub fn Street.dial(edit self, terms: Terms) {
  (from, to, priority, preferred, minimum) = terms
  call = Known { id: @state.last_call + 1, from, to, priority, preferred, minimum }
  has_right = @audit.has_right_to_run(call)
  @send(from, "DIAL {@name(to)} {priority} {preferred} {minimum}") catch refusal {
    is_down = call.ends().any(link => @audit.capacities[link] == 0)
    expect refusal == if is_down { Refusal.link_down } else { Refusal.busy }
    expect not has_right and @state.backlog.is_empty()
    return @finish_step()
  }

  expect has_right
  if @audit.free_room(call) >= minimum { expect @state.backlog.is_empty() }
  @audit.calls.push(call)
  @finish_step(call.id)
  expect @audit.call(call.id).rate == @audit.unowed_room(call).clamp(minimum, preferred)
}

pub fn Street.dial_all(edit self, dials: [Terms]) {
  for terms in dials { @dial(terms) }
}

pub fn Street.hang_up(edit self, id: CallId) {
  @send(@audit.call(id).to, "HANGUP {id}")
  @finish_step()
  expect @audit.calls.all(call => call.id != id)
}

pub fn Street.set_capacity(edit self, link: Size, capacity: Int) {
  operator = Sim.below(@phones.size)
  change = CapacityChange {
    site: @name(link),
    previous_capacity: @audit.capacities[link],
    capacity,
    listed_capacity: @state.sites[link].capacity,
    operator: @name(operator),
  }

  before = @rates()
  @send(operator, "CAPACITY {@name(link)} {capacity}")
  @audit.set_capacity(link, capacity)
  is_harmless = capacity <= change.previous_capacity and @audit.faded is none
  @finish_step(set: if capacity == change.previous_capacity { none } else { change })
  expect @audit.calls.size == before.size
  if is_harmless { expect @rates() == before }
}

pub fn Street.set_priority(edit self, id: CallId, priority: Int) {
  before = @audit.calls
  at = before.find_where(call => call.id == id) else panic("the call is in progress")
  @send(before[at].from, "PRIORITY {id} {priority}")
  @audit.calls[at].priority = priority
  @finish_step(relabeled: if priority == before[at].priority { none } else { @audit.call(id) })
  expect @audit.calls.map(call => (call.id, call.best_rate))
    == before.map(call => (call.id, call.best_rate))
}

pub fn Street.reconnect(edit self, site: Size) {
  for call in copy @audit.calls {
    // A call that was left ringing here would have nobody at this end to tell.
    if call.to == site {
      @send(site, "ANSWER {call.id}") catch :no_such_call {}
    }
  }

  @drop_and_sign_in(site)
  @finish_step()
  expect @audit.calls.all(call => not call.ends().has(site))
}

pub fn Street.let_ring(edit self, time: Duration) {
  _ = tasks.sleep(time)
  var tx = Tx.for_test()
  @state.end_unanswered(edit tx, Clock.monotonic())
  @finish_step()
}

// ## Leaving

test "leaving a second time disturbs nobody" {
  var street = Street([8, 8]), tx = Tx.for_test()
  gone = street.phones[a]
  street.dial((a, b, 1, 8, 8))
  street.reconnect(a)
  street.dial((a, b, 1, 8, 8))

  street.state.leave(edit tx, gone, Clock.monotonic())
  expect street.receive(a).is_empty() and street.receive(b).is_empty()
  expect street.board_calls().size == 1 and street.state.callers.at_site(a) == [street.phones[a]]
}
