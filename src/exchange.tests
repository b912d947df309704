// Runs generated traffic through the exchange, and checks the rules against what callers are told.
// It takes nothing from the board, so it also covers the code between the board and the wire.
import sim

const site_names = ["a", "b", "c", "d"]
const link_sizes = [24, 16, 12, 20]

// A call, as the caller who dialed it knows it.
data Known { from: Size, to: Size, priority: Int, preferred: Int, minimum: Int, rate: Int }

type Street {
  state: Exchange,
  phones: List<CallerId>,
  known: Map<Int, Known> = Map(),
  notice_count: Int = 0,
}

fn Street.new() -> Street {
  var state = Exchange(
    List.filled_by(4, at => Site {
      name: site_names[at],
      capacity: link_sizes[at],
      max_priority: 5,
    }),
    0,
    0,
  )
  var tx = Tx.for_test()
  phones =
    List.filled_by(4, at => state.join(edit tx, site_names[at]) else panic("the site is empty"))
  Street { state, phones }
}

fn number(word: Str) -> Int { word.to_int() else panic("{word} isn't a number") }

// Runs a command, and returns the lines that each site's caller is sent.
fn Street.send(edit self, site: Size, line: Str) -> List<Text> {
  :command(command) = protocol.parse(line) else panic("it isn't a command")
  var tx = Tx.for_test()
  @state.run(edit tx, @phones[site], command, Clock.monotonic())
  var outputs = List<Text>()
  for phone in @phones { outputs.push(@state.callers.take_output(phone).text) }
  outputs
}

fn Street.follow_notices(edit self, outputs: [Text]) {
  for site, output in outputs {
    for line in output.lines() {
      words = line.words().list()
      if words[0] is not ("SLOWED" | "SUSPENDED" | "RESUMED" | "RAISED") { continue }
      id = number(words[1])
      call = @known.get(id) else panic("a notice is about a call in progress")
      expect site == call.from or site == call.to
      expect outputs[call.from].lines().has(line) and outputs[call.to].lines().has(line)
      if site == call.to { continue }

      rate = number(words[2])
      if rate < call.rate {
        expect @known.get(number(words[4])) is some(urgent)
          and urgent.priority > call.priority
          and [urgent.from, urgent.to].any(end => end == call.from or end == call.to)
      }

      @known[id] = Known { ..call, rate }
      @notice_count += 1
    }
  }
}

fn Street.room(self, site: Size, lowest: Int) -> Int {
  here = @known.values().filter(call => call.from == site or call.to == site)
  link_sizes[site] - here.filter(call => call.priority >= lowest).sum(call => call.rate)
}

fn Street.has_right_to_run(self, call: Known) -> Bool {
  min(@room(call.from, call.priority), @room(call.to, call.priority)) >= call.minimum
}

fn Street.dial_any(edit self) {
  from = Sim.below(4)
  to = (from + 1 + Sim.below(3)) % 4
  minimum = 1 + Sim.below(9)
  call = Known {
    from,
    to,
    priority: 1 + Sim.below(5),
    preferred: minimum + Sim.below(9),
    minimum,
    rate: 0,
  }

  outputs = @send(
    from,
    "DIAL {site_names[to]} {call.priority} {call.preferred} {minimum}",
  ) catch refusal {
    expect refusal is :busy and not @has_right_to_run(call)
    return
  }

  ["OK", id, rate] = (outputs[from].lines().last() else "").words().list() else panic("no reply")
  @known[number(id)] = Known { ..call, rate: number(rate) }
  @follow_notices(outputs)
}

fn Street.hang_up_any(edit self) {
  id = @known.keys()[Sim.below(@known.size)]
  call = @known.swap_remove(id) else panic("it's one of the keys")
  outputs = @send(call.to, "HANGUP {id}")
  @follow_notices(outputs)
}

type Crowd = Int where 1 <= it <= 30

test "what callers are told always keeps the rules, and all of it is recorded" (crowd: Crowd) {
  var street = Street()
  for _ in 0..80 {
    if Sim.below(crowd) < street.known.size { street.hang_up_any() } else { street.dial_any() }

    for site in 0..4 { expect street.room(site, 1) >= 0 }
    for _, call in street.known {
      expect if call.rate == 0 {
        not street.has_right_to_run(call)
      } else {
        call.minimum <= call.rate <= call.preferred
      }
    }
  }

  expect street.state.backlog.last_entry == street.notice_count
}
