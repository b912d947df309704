import sim
import ./fixtures { rates, request }
import ./units { Priority }

fn board_with(capacities: [Rate], requests: [Request]) -> Board {
  var board = Board(capacities)
  for at, each in requests { _ = board.dial(at + 1, each) }
  board
}

test "a call takes what's free, and grows to its preferred rate when there's room" {
  var board = board_with([64, 64], [request(0, 1, 1, 48, 8), request(0, 1, 5, 32, 8)])
  expect rates(board.links) == [48, 16]
  _ = board.end(Set.of([1]))
  expect rates(board.links) == [32]
}

test "a call is busy if equals fill a link, or the link is too thin" {
  var board = board_with([64, 64, 0], [request(0, 1, 3, 64, 8)])
  expect board.dial(2, request(1, 0, 3, 1, 1)) fails Busy {}
  expect board.dial(2, request(1, 2, 5, 1, 1)) fails Busy {}
}

test "an urgent call gets what a suspension leaves over" {
  board = board_with([64, 64], [request(0, 1, 1, 64, 64), request(0, 1, 2, 48, 8)])
  expect rates(board.links) == [0, 48]
}

test "an equal doesn't grow into the room that a suspended call is waiting for" {
  var board = board_with(
    [100, 100],
    [
      request(0, 1, 1, 50, 50),
      request(0, 1, 1, 100, 10),
      request(0, 1, 2, 25, 25),
      request(0, 1, 2, 30, 30),
    ],
  )
  expect rates(board.links) == [0, 45, 25, 30]
  _ = board.end(Set.of([3]))
  expect rates(board.links) == [0, 50, 30]
  _ = board.end(Set.of([4]))
  expect rates(board.links) == [50, 50]
}

test "room to grow goes to the higher priority, and none of it is promised twice" {
  (near, far): (Size, Size) = each((0, 1), (1, 0))
  var board = board_with(
    [40, 60, 10, 99],
    [
      request(0, 2, 1, 10, 10),
      request(2, 3, 2, 10, 10),
      request(1, 3, 3, 50, 50),
      request(near, far, 1, 30, 5),
      request(near, far, 2, 20, 5),
    ],
  )
  expect rates(board.links) == [0, 10, 50, 5, 5]
  _ = board.end(Set.of([3]))
  expect rates(board.links) == [0, 10, 10, 20]
}

// ## Who was displaced by whom

fn summaries(changed: [Change]) -> List<Text> {
  changed.map(change => {
    cause = match change.by {
      some(:call(urgent)) => " by {urgent.id}"
      some(:link(link)) => " by link {link}"
      none => ""
    }

    "{change.call.id}: {change.previous_rate} to {change.call.rate}{cause}"
  })
}

test "a dial names itself as the cause, and a hang-up reports who is restored" {
  var board = board_with([64, 64], [request(0, 1, 1, 32, 32), request(0, 1, 2, 32, 8)])
  expect summaries(board.dial(3, request(1, 0, 3, 48, 48)))
    == ["1: 32 to 0 by 3", "2: 32 to 16 by 3"]
  expect summaries(board.end(Set.of([3]))) == ["1: 0 to 32", "2: 16 to 32"]
}

test "a call that resumes is the cause of what it displaces at its far end" {
  var board = board_with(
    [32, 32, 32, 32],
    [request(0, 1, 2, 32, 32), request(0, 2, 3, 32, 32), request(1, 3, 1, 32, 32)],
  )
  expect summaries(board.end(Set.of([2]))) == ["1: 0 to 32", "3: 32 to 0 by 1"]
}

test "calls that end together don't resume on the way out" {
  var board = board_with(
    [32, 32, 32, 32],
    [request(0, 1, 2, 32, 32), request(0, 2, 3, 32, 32), request(1, 3, 1, 32, 32)],
  )
  expect board.end(Set.of([2, 1])).is_empty()
}

// ## Links that fade

test "a fall that the rates still fit changes no call" {
  var board = board_with([64, 64], [request(0, 1, 5, 32, 8)])
  expect board.set_capacity(1, 32).is_empty()
  expect summaries(board.set_capacity(1, 31)) == ["1: 32 to 31 by link 1"]
}

test "a call that resumes in a fade is named only by those that it leaves short" {
  var board = board_with(
    [72, 34, 64],
    [request(0, 1, 3, 8, 8), request(0, 1, 5, 34, 34), request(0, 2, 1, 30, 24)],
  )
  (capacity, outcome): (Rate, Text) = each((33, "25 by 1"), (24, "0 by 1"), (23, "0 by link 0"))
  expect summaries(board.set_capacity(0, capacity))
    == ["1: 0 to 8", "2: 34 to 0 by link 0", "3: 30 to {outcome}"]
}

test "a call on a failed link names it, though another resumes in its room at the far end" {
  var board = board_with(
    [64, 32, 32],
    [request(1, 2, 3, 32, 32), request(0, 1, 5, 32, 32), request(0, 2, 1, 32, 32)],
  )
  expect summaries(board.set_capacity(0, 0))
    == ["1: 0 to 32", "2: 32 to 0 by link 0", "3: 32 to 0 by link 0"]
}

// ## Changes of priority

test "a suspended call resumes once it outranks the call in its way, whichever of them changes" {
  var board = board_with([64, 64], [request(0, 1, 2, 48, 32), request(0, 1, 3, 64, 40)])
  (at, priority): (Size, Priority) = each((0, 4), (1, 1))
  expect summaries(board.set_priority(at, priority)) == ["1: 0 to 48", "2: 64 to 0 by 1"]
}

test "calls that become equals stay as they are" {
  var board = board_with([64, 64], [request(0, 1, 2, 48, 32), request(0, 1, 3, 64, 40)])
  (at, priority): (Size, Priority) = each((0, 3), (1, 2))
  expect board.set_priority(at, priority).is_empty()
}

test "a slowed call that comes to outrank another doesn't slow it, and is still owed its rate" {
  var board = board_with([64, 64], [request(0, 1, 2, 48, 16), request(0, 1, 3, 40, 40)])
  (at, priority): (Size, Priority) = each((0, 5), (1, 1))
  expect board.set_priority(at, priority).is_empty()
  expect board.links.calls[0].best_rate == 48
  expect summaries(board.end(Set.of([2]))) == ["1: 24 to 48"]
}

test "a raised call disturbs nobody unless it then fits" {
  var board = board_with([64, 64], [request(0, 1, 1, 48, 32), request(0, 1, 3, 40, 40)])
  _ = board.dial(3, request(0, 1, 3, 24, 8))
  expect board.set_priority(1, 5).is_empty()
  expect board.set_priority(0, 4).is_empty()  // Suspending call 3 wouldn't be enough.
}

test "a raised call slows another only for its minimum" {
  var board = board_with([64, 64, 64], [request(0, 1, 1, 48, 32)])
  _ = board.set_capacity(0, 0)
  _ = board.dial(2, request(2, 1, 3, 64, 8))
  _ = board.set_capacity(0, 64)
  expect summaries(board.set_priority(0, 4)) == ["1: 0 to 32", "2: 64 to 32 by 1"]
}

// ## Generated traffic

const thin_links: [Rate; 4] = [24, 16, 12, 20]

type Site = Int where 0 <= it < 4
type Hops = Int where 1 <= it < 4
type Small = Int where 1 <= it <= 9
data Dial { from: Site, hops: Hops, priority: Priority, minimum: Small, spread: Small }

fn Dial.request(self) -> Request {
  request(@from, (@from + @hops) % 4, @priority, @minimum + @spread - 1, @minimum)
}

// Dials each call, and returns the ids of those that went through.
fn dial_all(edit board: Board, dials: [Dial], first_id: CallId) -> List<CallId> {
  var ids = List<CallId>()
  for at, dial in dials {
    _ = board.dial(first_id + at, dial.request()) catch _ { continue }
    ids.push(first_id + at)
  }

  ids
}

test "once later calls have ended, in any order, the earlier ones are as they were" (
  earlier: [Dial],
  later: [Dial],
) {
  // The earlier calls are equals, so that none of them is displaced to begin with.
  var board = Board(thin_links)
  _ = dial_all(edit board, earlier.map(dial => Dial { ..dial, priority: 2 }), 0)
  before = rates(board.links)

  var ids = dial_all(edit board, later, earlier.size)
  while not ids.is_empty() { _ = board.end(Set.of([ids.remove(Sim.below(ids.size))])) }
  expect rates(board.links) == before
}

type Loss = Int where 0 <= it <= 24
data Fade { link: Site, loss: Loss }

fn Fade.capacity(self) -> Rate { max(thin_links[@link] - @loss, 0) }

test "once faded links have come back, in any order, every call has its old rate" (
  dials: [Dial],
  fades: [Fade],
) {
  var board = Board(thin_links)
  _ = dial_all(edit board, dials, 0)
  while board.links.calls.any(call => call.rate < call.best_rate) {
    _ = board.end(Set.of([sim.one_of(board.links.calls).id]))
  }

  before = rates(board.links)
  for fade in fades { _ = board.set_capacity(fade.link, fade.capacity()) }
  for fade in fades { _ = board.set_capacity(fade.link, thin_links[fade.link]) }
  expect rates(board.links) == before
}

test "a fade takes its room just as a more urgent call would" (dials: [Dial], fade: Fade) {
  // The model's calls are each a priority lower, so that a dial to a spare site outranks them all.
  capacities: List<Rate> = copy thin_links[..] + [99]
  var board = Board(capacities), model = Board(capacities)
  _ = dial_all(edit board, dials.map(dial => Dial { ..dial, priority: max(dial.priority, 2) }), 1)
  _ = dial_all(
    edit model,
    dials.map(dial => Dial { ..dial, priority: max(dial.priority - 1, 1) }),
    1,
  )

  lost = thin_links[fade.link] - fade.capacity()
  if lost > 0 and not model.dial(0, request(fade.link, 4, 5, lost, lost)).is_empty() {
    _ = model.end(Set())  // What that frees is given out as after a hang-up.
  }

  _ = board.set_capacity(fade.link, fade.capacity())
  expect rates(board.links) == rates(model.links)[..board.links.calls.size]
}

// ## Dials that find only one link short

// The number of calls at each priority, from the most urgent down.
fn toll(all: [calls.Call]) -> List<Int> {
  List<Int>.filled_by(5, level => all.count(call => call.request.priority == 5 - level))
}

// Tries every set of calls that might be suspended, with the rest of the lesser ones slowed.
fn least_toll(running: [calls.Call], capacity: Int, urgent: Request) -> List<Int> {
  var least = toll(running)
  for mask in 0..1 << running.size {
    var gone = List<calls.Call>(), held: Int = urgent.minimum
    for at, call in running {
      if ((mask >> at) & 1) == 1 {
        gone.push(call)
      } else {
        held += if call.request.priority < urgent.priority {
          call.request.minimum
        } else {
          call.rate
        }
      }
    }

    if held <= capacity and toll(gone) < least { least = toll(gone) }
  }

  least
}

type Handful = List<Dial> where it.size <= 9

// Every call crosses link 0, which is nearly full, and the other links have plenty of room.
test "the fewest calls of each priority are suspended, and the same ones whichever site dials" (
  dials: Handful,
  free: Small,
) {
  requests = dials.map(
    dial => Dial { ..dial, from: if dial.from < 2 { 0 } else { 4 - dial.hops } }.request()
  )
  capacity = requests.sum(each => each.preferred) + free
  before = board_with([capacity, 999, 999, 999], requests)
  rate = 1 + Sim.below(capacity)
  priority = 5 - Sim.below(4)

  var outcomes = Set<List<Rate>>()
  for (from, to) in [(0, 1), (0, 2), (0, 3), (1, 0), (2, 0), (3, 0)] {
    var board = copy before
    urgent = request(from, to, priority, rate, rate)
    _ = board.dial(0, urgent) catch _ { continue }
    expect toll(board.links.calls.filter(call => call.rate == 0))
      == least_toll(before.links.calls, capacity, urgent)
    _ = outcomes.add(rates(board.links))
  }

  expect outcomes.size <= 1
}
