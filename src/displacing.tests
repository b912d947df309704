import ./fixtures { rates, request, waiting }

// Runs `others` at their preferred rates, places `urgent`, and returns all their rates.
fn rates_after(capacities: [Rate], others: [Request], urgent: Request) -> List<Rate> {
  var links = waiting(capacities, others)
  hand_out(edit links, others.map(other => other.preferred))
  links.add(0, urgent)
  if can_place(links, urgent) { place(edit links, others.size) }
  rates(links)
}

test "a call that fits disturbs nobody" {
  expect rates_after([64, 64], [request(0, 1, 1, 48, 8)], request(0, 1, 5, 64, 16)) == [48, 16]
}

test "the lowest priority is slowed first, and only as far as it has to be" {
  others = [request(0, 1, 1, 32, 8), request(0, 1, 2, 32, 8)]
  expect rates_after([64, 64], others, request(0, 1, 3, 20, 20)) == [12, 32, 20]
  expect rates_after([64, 64], others, request(0, 1, 3, 48, 48)) == [8, 8, 48]
}

test "a call is suspended once slowing isn't enough, and the others get what that frees" {
  others = [request(0, 1, 1, 32, 8), request(0, 1, 2, 32, 8)]
  expect rates_after([64, 64], others, request(0, 1, 3, 49, 49)) == [0, 15, 49]
}

test "an equal call is neither slowed nor suspended, and a lesser one isn't disturbed in vain" {
  others = [request(0, 1, 1, 32, 8), request(0, 1, 3, 32, 8)]
  expect rates_after([64, 64], others, request(0, 1, 3, 33, 33)) == [32, 32, 0]
}

test "the least call is spared if a larger one has to go anyway" {
  others = [request(0, 1, 1, 8, 8), request(0, 1, 2, 56, 56)]
  expect rates_after([64, 64], others, request(0, 1, 3, 32, 32)) == [8, 0, 32]
}

test "room is made at both ends, and nowhere else" {
  others = [request(0, 2, 1, 32, 8), request(3, 1, 1, 32, 32), request(2, 3, 1, 32, 8)]
  expect rates_after([32, 32, 64, 64], others, request(0, 1, 2, 16, 16)) == [16, 0, 32, 16]
}

// ## The least disruption

test "one call that crosses both links goes, in place of one at each end" {
  others = [request(0, 1, 1, 10, 10), request(0, 2, 1, 30, 30), request(1, 3, 1, 30, 30)]
  expect rates_after([40, 40, 40, 40], others, request(0, 1, 2, 10, 10)) == [0, 30, 30, 10]
}

test "one fast call is slowed, in place of several" {
  others = [request(0, 1, 1, 40, 4), request(0, 1, 1, 12, 4), request(0, 1, 1, 12, 4)]
  expect rates_after([64, 64], others, request(0, 1, 2, 16, 16)) == [24, 12, 12, 16]
}

test "of two calls that are alike, the newer one goes" {
  others = [request(0, 1, 1, 32, 32), request(0, 1, 1, 32, 32)]
  expect rates_after([64, 64], others, request(0, 1, 2, 8, 8)) == [32, 0, 8]
}

// The urgent call is between sites 0 and 1.
table Route | from: Size | to: Size {
  both      | 1          | 0
  first     | 0          | 2
  second    | 2          | 1
}

type Small = Int where 1 <= it <= 12
data Lesser { route: Route, rate: Small }
type Few = List<Lesser> where it.size <= 9

fn load_of(lessers: [Lesser], link: Size) -> Int {
  lessers.filter(call => call.route.from == link or call.route.to == link).sum(call => call.rate)
}

test "no smaller set of equals could have been suspended" (
  lessers: Few,
  spare: (Small, Small),
  need: Small,
) {
  capacities: List<Rate> = [load_of(lessers, 0) + spare.0, load_of(lessers, 1) + spare.1, 1_000]
  rate = min(3 * need, min(capacities[0], capacities[1]))

  // Try every set of calls that might be kept.
  var fewest = lessers.size
  for mask in 0..1 << lessers.size {
    var kept = List<Lesser>()
    for at, call in lessers {
      if ((mask >> at) & 1) == 1 { kept.push(call) }
    }

    if load_of(kept, 0) + rate <= capacities[0] and load_of(kept, 1) + rate <= capacities[1] {
      fewest = min(fewest, lessers.size - kept.size)
    }
  }

  others = lessers.map(call => request(call.route.from, call.route.to, 1, call.rate, call.rate))
  after = rates_after(capacities, others, request(0, 1, 2, rate, rate))
  expect after.count(granted => granted == 0) == fewest
}
