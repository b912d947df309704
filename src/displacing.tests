import ./fixtures { rates, request, waiting }

// Runs `others` at their preferred rates, places `urgent`, and returns all their rates.
fn rates_after(capacities: [Rate], others: [Request], urgent: Request) -> List<Rate> {
  var links = waiting(capacities, others)
  hand_out(edit links, others.map(other => other.preferred))
  links.add(0, urgent)
  if can_place(links, urgent) { place(edit links, others.size) }
  rates(links)
}

test "a call that fits disturbs nobody" {
  expect rates_after([64, 64], [request(0, 1, 1, 48, 8)], request(0, 1, 5, 64, 16)) == [48, 16]
}

test "the lowest priority is slowed first, and only as far as it has to be" {
  others = [request(0, 1, 1, 32, 8), request(0, 1, 2, 32, 8)]
  expect rates_after([64, 64], others, request(0, 1, 3, 20, 20)) == [12, 32, 20]
  expect rates_after([64, 64], others, request(0, 1, 3, 48, 48)) == [8, 8, 48]
}

test "a call is suspended once slowing isn't enough, and the others get what that frees" {
  others = [request(0, 1, 1, 32, 8), request(0, 1, 2, 32, 8)]
  expect rates_after([64, 64], others, request(0, 1, 3, 49, 49)) == [0, 15, 49]
}

test "an equal call is neither slowed nor suspended, and a lesser one isn't disturbed in vain" {
  others = [request(0, 1, 1, 32, 8), request(0, 1, 3, 32, 8)]
  expect rates_after([64, 64], others, request(0, 1, 3, 33, 33)) == [32, 32, 0]
}

test "the least call is spared if a larger one has to go anyway" {
  others = [request(0, 1, 1, 8, 8), request(0, 1, 2, 56, 56)]
  expect rates_after([64, 64], others, request(0, 1, 3, 32, 32)) == [8, 0, 32]
}

test "room is made at both ends, and nowhere else" {
  others = [request(0, 2, 1, 32, 8), request(3, 1, 1, 32, 32), request(2, 3, 1, 32, 8)]
  expect rates_after([32, 32, 64, 64], others, request(0, 1, 2, 16, 16)) == [16, 0, 32, 16]
}
