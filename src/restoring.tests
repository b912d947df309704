import ./fixtures { rates, request, waiting }

fn restore(edit links: Links) {
  links.begin_step()
  _ = settle(edit links)
}

test "a suspended call resumes before a slowed one speeds up" {
  var links = waiting([64, 64], [request(0, 1, 2, 64, 8), request(0, 1, 1, 32, 16)])
  links.set_rate(0, 64)
  links.set_rate(0, 8)
  restore(edit links)
  expect rates(links) == [48, 16]
}

test "the higher priority resumes first, and then the older call" {
  var links = waiting(
    [64, 64],
    [request(0, 1, 1, 32, 32), request(0, 1, 1, 32, 32), request(0, 1, 2, 32, 32)],
  )
  restore(edit links)
  expect rates(links) == [32, 0, 32]
}

test "a suspended call takes its room from a lesser call, but not from an equal" {
  priority: Priority = each(1, 2)
  var links = waiting([64, 64], [request(0, 1, 2, 32, 32), request(0, 1, priority, 64, 8)])
  links.set_rate(1, 64)
  restore(edit links)
  expect rates(links) == if priority == 1 { [32, 32] } else { [0, 64] }
}
