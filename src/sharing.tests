import ./fixtures { rates, request, waiting }

test "room goes to the higher priority, and then to the older call" {
  var links = waiting(
    [100, 100],
    [request(0, 1, 1, 60, 10), request(0, 1, 1, 60, 10), request(0, 1, 2, 60, 10)],
  )
  hand_out(edit links, [60, 60, 60])
  expect rates(links) == [40, 0, 60]
}

test "a call gets nothing if either end is short of its minimum" {
  var links = waiting([100, 19, 100], [request(0, 1, 2, 60, 20), request(1, 2, 1, 60, 19)])
  hand_out(edit links, [60, 60])
  expect rates(links) == [0, 19]
}
