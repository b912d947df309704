import ./fixtures

test "a site that's full of routine calls can still dial an urgent one" {
  quotas = Quotas()
  now = Clock.monotonic()
  routine = fixtures.request(0, 1, 1, 8, 8)
  in_progress = List.filled_by(max_calls, id => Call { id, request: routine })
  expect quotas.check_dial(routine, in_progress, now) fails :too_many_calls
  quotas.check_dial(routine, in_progress[1..], now)
  quotas.check_dial(fixtures.request(0, 1, 2, 8, 8), in_progress, now)
  quotas.check_dial(fixtures.request(1, 0, 1, 8, 8), in_progress, now)
}

test "a site may dial its whole quota at once, even if each call displaces 32 others" {
  var quotas = Quotas()
  now = Clock.monotonic()
  urgent = fixtures.request(0, 1, 5, 32, 32)
  for _ in 0..max_calls {
    quotas.check_dial(urgent, [], now)
    quotas.count_dial(urgent, 32, now)
  }

  expect quotas.check_dial(urgent, [], now) fails :too_fast
}
