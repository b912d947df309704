import ./fixtures

test "a site that's full of routine calls can still dial an urgent one" {
  var quotas = Quotas()
  now = Clock.monotonic()
  routine = fixtures.request(0, 1, 1, 8, 8)
  in_progress = List.filled_by(max_calls, id => Call { id, request: routine })
  expect quotas.spend(routine, in_progress, now) fails :too_many_calls
  quotas.spend(routine, in_progress[1..], now)
  quotas.spend(fixtures.request(0, 1, 2, 8, 8), in_progress, now)
  quotas.spend(fixtures.request(1, 0, 1, 8, 8), in_progress, now)
}

test "a site may dial its whole quota at once, even if each call displaces 32 others" {
  var quotas = Quotas()
  now = Clock.monotonic()
  urgent = fixtures.request(0, 1, 5, 32, 32)
  for _ in 0..max_calls {
    quotas.spend(urgent, [], now)
    quotas.count_changes(urgent, 32, now)
  }

  expect quotas.spend(urgent, [], now) fails :too_fast
}
