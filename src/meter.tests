// Tries to send 100-byte lines without a pause for ten seconds, and returns the bytes admitted.
fn flood(edit meter: Meter, rate: Rate, start: MonotonicTime) -> Int {
  line = "x".repeat(99)
  var total = 0
  for tick in 0..=1_000 {
    while meter.admit(line, rate, start + 10ms * tick) { total += 100 }
  }

  total
}

test "a speaker gets their rate, and a slowed one can't spend what they saved at the old rate" {
  start = Clock.monotonic()
  var meter = Meter(start)
  expect flood(edit meter, 64, start) == 1_000 + 80_000
  expect meter.admit("", 64, start + 1m)
  expect flood(edit meter, 16, start + 1m) == 2_000 + 20_000
}
