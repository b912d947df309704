import ./fixtures { request, waiting }
import ./units { max_rate }

// Links 0 and 1 have a running call of this priority.
fn carrying(priority: Priority, capacity: Rate) -> Links {
  var links = waiting([capacity, 1, 1], [request(0, 1, priority, 1, 1)])
  links.set_rate(0, 1)
  links
}

const routine = request(2, 1, 2, 1, 1)

test "a count has to be over 16,384 bytes, beside a more urgent call that's running" {
  priority: Priority = each(1..=5)
  var counts = NoticeCounts(), links = carrying(priority, 64)
  now = Clock.monotonic()
  counts.add(links, routine, 0, 16_384, now)
  expect not counts.holds_back(links, routine, now)
  counts.add(links, routine, 0, 1, now)
  expect counts.holds_back(links, routine, now) == (priority > 2)
  links.set_rate(0, 0)
  expect not counts.holds_back(links, routine, now)
}

test "a count drains at a quarter of its link's capacity, and a quiet year saves nothing up" {
  capacity: Rate = each(1, 3, 264, max_rate)
  links = carrying(5, capacity)
  var counts = NoticeCounts()
  counts.add(links, routine, 0, 100, Clock.monotonic())

  later = Clock.monotonic() + 24h * 365
  counts.add(links, routine, 0, 16_384 + 125 * capacity, later)
  expect counts.holds_back(links, routine, later + 4s - 1us)
  expect not counts.holds_back(links, routine, later + 4s)
}
