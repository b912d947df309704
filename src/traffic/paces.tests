// Floods of dials and of changes of priority, and the paces that hold them back.
import sim
import tasks
import /src/calls { CallId }
import /src/exchange { Crowd, Street, a, b, c, center, city_names, depot, shelter }

type Throng = Int where 33 <= it <= 256

// Has depot change a call between priorities 1 and 2 until it's refused, and returns how often.
fn Street.seesaw(edit self, id: CallId) -> Int {
  for count in 0..50_000 {
    @send(depot, "PRIORITY {id} {3 - @priority_of(id)}") catch :too_fast { return count }
  }

  panic("it was never refused")
}

test "a site displaces 8,192 calls in one burst, give or take a dial" (throng: Throng) {
  var street = Street([throng, throng])
  for _ in 0..throng { street.send(a, "DIAL b 1 1 1") }

  var displaced = 0
  loop {
    count = max(throng - Sim.below(32), 32)
    street.send(b, "DIAL a 2 {count} {count}") catch :too_fast { break }
    street.send(b, "HANGUP {street.last_call()}")
    displaced += count
  }

  expect 8_192 - 32 < displaced < 8_192 + throng

  // The wait is never longer than for any other dial, and other priorities don't share it.
  street.send(b, "DIAL a 3 1 1")
  street.send(b, "HANGUP {street.last_call()}")  // While it runs, the notices count too.
  _ = tasks.sleep(200ms)
  street.send(b, "DIAL a 2 1 1")
}

test "changes to a priority alter 8,192 rates in one burst, give or take one" (throng: Throng) {
  var street = Street([throng, throng + 1, 1])
  for _ in 0..throng { street.send(a, "DIAL b 4 1 1") }
  (large, small) = (throng + 1, throng + 2)
  street.send(b, "DIAL a 5 {throng} {throng}")
  street.send(b, "DIAL c 1 1 1")

  var altered = throng
  loop {
    street.send(b, "PRIORITY {large} 3")
    street.send(b, "PRIORITY {large} 5") catch :too_fast { break }
    altered += throng + 1  // The call itself resumes.
    expect altered < 8_192 + throng
  }

  expect altered > 8_192 - 32 and street.priority_of(large) == 3

  // A change that alters no rate doesn't wait, and one that does waits no longer than a dial.
  street.send(b, "PRIORITY {small} 5")
  _ = tasks.sleep(200ms)
  street.send(b, "PRIORITY {large} 5")
}

test "changes and dials that alter no rate don't hold each other back" {
  var street = Street([2, 2])
  street.send(a, "DIAL b 1 1 1")
  for turn in 0..510 { street.send(a, "PRIORITY 1 {2 - turn % 2}") }
  for id in 2..258 {
    street.send(a, "DIAL b 2 1 1")
    street.send(a, "HANGUP {id}")
  }

  street.send(b, "DIAL a 3 2 2")
  street.send(b, "PRIORITY 258 1")
  street.send(a, "PRIORITY 1 2")
  expect street.receive(a).contains("PRIORITY 1 2\nRESUMED 1 1\n")
}

test "a flood of changes doesn't bury the next call's RING" {
  var street = Street([64, 64, 48], city_names)
  street.send(depot, "DIAL center 1 1 1")
  expect street.seesaw(1) == 512
  street.send(depot, "PRIORITY 1 1")
  _ = tasks.sleep(1s)
  expect street.seesaw(1) == 10

  street.send(shelter, "DIAL center 4 32 32")
  sent = street.receive(center)
  expect sent.ends_with("RING 2 shelter 4 32\n") and sent.size < 8_000
}

test "changes don't make the words late on a call that nearly fills its link" {
  var street = Street([64, 64, 48], city_names), unread = 0
  street.send(shelter, "DIAL center 4 56 56")
  street.send(depot, "DIAL center 1 1 1")
  for id in [1, 2] { street.send(center, "ANSWER {id}") }
  for _ in 0..1_200 {
    _ = street.seesaw(2)
    street.send(shelter, "SAY 1 {"x".repeat(641)}")
    unread += street.receive(center).size
    expect unread <= 3 * 8_000

    _ = tasks.sleep(100ms)
    unread = max(unread - 800, 0)
  }
}

// Every call fits, and the notices drain quickly, so no other limit is met.
test "a site may make 256 changes to each priority at once, and then five a second" (crowd: Crowd) {
  var street = Street([9_000, 9_000, 9_000]), left = [[256; 3]; 2]
  for id in 1..=crowd { street.send(id % 2, "DIAL c 1 1 1") }
  for _ in 0..12 {
    id = 1 + Sim.below(crowd)
    (site, first) = (id % 2, Sim.below(3))
    for turn in 0..600 - Sim.below(600) {
      level = (first + turn % 2) % 3
      line = "PRIORITY {id} {level + 1}"
      if street.priority_of(id) == level + 1 {
        street.send(site, line)
      } else if left[site][level] > 0 {
        street.send(site, line)
        left[site][level] -= 1
      } else {
        expect street.send(site, line) fails :too_fast
      }
    }

    // Dials and refused changes use none of it, and the other refusals come first.
    street.send(site, "DIAL c {first + 1} 1 1")
    street.send(site, "HANGUP {street.last_call()}")
    expect street.send(c, "PRIORITY {id} {first + 1}") fails :not_allowed

    fifths = sim.one_of([0, 1, 7, 300])
    _ = tasks.sleep(200ms * fifths)
    for edit levels in left {
      for edit count in levels { count = min(count + fifths, 256) }
    }
  }
}
