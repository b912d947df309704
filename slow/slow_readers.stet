// Runs the built relay for three minutes against callers who read slowly or not at all.
//
// Run it in an empty folder, with the program's path in PROGRAM and a few free ports from PORT up.
import tasks
import /test/rig/relay { Phone, Relay, speech, usual_sites }

// Depot's call 1 to the center.
type RoutineCall { center: Phone, depot: Phone, accepted: Int = 0 }

fn RoutineCall.new(relay: Relay) -> RoutineCall {
  center = relay.sign_in_with_small_buffer("center")
  var call = RoutineCall { center, depot: relay.sign_in("depot") }
  call.depot.expect_reply("DIAL center 1 48 16", "OK 1 48")
  call.center.expect_reply("ANSWER 1", "OK")
  call
}

// Takes a fifth of a second, in which depot says 1,000 bytes and the center reads this many.
fn RoutineCall.talk(edit self, bytes_read: Int) {
  match @depot.ask(speech(1, 1_000)) {
    "OK" => @accepted += 1_000
    "ERR too_fast" if @accepted >= 60_000 => {}
    else => panic("depot was refused after {@accepted} bytes")
  }

  ahead = @accepted - @center.bytes_read
  if ahead >= 100_000 { panic("depot is {ahead} bytes ahead of the center") }
  if bytes_read > 0 { _ = @center.read(bytes_read) }
  @center.send("PING")
  _ = tasks.sleep(200ms)
}

// Both ends keep pinging, and only depot reads.
fn RoutineCall.expect_drop(edit self, since: MonotonicTime, earliest: Duration, latest: Duration) {
  while not @depot.read().has("ENDED 1 disconnected") {
    if Clock.monotonic() - since > latest { panic("the center is still connected after {latest}") }
    @center.send("PING")
    @depot.send("PING")
    _ = tasks.sleep(200ms)
  }

  if Clock.monotonic() - since < earliest { panic("the center was dropped within {earliest}") }
}

fn urgent_call_reaches_slow_hearer(relay: Relay) {
  var call = RoutineCall(relay)
  for _ in 0..600 { call.talk(400) }
  {
    var operator = relay.sign_in("center")
    operator.expect_reply("CAPACITY center 16", "OK")
  }

  var shelter = relay.sign_in("shelter")
  shelter.expect_reply("DIAL center 4 16 16", "OK 2 16")
  dialed_at = Clock.monotonic()
  while not call.center.read(400).has("RING 2 shelter 4 16") {
    if Clock.monotonic() - dialed_at > 50s { panic("the urgent call hasn't rung") }
    call.center.send("PING")
    _ = tasks.sleep(200ms)
  }

  call.center.send("ANSWER 2")
  if shelter.next_line() != "ANSWERED 2" { panic("the urgent call wasn't answered") }
}

fn stopped_hearer_is_dropped(relay: Relay) {
  var call = RoutineCall(relay)
  began = Clock.monotonic()
  for _ in 0..250 { call.talk(0) }
  call.expect_drop(began, 60s, 100s)
}

fn hearer_on_failed_link_has_two_minutes(relay: Relay) {
  var call = RoutineCall(relay), operator = relay.sign_in("center")
  for _ in 0..150 { call.talk(0) }
  failed_at = Clock.monotonic()
  operator.expect_reply("CAPACITY center 0", "OK")
  call.expect_drop(failed_at, 120s, 130s)
}

fn main() {
  _ = tasks.all(
    () => urgent_call_reaches_slow_hearer(Relay(usual_sites(), 0)),
    () => stopped_hearer_is_dropped(Relay(usual_sites(), 1)),
    () => hearer_on_failed_link_has_two_minutes(Relay(usual_sites(), 2)),
  )
}
