// Checks, on the built relay and real connections, what becomes of words that got OK.
//
// It starts in an empty folder, with the program's path in PROGRAM and a free port in PORT.
import random
import tasks
import ./rig/relay { Listed, Relay, speech, usual_sites }

// The system would buffer megabytes for a hearer who has stopped reading.
fn speaker_waits_for_hearer(relay: Relay) {
  var center = relay.sign_in_with_small_buffer("center"), depot = relay.sign_in("depot")
  depot.expect_reply("DIAL center 1 48000 1", "OK 1 48000")
  center.expect_reply("ANSWER 1", "OK")

  var accepted = 0
  for _ in 0..200 {
    if depot.ask(speech(1, 1_000)) == "OK" { accepted += 1 }
    _ = tasks.sleep(1ms)  // This keeps the speaker within their rate.
  }

  if not (65 <= accepted < 100) { panic("{accepted} lines got OK, though none was read") }
  for _ in 0..accepted {
    if center.next_line()?.size != 1_000 { panic("a line that got OK wasn't heard") }
  }

  depot.expect_reply("SAY 1 still there?", "OK")
}

// Calls of every priority talk at random, while the hearer reads in fits and gets replies of every
// kind. The relay can't know what has been read from the hearer's own buffer, which Linux doubles.
fn any_talk_is_held_at_the_limit(relay: Relay) {
  (limit, buffer) = (64 << 10, 16 << 10)
  var center = relay.sign_in_with_small_buffer("center"), shelter = relay.sign_in("shelter")
  for priority in 1..=5 {
    shelter.expect_reply("DIAL center {priority} 1000000 1", "OK {priority} 1000000")
    center.expect_reply("ANSWER {priority}", "OK")
  }

  var rng = random.new(1), unread = [0; 5]
  for _ in 0..20 {
    _ = tasks.sleep(10ms)  // This keeps the speaker within their rate.
    for _ in 0..200 {
      (level, size) = (rng.below(5), 10 + rng.below(1_000))
      behind = unread[level..].sum()
      if shelter.ask(speech(level + 1, size)) == "OK" {
        if behind >= limit + buffer { panic("words got OK behind {behind} bytes") }
        unread[level] += size + 1
      } else if behind < limit - buffer {
        panic("words were refused behind only {behind} bytes")
      }
    }

    center.send("typo\nHISTORY\nLINKS\n".repeat(rng.below(400)) + "PING")
    left = rng.below(unread.sum() + 1)
    while unread.sum() > left {
      line = center.next_line() else panic("the hearer was dropped")
      if line.words().list() is ["HEAR", call, _] and call.to_int() is some(priority) {
        unread[priority - 1] -= line.size + 1
      }
    }
  }
}

fn shutdown_keeps_words(relay: Relay) {
  var center = relay.sign_in_with_small_buffer("center"), shelter = relay.sign_in("shelter")
  shelter.expect_reply("DIAL center 4 64 64", "OK 1 64")
  center.expect_reply("ANSWER 1", "OK")
  _ = tasks.sleep(1s)
  shelter.send(List.filled(500, "SAY 1 hello").join("\n"))
  _ = tasks.sleep(1ms)
  relay.shut_down()

  accepted = shelter.read_to_end().count(line => line == "OK")
  lines = center.read_to_end()
  heard = lines.count(line => line == "HEAR 1 hello")
  if heard != accepted { panic("{accepted} lines got OK, and {heard} were heard") }
  if lines.last() != "BYE shutdown" { panic("the goodbye didn't come last") }
}

fn main() {
  at_any_priority = usual_sites(scale: 100_000).map(site => Listed { ..site, max_priority: 5 })
  speaker_waits_for_hearer(Relay(usual_sites(scale: 1_000), 0))
  any_talk_is_held_at_the_limit(Relay(at_any_priority, 1))
  shutdown_keeps_words(Relay(usual_sites(), 2))
}
