// Checks, on the built relay and real connections, what becomes of words that got OK.
//
// It starts in an empty folder, with the program's path in PROGRAM and a free port in PORT.
import tasks
import ./rig/relay { Relay, speech }

// The system would buffer megabytes for a hearer who has stopped reading.
fn speaker_waits_for_hearer(relay: Relay) {
  var center = relay.sign_in("center"), depot = relay.sign_in("depot")
  depot.expect_reply("DIAL center 1 48000 1", "OK 1 48000")
  center.expect_reply("ANSWER 1", "OK")

  var accepted = 0
  for _ in 0..200 {
    if depot.ask(speech(1, 1_000)) == "OK" { accepted += 1 }
    _ = tasks.sleep(1ms)  // This keeps the speaker within their rate.
  }

  if not (65 <= accepted < 100) { panic("{accepted} lines got OK, though none was read") }
  for _ in 0..accepted {
    if center.next_line()?.size != 1_000 { panic("a line that got OK wasn't heard") }
  }

  depot.expect_reply("SAY 1 still there?", "OK")
}

fn main() { speaker_waits_for_hearer(Relay(scale: 1_000)) }
