// Generated talk, against a model of what the hearer has yet to read.
import sim
import tasks
import /src/exchange { Crowd, Street, a, b }

test "a speaker is held back only by unread words of their own priority and above" (crowd: Crowd) {
  var street = Street([9_000, 9_000])
  for id in 1..=crowd {
    street.dial((a, b, 1 + Sim.below(5), 100, 100))
    street.send(b, "ANSWER {id}")
  }

  var unread = List<(Int, Int)>()  // each line's priority and size
  for _ in 0..300 {
    _ = tasks.sleep(1s)  // This keeps every speaker within their rate.
    call = sim.one_of(street.audit.calls)
    words = "x".repeat(Sim.below(1_000))
    ahead = unread.sum(((priority, size)) => if priority < call.priority { 0 } else { size })
    if ahead < 64 << 10 {
      street.send(a, "SAY {call.id} {words}")
      unread.push((call.priority, "HEAR {call.id} {words}\n".size))
    } else {
      expect street.send(a, "SAY {call.id} {words}") fails :too_fast
    }

    // The hearer is sent notices too, and now and then catches up.
    street.send(a, "DIAL b 1 1 1")
    street.send(a, "HANGUP {street.last_call()}")
    if Sim.below(200) == 0 {
      _ = street.receive(b)
      unread.clear()
    }
  }
}
