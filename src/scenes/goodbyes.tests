// How a connection ends, and the last words that a hearer gets before it does.
import tasks
import server/scenarios { checkpoint, send_sigterm, wait, write_bytes }
import ./rig { connect, receive, send, sign_in, usual_sites, with_callers, with_relay }

with scenarios

type Burst = Int where 1 <= it <= 300
type Parting = shutdown | overlong_line

test "a silent caller is dropped, and one who pings isn't" {
  with_relay(usual_sites(), () => {
    for caller in ["ann", "bo"] { sign_in(caller, "depot") }
    wait(90s)
    expect send("ann", "PING\nPING me\nPING") == ["OK", "ERR syntax", "OK"]
    wait(90s)
    expect send("ann", "PING") == ["OK"]
    expect receive("bo") == ["BYE idle"]
  })
}

test "a caller has 30 seconds to finish a line, and no part of it is heard" {
  with_callers(usual_sites(), () => {
    connect("depot", "center", "1 48 16", 1)
    expect write_bytes("depot", "SAY 1 hel", 29s).bytes().is_empty()
    wait(2s)
    expect receive("depot") == ["BYE idle"]
    expect receive("center") == ["ENDED 1 disconnected"]
  })
}

test "a caller who reads nothing has a minute, or two if their link is down" {
  (capacity, limit) = each((32, 1m), (0, 2m))
  with_relay(usual_sites(depot: capacity), () => {
    sign_in("depot", "depot")

    // The simulated network would say that everything has arrived.
    for _ in 0..200 { Net.unacked_bytes.answer_next(1) }
    wait(limit - 2s)
    expect not write_bytes("depot", "", 200ms).is_closed()
    wait(4s)
    expect write_bytes("depot", "", 200ms).is_closed()
  })
}

test "a shutdown says goodbye, and doesn't wait for an idle caller" {
  with_relay(usual_sites(), () => {
    sign_in("ann", "center")
    since = checkpoint()
    send_sigterm()
    expect since.exit_codes() == [0]
    expect checkpoint().at - since.at < 1000
    expect receive("ann") == ["BYE shutdown"]
  })
}

test "however a hearer's last moments fall, they get every word that got OK" (
  bursts: [Burst; 2],
  parting: Parting,
) {
  with_callers(usual_sites(), () => {
    connect("shelter", "center", "4 64 64", 1)
    wait(1s)
    heard = simulate(only: [], () => tasks.map_index(3, at => {
      if at == 2 {
        if parting is :shutdown { send_sigterm() }
        return List<Text>()
      }

      last_line = if at == 0 and parting is :overlong_line { "x".repeat(2_000) } else { "PING" }
      send(["center", "shelter"][at], "SAY 1 hello\n".repeat(bursts[at]) + last_line)
    }))

    (center, shelter) = (heard[0] + receive("center"), heard[1] + receive("shelter"))
    expect center.last() == if parting is :shutdown { "BYE shutdown" } else { "BYE too_long" }
    replies = shelter.filter(line => line == "OK" or line.starts_with("ERR"))
    expect center.count(line => line == "HEAR 1 hello")
      == replies.first_items(bursts[1]).count(line => line == "OK")
  })
}

test "a shutdown doesn't wait for a hearer who isn't reading" {
  with_callers(usual_sites(), () => {
    connect("shelter", "center", "4 64 64", 1)
    for _ in 0..200 {
      _ = send("shelter", "SAY 1 {"x".repeat(990)}")
      wait(125ms)  // This keeps the speaker within their rate.
    }

    since = checkpoint()
    send_sigterm()
    expect since.exit_codes() == [0] and checkpoint().at - since.at <= 4_000
  })
}
