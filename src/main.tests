// These tests run the real main on a simulated network, disk and clock.
import sim
import tasks
import time
import server/scenarios {
  checkpoint, close, power_loss, send_sigterm, set_disk_fault, start, wait, write_bytes,
}
import ./scene {
  Listed, connect, connect_all, hello, read_history, receive, restart, send, sign_in, usual_sites,
  with_callers, with_relay,
}

with scenarios

// This is for the rig in scene.tests, since only this file can name `main`.
pub fn run_scene(tokens_setting: Str, files: [(Str, [u8])], scenario: fn()) {
  scenarios.run(
    main,
    settings: [tokens_setting, "--listen", "127.0.0.1:8090", "--sites", "sites.json"],
    files: files,
    scenario,
  )
}

// ## Signing in

test "a caller who has signed in can list the links" {
  with_relay(usual_sites(), () => {
    sign_in("ann", "depot")
    expect send("ann", "LINKS")
      == ["OK 3", "LINK center 0 64", "LINK shelter 0 64", "LINK depot 0 48"]
  })
}

test "nothing runs without the site's own token" {
  with_relay(usual_sites(), () => {
    for (greeting, goodbye) in [
      ("LINKS", "BYE hello_first\n"),
      ("HELLO center", "BYE hello_first\n"),
      ("HELLO center not-the-right-token", "BYE denied\n"),
      ("HELLO center depot-0123456789abcdef", "BYE denied\n"),
    ] {
      reply = write_bytes(greeting, "{greeting}\nLINKS\n", 1s)
      expect reply.bytes() == goodbye
      expect reply.is_closed()
    }
  })
}

test "a typo is refused, and a line that's too long closes the connection" {
  with_relay(usual_sites(), () => {
    expect send("ann", "{hello("depot")}\nEAT\nPING") == ["OK depot", "ERR syntax", "OK"]
    expect send("bo", "{hello("depot")}\n{"x".repeat(2_000)}") == ["OK depot", "BYE too_long"]
  })
}

test "a silent caller is dropped, and one who pings isn't" {
  with_relay(usual_sites(), () => {
    for caller in ["ann", "bo"] { sign_in(caller, "depot") }
    wait(90s)
    expect send("ann", "PING\nPING me\nPING") == ["OK", "ERR syntax", "OK"]
    wait(90s)
    expect send("ann", "PING") == ["OK"]
    expect receive("bo") == ["BYE idle"]
  })
}

test "a shutdown says goodbye, and doesn't wait for an idle caller" {
  with_relay(usual_sites(), () => {
    sign_in("ann", "center")
    since = checkpoint()
    send_sigterm()
    expect since.exit_codes() == [0]
    expect checkpoint().at - since.at < 1000
    expect receive("ann") == ["BYE shutdown"]
  })
}

// ## Calls

test "a call rings for everyone at a site, and belongs to the one who answers" {
  with_callers(usual_sites(), () => {
    expect send("depot", "DIAL center 1 64 8") == ["OK 1 48"]
    expect send("late", hello("center")) == ["OK center", "RING 1 depot 1 48"]
    expect send("shelter", "ANSWER 1\nHANGUP 1") == ["ERR no_such_call", "ERR no_such_call"]
    expect send("depot", "ANSWER 1") == ["ERR no_such_call"]

    expect send("late", "ANSWER 1") == ["OK"]
    expect send("center", "HANGUP 1") == ["RING 1 depot 1 48", "ENDED 1 taken", "ERR no_such_call"]
    expect send("late", "HANGUP 1") == ["ENDED 1 hung_up", "OK"]
    expect receive("depot") == ["ANSWERED 1", "ENDED 1 hung_up"]
  })
}

test "both ends are warned as a call is slowed and suspended, and told as it's restored" {
  with_callers(usual_sites(), () => {
    connect("depot", "center", "1 48 16", 1)

    slowed = "SLOWED 1 32 BY 2 shelter center 3"
    expect send("shelter", "DIAL center 3 32 32") == ["OK 2 32"]
    expect receive("depot") == [slowed]
    expect receive("center") == [slowed, "RING 2 shelter 3 32"]

    suspended = "SUSPENDED 1 0 BY 3 shelter center 4"
    expect send("shelter", "DIAL center 4 24 24") == ["OK 3 24"]
    expect receive("depot") == [suspended]
    expect receive("center") == [suspended, "RING 3 shelter 4 24"]
    expect send("depot", "LINKS")
      == ["OK 3", "LINK center 56 64", "LINK shelter 56 64", "LINK depot 0 48"]
    expect send("depot", "CALLS").first_items(2) == ["OK 3", "CALL 1 depot center 1 0 48 16"]
    expect send("depot", "CALLS 2") == ["OK 1", "CALL 3 shelter center 4 24 24 24"]

    _ = send("shelter", "HANGUP 2")
    expect receive("depot") == ["RESUMED 1 40"]
    close("shelter")
    expect receive("depot") == ["RAISED 1 48"]
    expect receive("center")
      == ["ENDED 2 hung_up", "RESUMED 1 40", "ENDED 3 disconnected", "RAISED 1 48"]
  })
}

test "everyone that a call is ringing for is warned" {
  with_callers(usual_sites(), () => {
    sign_in("ann", "depot")
    expect send("center", "DIAL depot 1 48 48") == ["OK 1 48"]
    expect send("shelter", "DIAL center 4 64 64") == ["OK 2 64"]
    for caller in ["depot", "ann"] {
      expect receive(caller) == ["RING 1 center 1 48", "SUSPENDED 1 0 BY 2 shelter center 4"]
    }
  })
}

test "a call that nobody answers ends after a minute, and gives the line back" {
  with_callers(usual_sites(), () => {
    connect("depot", "center", "1 48 48", 1)
    expect send("shelter", "DIAL center 4 64 64") == ["OK 2 64"]
    wait(58s)
    expect receive("depot") == ["SUSPENDED 1 0 BY 2 shelter center 4"]
    wait(3s)
    expect receive("shelter") == ["ENDED 2 no_answer"]
    expect receive("depot") == ["RESUMED 1 48"]
  })
}

test "a dial that's refused disturbs nobody" {
  with_callers(usual_sites(), () => {
    connect("shelter", "center", "1 64 8", 1)
    close("depot")
    sign_in("ann", "shelter")
    for (terms, reason) in [
      ("center 1 8 8", "busy"),
      ("center 4 65 65", "busy"),
      ("center 5 8 8", "not_allowed"),
      ("depot 4 8 8", "unattended"),
      ("shelter 4 8 8", "same_site"),
      ("moon 4 8 8", "no_such_site"),
      ("center 0 8 8", "bad_priority"),
      ("center 6 8 8", "bad_priority"),
      ("center 4 8 9", "bad_rate"),
      ("center 4 8 0", "bad_rate"),
      ("center 4 10000001 8", "bad_rate"),
      ("center 4 99999999999999999999 8", "syntax"),
      ("center 4 8 -1", "syntax"),
      ("center 4 8", "syntax"),
    ] {
      expect send("ann", "DIAL {terms}") == ["ERR {reason}"]
    }

    expect receive("shelter").is_empty() and receive("center").is_empty()
  })
}

test "a dial from or to a link at 0 gets link_down, after not_allowed and before unattended" {
  with_relay(usual_sites(depot: 0), () => {
    sign_in("shelter", "shelter")
    expect send("shelter", "DIAL depot 5 8 8") == ["ERR not_allowed"]
    expect send("shelter", "DIAL depot 4 8 8") == ["ERR link_down"]
    sign_in("depot", "depot")
    expect send("depot", "DIAL shelter 1 8 8\nPING") == ["ERR link_down", "OK"]
  })
}

test "a caller who redials without a pause is slowed down, at that priority only" {
  with_callers(usual_sites(), () => {
    flood = List.filled_by(257, at => "DIAL center 1 8 8\nHANGUP {at + 1}").join("\n")
    expect send("depot", flood).last_items(3) == ["OK", "ERR too_fast", "ERR no_such_call"]
    expect send("depot", "DIAL center 2 8 8") == ["OK 257 8"]
    wait(1s)
    expect send("depot", "DIAL center 1 8 8") == ["OK 258 8"]
  })
}

test "a site's callers share one count of notices, even if they dial at once or sign in later" {
  with_callers(usual_sites(center: 264, shelter: 264, depot: 256), () => {
    for caller in ["ann", "bo", "cy"] { sign_in(caller, "depot") }
    connect("shelter", "center", "4 8 8", 1)
    _ = send("depot", "DIAL center 1 1 1\n".repeat(256) + "PING")

    // This leaves the count low enough for two more dials, though the links have room for three.
    _ = send("ann", "DIAL center 2 256 256\nHANGUP 258")
    replies = simulate(only: [], () => {
      tasks.map(["ann", "bo", "cy"], caller => send(caller, "DIAL center 2 80 80").join("\n"))
    })

    expect replies.sorted() == ["ERR too_fast", "OK 259 80", "OK 260 80"]
    expect send("late", "{hello("depot")}\nDIAL center 2 1 1") == ["OK depot", "ERR too_fast"]
    expect send("shelter", "DIAL center 2 1 1") == ["OK 261 1"]
    wait(2s)
    expect send("ann", "DIAL center 2 1 1") == ["OK 262 1"]
  })
}

test "of equals who dial or answer at once, only one succeeds" {
  with_callers(usual_sites(), () => {
    sign_in("ann", "center")
    simulate(only: [], () => {
      dials = tasks.map(["shelter", "depot"], site => send(site, "DIAL center 2 40 40").join("\n"))
      expect dials.sorted() == ["ERR busy", "OK 1 40"]
      answers = tasks.map(["center", "ann"], caller => send(caller, "ANSWER 1"))
      expect answers.count(lines => lines.has("OK")) == 1
    })
  })
}

test "whichever dials first, the urgent call has the line" {
  with_callers(usual_sites(), () => {
    (routine, urgent) = simulate(
      only: [],
      () => tasks.all(
        () => send("depot", "DIAL center 1 40 40"),
        () => send("shelter", "DIAL center 4 40 40"),
      ),
    )
    if urgent == ["OK 1 40"] {
      expect routine == ["ERR busy"]
    } else {
      expect urgent == ["OK 2 40"]
      expect routine + receive("depot") == ["OK 1 40", "SUSPENDED 1 0 BY 2 shelter center 4"]
    }
  })
}

// ## Talking

test "words reach only the other end, and only while the call is answered and running" {
  with_callers(usual_sites(), () => {
    expect send("depot", "DIAL center 1 48 48\nSAY 1 early") == ["OK 1 48", "ERR unanswered"]
    expect send("center", "ANSWER 1\nSAY 1 go  ahead") == ["RING 1 depot 1 48", "OK", "OK"]
    sign_in("ann", "center")
    expect send("depot", "SAY 1 40 cots für Süd") == ["ANSWERED 1", "HEAR 1 go  ahead", "OK"]
    expect send("depot", "SAY 1 a\rENDED 1 hung_up") == ["ERR syntax"]
    expect send("ann", "SAY 1 me too") == ["ERR no_such_call"]
    expect receive("center") == ["HEAR 1 40 cots für Süd"]

    warning = "SUSPENDED 1 0 BY 2 center shelter 5"
    expect send("ann", "DIAL shelter 5 64 64") == ["OK 2 64"]
    expect send("depot", "SAY 1 lost") == [warning, "ERR suspended"]
    _ = send("ann", "HANGUP 2")
    expect send("depot", "SAY 1 back") == ["RESUMED 1 48", "OK"]
    expect receive("center") == [warning, "RESUMED 1 48", "HEAR 1 back"]
  })
}

test "the longest line gets through on the slowest call, and each end has its own allowance" {
  with_callers(usual_sites(), () => {
    connect("depot", "center", "1 1 1", 1)
    words = "x".repeat(1_018)
    expect send("depot", "SAY 1 {words}\nSAY 1 more") == ["OK", "ERR too_fast"]
    expect send("center", "SAY 1 heard") == ["HEAR 1 {words}", "OK"]
  })
}

test "a slowed call carries only its new rate" {
  with_callers(usual_sites(), () => {
    connect("depot", "center", "1 48 1", 1)
    expect send("shelter", "DIAL center 4 63 63") == ["OK 2 63"]
    wait(5s)
    line = "SAY 1 {"x".repeat(1_000)}"
    expect send("depot", line) == ["SLOWED 1 1 BY 2 shelter center 4", "OK"]
    wait(5s)
    expect send("depot", line) == ["ERR too_fast"]
    wait(3s)
    expect send("depot", line) == ["OK"]
  })
}

test "a hearer who stops reading holds the speaker back, and loses nothing that was accepted" {
  with_callers(usual_sites(), () => {
    connect("shelter", "center", "1 64 64", 1)
    words = "x".repeat(990)
    var replies = List<Text>()
    for _ in 0..200 {
      replies.append(send("shelter", "SAY 1 {words}"))
      wait(125ms)  // This keeps the speaker within their rate.
    }

    expect replies.last() == "ERR too_fast"
    heard: Text = "HEAR 1 {words}"
    expect receive("center") == List.filled(replies.count(reply => reply == "OK"), heard)
    expect send("shelter", "SAY 1 still there?") == ["OK"]
  })
}

test "talk on a lesser call doesn't silence an urgent one" {
  with_callers(usual_sites(), () => {
    connect("depot", "center", "1 48 48", 1)
    connect("shelter", "center", "4 16 16", 2)
    var reply = List<Text>()
    for _ in 0..200 {
      wait(175ms)  // This keeps the speaker within their rate.
      reply = send("depot", "SAY 1 {"x".repeat(990)}")
    }

    expect reply == ["ERR too_fast"]
    expect send("shelter", "SAY 2 the roof is down") == ["OK"]
    expect receive("center").last() == "HEAR 2 the roof is down"
  })
}

test "a caller who reads nothing has a minute, or two if their link is down" {
  (capacity, limit) = each((32, 1m), (0, 2m))
  with_relay(usual_sites(depot: capacity), () => {
    sign_in("depot", "depot")

    // The simulated network would say that everything has arrived.
    for _ in 0..200 { Net.unacked_bytes.answer_next(1) }
    wait(limit - 2s)
    expect not write_bytes("depot", "", 200ms).is_closed()
    wait(4s)
    expect write_bytes("depot", "", 200ms).is_closed()
  })
}

// ## The history

const first_entry = "ENTRY 1 SUSPENDED 1 depot center 1 48 0 BY 2 shelter center 4"

test "the history says who was displaced by whom, and goes on after a power failure" {
  with_callers(usual_sites(), () => {
    connect("depot", "center", "1 48 48", 1)
    _ = send("shelter", "DIAL center 4 64 64\nHANGUP 2")
    expected: List<Text> = ["OK 2", first_entry, "ENTRY 2 RESUMED 1 depot center 1 0 48"]
    expect read_history("shelter") == expected

    power_loss()
    start([])
    sign_in("ann", "depot")
    sign_in("bo", "center")
    expect read_history("ann") == expected
    _ = send("ann", "DIAL center 1 48 8\nDIAL center 2 8 8")
    expect read_history("ann", "HISTORY 2")
      == ["OK 1", "ENTRY 3 SLOWED 3 depot center 1 48 40 BY 4 depot center 2"]
    expect read_history("ann", "HISTORY 3") == ["OK 0"]
  })
}

// The relay wrote this in the scene above, before its entries could be about capacity.
const first_version: [u8] = embed "../test/saved/history-v1.journal"

test "a history that the first version saved is shown as it was, and goes on" {
  with_relay(usual_sites(), [("data/state.0", ""), ("data/state.1", first_version)], () => {
    sign_in("ann", "depot")
    sign_in("bo", "center")
    _ = send("ann", "DIAL center 1 48 8\nDIAL center 2 8 8")
    expect read_history("ann") == [
      "OK 3",
      first_entry,
      "ENTRY 2 RESUMED 1 depot center 1 0 48",
      "ENTRY 3 SLOWED 3 depot center 1 48 40 BY 4 depot center 2",
    ]
  })
}

test "the history has every kind of change, in order, across its pages" {
  with_callers(usual_sites(), () => {
    connect("depot", "center", "1 48 16", 1)
    var expected = List<Text>()
    for id in 2..62 by 2 {
      _ = send("shelter", "DIAL center 3 32 32\nDIAL center 4 24 24\nHANGUP {id}\nHANGUP {id + 1}")
      for change in [
        "SLOWED 1 depot center 1 48 32 BY {id} shelter center 3",
        "SUSPENDED 1 depot center 1 32 0 BY {id + 1} shelter center 4",
        "RESUMED 1 depot center 1 0 40",
        "RAISED 1 depot center 1 40 48",
      ] {
        expected.push("ENTRY {expected.size + 1} {change}")
      }
    }

    expect read_history("shelter").join("\n") == "OK 100\n" + expected[..100].join("\n")
    expect read_history("shelter", "HISTORY 100").join("\n")
      == "OK 20\n" + expected[100..].join("\n")
  })
}

test "an urgent call doesn't wait for a full disk, and is recorded once there's room" {
  with_callers(usual_sites(), () => {
    connect("depot", "center", "1 48 48", 1)
    set_disk_fault(:full)
    expect send("shelter", "DIAL center 4 64 64") == ["OK 2 64"]
    expect read_history("shelter") == ["ERR try_later"]

    set_disk_fault(:ok)
    wait(10s)
    expect read_history("shelter") == ["OK 1", first_entry]
  })
}

test "an entry has the time of its change, however late it's saved" {
  with_callers(usual_sites(), () => {
    connect("depot", "center", "1 48 48", 1)
    set_disk_fault(:full)
    before = checkpoint().at
    _ = send("shelter", "DIAL center 4 64 64")
    after = checkpoint().at
    wait(20s)
    set_disk_fault(:ok)
    wait(10s)
    shown = send("shelter", "HISTORY")[1].words().list()[2]
    expect time.parse(shown) is some(at) and before <= at.ms() <= after
  })
}

test "a restart doesn't reuse the number of a displaced call that's newer than its displacer" {
  with_callers(usual_sites(), () => {
    connect("depot", "center", "2 48 48", 1)
    _ = send("shelter", "DIAL center 4 40 40")
    _ = send("depot", "DIAL shelter 1 8 8")
    _ = send("shelter", "HANGUP 2")
    expect read_history("shelter", "HISTORY 2")
      == ["OK 1", "ENTRY 3 SUSPENDED 3 depot shelter 1 8 0 BY 1 depot center 2"]

    power_loss()
    start([])
    sign_in("ann", "depot")
    sign_in("bo", "center")
    expect send("ann", "DIAL center 1 8 8") == ["OK 4 8"]
  })
}

test "calls go on while the disk fails to sync" {
  with_callers(usual_sites(), () => {
    connect("depot", "center", "1 48 48", 1)
    set_disk_fault(:error)
    expect send("shelter", "DIAL center 4 64 64") == ["OK 2 64"]
    wait(30s)
    expect send("shelter", "HANGUP 2") == ["ENDED 2 hung_up", "OK"]

    set_disk_fault(:ok)
    wait(30s)
    expect read_history("shelter").first_items(2) == ["OK 2", first_entry]
  })
}

test "a shutdown saves the entries that were waiting for a slow disk" {
  with_callers(usual_sites(), () => {
    connect("depot", "center", "1 48 48", 1)
    set_disk_fault(:slow(1s))
    _ = send("shelter", "DIAL center 4 64 64")
    _ = send("shelter", "HANGUP 2")
    send_sigterm()
    set_disk_fault(:ok)
    start([])
    sign_in("ann", "depot")
    expect read_history("ann").first_items(2) == ["OK 2", first_entry]
  })
}

test "a shutdown doesn't record that a suspended call resumed" {
  with_callers(usual_sites(), () => {
    sign_in("ann", "center")
    sign_in("bo", "depot")
    _ = send("bo", "DIAL center 1 48 48")
    _ = send("ann", "ANSWER 1")
    _ = send("shelter", "DIAL center 4 64 64")
    send_sigterm()
    start([])
    sign_in("cy", "depot")
    expect read_history("cy") == ["OK 1", first_entry]
  })
}

type PhoneCount = Int where 4 <= it <= 8

test "whoever is on the line, a shutdown leaves the history as it was" (phone_count: PhoneCount) {
  with_relay(usual_sites(), () => {
    site_names: List<Text> = ["center", "shelter", "depot"]
    for phone in 0..phone_count { sign_in("{phone}", sim.one_of(site_names)) }
    for _ in 0..12 {
      minimum = 16 + Sim.below(16)
      terms = "{1 + Sim.below(4)} {minimum + Sim.below(16)} {minimum}"
      _ = send("{Sim.below(phone_count)}", "DIAL {sim.one_of(site_names)} {terms}")
    }

    _ = receive("0")
    before = read_history("0")
    send_sigterm()
    start([])
    sign_in("bo", "depot")
    expect read_history("bo") == before
  })
}

type Burst = Int where 1 <= it <= 300
type Parting = shutdown | overlong_line

test "however a hearer's last moments fall, they get every word that got OK" (
  bursts: [Burst; 2],
  parting: Parting,
) {
  with_callers(usual_sites(), () => {
    connect("shelter", "center", "4 64 64", 1)
    wait(1s)
    heard = simulate(only: [], () => tasks.map_index(3, at => {
      if at == 2 {
        if parting is :shutdown { send_sigterm() }
        return List<Text>()
      }

      last_line = if at == 0 and parting is :overlong_line { "x".repeat(2_000) } else { "PING" }
      send(["center", "shelter"][at], "SAY 1 hello\n".repeat(bursts[at]) + last_line)
    }))

    (center, shelter) = (heard[0] + receive("center"), heard[1] + receive("shelter"))
    expect center.last() == if parting is :shutdown { "BYE shutdown" } else { "BYE too_long" }
    replies = shelter.filter(line => line == "OK" or line.starts_with("ERR"))
    expect center.count(line => line == "HEAR 1 hello")
      == replies.first_items(bursts[1]).count(line => line == "OK")
  })
}

test "a shutdown doesn't wait for a hearer who isn't reading" {
  with_callers(usual_sites(), () => {
    connect("shelter", "center", "4 64 64", 1)
    for _ in 0..200 {
      _ = send("shelter", "SAY 1 {"x".repeat(990)}")
      wait(125ms)  // This keeps the speaker within their rate.
    }

    since = checkpoint()
    send_sigterm()
    expect since.exit_codes() == [0] and checkpoint().at - since.at <= 4_000
  })
}

test "whatever fails, an entry that has been shown is kept, and none is saved twice" {
  with_callers(usual_sites(), () => {
    connect("depot", "center", "1 48 48", 1)
    shown = simulate(() => {
      _ = send("shelter", "DIAL center 4 64 64")
      read_history("shelter")
    })

    wait(10s)
    sign_in("ann", "depot")
    copies = read_history("ann").count(line => line.contains("SUSPENDED"))
    expect copies == 1 or (copies == 0 and not shown.has(first_entry))
  })
}

test "a site that displaces a crowd again and again can't make the history lose entries" {
  crowd = 4 * 256
  with_callers(usual_sites(center: crowd, shelter: crowd), () => {
    _ = send("shelter", List.filled_by(crowd, at => "DIAL center {1 + at % 4} 1 1").join("\n"))
    _ = receive("center")

    since = checkpoint()
    set_disk_fault(:slow(10ms))
    flood = List.filled_by(64, at => "DIAL shelter 5 {crowd} {crowd}\nHANGUP {crowd + at + 1}")
    dialed = send("center", flood.join("\n")).count(line => line.starts_with("OK "))
    wait(10s)
    expect not since.was_logged("is lost")
    expect read_history("center", "HISTORY {2 * crowd * dialed - 1}").first() == "OK 1"
  })
}

test "a site that keeps changing a call's priority can't make the history lose entries" {
  crowd = 3 * 256
  with_callers(usual_sites(center: crowd, shelter: crowd), () => {
    _ = send("shelter", List.filled_by(crowd, at => "DIAL center {2 + at % 3} 1 1").join("\n"))
    _ = send("center", "DIAL shelter 5 {crowd} {crowd}")

    since = checkpoint()
    set_disk_fault(:slow(10ms))
    flood = List.filled_by(160, at => "PRIORITY {crowd + 1} {1 + at % 2 * 4}")
    changes = send("center", flood.join("\n")).count(line => line.starts_with("PRIORITY"))
    wait(10s)
    expect not since.was_logged("is lost")
    entry_count = crowd + changes * (crowd + 1)  // Each change alters the call's own rate too.
    expect read_history("center", "HISTORY {entry_count - 1}").first() == "OK 1"
  })
}

// ## Links that fade

// The center has room for all that the shelter's link can carry, and any site may dial at 5.
fn sites_with_wide_center(shelter: Int = 64) -> List<Listed> {
  [
    Listed { name: "center", capacity: 128, operator: true },
    Listed { name: "shelter", capacity: shelter },
    Listed { name: "depot", capacity: 64 },
    Listed { name: "clinic", capacity: 64, operator: false },
  ]
}

// Has center set the shelter's capacity, and returns the notices that then follow that one there.
fn set_shelter(rate: Int) -> List<Text> {
  expect send("center", "CAPACITY shelter {rate}").last() == "OK"
  heard = receive("shelter")
  expect heard.first() == "CAPACITY shelter {rate}"
  copy heard[1..]
}

fn dial_from_shelter() {
  expect send("shelter", "DIAL center 5 32 16\nDIAL depot 1 32 8") == ["OK 1 32", "OK 2 32"]
  expect receive("depot") == ["RING 2 shelter 1 32"]
}

test "calls give way as a link fades and fails, and are restored as it comes back" {
  with_callers(sites_with_wide_center(), () => {
    dial_from_shelter()
    expect set_shelter(48) == ["SLOWED 2 16 BY LINK shelter"]
    expect receive("depot") == ["SLOWED 2 16 BY LINK shelter"]
    expect send("depot", "LINKS").has("LINK shelter 48 48")
    expect set_shelter(28) == ["SLOWED 1 20 BY LINK shelter", "SLOWED 2 8 BY LINK shelter"]
    expect set_shelter(20) == ["SUSPENDED 2 0 BY LINK shelter"]
    expect set_shelter(0) == ["SUSPENDED 1 0 BY LINK shelter"]

    expect send("depot", "DIAL shelter 5 8 8").last() == "ERR link_down"
    expect send("shelter", "DIAL clinic 1 8 8") == ["ERR link_down"]
    expect set_shelter(12) == ["RESUMED 2 12"]
    expect set_shelter(20) == ["RESUMED 1 20", "SUSPENDED 2 0 BY 1 shelter center 5"]
    expect set_shelter(12) == ["SUSPENDED 1 0 BY LINK shelter", "RESUMED 2 12"]
    expect set_shelter(64) == ["RESUMED 1 32", "RAISED 2 32"]
  })
}

test "the room that a fade frees at a call's far end is given out, and taken back" {
  with_callers(sites_with_wide_center(), () => {
    expect send("depot", "DIAL clinic 1 48 16") == ["OK 1 48"]
    expect send("shelter", "DIAL clinic 4 64 56") == ["OK 2 64"]
    expect receive("clinic").has("SUSPENDED 1 0 BY 2 shelter clinic 4")
    _ = set_shelter(32)
    expect receive("clinic") == ["RESUMED 1 48", "SUSPENDED 2 0 BY LINK shelter"]
    expect send("center", "DIAL clinic 1 16 4") == ["OK 3 4"]
    _ = set_shelter(64)
    expect receive("clinic")
      == ["RING 3 center 1 4", "SUSPENDED 1 0 BY 2 shelter clinic 4", "RESUMED 2 60"]
  })
}

test "a fade suspends as few of the most urgent calls as it can" {
  with_callers(sites_with_wide_center(), () => {
    _ = send("shelter", "DIAL center 5 16 16\nDIAL center 5 32 32\nDIAL center 5 16 16")
    expect set_shelter(40) == ["SUSPENDED 2 0 BY LINK shelter"]
  })
}

test "a refusal, or setting the capacity that a link has, does nothing more" {
  with_callers(sites_with_wide_center(), () => {
    for (caller, terms, reply) in [
      ("depot", "shelter 32", "ERR not_allowed"),
      ("clinic", "clinic 64", "ERR not_allowed"),
      ("depot", "harbor 10000001", "ERR not_allowed"),
      ("center", "harbor 8", "ERR no_such_site"),
      ("center", "harbor 10000001", "ERR no_such_site"),
      ("center", "shelter 65", "ERR bad_rate"),
      ("center", "shelter 10000001", "ERR bad_rate"),
      ("center", "shelter", "ERR syntax"),
      ("center", "shelter -1", "ERR syntax"),
      ("center", "shelter 99999999999999999999", "ERR syntax"),
      ("depot", "shelter 8 8", "ERR syntax"),
      ("center", "shelter 64", "OK"),
    ] {
      expect send(caller, "CAPACITY {terms}") == ["{reply}"]
    }

    expect receive("shelter").is_empty()
    expect read_history("center") == ["OK 0"]
    expect send("center", "LINKS").has("LINK shelter 0 64")
  })
}

test "a dial gets only what a faded link carries, and grows when the link comes back" {
  with_callers(sites_with_wide_center(), () => {
    expect set_shelter(16).is_empty()
    expect send("shelter", "DIAL center 5 32 24\nDIAL center 1 32 8") == ["ERR busy", "OK 1 16"]
    expect set_shelter(64) == ["RAISED 1 32"]
  })
}

test "an operator can bring their own link back, at any pace, and all its callers are told" {
  with_callers(sites_with_wide_center(), () => {
    sign_in("ann", "center")
    lines = List<Text>.filled_by(1_000, at => "CAPACITY center {at % 2 * 128}")
    expect send("center", lines.join("\n")).count(line => line == "OK") == 1_000
    expect receive("ann") == lines
  })
}

test "whichever of two changes and a dial comes first, the call has what the link carries" {
  with_callers(sites_with_wide_center(), () => {
    sign_in("ann", "center")
    commands = [
      ("center", "CAPACITY shelter 16"),
      ("ann", "CAPACITY shelter 24"),
      ("shelter", "DIAL depot 1 64 8"),
    ]
    _ = simulate(only: [], () => tasks.map(commands, ((caller, line)) => send(caller, line)))

    entries = read_history("clinic").filter(line => line.contains("CAPACITY"))
    (first, last) = if entries[0].contains("64 16") { (16, 24) } else { (24, 16) }
    expect entries.size == 2 and entries[0] == "ENTRY 1 CAPACITY shelter 64 {first} BY center"
    expect entries[1].ends_with("CAPACITY shelter {first} {last} BY center")
    expect send("clinic", "LINKS").has("LINK shelter {last} {last}")
  })
}

// Starts the relay again, and returns the shelter's line in LINKS.
fn restart_with_shelter(listed: Int) -> Text {
  restart(sites_with_wide_center(shelter: listed))
  for site in ["center", "shelter"] {
    close(site)
    sign_in(site, site)
  }

  send("center", "LINKS")[2]
}

test "a change is recorded ahead of what it did, and a restart doesn't mend the link" {
  (listed, starting) = each((64, 48), (40, 40), (100, 48))
  is_crash = each(true, false)
  with_callers(sites_with_wide_center(), () => {
    dial_from_shelter()
    _ = set_shelter(48)
    expected: List<Text> = [
      "OK 2",
      "ENTRY 1 CAPACITY shelter 64 48 BY center",
      "ENTRY 2 SLOWED 2 shelter depot 1 32 16 BY LINK shelter",
    ]
    expect read_history("shelter") == expected
    if is_crash { power_loss() } else { send_sigterm() }
    expect restart_with_shelter(listed) == "LINK shelter 0 {starting}"
    expect read_history("shelter") == expected
  })
}

test "a link that was set back to its listed capacity starts as it's now listed" {
  with_callers(sites_with_wide_center(), () => {
    for rate in [48, 64] { _ = set_shelter(rate) }
    send_sigterm()
    expect restart_with_shelter(100) == "LINK shelter 0 100"
  })
}

test "a change doesn't wait for the disk, and survives a shutdown" {
  with_callers(sites_with_wide_center(), () => {
    set_disk_fault(:slow(1s))
    for rate in [48, 0] { _ = set_shelter(rate) }
    send_sigterm()
    set_disk_fault(:ok)
    expect restart_with_shelter(64) == "LINK shelter 0 0"
    expect set_shelter(64).is_empty()
  })
}

test "a setting is ignored while its site isn't listed" {
  with_callers(sites_with_wide_center(), () => {
    _ = set_shelter(48)
    send_sigterm()
    var renamed = sites_with_wide_center()
    renamed[1].name = "harbor"
    restart(renamed)
    sign_in("harbor", "harbor")
    expect send("harbor", "LINKS")[2] == "LINK harbor 0 64"
  })
}

test "whatever fails, a link has the capacity of its last entry, and none that was shown is lost" {
  with_callers(sites_with_wide_center(), () => {
    shown = simulate(() => {
      _ = send("center", "CAPACITY shelter 48")
      read_history("center")
    })

    wait(10s)
    power_loss()
    link = restart_with_shelter(64)
    entry: Text = "ENTRY 1 CAPACITY shelter 64 48 BY center"
    if shown.has(entry) or link != "LINK shelter 0 64" {
      expect link == "LINK shelter 0 48" and read_history("center") == ["OK 1", entry]
    } else {
      expect read_history("center") == ["OK 0"]
    }
  })
}

// ## Changes of priority

fn sites_with_equal_links(capacity: Int) -> List<Listed> {
  [
    Listed { name: "center", capacity },
    Listed { name: "shelter", capacity },
    Listed { name: "depot", capacity, max_priority: 3 },
    Listed { name: "clinic", capacity },
  ]
}

test "a raised call counts as one of its new priority, and old entries keep their labels" {
  with_callers(sites_with_equal_links(64), () => {
    connect("shelter", "center", "1 48 16", 1)
    sign_in("ann", "center")
    sign_in("bo", "shelter")
    expect send("shelter", "PRIORITY 1 4") == ["PRIORITY 1 4", "OK"]
    expect receive("center") == ["PRIORITY 1 4"]
    for other in ["depot", "clinic", "ann", "bo"] { expect receive(other).is_empty() }
    expect send("depot", "CALLS") == ["OK 1", "CALL 1 shelter center 4 48 48 16"]
    expect read_history("depot") == ["OK 0"]

    expect send("clinic", "DIAL center 4 40 40\nDIAL center 5 40 40") == ["ERR busy", "OK 2 40"]
    expect receive("shelter") == ["SLOWED 1 24 BY 2 clinic center 5"]
    slowed = "ENTRY 1 SLOWED 1 shelter center 4 48 24 BY 2 clinic center 5"
    expect read_history("depot") == ["OK 1", slowed]

    expect send("shelter", "PRIORITY 1 5") == ["PRIORITY 1 5", "OK"]
    expect read_history("depot") == ["OK 1", slowed]
    expect send("clinic", "HANGUP 2") == ["ENDED 2 hung_up", "OK"]
    expect receive("shelter") == ["RAISED 1 48"]
    expect read_history("depot") == ["OK 2", slowed, "ENTRY 2 RAISED 1 shelter center 5 24 48"]
  })
}

test "a lowered call gives way to a dial that it kept out, and resumes if it's raised again" {
  with_callers(sites_with_equal_links(64), () => {
    expect send("shelter", "DIAL center 5 64 64") == ["OK 1 64"]
    expect send("depot", "DIAL center 2 32 32") == ["ERR busy"]
    expect send("shelter", "PRIORITY 1 1") == ["PRIORITY 1 1", "OK"]
    expect send("depot", "DIAL center 2 32 32") == ["OK 2 32"]
    expect receive("shelter") == ["SUSPENDED 1 0 BY 2 depot center 2"]

    expect send("shelter", "PRIORITY 1 3") == ["PRIORITY 1 3", "RESUMED 1 64", "OK"]
    expect receive("depot") == ["SUSPENDED 2 0 BY 1 shelter center 3"]
  })
}

test "everyone that a call rings for is told its new priority, and its minute goes on" {
  with_callers(sites_with_equal_links(64), () => {
    sign_in("ann", "center")
    expect send("shelter", "DIAL center 2 16 8") == ["OK 1 16"]
    dialed_at = checkpoint().at
    wait(30s)
    expect send("shelter", "PRIORITY 1 3") == ["PRIORITY 1 3", "OK"]
    for caller in ["center", "ann"] {
      expect receive(caller) == ["RING 1 shelter 2 16", "PRIORITY 1 3"]
      expect send(caller, "PRIORITY 1 1") == ["ERR not_allowed"]
    }

    expect send("late", hello("center")) == ["OK center", "RING 1 shelter 3 16"]
    wait(59s - Duration.from_ms(checkpoint().at - dialed_at))
    expect receive("shelter").is_empty()
    wait(2s)
    expect receive("shelter") == ["ENDED 1 no_answer"]
  })
}

test "a refusal, or asking for the priority that a call has, does nothing more" {
  with_callers(sites_with_equal_links(64), () => {
    connect("depot", "center", "2 16 8", 1)
    sign_in("ann", "depot")
    sign_in("bo", "center")
    for (caller, terms, reply) in [
      ("depot", "1", "ERR syntax"),
      ("depot", "1 3 3", "ERR syntax"),
      ("depot", "1 -1", "ERR syntax"),
      ("depot", "one 6", "ERR syntax"),
      ("depot", "1 99999999999999999999", "ERR syntax"),
      ("depot", "9 6", "ERR bad_priority"),
      ("depot", "1 0", "ERR bad_priority"),
      ("depot", "9 4", "ERR no_such_call"),
      ("clinic", "1 3", "ERR no_such_call"),
      ("ann", "1 3", "ERR no_such_call"),
      ("bo", "1 3", "ERR no_such_call"),
      ("depot", "1 4", "ERR not_allowed"),
      ("center", "1 3", "ERR not_allowed"),
      ("center", "1 2", "ERR not_allowed"),
      ("depot", "1 2", "OK"),
    ] {
      expect send(caller, "PRIORITY {terms}") == ["{reply}"]
    }

    for caller in ["center", "depot", "clinic", "ann", "bo"] { expect receive(caller).is_empty() }
    expect send("depot", "CALLS") == ["OK 1", "CALL 1 depot center 2 16 16 8"]
  })
}

test "a call can't join 256 of its site's at one priority, and frees a place when it leaves them" {
  with_callers(sites_with_equal_links(300), () => {
    dials = "DIAL center 2 1 1\n".repeat(256) + "DIAL center 1 1 1"
    expect send("shelter", dials).last() == "OK 257 1"
    wait(1s)
    expect send("shelter", "PRIORITY 257 2\nPRIORITY 1 2") == ["ERR too_many_calls", "OK"]
    _ = send("shelter", "HANGUP 1")
    expect send("shelter", "PRIORITY 257 2") == ["PRIORITY 257 2", "OK"]

    expect send("shelter", "DIAL center 2 1 1") == ["ERR too_many_calls"]
    expect send("shelter", "PRIORITY 2 3\nDIAL center 2 1 1") == ["PRIORITY 2 3", "OK", "OK 258 1"]
  })
}

test "a site's callers share its pace for changes, even if they all change at once" {
  with_callers(sites_with_equal_links(64), () => {
    names = ["ann", "bo", "cy"]
    for at, caller in names {
      sign_in(caller, "depot")
      expect send(caller, "DIAL center 1 1 1") == ["OK {at + 1} 1"]
    }

    replies = tasks.map_index(names.size, at => {
      send(names[at], "PRIORITY {at + 1} 2\nPRIORITY {at + 1} 1\n".repeat(100) + "PING")
    })

    expect replies.sum(lines => lines.count(line => line.starts_with("PRIORITY"))) == 512
  })
}

test "whichever of two changes and a dial comes first, the most urgent call has the line" {
  with_callers(sites_with_equal_links(64), () => {
    expect send("shelter", "DIAL center 1 64 64") == ["OK 1 64"]
    expect send("clinic", "DIAL center 5 64 64") == ["OK 2 64"]
    commands = [
      ("shelter", "PRIORITY 1 4"),
      ("clinic", "PRIORITY 2 2"),
      ("depot", "DIAL center 3 64 64"),
    ]
    _ = simulate(only: [], () => tasks.map(commands, ((caller, line)) => send(caller, line)))

    sign_in("ann", "depot")
    expect send("ann", "CALLS")[1..3]
      == ["CALL 1 shelter center 4 64 64 64", "CALL 2 clinic center 2 0 64 64"]
  })
}

// ## Who gives way

// Unlike in sites.json, the shelter may dial at 5, and there's a clinic to compare it with.
fn sites_with_clinic(center: Int = 64) -> List<Listed> {
  [
    Listed { name: "center", capacity: center, operator: true },
    Listed { name: "shelter", capacity: 64 },
    Listed { name: "depot", capacity: 48, max_priority: 2 },
    Listed { name: "clinic", capacity: 64 },
  ]
}

// Call 2 is left waiting for the room at the depot that slowing call 1 would free.
fn leave_call_waiting(first_priority: Int) {
  first_terms = "{first_priority} 32 8"
  connect_all([
    ("center", "depot", first_terms[..]),
    ("depot", "center", "2 16 16"),
    ("shelter", "depot", "4 16 16"),
    ("shelter", "center", "1 32 32"),
  ])
}

test "a fade doesn't slow a call if a lesser one would resume in its room" {
  with_callers(sites_with_clinic(), () => {
    leave_call_waiting(5)
    expect send("center", "CAPACITY center 48")
      == ["CAPACITY center 48", "SUSPENDED 4 0 BY LINK center", "OK"]
    expect send("center", "CAPACITY center 64") == ["CAPACITY center 64", "RESUMED 4 32", "OK"]
    expect receive("depot").is_empty()
  })
}

test "a dial doesn't slow a call if a lesser one would resume in its room" {
  with_callers(sites_with_clinic(), () => {
    leave_call_waiting(4)
    expect send("clinic", "DIAL center 5 16 16") == ["OK 5 16"]
    expect receive("center") == ["SUSPENDED 4 0 BY 5 clinic center 5", "RING 5 clinic 5 16"]
    _ = send("clinic", "HANGUP 5")
    expect receive("center") == ["ENDED 5 hung_up", "RESUMED 4 32"]
    expect receive("depot").is_empty()
  })
}

test "with no lesser call waiting for its room, slowing a call still comes first" {
  with_callers(sites_with_clinic(), () => {
    leave_call_waiting(4)
    _ = send("depot", "HANGUP 2")
    expect send("clinic", "DIAL center 5 16 16") == ["OK 5 16"]
    expect receive("center")
      == ["ENDED 2 hung_up", "SLOWED 1 16 BY 5 clinic center 5", "RING 5 clinic 5 16"]
  })
}

test "one call is suspended in place of 25, whichever site dials" {
  dialer = each("shelter", "clinic")
  var dials: List<(Str, Str, Str)> = [
    ("shelter", "center", "2 8 8"),
    ("depot", "center", "2 32 32"),
  ]
  dials.grow_by(24, ("shelter", "center", "1 1 1"))
  with_callers(sites_with_clinic(), () => {
    connect_all(dials)
    expect send(dialer, "DIAL center 4 32 32").last() == "OK 27 32"
    expect receive("center") == ["SUSPENDED 2 0 BY 27 {dialer} center 4", "RING 27 {dialer} 4 32"]
  })
}

test "of two equals, the larger is suspended if that spares a lesser call" {
  dials = [
    ("center", "shelter", "3 6 6"),
    ("center", "clinic", "3 4 4"),
    ("center", "clinic", "1 3 3"),
  ]
  with_callers(sites_with_clinic(center: 15), () => {
    connect_all(dials)
    expect send("clinic", "DIAL center 4 7 7") == ["OK 4 7"]
    expect receive("center") == ["SUSPENDED 1 0 BY 4 clinic center 4", "RING 4 clinic 4 7"]
  })
}

test "in a tie the newer call is suspended, though the older has the dial's own two ends" {
  with_callers(sites_with_clinic(), () => {
    connect_all([("shelter", "center", "1 32 32"), ("depot", "center", "1 32 32")])
    expect send("shelter", "DIAL center 5 32 32") == ["OK 3 32"]
    expect receive("center") == ["SUSPENDED 2 0 BY 3 shelter center 5", "RING 3 shelter 5 32"]
  })
}
