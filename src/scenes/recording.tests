// The history, through restarts, floods and a bad disk.
import sim
import time
import server/scenarios { checkpoint, power_loss, send_sigterm, set_disk_fault, start, wait }
import ./rig {
  connect, read_history, receive, send, sign_in, usual_sites, with_callers, with_relay,
}

with scenarios

const first_entry = "ENTRY 1 SUSPENDED 1 depot center 1 48 0 BY 2 shelter center 4"

// The relay wrote this in the first scene below, before its entries could be about capacity.
const first_version: [u8] = embed "../../test/saved/history-v1.journal"

type PhoneCount = Int where 4 <= it <= 8

test "the history says who was displaced by whom, and goes on after a power failure" {
  with_callers(usual_sites(), () => {
    connect("depot", "center", "1 48 48", 1)
    _ = send("shelter", "DIAL center 4 64 64\nHANGUP 2")
    expected: List<Text> = ["OK 2", first_entry, "ENTRY 2 RESUMED 1 depot center 1 0 48"]
    expect read_history("shelter") == expected

    power_loss()
    start([])
    sign_in("ann", "depot")
    sign_in("bo", "center")
    expect read_history("ann") == expected
    _ = send("ann", "DIAL center 1 48 8\nDIAL center 2 8 8")
    expect read_history("ann", "HISTORY 2")
      == ["OK 1", "ENTRY 3 SLOWED 3 depot center 1 48 40 BY 4 depot center 2"]
    expect read_history("ann", "HISTORY 3") == ["OK 0"]
  })
}

test "a history that the first version saved is shown as it was, and goes on" {
  with_relay(usual_sites(), [("data/state.0", ""), ("data/state.1", first_version)], () => {
    sign_in("ann", "depot")
    sign_in("bo", "center")
    _ = send("ann", "DIAL center 1 48 8\nDIAL center 2 8 8")
    expect read_history("ann") == [
      "OK 3",
      first_entry,
      "ENTRY 2 RESUMED 1 depot center 1 0 48",
      "ENTRY 3 SLOWED 3 depot center 1 48 40 BY 4 depot center 2",
    ]
  })
}

test "the history has every kind of change, in order, across its pages" {
  with_callers(usual_sites(), () => {
    connect("depot", "center", "1 48 16", 1)
    var expected = List<Text>()
    for id in 2..62 by 2 {
      _ = send("shelter", "DIAL center 3 32 32\nDIAL center 4 24 24\nHANGUP {id}\nHANGUP {id + 1}")
      for change in [
        "SLOWED 1 depot center 1 48 32 BY {id} shelter center 3",
        "SUSPENDED 1 depot center 1 32 0 BY {id + 1} shelter center 4",
        "RESUMED 1 depot center 1 0 40",
        "RAISED 1 depot center 1 40 48",
      ] {
        expected.push("ENTRY {expected.size + 1} {change}")
      }
    }

    expect read_history("shelter").join("\n") == "OK 100\n" + expected[..100].join("\n")
    expect read_history("shelter", "HISTORY 100").join("\n")
      == "OK 20\n" + expected[100..].join("\n")
  })
}

test "an urgent call doesn't wait for a full disk, and is recorded once there's room" {
  with_callers(usual_sites(), () => {
    connect("depot", "center", "1 48 48", 1)
    set_disk_fault(:full)
    expect send("shelter", "DIAL center 4 64 64") == ["OK 2 64"]
    expect read_history("shelter") == ["ERR try_later"]

    set_disk_fault(:ok)
    wait(10s)
    expect read_history("shelter") == ["OK 1", first_entry]
  })
}

test "an entry has the time of its change, however late it's saved" {
  with_callers(usual_sites(), () => {
    connect("depot", "center", "1 48 48", 1)
    set_disk_fault(:full)
    before = checkpoint().at
    _ = send("shelter", "DIAL center 4 64 64")
    after = checkpoint().at
    wait(20s)
    set_disk_fault(:ok)
    wait(10s)
    shown = send("shelter", "HISTORY")[1].words().list()[2]
    expect time.parse(shown) is some(at) and before <= at.ms() <= after
  })
}

test "a restart doesn't reuse the number of a displaced call that's newer than its displacer" {
  with_callers(usual_sites(), () => {
    connect("depot", "center", "2 48 48", 1)
    _ = send("shelter", "DIAL center 4 40 40")
    _ = send("depot", "DIAL shelter 1 8 8")
    _ = send("shelter", "HANGUP 2")
    expect read_history("shelter", "HISTORY 2")
      == ["OK 1", "ENTRY 3 SUSPENDED 3 depot shelter 1 8 0 BY 1 depot center 2"]

    power_loss()
    start([])
    sign_in("ann", "depot")
    sign_in("bo", "center")
    expect send("ann", "DIAL center 1 8 8") == ["OK 4 8"]
  })
}

test "calls go on while the disk fails to sync" {
  with_callers(usual_sites(), () => {
    connect("depot", "center", "1 48 48", 1)
    set_disk_fault(:error)
    expect send("shelter", "DIAL center 4 64 64") == ["OK 2 64"]
    wait(30s)
    expect send("shelter", "HANGUP 2") == ["ENDED 2 hung_up", "OK"]

    set_disk_fault(:ok)
    wait(30s)
    expect read_history("shelter").first_items(2) == ["OK 2", first_entry]
  })
}

test "a shutdown saves the entries that were waiting for a slow disk" {
  with_callers(usual_sites(), () => {
    connect("depot", "center", "1 48 48", 1)
    set_disk_fault(:slow(1s))
    _ = send("shelter", "DIAL center 4 64 64")
    _ = send("shelter", "HANGUP 2")
    send_sigterm()
    set_disk_fault(:ok)
    start([])
    sign_in("ann", "depot")
    expect read_history("ann").first_items(2) == ["OK 2", first_entry]
  })
}

test "a shutdown doesn't record that a suspended call resumed" {
  with_callers(usual_sites(), () => {
    sign_in("ann", "center")
    sign_in("bo", "depot")
    _ = send("bo", "DIAL center 1 48 48")
    _ = send("ann", "ANSWER 1")
    _ = send("shelter", "DIAL center 4 64 64")
    send_sigterm()
    start([])
    sign_in("cy", "depot")
    expect read_history("cy") == ["OK 1", first_entry]
  })
}

test "whoever is on the line, a shutdown leaves the history as it was" (phone_count: PhoneCount) {
  with_relay(usual_sites(), () => {
    site_names: List<Text> = ["center", "shelter", "depot"]
    for phone in 0..phone_count { sign_in("{phone}", sim.one_of(site_names)) }
    for _ in 0..12 {
      minimum = 16 + Sim.below(16)
      terms = "{1 + Sim.below(4)} {minimum + Sim.below(16)} {minimum}"
      _ = send("{Sim.below(phone_count)}", "DIAL {sim.one_of(site_names)} {terms}")
    }

    _ = receive("0")
    before = read_history("0")
    send_sigterm()
    start([])
    sign_in("bo", "depot")
    expect read_history("bo") == before
  })
}

test "whatever fails, an entry that has been shown is kept, and none is saved twice" {
  with_callers(usual_sites(), () => {
    connect("depot", "center", "1 48 48", 1)
    shown = simulate(() => {
      _ = send("shelter", "DIAL center 4 64 64")
      read_history("shelter")
    })

    wait(10s)
    sign_in("ann", "depot")
    copies = read_history("ann").count(line => line.contains("SUSPENDED"))
    expect copies == 1 or (copies == 0 and not shown.has(first_entry))
  })
}

test "a site that displaces a crowd again and again can't make the history lose entries" {
  crowd = 4 * 256
  with_callers(usual_sites(center: crowd, shelter: crowd), () => {
    _ = send("shelter", List.filled_by(crowd, at => "DIAL center {1 + at % 4} 1 1").join("\n"))
    _ = receive("center")

    since = checkpoint()
    set_disk_fault(:slow(10ms))
    flood = List.filled_by(64, at => "DIAL shelter 5 {crowd} {crowd}\nHANGUP {crowd + at + 1}")
    dialed = send("center", flood.join("\n")).count(line => line.starts_with("OK "))
    wait(10s)
    expect not since.was_logged("is lost")
    expect read_history("center", "HISTORY {2 * crowd * dialed - 1}").first() == "OK 1"
  })
}

test "a site that keeps changing a call's priority can't make the history lose entries" {
  crowd = 3 * 256
  with_callers(usual_sites(center: crowd, shelter: crowd), () => {
    _ = send("shelter", List.filled_by(crowd, at => "DIAL center {2 + at % 3} 1 1").join("\n"))
    _ = send("center", "DIAL shelter 5 {crowd} {crowd}")

    since = checkpoint()
    set_disk_fault(:slow(10ms))
    flood = List.filled_by(160, at => "PRIORITY {crowd + 1} {1 + at % 2 * 4}")
    changes = send("center", flood.join("\n")).count(line => line.starts_with("PRIORITY"))
    wait(10s)
    expect not since.was_logged("is lost")
    entry_count = crowd + changes * (crowd + 1)  // Each change alters the call's own rate too.
    expect read_history("center", "HISTORY {entry_count - 1}").first() == "OK 1"
  })
}
