// Links that fade, fail and come back.
import tasks
import server/scenarios { close, power_loss, send_sigterm, set_disk_fault, wait }
import ./rig { Listed, read_history, receive, restart, send, sign_in, usual_sites, with_callers }

with scenarios

// The center has room for all that the shelter's link can carry, and any site may dial at 5.
fn sites_with_wide_center(shelter: Int = 64) -> List<Listed> {
  [
    Listed { name: "center", capacity: 128, operator: true },
    Listed { name: "shelter", capacity: shelter },
    Listed { name: "depot", capacity: 64 },
    Listed { name: "clinic", capacity: 64, operator: false },
  ]
}

// Has center set the shelter's capacity, and returns the notices that then follow that one there.
fn set_shelter(rate: Int) -> List<Text> {
  expect send("center", "CAPACITY shelter {rate}").last() == "OK"
  heard = receive("shelter")
  expect heard.first() == "CAPACITY shelter {rate}"
  copy heard[1..]
}

fn dial_from_shelter() {
  expect send("shelter", "DIAL center 5 32 16\nDIAL depot 1 32 8") == ["OK 1 32", "OK 2 32"]
  expect receive("depot") == ["RING 2 shelter 1 32"]
}

// Starts the relay again, and returns the lines that LINKS lists.
fn links_after_restart(sites: [Listed]) -> List<Text> {
  restart(sites)
  close("center")
  sign_in("center", "center")
  copy send("center", "LINKS")[1..]
}

// Starts the relay again with this capacity listed for the shelter, and returns its line in LINKS.
fn restart_with_shelter(listed: Int) -> Text {
  lines = links_after_restart(sites_with_wide_center(shelter: listed))
  close("shelter")
  sign_in("shelter", "shelter")
  lines[1]
}

test "calls give way as a link fades and fails, and are restored as it comes back" {
  with_callers(sites_with_wide_center(), () => {
    dial_from_shelter()
    expect set_shelter(48) == ["SLOWED 2 16 BY LINK shelter"]
    expect receive("depot") == ["SLOWED 2 16 BY LINK shelter"]
    expect send("depot", "LINKS").has("LINK shelter 48 48")
    expect set_shelter(28) == ["SLOWED 1 20 BY LINK shelter", "SLOWED 2 8 BY LINK shelter"]
    expect set_shelter(20) == ["SUSPENDED 2 0 BY LINK shelter"]
    expect set_shelter(0) == ["SUSPENDED 1 0 BY LINK shelter"]

    expect send("depot", "DIAL shelter 5 8 8").last() == "ERR link_down"
    expect send("shelter", "DIAL clinic 1 8 8") == ["ERR link_down"]
    expect set_shelter(12) == ["RESUMED 2 12"]
    expect set_shelter(20) == ["RESUMED 1 20", "SUSPENDED 2 0 BY 1 shelter center 5"]
    expect set_shelter(12) == ["SUSPENDED 1 0 BY LINK shelter", "RESUMED 2 12"]
    expect set_shelter(64) == ["RESUMED 1 32", "RAISED 2 32"]
  })
}

test "the room that a fade frees at a call's far end is given out, and taken back" {
  with_callers(sites_with_wide_center(), () => {
    expect send("depot", "DIAL clinic 1 48 16") == ["OK 1 48"]
    expect send("shelter", "DIAL clinic 4 64 56") == ["OK 2 64"]
    expect receive("clinic").has("SUSPENDED 1 0 BY 2 shelter clinic 4")
    _ = set_shelter(32)
    expect receive("clinic") == ["RESUMED 1 48", "SUSPENDED 2 0 BY LINK shelter"]
    expect send("center", "DIAL clinic 1 16 4") == ["OK 3 4"]
    _ = set_shelter(64)
    expect receive("clinic")
      == ["RING 3 center 1 4", "SUSPENDED 1 0 BY 2 shelter clinic 4", "RESUMED 2 60"]
  })
}

test "a fade suspends as few of the most urgent calls as it can" {
  with_callers(sites_with_wide_center(), () => {
    _ = send("shelter", "DIAL center 5 16 16\nDIAL center 5 32 32\nDIAL center 5 16 16")
    expect set_shelter(40) == ["SUSPENDED 2 0 BY LINK shelter"]
  })
}

test "a refusal, or setting the capacity that a link has, does nothing more" {
  with_callers(sites_with_wide_center(), () => {
    for (caller, terms, reply) in [
      ("depot", "shelter 32", "ERR not_allowed"),
      ("clinic", "clinic 64", "ERR not_allowed"),
      ("depot", "harbor 10000001", "ERR not_allowed"),
      ("center", "harbor 8", "ERR no_such_site"),
      ("center", "harbor 10000001", "ERR no_such_site"),
      ("center", "shelter 65", "ERR bad_rate"),
      ("center", "shelter 10000001", "ERR bad_rate"),
      ("center", "shelter", "ERR syntax"),
      ("center", "shelter -1", "ERR syntax"),
      ("center", "shelter 99999999999999999999", "ERR syntax"),
      ("depot", "shelter 8 8", "ERR syntax"),
      ("center", "shelter 64", "OK"),
    ] {
      expect send(caller, "CAPACITY {terms}") == ["{reply}"]
    }

    expect receive("shelter").is_empty()
    expect read_history("center") == ["OK 0"]
    expect send("center", "LINKS").has("LINK shelter 0 64")
  })
}

test "a dial gets only what a faded link carries, and grows when the link comes back" {
  with_callers(sites_with_wide_center(), () => {
    expect set_shelter(16).is_empty()
    expect send("shelter", "DIAL center 5 32 24\nDIAL center 1 32 8") == ["ERR busy", "OK 1 16"]
    expect set_shelter(64) == ["RAISED 1 32"]
  })
}

test "an operator can bring their own link back, at any pace, and all its callers are told" {
  with_callers(sites_with_wide_center(), () => {
    sign_in("ann", "center")
    lines = List<Text>.filled_by(1_000, at => "CAPACITY center {at % 2 * 128}")
    expect send("center", lines.join("\n")).count(line => line == "OK") == 1_000
    expect receive("ann") == lines
  })
}

test "whichever of two changes and a dial comes first, the call has what the link carries" {
  with_callers(sites_with_wide_center(), () => {
    sign_in("ann", "center")
    commands = [
      ("center", "CAPACITY shelter 16"),
      ("ann", "CAPACITY shelter 24"),
      ("shelter", "DIAL depot 1 64 8"),
    ]
    _ = simulate(only: [], () => tasks.map(commands, ((caller, line)) => send(caller, line)))

    entries = read_history("clinic").filter(line => line.contains("CAPACITY"))
    (first, last) = if entries[0].contains("64 16") { (16, 24) } else { (24, 16) }
    expect entries.size == 2 and entries[0] == "ENTRY 1 CAPACITY shelter 64 {first} BY center"
    expect entries[1].ends_with("CAPACITY shelter {first} {last} BY center")
    expect send("clinic", "LINKS").has("LINK shelter {last} {last}")
  })
}

test "a change is recorded ahead of what it did, and a restart doesn't mend the link" {
  (listed, starting) = each((64, 48), (40, 40), (100, 48))
  is_crash = each(true, false)
  with_callers(sites_with_wide_center(), () => {
    dial_from_shelter()
    _ = set_shelter(48)
    expected: List<Text> = [
      "OK 2",
      "ENTRY 1 CAPACITY shelter 64 48 BY center",
      "ENTRY 2 SLOWED 2 shelter depot 1 32 16 BY LINK shelter",
    ]
    expect read_history("shelter") == expected
    if is_crash { power_loss() } else { send_sigterm() }
    expect restart_with_shelter(listed) == "LINK shelter 0 {starting}"
    expect read_history("shelter") == expected
  })
}

test "a link that was set back to its listed capacity starts as it's now listed" {
  with_callers(sites_with_wide_center(), () => {
    for rate in [48, 64] { _ = set_shelter(rate) }
    send_sigterm()
    expect restart_with_shelter(100) == "LINK shelter 0 100"
  })
}

test "a change doesn't wait for the disk, and survives a shutdown" {
  with_callers(sites_with_wide_center(), () => {
    set_disk_fault(:slow(1s))
    for rate in [48, 0] { _ = set_shelter(rate) }
    send_sigterm()
    set_disk_fault(:ok)
    expect restart_with_shelter(64) == "LINK shelter 0 0"
    expect set_shelter(64).is_empty()
  })
}

test "a setting is ignored while its site isn't listed" {
  with_callers(sites_with_wide_center(), () => {
    _ = set_shelter(48)
    send_sigterm()
    var renamed = sites_with_wide_center()
    renamed[1].name = "harbor"
    restart(renamed)
    sign_in("harbor", "harbor")
    expect send("harbor", "LINKS")[2] == "LINK harbor 0 64"
  })
}

test "a setting applies again after its site is listed with less, or not at all" {
  with_callers(usual_sites(), () => {
    expect send("center", "CAPACITY shelter 48") == ["OK"]
    expect links_after_restart(usual_sites(shelter: 40))[1] == "LINK shelter 0 40"
    expect links_after_restart(usual_sites().filter(site => site.name != "shelter"))
      == ["LINK center 0 64", "LINK depot 0 48"]
    expect links_after_restart(usual_sites())[1] == "LINK shelter 0 48"
  })
}

test "whatever fails, a link has the capacity of its last entry, and none that was shown is lost" {
  with_callers(sites_with_wide_center(), () => {
    shown = simulate(() => {
      _ = send("center", "CAPACITY shelter 48")
      read_history("center")
    })

    wait(10s)
    power_loss()
    link = restart_with_shelter(64)
    entry: Text = "ENTRY 1 CAPACITY shelter 64 48 BY center"
    if shown.has(entry) or link != "LINK shelter 0 64" {
      expect link == "LINK shelter 0 48" and read_history("center") == ["OK 1", entry]
    } else {
      expect read_history("center") == ["OK 0"]
    }
  })
}
