// Which calls are slowed or suspended, when several could be.
import server/scenarios
import ./rig { Listed, connect_all, receive, send, with_callers }

with scenarios

// Unlike in sites.json, the shelter may dial at 5, and there's a clinic to compare it with.
fn sites_with_clinic(center: Int = 64) -> List<Listed> {
  [
    Listed { name: "center", capacity: center, operator: true },
    Listed { name: "shelter", capacity: 64 },
    Listed { name: "depot", capacity: 48, max_priority: 2 },
    Listed { name: "clinic", capacity: 64 },
  ]
}

// Call 2 is left waiting for the room at the depot that slowing call 1 would free.
fn leave_call_waiting(first_priority: Int) {
  first_terms = "{first_priority} 32 8"
  connect_all([
    ("center", "depot", first_terms[..]),
    ("depot", "center", "2 16 16"),
    ("shelter", "depot", "4 16 16"),
    ("shelter", "center", "1 32 32"),
  ])
}

test "a fade doesn't slow a call if a lesser one would resume in its room" {
  with_callers(sites_with_clinic(), () => {
    leave_call_waiting(5)
    expect send("center", "CAPACITY center 48")
      == ["CAPACITY center 48", "SUSPENDED 4 0 BY LINK center", "OK"]
    expect send("center", "CAPACITY center 64") == ["CAPACITY center 64", "RESUMED 4 32", "OK"]
    expect receive("depot").is_empty()
  })
}

test "a dial doesn't slow a call if a lesser one would resume in its room" {
  with_callers(sites_with_clinic(), () => {
    leave_call_waiting(4)
    expect send("clinic", "DIAL center 5 16 16") == ["OK 5 16"]
    expect receive("center") == ["SUSPENDED 4 0 BY 5 clinic center 5", "RING 5 clinic 5 16"]
    _ = send("clinic", "HANGUP 5")
    expect receive("center") == ["ENDED 5 hung_up", "RESUMED 4 32"]
    expect receive("depot").is_empty()
  })
}

test "with no lesser call waiting for its room, slowing a call still comes first" {
  with_callers(sites_with_clinic(), () => {
    leave_call_waiting(4)
    _ = send("depot", "HANGUP 2")
    expect send("clinic", "DIAL center 5 16 16") == ["OK 5 16"]
    expect receive("center")
      == ["ENDED 2 hung_up", "SLOWED 1 16 BY 5 clinic center 5", "RING 5 clinic 5 16"]
  })
}

test "one call is suspended in place of 25, whichever site dials" {
  dialer = each("shelter", "clinic")
  var dials: List<(Str, Str, Str)> = [
    ("shelter", "center", "2 8 8"),
    ("depot", "center", "2 32 32"),
  ]
  dials.grow_by(24, ("shelter", "center", "1 1 1"))
  with_callers(sites_with_clinic(), () => {
    connect_all(dials)
    expect send(dialer, "DIAL center 4 32 32").last() == "OK 27 32"
    expect receive("center") == ["SUSPENDED 2 0 BY 27 {dialer} center 4", "RING 27 {dialer} 4 32"]
  })
}

test "of two equals, the larger is suspended if that spares a lesser call" {
  dials = [
    ("center", "shelter", "3 6 6"),
    ("center", "clinic", "3 4 4"),
    ("center", "clinic", "1 3 3"),
  ]
  with_callers(sites_with_clinic(center: 15), () => {
    connect_all(dials)
    expect send("clinic", "DIAL center 4 7 7") == ["OK 4 7"]
    expect receive("center") == ["SUSPENDED 1 0 BY 4 clinic center 4", "RING 4 clinic 4 7"]
  })
}

test "in a tie the newer call is suspended, though the older has the dial's own two ends" {
  with_callers(sites_with_clinic(), () => {
    connect_all([("shelter", "center", "1 32 32"), ("depot", "center", "1 32 32")])
    expect send("shelter", "DIAL center 5 32 32") == ["OK 3 32"]
    expect receive("center") == ["SUSPENDED 2 0 BY 3 shelter center 5", "RING 3 shelter 5 32"]
  })
}
