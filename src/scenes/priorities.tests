// Changes of priority.
import tasks
import server/scenarios { checkpoint, wait }
import ./rig { Listed, connect, hello, read_history, receive, send, sign_in, with_callers }

with scenarios

fn sites_with_equal_links(capacity: Int) -> List<Listed> {
  [
    Listed { name: "center", capacity },
    Listed { name: "shelter", capacity },
    Listed { name: "depot", capacity, max_priority: 3 },
    Listed { name: "clinic", capacity },
  ]
}

test "a raised call counts as one of its new priority, and old entries keep their labels" {
  with_callers(sites_with_equal_links(64), () => {
    connect("shelter", "center", "1 48 16", 1)
    sign_in("ann", "center")
    sign_in("bo", "shelter")
    expect send("shelter", "PRIORITY 1 4") == ["PRIORITY 1 4", "OK"]
    expect receive("center") == ["PRIORITY 1 4"]
    for other in ["depot", "clinic", "ann", "bo"] { expect receive(other).is_empty() }
    expect send("depot", "CALLS") == ["OK 1", "CALL 1 shelter center 4 48 48 16"]
    expect read_history("depot") == ["OK 0"]

    expect send("clinic", "DIAL center 4 40 40\nDIAL center 5 40 40") == ["ERR busy", "OK 2 40"]
    expect receive("shelter") == ["SLOWED 1 24 BY 2 clinic center 5"]
    slowed = "ENTRY 1 SLOWED 1 shelter center 4 48 24 BY 2 clinic center 5"
    expect read_history("depot") == ["OK 1", slowed]

    expect send("shelter", "PRIORITY 1 5") == ["PRIORITY 1 5", "OK"]
    expect read_history("depot") == ["OK 1", slowed]
    expect send("clinic", "HANGUP 2") == ["ENDED 2 hung_up", "OK"]
    expect receive("shelter") == ["RAISED 1 48"]
    expect read_history("depot") == ["OK 2", slowed, "ENTRY 2 RAISED 1 shelter center 5 24 48"]
  })
}

test "a lowered call gives way to a dial that it kept out, and resumes if it's raised again" {
  with_callers(sites_with_equal_links(64), () => {
    expect send("shelter", "DIAL center 5 64 64") == ["OK 1 64"]
    expect send("depot", "DIAL center 2 32 32") == ["ERR busy"]
    expect send("shelter", "PRIORITY 1 1") == ["PRIORITY 1 1", "OK"]
    expect send("depot", "DIAL center 2 32 32") == ["OK 2 32"]
    expect receive("shelter") == ["SUSPENDED 1 0 BY 2 depot center 2"]

    expect send("shelter", "PRIORITY 1 3") == ["PRIORITY 1 3", "RESUMED 1 64", "OK"]
    expect receive("depot") == ["SUSPENDED 2 0 BY 1 shelter center 3"]
  })
}

test "everyone that a call rings for is told its new priority, and its minute goes on" {
  with_callers(sites_with_equal_links(64), () => {
    sign_in("ann", "center")
    expect send("shelter", "DIAL center 2 16 8") == ["OK 1 16"]
    dialed_at = checkpoint().at
    wait(30s)
    expect send("shelter", "PRIORITY 1 3") == ["PRIORITY 1 3", "OK"]
    for caller in ["center", "ann"] {
      expect receive(caller) == ["RING 1 shelter 2 16", "PRIORITY 1 3"]
      expect send(caller, "PRIORITY 1 1") == ["ERR not_allowed"]
    }

    expect send("late", hello("center")) == ["OK center", "RING 1 shelter 3 16"]
    wait(59s - Duration.from_ms(checkpoint().at - dialed_at))
    expect receive("shelter").is_empty()
    wait(2s)
    expect receive("shelter") == ["ENDED 1 no_answer"]
  })
}

test "a refusal, or asking for the priority that a call has, does nothing more" {
  with_callers(sites_with_equal_links(64), () => {
    connect("depot", "center", "2 16 8", 1)
    sign_in("ann", "depot")
    sign_in("bo", "center")
    for (caller, terms, reply) in [
      ("depot", "1", "ERR syntax"),
      ("depot", "1 3 3", "ERR syntax"),
      ("depot", "1 -1", "ERR syntax"),
      ("depot", "one 6", "ERR syntax"),
      ("depot", "1 99999999999999999999", "ERR syntax"),
      ("depot", "9 6", "ERR bad_priority"),
      ("depot", "1 0", "ERR bad_priority"),
      ("depot", "9 4", "ERR no_such_call"),
      ("clinic", "1 3", "ERR no_such_call"),
      ("ann", "1 3", "ERR no_such_call"),
      ("bo", "1 3", "ERR no_such_call"),
      ("depot", "1 4", "ERR not_allowed"),
      ("center", "1 3", "ERR not_allowed"),
      ("center", "1 2", "ERR not_allowed"),
      ("depot", "1 2", "OK"),
    ] {
      expect send(caller, "PRIORITY {terms}") == ["{reply}"]
    }

    for caller in ["center", "depot", "clinic", "ann", "bo"] { expect receive(caller).is_empty() }
    expect send("depot", "CALLS") == ["OK 1", "CALL 1 depot center 2 16 16 8"]
  })
}

test "a call can't join 256 of its site's at one priority, and frees a place when it leaves them" {
  with_callers(sites_with_equal_links(300), () => {
    dials = "DIAL center 2 1 1\n".repeat(256) + "DIAL center 1 1 1"
    expect send("shelter", dials).last() == "OK 257 1"
    wait(1s)
    expect send("shelter", "PRIORITY 257 2\nPRIORITY 1 2") == ["ERR too_many_calls", "OK"]
    _ = send("shelter", "HANGUP 1")
    expect send("shelter", "PRIORITY 257 2") == ["PRIORITY 257 2", "OK"]

    expect send("shelter", "DIAL center 2 1 1") == ["ERR too_many_calls"]
    expect send("shelter", "PRIORITY 2 3\nDIAL center 2 1 1") == ["PRIORITY 2 3", "OK", "OK 258 1"]
  })
}

test "a site's callers share its pace for changes, even if they all change at once" {
  with_callers(sites_with_equal_links(64), () => {
    names = ["ann", "bo", "cy"]
    for at, caller in names {
      sign_in(caller, "depot")
      expect send(caller, "DIAL center 1 1 1") == ["OK {at + 1} 1"]
    }

    replies = tasks.map_index(names.size, at => {
      send(names[at], "PRIORITY {at + 1} 2\nPRIORITY {at + 1} 1\n".repeat(100) + "PING")
    })

    expect replies.sum(lines => lines.count(line => line.starts_with("PRIORITY"))) == 512
  })
}

test "whichever of two changes and a dial comes first, the most urgent call has the line" {
  with_callers(sites_with_equal_links(64), () => {
    expect send("shelter", "DIAL center 1 64 64") == ["OK 1 64"]
    expect send("clinic", "DIAL center 5 64 64") == ["OK 2 64"]
    commands = [
      ("shelter", "PRIORITY 1 4"),
      ("clinic", "PRIORITY 2 2"),
      ("depot", "DIAL center 3 64 64"),
    ]
    _ = simulate(only: [], () => tasks.map(commands, ((caller, line)) => send(caller, line)))

    sign_in("ann", "depot")
    expect send("ann", "CALLS")[1..3]
      == ["CALL 1 shelter center 4 64 64 64", "CALL 2 clinic center 2 0 64 64"]
  })
}
