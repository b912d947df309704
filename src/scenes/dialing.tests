// Dialing, answering and hanging up.
import tasks
import server/scenarios { close, wait }
import ./rig { connect, hello, receive, send, sign_in, usual_sites, with_callers, with_relay }

with scenarios

test "the center is sent what the example in README.md shows" {
  with_callers(usual_sites(), () => {
    _ = send("depot", "DIAL center 1 48 16")
    expect send("center", "ANSWER 1") == ["RING 1 depot 1 48", "OK"]
    _ = send("depot", "SAY 1 we have 400 blankets")
    _ = send("shelter", "DIAL center 4 64 56\nHANGUP 2")
    expect receive("center") == [
      "HEAR 1 we have 400 blankets",
      "SUSPENDED 1 0 BY 2 shelter center 4",
      "RING 2 shelter 4 64",
      "ENDED 2 hung_up",
      "RESUMED 1 48",
    ]
  })
}

test "a call rings for everyone at a site, and belongs to the one who answers" {
  with_callers(usual_sites(), () => {
    expect send("depot", "DIAL center 1 64 8") == ["OK 1 48"]
    expect send("late", hello("center")) == ["OK center", "RING 1 depot 1 48"]
    expect send("shelter", "ANSWER 1\nHANGUP 1") == ["ERR no_such_call", "ERR no_such_call"]
    expect send("depot", "ANSWER 1") == ["ERR no_such_call"]

    expect send("late", "ANSWER 1") == ["OK"]
    expect send("center", "HANGUP 1") == ["RING 1 depot 1 48", "ENDED 1 taken", "ERR no_such_call"]
    expect send("late", "HANGUP 1") == ["ENDED 1 hung_up", "OK"]
    expect receive("depot") == ["ANSWERED 1", "ENDED 1 hung_up"]
  })
}

test "a caller who signs in late can answer a suspended call, and talk once it resumes" {
  with_callers(usual_sites(), () => {
    expect send("depot", "DIAL center 1 48 16") == ["OK 1 48"]
    expect send("shelter", "DIAL center 4 64 64") == ["OK 2 64"]
    expect send("late", hello("center")) == ["OK center", "RING 1 depot 1 0", "RING 2 shelter 4 64"]
    expect send("late", "ANSWER 1\nSAY 1 hello") == ["OK", "ERR suspended"]

    expect send("shelter", "HANGUP 2") == ["ENDED 2 hung_up", "OK"]
    expect receive("late") == ["ENDED 2 hung_up", "RESUMED 1 48"]
    expect send("late", "SAY 1 hello") == ["OK"]
    expect receive("depot")
      == ["SUSPENDED 1 0 BY 2 shelter center 4", "ANSWERED 1", "RESUMED 1 48", "HEAR 1 hello"]
  })
}

test "one caller declines a call for their whole site" {
  with_callers(usual_sites(), () => {
    sign_in("ann", "center")
    expect send("depot", "DIAL center 1 48 16") == ["OK 1 48"]
    expect send("ann", "HANGUP 1") == ["RING 1 depot 1 48", "ENDED 1 hung_up", "OK"]
    expect receive("depot") == ["ENDED 1 hung_up"]
    expect receive("center") == ["RING 1 depot 1 48", "ENDED 1 hung_up"]
    expect receive("shelter").is_empty()
    expect send("center", "ANSWER 1") == ["ERR no_such_call"]
  })
}

test "a call goes on ringing at a site that everyone has left, and a newcomer can answer it" {
  with_callers(usual_sites(), () => {
    expect send("depot", "DIAL center 1 16 16") == ["OK 1 16"]
    close("center")
    expect receive("depot").is_empty()
    expect send("depot", "DIAL center 1 16 16") == ["ERR unattended"]

    expect send("late", hello("center")) == ["OK center", "RING 1 depot 1 16"]
    expect send("late", "ANSWER 1") == ["OK"]
    expect receive("depot") == ["ANSWERED 1"]
  })
}

test "both ends are warned as a call is slowed and suspended, and told as it's restored" {
  with_callers(usual_sites(), () => {
    connect("depot", "center", "1 48 16", 1)

    slowed = "SLOWED 1 32 BY 2 shelter center 3"
    expect send("shelter", "DIAL center 3 32 32") == ["OK 2 32"]
    expect receive("depot") == [slowed]
    expect receive("center") == [slowed, "RING 2 shelter 3 32"]

    suspended = "SUSPENDED 1 0 BY 3 shelter center 4"
    expect send("shelter", "DIAL center 4 24 24") == ["OK 3 24"]
    expect receive("depot") == [suspended]
    expect receive("center") == [suspended, "RING 3 shelter 4 24"]
    expect send("depot", "LINKS")
      == ["OK 3", "LINK center 56 64", "LINK shelter 56 64", "LINK depot 0 48"]
    expect send("depot", "CALLS").first_items(2) == ["OK 3", "CALL 1 depot center 1 0 48 16"]
    expect send("depot", "CALLS 2") == ["OK 1", "CALL 3 shelter center 4 24 24 24"]

    _ = send("shelter", "HANGUP 2")
    expect receive("depot") == ["RESUMED 1 40"]
    close("shelter")
    expect receive("depot") == ["RAISED 1 48"]
    expect receive("center")
      == ["ENDED 2 hung_up", "RESUMED 1 40", "ENDED 3 disconnected", "RAISED 1 48"]
  })
}

test "everyone that a call is ringing for is warned" {
  with_callers(usual_sites(), () => {
    sign_in("ann", "depot")
    expect send("center", "DIAL depot 1 48 48") == ["OK 1 48"]
    expect send("shelter", "DIAL center 4 64 64") == ["OK 2 64"]
    for caller in ["depot", "ann"] {
      expect receive(caller) == ["RING 1 center 1 48", "SUSPENDED 1 0 BY 2 shelter center 4"]
    }
  })
}

test "a call that nobody answers ends after a minute, and gives the line back" {
  with_callers(usual_sites(), () => {
    connect("depot", "center", "1 48 48", 1)
    expect send("shelter", "DIAL center 4 64 64") == ["OK 2 64"]
    wait(58s)
    expect receive("depot") == ["SUSPENDED 1 0 BY 2 shelter center 4"]
    wait(3s)
    expect receive("shelter") == ["ENDED 2 no_answer"]
    expect receive("depot") == ["RESUMED 1 48"]
  })
}

test "a dial that's refused disturbs nobody" {
  with_callers(usual_sites(), () => {
    connect("shelter", "center", "1 64 8", 1)
    close("depot")
    sign_in("ann", "shelter")
    for (terms, reason) in [
      ("center 1 8 8", "busy"),
      ("center 4 65 65", "busy"),
      ("center 5 8 8", "not_allowed"),
      ("depot 4 8 8", "unattended"),
      ("shelter 4 8 8", "same_site"),
      ("moon 4 8 8", "no_such_site"),
      ("center 0 8 8", "bad_priority"),
      ("center 6 8 8", "bad_priority"),
      ("center 4 8 9", "bad_rate"),
      ("center 4 8 0", "bad_rate"),
      ("center 4 10000001 8", "bad_rate"),
      ("center 4 99999999999999999999 8", "syntax"),
      ("center 4 8 -1", "syntax"),
      ("center 4 8", "syntax"),
    ] {
      expect send("ann", "DIAL {terms}") == ["ERR {reason}"]
    }

    expect receive("shelter").is_empty() and receive("center").is_empty()
  })
}

test "a dial from or to a link at 0 gets link_down, after not_allowed and before unattended" {
  with_relay(usual_sites(depot: 0), () => {
    sign_in("shelter", "shelter")
    expect send("shelter", "DIAL depot 5 8 8") == ["ERR not_allowed"]
    expect send("shelter", "DIAL depot 4 8 8") == ["ERR link_down"]
    sign_in("depot", "depot")
    expect send("depot", "DIAL shelter 1 8 8\nPING") == ["ERR link_down", "OK"]
  })
}

test "a caller who redials without a pause is slowed down, at that priority only" {
  with_callers(usual_sites(), () => {
    flood = List.filled_by(257, at => "DIAL center 1 8 8\nHANGUP {at + 1}").join("\n")
    expect send("depot", flood).last_items(3) == ["OK", "ERR too_fast", "ERR no_such_call"]
    expect send("depot", "DIAL center 2 8 8") == ["OK 257 8"]
    wait(1s)
    expect send("depot", "DIAL center 1 8 8") == ["OK 258 8"]
  })
}

test "a site's callers share one count of notices, even if they dial at once or sign in later" {
  with_callers(usual_sites(center: 264, shelter: 264, depot: 256), () => {
    for caller in ["ann", "bo", "cy"] { sign_in(caller, "depot") }
    connect("shelter", "center", "4 8 8", 1)
    _ = send("depot", "DIAL center 1 1 1\n".repeat(256) + "PING")

    // This leaves the count low enough for two more dials, though the links have room for three.
    _ = send("ann", "DIAL center 2 256 256\nHANGUP 258")
    replies = simulate(only: [], () => {
      tasks.map(["ann", "bo", "cy"], caller => send(caller, "DIAL center 2 80 80").join("\n"))
    })

    expect replies.sorted() == ["ERR too_fast", "OK 259 80", "OK 260 80"]
    expect send("late", "{hello("depot")}\nDIAL center 2 1 1") == ["OK depot", "ERR too_fast"]
    expect send("shelter", "DIAL center 2 1 1") == ["OK 261 1"]
    wait(2s)
    expect send("ann", "DIAL center 2 1 1") == ["OK 262 1"]
  })
}

test "of equals who dial or answer at once, only one succeeds" {
  with_callers(usual_sites(), () => {
    sign_in("ann", "center")
    simulate(only: [], () => {
      dials = tasks.map(["shelter", "depot"], site => send(site, "DIAL center 2 40 40").join("\n"))
      expect dials.sorted() == ["ERR busy", "OK 1 40"]
      answers = tasks.map(["center", "ann"], caller => send(caller, "ANSWER 1"))
      expect answers.count(lines => lines.has("OK")) == 1
    })
  })
}

test "whichever dials first, the urgent call has the line" {
  with_callers(usual_sites(), () => {
    (routine, urgent) = simulate(
      only: [],
      () => tasks.all(
        () => send("depot", "DIAL center 1 40 40"),
        () => send("shelter", "DIAL center 4 40 40"),
      ),
    )
    if urgent == ["OK 1 40"] {
      expect routine == ["ERR busy"]
    } else {
      expect urgent == ["OK 2 40"]
      expect routine + receive("depot") == ["OK 1 40", "SUSPENDED 1 0 BY 2 shelter center 4"]
    }
  })
}
