// Words on a call, and what holds a speaker back.
import server/scenarios { wait }
import ./rig { connect, receive, send, sign_in, usual_sites, with_callers }

with scenarios

test "words reach only the other end, and only while the call is answered and running" {
  with_callers(usual_sites(), () => {
    expect send("depot", "DIAL center 1 48 48\nSAY 1 early") == ["OK 1 48", "ERR unanswered"]
    expect send("center", "ANSWER 1\nSAY 1 go  ahead") == ["RING 1 depot 1 48", "OK", "OK"]
    sign_in("ann", "center")
    expect send("depot", "SAY 1 40 cots für Süd") == ["ANSWERED 1", "HEAR 1 go  ahead", "OK"]
    expect send("depot", "SAY 1 a\rENDED 1 hung_up") == ["ERR syntax"]
    expect send("ann", "SAY 1 me too") == ["ERR no_such_call"]
    expect receive("center") == ["HEAR 1 40 cots für Süd"]

    warning = "SUSPENDED 1 0 BY 2 center shelter 5"
    expect send("ann", "DIAL shelter 5 64 64") == ["OK 2 64"]
    expect send("depot", "SAY 1 lost") == [warning, "ERR suspended"]
    _ = send("ann", "HANGUP 2")
    expect send("depot", "SAY 1 back") == ["RESUMED 1 48", "OK"]
    expect receive("center") == [warning, "RESUMED 1 48", "HEAR 1 back"]
  })
}

test "the longest line gets through on the slowest call, and each end has its own allowance" {
  with_callers(usual_sites(), () => {
    connect("depot", "center", "1 1 1", 1)
    words = "x".repeat(1_018)
    expect send("depot", "SAY 1 {words}\nSAY 1 more") == ["OK", "ERR too_fast"]
    expect send("center", "SAY 1 heard") == ["HEAR 1 {words}", "OK"]
  })
}

test "a slowed call carries only its new rate" {
  with_callers(usual_sites(), () => {
    connect("depot", "center", "1 48 1", 1)
    expect send("shelter", "DIAL center 4 63 63") == ["OK 2 63"]
    wait(5s)
    line = "SAY 1 {"x".repeat(1_000)}"
    expect send("depot", line) == ["SLOWED 1 1 BY 2 shelter center 4", "OK"]
    wait(5s)
    expect send("depot", line) == ["ERR too_fast"]
    wait(3s)
    expect send("depot", line) == ["OK"]
  })
}

test "a hearer who stops reading holds the speaker back, and loses nothing that was accepted" {
  with_callers(usual_sites(), () => {
    connect("shelter", "center", "1 64 64", 1)
    words = "x".repeat(990)
    var replies = List<Text>()
    for _ in 0..200 {
      replies.append(send("shelter", "SAY 1 {words}"))
      wait(125ms)  // This keeps the speaker within their rate.
    }

    expect replies.last() == "ERR too_fast"
    heard: Text = "HEAR 1 {words}"
    expect receive("center") == List.filled(replies.count(reply => reply == "OK"), heard)
    expect send("shelter", "SAY 1 still there?") == ["OK"]
  })
}

test "talk on a lesser call doesn't silence an urgent one" {
  with_callers(usual_sites(), () => {
    connect("depot", "center", "1 48 48", 1)
    connect("shelter", "center", "4 16 16", 2)
    var reply = List<Text>()
    for _ in 0..200 {
      wait(175ms)  // This keeps the speaker within their rate.
      reply = send("depot", "SAY 1 {"x".repeat(990)}")
    }

    expect reply == ["ERR too_fast"]
    expect send("shelter", "SAY 2 the roof is down") == ["OK"]
    expect receive("center").last() == "HEAR 2 the roof is down"
  })
}
