test "a site that's full doesn't keep another's callers out" {
  var callers = Callers()
  for _ in 0..max_callers_per_site { expect callers.join(0, socket: none) is not none }
  expect callers.join(0, socket: none) is none
  expect callers.join(1, socket: none) is not none

  callers.leave(callers.at_site(0)[0])
  expect callers.join(0, socket: none) is not none
}

test "a caller who falls too far behind gets a goodbye, and nothing after it" {
  var callers = Callers(), tx = Tx.for_test()
  id = callers.join(0, socket: none) else panic("the site is empty")
  long_line = "x".repeat(max_notice_backlog - 1)
  for line in [long_line[..], "lost", "lost"] { callers.tell(edit tx, id, line) }
  expect not callers.pass_speech(edit tx, id, 5, "lost")
  expect callers.take_output(id) == Output { text: "{long_line}\nBYE too_slow\n", is_last: true }
}

test "words count until their last byte has been received, though they've left the outbox" {
  var callers = Callers(), tx = Tx.for_test()
  id = callers.join(0, socket: none) else panic("the site is empty")
  callers.tell(edit tx, id, "OK")
  expect callers.pass_speech(edit tx, id, 2, "x".repeat(max_speech_backlog - 1))
  sent = callers.take_output(id).text.size

  callers.note_received(id, sent - 1)
  expect not callers.pass_speech(edit tx, id, 2, "more")
  callers.note_received(id, sent)
  expect callers.pass_speech(edit tx, id, 2, "more")
}

test "last words come with the notices before them, but not those after, and none comes twice" {
  var callers = Callers(), tx = Tx.for_test()
  id = callers.join(0, socket: none) else panic("the site is empty")
  callers.tell(edit tx, id, "RESUMED 1 8")
  expect callers.pass_speech(edit tx, id, 1, "HEAR 1 hello")
  were_sent = each(true, false)
  if were_sent { _ = callers.take_output(id) }

  callers.tell(edit tx, id, "ENDED 1 hung_up")
  expect callers.take_last_words(id) == if were_sent { "" } else { "RESUMED 1 8\nHEAR 1 hello\n" }
}
