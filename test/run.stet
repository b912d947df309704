// Runs the built relay with a full quota of calls at each of four priorities. One urgent call
// suspends them all, and its end restores them all. Then their link fails and half comes back, and
// a call changes its priority. The link's capacity and the history survive a kill.
//
// It starts in an empty folder, with the program's path in PROGRAM and a free port in PORT.
import ./rig/relay { Listed, Phone, Relay }

const call_count = 4 * 256
const half = call_count / 2

fn priority_of(id: Int) -> Int { 1 + id % 4 }

fn displace_everyone(edit center: Phone, edit depot: Phone) {
  for id in 1..=call_count {
    priority = priority_of(id)
    depot.send("DIAL center {priority} 1 1")
    depot.expect_line("OK {id} 1")
    center.expect_line("RING {id} depot {priority} 1")
    center.send("ANSWER {id}")
    center.expect_line("OK")
    depot.expect_line("ANSWERED {id}")
  }

  depot.send("DIAL center 4 1 1")
  depot.expect_line("ERR too_many_calls")
  urgent = call_count + 1
  center.send("DIAL depot 5 {call_count} {call_count}\nHANGUP {urgent}")
  for id in 1..=call_count {
    depot.expect_line("SUSPENDED {id} 0 BY {urgent} center depot 5")
  }

  depot.expect_line("RING {urgent} center 5 {call_count}")
  depot.expect_line("ENDED {urgent} hung_up")
  for id in 1..=call_count { depot.expect_line("RESUMED {id} 1") }
}

fn fail_and_half_mend(edit depot: Phone) {
  depot.send("CAPACITY center 0\nCAPACITY center {half}")
  for id in 1..=call_count { depot.expect_line("SUSPENDED {id} 0 BY LINK center") }
  depot.expect_line("OK")
  for id in 1..=call_count {
    if priority_of(id) > 2 { depot.expect_line("RESUMED {id} 1") }
  }

  depot.expect_line("OK")
}

// Call 1 is suspended, and takes the place of the newest of the least urgent that are running.
fn raise_and_lower(edit depot: Phone) {
  least = call_count - 2
  depot.send("PRIORITY 1 4\nPRIORITY 1 5\nPRIORITY 1 2")
  expected: List<Text> = [
    "ERR too_many_calls",
    "PRIORITY 1 5",
    "RESUMED 1 1",
    "SUSPENDED {least} 0 BY 1 depot center 5",
    "OK",
    "PRIORITY 1 2",
    "SUSPENDED 1 0 BY {least} depot center 3",
    "RESUMED {least} 1",
    "OK",
  ]
  for line in expected { depot.expect_line(line) }
}

// There should be exactly `count` entries. A slow disk may need a few tries.
fn check_history(edit phone: Phone, count: Int) {
  for _ in 0..20 {
    phone.send("HISTORY {count - 1}")
    reply = phone.next_line() else panic("the reader was dropped")
    if reply == "OK 1" {
      if phone.next_line() is none { panic("the last entry wasn't sent") }
      return
    }

    if reply != "ERR try_later" { panic("the history's last page began with {reply}") }
  }

  panic("the history wasn't saved")
}

fn main() {
  sites = [
    Listed { name: "center", capacity: call_count, operator: true },
    Listed { name: "depot", capacity: call_count, operator: true },
  ]

  relay = Relay(sites)
  var center = relay.sign_in("center"), depot = relay.sign_in("depot")
  displace_everyone(edit center, edit depot)
  check_history(edit depot, 2 * call_count)
  fail_and_half_mend(edit depot)
  raise_and_lower(edit depot)
  entry_count = 2 * call_count + (1 + call_count) + (1 + half) + 4
  check_history(edit depot, entry_count)
  relay.kill()

  restarted = Relay(sites)
  var reader = restarted.sign_in("center")
  check_history(edit reader, entry_count)
  reader.send("LINKS")
  reader.expect_line("OK 2")
  reader.expect_line("LINK center 0 {half}")
  restarted.shut_down()
}
