// Runs the built relay with a full quota of calls at each of four priorities. One urgent call
// suspends them all, and its end restores them all. Then their link fails and half comes back, and
// a call changes its priority. The link's capacity and the history survive a kill.
//
// It starts in an empty folder, with the program's path in PROGRAM and a free port in PORT.
import exec
import io
import net
import settings
import server/listener { Connection }

const call_count = 4 * 256
const half = call_count / 2
const tokens = "center:center-0123456789abcdef,depot:depot-0123456789abcdef"

fn site(name: Str) -> Text {
  "\{\"name\": \"{name}\", \"capacity\": {call_count}, \"max_priority\": 5, \"operator\": true}"
}

fn start_relay(port: net.Port) -> exec.Child {
  program = Env.get("PROGRAM") else panic("PROGRAM isn't set")
  command = exec.any_program("env", [
    "TOKENS={tokens}",
    copy Str(program),
    "--listen",
    "127.0.0.1:{port}",
    "--sites",
    "sites.json",
  ])
  :started(relay) = exec.start(command, exec.Start { output: :pipe, error: :inherit })
    else panic("the relay didn't start")
  if Exec.stream(relay, :output)?.next() is none { panic("the relay didn't start") }
  relay
}

fn expect_line(edit connection: Connection, expected: Str) {
  line = connection.read_line(2_000).utf8_lossy()
  if line != expected { panic("expected {expected}, and got {line}") }
}

fn ask(edit connection: Connection, command: Str, expected: Str) {
  connection.send("{command}\n")
  expect_line(edit connection, expected)
}

fn sign_in(socket: net.Conn, name: Str) -> Connection {
  var connection = listener.wrap_outgoing(socket.id(), 20s)
  ask(edit connection, "HELLO {name} {name}-0123456789abcdef", "OK {name}")
  connection
}

fn priority_of(id: Int) -> Int { 1 + id % 4 }

fn displace_everyone(edit center: Connection, edit depot: Connection) {
  for id in 1..=call_count {
    priority = priority_of(id)
    ask(edit depot, "DIAL center {priority} 1 1", "OK {id} 1")
    expect_line(edit center, "RING {id} depot {priority} 1")
    ask(edit center, "ANSWER {id}", "OK")
    expect_line(edit depot, "ANSWERED {id}")
  }

  ask(edit depot, "DIAL center 4 1 1", "ERR too_many_calls")
  urgent = call_count + 1
  center.send("DIAL depot 5 {call_count} {call_count}\nHANGUP {urgent}\n")
  center.flush()
  for id in 1..=call_count {
    expect_line(edit depot, "SUSPENDED {id} 0 BY {urgent} center depot 5")
  }

  expect_line(edit depot, "RING {urgent} center 5 {call_count}")
  expect_line(edit depot, "ENDED {urgent} hung_up")
  for id in 1..=call_count { expect_line(edit depot, "RESUMED {id} 1") }
}

fn fail_and_half_mend(edit depot: Connection) {
  depot.send("CAPACITY center 0\nCAPACITY center {half}\n")
  for id in 1..=call_count { expect_line(edit depot, "SUSPENDED {id} 0 BY LINK center") }
  expect_line(edit depot, "OK")
  for id in 1..=call_count {
    if priority_of(id) > 2 { expect_line(edit depot, "RESUMED {id} 1") }
  }

  expect_line(edit depot, "OK")
}

// Call 1 is suspended, and takes the place of the newest of the least urgent that are running.
fn raise_and_lower(edit depot: Connection) {
  least = call_count - 2
  depot.send("PRIORITY 1 4\nPRIORITY 1 5\nPRIORITY 1 2\n")
  expected: List<Text> = [
    "ERR too_many_calls",
    "PRIORITY 1 5",
    "RESUMED 1 1",
    "SUSPENDED {least} 0 BY 1 depot center 5",
    "OK",
    "PRIORITY 1 2",
    "SUSPENDED 1 0 BY {least} depot center 3",
    "RESUMED {least} 1",
    "OK",
  ]
  for line in expected { expect_line(edit depot, line) }
}

// There should be exactly `count` entries. A slow disk may need a few tries.
fn check_history(edit connection: Connection, count: Int) {
  for _ in 0..20 {
    connection.send("HISTORY {count - 1}\n")
    reply = connection.read_line(2_000).utf8_lossy()
    if reply == "OK 1" {
      _ = connection.read_line(2_000)
      return
    }

    if reply != "ERR try_later" { panic("the history's last page began with {reply}") }
  }

  panic("the history wasn't saved")
}

fn main() {
  port = settings.port("PORT") else panic("PORT isn't set")
  io.save("sites.json", "[{site("center")}, {site("depot")}]")

  relay = start_relay(port)
  center_socket = net.connect("127.0.0.1", port)
  depot_socket = net.connect("127.0.0.1", port)
  var center = sign_in(center_socket, "center"), depot = sign_in(depot_socket, "depot")
  displace_everyone(edit center, edit depot)
  check_history(edit depot, 2 * call_count)
  fail_and_half_mend(edit depot)
  raise_and_lower(edit depot)
  entry_count = 2 * call_count + (1 + call_count) + (1 + half) + 4
  check_history(edit depot, entry_count)
  _ = exec.stop(relay, :kill, 10s)

  restarted = start_relay(port)
  reader_socket = net.connect("127.0.0.1", port)
  var reader = sign_in(reader_socket, "center")
  check_history(edit reader, entry_count)
  ask(edit reader, "LINKS", "OK 2")
  expect_line(edit reader, "LINK center 0 {half}")
  if exec.stop(restarted, :term, 10s) is not :exited(0) { panic("the relay didn't stop cleanly") }
}
