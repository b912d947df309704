// Runs the built relay through a hang-up that takes it more than ten seconds: 20,480 calls resume,
// and each displaces another. The hang-up still has to take effect.
//
// Run it in an empty folder, with the program's path in PROGRAM and a free port in PORT.
import exec
import io
import net
import settings
import server/listener { Connection }

const depot_count = 80
const quota = 256
const call_count = depot_count * quota

fn site(name: Str, capacity: Int) -> Text {
  "\{\"name\": \"{name}\", \"capacity\": {capacity}, \"max_priority\": 5}"
}

fn start_relay(port: net.Port, hubs: [Text], depots: [Text]) -> exec.Child {
  sites = hubs.map(name => site(name, call_count)) + depots.map(name => site(name, quota))
  io.save("sites.json", "[{sites.join(", ")}]")
  tokens = (hubs + depots).map(name => "{name}:{name}-0123456789abcdef").join(",")
  program = Env.get("PROGRAM") else panic("PROGRAM isn't set")
  command = exec.any_program("env", [
    "TOKENS={tokens}",
    copy Str(program),
    "--listen",
    "127.0.0.1:{port}",
    "--sites",
    "sites.json",
  ])
  :started(relay) = exec.start(command, exec.Start { output: :pipe, error: :inherit })
    else panic("the relay didn't start")
  if Exec.stream(relay, :output)?.next() is none { panic("the relay didn't start") }
  relay
}

// Sends a command that has to succeed, and skips the notices before its reply.
fn ask(edit connection: Connection, command: Str) {
  connection.send("{command}\n")
  loop {
    line = connection.read_line(2_000).utf8_lossy()
    if line.starts_with("OK") { return }
    if line.starts_with("ERR") { panic("{command} got {line}") }
  }
}

fn sign_in(socket: net.Conn, name: Str) -> Connection {
  var connection = listener.wrap_outgoing(socket.id(), 100s)
  ask(edit connection, "HELLO {name} {name}-0123456789abcdef")
  connection
}

// Has each depot dial its whole quota, and has the hub answer.
fn fill(edit depots: [Connection], edit hub: Connection, terms: Str, first_id: Int) {
  var id = first_id
  for edit depot in depots {
    for _ in 0..quota {
      ask(edit depot, "DIAL {terms}")
      ask(edit hub, "ANSWER {id}")
      id += 1
    }
  }
}

fn main() {
  port = settings.port("PORT") else panic("PORT isn't set")
  hub_names: List<Text> = ["center", "clinic", "shelter"]
  depot_names: List<Text> = List.filled_by(depot_count, at => "depot-{at}")
  relay = start_relay(port, hub_names, depot_names)
  sockets = List.filled_by(3 + depot_count, _ => net.connect("127.0.0.1", port))
  var center = sign_in(sockets[0], "center"), clinic = sign_in(sockets[1], "clinic")
  var shelter = sign_in(sockets[2], "shelter")
  var depots = List.filled_by(depot_count, at => sign_in(sockets[3 + at], depot_names[at]))

  urgent = call_count + 1
  fill(edit depots, edit center, "center 2 1 1", 1)
  ask(edit clinic, "DIAL center 5 {call_count} {call_count}")
  ask(edit center, "ANSWER {urgent}")
  fill(edit depots, edit shelter, "shelter 1 1 1", urgent + 1)

  ask(edit clinic, "HANGUP {urgent}") catch why { panic("the hang-up ended its connection: {why}") }
  for line in ["ENDED {urgent} hung_up", "RESUMED 1 1"] {
    if center.read_line(2_000).utf8_lossy() != line { panic("the center wasn't told {line}") }
  }

  _ = exec.stop(relay, :kill, 10s)
}
