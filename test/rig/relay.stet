// Starts the built relay for a script, and calls it over real TCP connections.
import exec
import io
import json { Json }
import net
import settings
import sockets { Sockets }
import tasks

// ## Sites

// An entry in the sites file.
pub data Listed is Json { name: Text, capacity: Int, max_priority: Int = 5, operator: Bool = false }

// The sites of the project's sites.json, with each link at `scale` times its size there.
pub fn usual_sites(scale: Int = 1) -> List<Listed> {
  [
    Listed { name: "center", capacity: 64 * scale, operator: true },
    Listed { name: "shelter", capacity: 64 * scale, max_priority: 4 },
    Listed { name: "depot", capacity: 48 * scale, max_priority: 2 },
  ]
}

fn token(site: Str) -> Text { "{site}-0123456789abcdef" }

// ## The relay

pub type Relay { process: exec.Child, port: net.Port }

// Each number has a port and a data folder of its own. So relays that run side by side need
// different numbers, and one that takes a stopped relay's number is a restart.
pub fn Relay.new(sites: [Listed], number: Int = 0) -> Relay {
  command = prepare_command(sites, number, port_for(number))
  :started(process) = exec.start(command, exec.Start { output: :pipe, error: :inherit })
    else panic("the relay didn't start")
  if Exec.stream(process, :output)?.next() is none { panic("the relay didn't start") }
  Relay { process, port: port_for(number) }
}

pub fn port_for(number: Int) -> net.Port {
  first_port = settings.port("PORT") else panic("PORT isn't set")
  net.Port.of(first_port.number() + number) else panic("PORT is too high")
}

// Saves the sites file, and returns the command that runs a relay on this number's data.
pub fn prepare_command(sites: [Listed], number: Int, port: net.Port) -> exec.Command {
  io.save("sites-{number}.json", json.encode(sites))
  program = Env.get("PROGRAM") else panic("PROGRAM isn't set")
  exec.any_program("env", [
    "TOKENS={sites.map(site => "{site.name}:{token(site.name)}").join(",")}",
    copy Str(program),
    "--listen=127.0.0.1:{port}",
    "--sites=sites-{number}.json",
    "--data=data-{number}",
  ])
}

pub fn Relay.kill(self) { _ = exec.stop(@process, :kill, 10s) }

pub fn Relay.shut_down(self) {
  if exec.stop(@process, :term, 10s) is not :exited(0) { panic("the relay didn't stop cleanly") }
}

// ## Callers

// A caller who reads only when told to.
pub type Phone {
  socket: net.Conn,
  partial_line: List<u8> = [],
  pub readonly bytes_read: Int = 0,
  pub read_timeout: Duration = 20s,
}

pub fn Relay.sign_in(self, site: Str) -> Phone { @sign_in_on(open_socket(), site) }

// With an 8 KB receive buffer, the relay soon sees that this caller isn't reading.
pub fn Relay.sign_in_with_small_buffer(self, site: Str) -> Phone {
  socket = open_socket()
  :done = Sockets.set_option(socket, :receive_buffer, :number(8 << 10))
    else panic("the buffer can't be set")
  @sign_in_on(socket, site)
}

fn open_socket() -> net.Conn {
  :ok(socket) = Sockets.open(:ipv4) else panic("there's no socket to be had")
  socket
}

fn Relay.sign_in_on(self, take socket: net.Conn, site: Str) -> Phone {
  :connected = Sockets.connect(socket, "127.0.0.1", @port) else panic("the relay isn't listening")
  var phone = Phone { socket }
  phone.send("HELLO {site} {token(site)}")
  phone.expect_line("OK {site}")
  phone
}

pub fn Phone.send(self, line: Str) { _ = Net.write(@socket, "{line}\n") }

// Reads no more than has arrived, and returns the lines that this completes.
pub fn Phone.read(edit self, max_bytes: Int = 1 << 20) -> List<Text> {
  if Net.read_some(@socket, edit @partial_line, max_bytes) is :ok(count) { @bytes_read += count }
  end = @partial_line.find_last('\n') else return []
  text = @partial_line[..end].utf8_lossy()
  @partial_line.remove_range(0, end + 1)
  text.lines().map(line => copy line)
}

// Waits for a line, and returns none if the connection ends first.
pub fn Phone.next_line(edit self) -> Text? {
  while not @partial_line.ends_with("\n") {
    match tasks.limit_waits(@read_timeout, () => Net.read(@socket, edit @partial_line, 1)) {
      :ok(0) | :closed => return none
      :ok(count) => @bytes_read += count
      else => panic("no line arrived")
    }
  }

  copy replace(edit @partial_line, []).utf8_lossy().trim_end()
}

pub fn Phone.expect_line(edit self, expected: Str) {
  line = @next_line() else panic("expected {expected}, but the connection has ended")
  if line != expected { panic("expected {expected}, and got {line}") }
}

pub fn Phone.read_to_end(edit self) -> List<Text> {
  var lines = List<Text>()
  while @next_line() is some(line) { lines.push(line) }
  lines
}

// Returns the next reply, and skips the notices before it.
pub fn Phone.next_reply(edit self) -> Text {
  loop {
    line = @next_line() else panic("the connection has ended")
    if line.starts_with("OK") or line.starts_with("ERR") { return line }
  }
}

pub fn Phone.ask(edit self, command: Str) -> Text {
  @send(command)
  @next_reply()
}

pub fn Phone.expect_reply(edit self, command: Str, expected: Str) {
  reply = @ask(command)
  if reply != expected {
    panic("{command.first_bytes(30)} got {reply}, and not {expected}")
  }
}

// Returns a SAY command that has this many bytes with its newline.
pub fn speech(call: Int, size: Int) -> Text { "SAY {call} ".pad_end(size - 1, 'x') }
