// Starts the built relay for a script, and calls it over real TCP connections.
import exec
import io
import net
import settings
import sockets { Sockets }
import tasks

const listed = [("center", 64, 5), ("shelter", 64, 5), ("depot", 48, 2)]

pub type Relay { pub process: exec.Child, port: net.Port }

// Relays that run side by side need different numbers. Each link is `scale` times its usual size.
pub fn Relay.new(number: Int = 0, scale: Int = 1) -> Relay {
  first_port = settings.port("PORT") else panic("PORT isn't set")
  port = net.Port.of(first_port.number() + number) else panic("PORT is too high")
  sites = listed.map(((name, capacity, priority)) => {
    limits = "\"capacity\": {capacity * scale}, \"max_priority\": {priority}"
    "\{\"name\": \"{name}\", {limits}, \"operator\": {name == "center"}}"
  })

  io.save("sites-{number}.json", "[{sites.join(", ")}]")
  program = Env.get("PROGRAM") else panic("PROGRAM isn't set")
  command = exec.any_program("env", [
    "TOKENS={listed.map(site => "{site.0}:{site.0}-0123456789abcdef").join(",")}",
    copy Str(program),
    "--listen=127.0.0.1:{port}",
    "--sites=sites-{number}.json",
    "--data=data-{number}",
  ])
  :started(process) = exec.start(command, exec.Start { output: :pipe, error: :inherit })
    else panic("the relay didn't start")
  if Exec.stream(process, :output)?.next() is none { panic("the relay didn't start") }
  Relay { process, port }
}

// A caller with an 8 KB receive buffer, who reads only when told to.
pub type Phone { socket: net.Conn, partial_line: List<u8> = [], pub readonly bytes_read: Int = 0 }

pub fn Relay.sign_in(self, site: Str) -> Phone {
  :ok(socket) = Sockets.open(:ipv4) else panic("there's no socket to be had")
  :done = Sockets.set_option(socket, :receive_buffer, :number(8 << 10))
    else panic("the buffer can't be set")
  :connected = Sockets.connect(socket, "127.0.0.1", @port) else panic("the relay isn't listening")
  var phone = Phone { socket }
  phone.expect_reply("HELLO {site} {site}-0123456789abcdef", "OK {site}")
  phone
}

pub fn Phone.send(self, line: Str) { _ = Net.write(@socket, "{line}\n") }

// Reads no more than has arrived, and returns the lines that this completes.
pub fn Phone.read(edit self, max_bytes: Int = 1 << 20) -> List<Text> {
  if Net.read_some(@socket, edit @partial_line, max_bytes) is :ok(count) { @bytes_read += count }
  end = @partial_line.find_last('\n') else return []
  text = @partial_line[..end].utf8_lossy()
  @partial_line.remove_range(0, end + 1)
  text.lines().map(line => copy line)
}

// Waits for a line, and returns none if the connection ends first.
pub fn Phone.next_line(edit self) -> Text? {
  while not @partial_line.ends_with("\n") {
    match tasks.limit_waits(20s, () => Net.read(@socket, edit @partial_line, 1)) {
      :ok(0) | :closed => return none
      :ok(count) => @bytes_read += count
      else => panic("no line arrived")
    }
  }

  copy replace(edit @partial_line, []).utf8_lossy().trim_end()
}

pub fn Phone.read_to_end(edit self) -> List<Text> {
  var lines = List<Text>()
  while @next_line() is some(line) { lines.push(line) }
  lines
}

// Returns the next reply, and skips the notices before it.
pub fn Phone.next_reply(edit self) -> Text {
  loop {
    line = @next_line() else panic("the connection has ended")
    if line.starts_with("OK") or line.starts_with("ERR") { return line }
  }
}

pub fn Phone.ask(edit self, command: Str) -> Text {
  @send(command)
  @next_reply()
}

pub fn Phone.expect_reply(edit self, command: Str, expected: Str) {
  reply = @ask(command)
  if reply != expected {
    panic("{command.first_bytes(30)} got {reply}, and not {expected}")
  }
}

// Returns a SAY command that has this many bytes with its newline.
pub fn speech(call: Int, size: Int) -> Text { "SAY {call} ".pad_end(size - 1, 'x') }
