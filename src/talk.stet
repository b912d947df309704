// Handles one connection: it signs the caller in, and then reads their commands.
import net
import shared_state
import tasks
import server/auth_throttle
import server/config
import server/listener
import ./callers { CallerId, output_added_for }
import ./delivery { Writer }
import ./exchange { Shared }
import ./protocol { Refusal, max_line_size }
import ./recorder

pub const options: listener.Options = listener.Options {
  idle_timeout: 2m,
  request_read_timeout: 30s,

  // Stalled callers are dropped before this, unless the system doesn't say what they've received.
  write_timeout: delivery.max_stall + delivery.max_stall_when_down,
  shutdown_timeout: 4s,
  files_per_connection: 0,

  // Every step is proved to end. Stopping a long one would leave a call that nobody can hang up.
  limits: tasks.Limits { cpu: :per_slice(forever) },
}

// However a connection ends, even in a panic, its Presence is dropped and the caller leaves.
unique type Presence { caller: CallerId } cleanup leave(caller)

fn leave(caller: CallerId) {
  is_shutting_down = listener.is_draining()
  shared_state.change(Shared, (state, tx) => {
    now = Clock.monotonic()
    if is_shutting_down { state.end_all(edit tx, now) }
    state.leave(edit tx, caller, now)
  })
}

pub fn handle_connection(edit connection: listener.Connection, tokens: config.Tokens) {
  site = sign_in(edit connection, tokens) else return
  socket = connection.socket.key()
  joined = shared_state.change(Shared, (state, tx) => state.join(edit tx, site, socket))
  presence = Presence { caller: joined else return connection.send("BYE full\n") }
  serve_caller(edit connection, presence.caller) catch reason {
    if reason is not :aborted { send_last_words(edit connection, presence.caller) }
    fail reason
  }
}

// Words may have been accepted while the last read was waiting. The caller leaves before this
// waits again, so that no more can be. Their Presence will call `leave` too, which is safe to
// repeat.
fn send_last_words(edit connection: listener.Connection, caller: CallerId) {
  text = shared_state.change(Shared, (state, _) => state.callers.take_last_words(caller))
  leave(caller)
  if text.is_empty() { return }
  connection.send(text)
  connection.flush()
  connection.mark_idle()
}

// Every line goes through the outbox, so that its count of bytes matches the socket's.
fn serve_caller(edit connection: listener.Connection, caller: CallerId) {
  var writer = Writer()
  loop {
    output = shared_state.change(Shared, (state, _) => state.callers.take_output(caller))
    writer.send(edit connection, output.text)
    if output.is_last { return }

    connection.mark_idle()  // A shutdown doesn't wait for a connection that is between requests.
    line = connection.read_line_or(
      max_line_size,
      output_added_for(caller),
      () => shared_state.read(Shared, state => state.callers.has_output(caller)),
    ) else continue

    // A bad line doesn't close the connection, since a typo would then end the caller's calls.
    run_command(edit connection, caller, line) catch Refusal(refusal) {
      reply(caller, "ERR {refusal.name}")
    }
  }
}

fn reply(caller: CallerId, text: Str) {
  shared_state.change(Shared, (state, tx) => state.callers.tell(edit tx, caller, text))
}

fn run_command(edit connection: listener.Connection, caller: CallerId, line: [u8]) {
  match protocol.parse(line) {
    :command(command) => {
      if command is :say(call, _) { delivery.check_on_hearer(caller, call) }
      shared_state.change(Shared, (state, tx) => {
        state.run(edit tx, caller, command, Clock.monotonic())
      })
    }
    :read_history(after) => {
      connection.flush()
      reply(caller, protocol.listing(recorder.read_page(after)))
    }
  }
}

// Reads `HELLO site token`, and returns the site's name. Anything else gets a goodbye.
fn sign_in(edit connection: listener.Connection, tokens: config.Tokens) -> Text? {
  connection.mark_idle()
  greeting = connection.read_line(max_line_size).utf8_lossy()
  reason = match greeting.words().list() {
    ["HELLO", site, token] => match auth_throttle.verify_token_text(
      connection.socket, token, tokens,
    ) {
      :valid(owner) if owner == site => return owner
      :valid(_) | :invalid => "denied"
      :try_later => "try_later"
    }
    else => "hello_first"
  }

  connection.send("BYE {reason}\n")
  none
}

// The listener calls this whenever a connection ends, unless handle_connection returned normally.
pub fn send_goodbye(socket: net.Conn, reason: listener.EndReason) {
  word = match reason {
    :full => "full"
    :draining => "shutdown"
    :idle => "idle"
    :too_long => "too_long"
    :stopped(_) | :closed | :aborted => return
  }

  _ = Net.write(socket, "BYE {word}\n")
}
