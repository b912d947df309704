// Handles one connection: it signs the caller in, and then reads their commands.
import net
import tasks
import server/auth_throttle
import server/config
import server/listener
import ./sites { Site }

const max_line_size = 1_024

pub const options: listener.Options = listener.Options {
  idle_timeout: 2m,
  request_read_timeout: 30s,
  shutdown_timeout: 4s,
  files_per_connection: 0,
}

pub fn handle_connection(
  edit connection: listener.Connection,
  tokens: config.Tokens,
  sites: [Site],
) {
  site = sign_in(edit connection, tokens) else return
  connection.send("OK {site}\n")
  loop {
    connection.mark_idle()  // A shutdown doesn't wait for a connection that is between requests.
    if connection.read_line(max_line_size) != "LINKS" {
      return connection.send("BYE unknown_command\n")
    }

    connection.send("OK {sites.size}\n")
    for each in sites { connection.send("LINK {each.name} 0 {each.capacity}\n") }
  }
}

// Reads `HELLO site token`, and returns the site's name. Anything else gets a goodbye.
fn sign_in(edit connection: listener.Connection, tokens: config.Tokens) -> Text? {
  connection.mark_idle()
  greeting = connection.read_line(max_line_size).utf8_lossy()
  reason = match greeting.words().list() {
    ["HELLO", site, token] => match auth_throttle.verify_token_text(
      connection.socket, token, tokens,
    ) {
      :valid(owner) if owner == site => return owner
      :valid(_) | :invalid => "denied"
      :try_later => "try_later"
    }
    else => "hello_first"
  }

  connection.send("BYE {reason}\n")
  none
}

// The listener calls this whenever a connection ends, unless handle_connection returned normally.
pub fn send_goodbye(socket: net.Conn, reason: listener.EndReason) {
  word = match reason {
    :full => "full"
    :draining => "shutdown"
    :idle => "idle"
    :too_long => "too_long"
    :stopped(_) | :closed | :aborted => return
  }

  _ = Net.write(socket, "BYE {word}\n")
}
