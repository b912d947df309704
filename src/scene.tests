// Helpers for the tests that run the real main on a simulated network, disk and clock.
import server/scenarios { write_bytes }

pub const sites_json = """
  [
    \{ "name": "center", "capacity": 64, "max_priority": 5 },
    \{ "name": "shelter", "capacity": 64, "max_priority": 4 },
    \{ "name": "depot", "capacity": 48, "max_priority": 2 }
  ]
  """

pub const tokens = "TOKENS=center:center-0123456789abcdef,shelter:shelter-0123456789abcdef,depot:depot-0123456789abcdef"

// Sends a line on the named connection, which stays open. Returns the lines that arrive.
pub fn send(caller: Str, line: Str) -> List<Text> { exchange_bytes(caller, "{line}\n") }

pub fn receive(caller: Str) -> List<Text> { exchange_bytes(caller, "") }

fn exchange_bytes(caller: Str, text: Str) -> List<Text> {
  reply = write_bytes(caller, text, 200ms).bytes().utf8_lossy()
  reply.lines().map(line => copy line)
}

pub fn hello(site: Str) -> Text { "HELLO {site} {site}-0123456789abcdef" }

pub fn sign_in(caller: Str, site: Str) { expect send(caller, hello(site)) == ["OK {site}"] }
