// The rig for scenes, which run the real main on a simulated network, disk and clock.
import json { Json }
import server/scenarios { start, write_bytes, write_file }
import /src/main { run_scene }

// ## Sites

// An entry in the sites file. This isn't the relay's own type, so that a change of format shows.
pub data Listed is Json { name: Text, capacity: Int, max_priority: Int = 5, operator: Bool? = none }

// By default, these are the sites of the project's sites.json.
pub fn usual_sites(center: Int = 64, shelter: Int = 64, depot: Int = 48) -> List<Listed> {
  [
    Listed { name: "center", capacity: center, operator: true },
    Listed { name: "shelter", capacity: shelter, max_priority: 4 },
    Listed { name: "depot", capacity: depot, max_priority: 2 },
  ]
}

fn token(site: Str) -> Text { "{site}-0123456789abcdef" }

fn tokens_setting(sites: [Listed]) -> Text {
  "TOKENS=" + sites.map(site => "{site.name}:{token(site.name)}").join(",")
}

// ## Starting the relay

// Runs `scenario` with nobody signed in. The disk begins with the sites file and `other_files`.
pub fn with_relay(sites: [Listed], other_files: [(Str, [u8])] = [], scenario: fn()) {
  sites_json = json.encode(sites)
  var files: List<(Str, [u8])> = [("sites.json", sites_json.bytes)]
  files.extend(other_files)
  run_scene(tokens_setting(sites), files, scenario)
}

// Runs `scenario` with one caller at each site, on a connection that's named after it.
pub fn with_callers(sites: [Listed], scenario: fn()) {
  with_relay(sites, () => {
    for site in sites { sign_in(site.name, site.name) }
    scenario()
  })
}

// Starts the relay again on the same data, with these sites and nobody signed in.
pub fn restart(sites: [Listed]) {
  write_file("sites.json", json.encode(sites))
  start([tokens_setting(sites)])
}

// ## What callers do

// Sends a line on the named connection, which stays open. Returns the lines that arrive.
pub fn send(caller: Str, line: Str) -> List<Text> { exchange_bytes(caller, "{line}\n") }

pub fn receive(caller: Str) -> List<Text> { exchange_bytes(caller, "") }

fn exchange_bytes(caller: Str, text: Str) -> List<Text> {
  reply = write_bytes(caller, text, 200ms).bytes().utf8_lossy()
  reply.lines().map(line => copy line)
}

pub fn hello(site: Str) -> Text { "HELLO {site} {token(site)}" }

pub fn sign_in(caller: Str, site: Str) { expect send(caller, hello(site)) == ["OK {site}"] }

// Has `from` dial `to` with these terms, and has `to` answer.
pub fn connect(from: Str, to: Str, terms: Str, id: Int) {
  expect send(from, "DIAL {to} {terms}").any(line => line.starts_with("OK {id} "))
  expect send(to, "ANSWER {id}").last() == "OK"
  expect receive(from) == ["ANSWERED {id}"]
}

// Connects a scene's first calls, and has their callers read what the calls did to each other.
pub fn connect_all(dials: [(Str, Str, Str)]) {
  for at, (from, to, terms) in dials { connect(from, to, terms, at + 1) }
  for (from, to, _) in dials { _ = receive(from) + receive(to) }
}

// Sends a HISTORY command, and returns its reply without the entries' times.
pub fn read_history(caller: Str, command: Str = "HISTORY") -> List<Text> {
  reply = write_bytes(caller, "{command}\n", 5s).bytes().utf8_lossy()
  reply.lines().map(line => line.words().filter(word => not word.has(':')).join(" "))
}
