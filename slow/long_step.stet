// Runs the built relay through a hang-up that takes it more than ten seconds: 20,480 calls resume,
// and each displaces another. The hang-up still has to take effect.
//
// Run it in an empty folder, with the program's path in PROGRAM and a free port in PORT.
import /test/rig/relay { Listed, Phone, Relay }

const depot_count = 80
const quota = 256
const call_count = depot_count * quota

// Has each depot dial its whole quota, and has the hub answer.
fn fill(edit depots: [Phone], edit hub: Phone, terms: Str, first_id: Int) {
  var id = first_id
  for edit depot in depots {
    for _ in 0..quota {
      depot.expect_reply("DIAL {terms}", "OK {id} 1")
      hub.expect_reply("ANSWER {id}", "OK")
      id += 1
    }
  }
}

fn main() {
  hub_sites = ["center", "clinic", "shelter"].map(name => Listed { name, capacity: call_count })
  depot_sites = List.filled_by(depot_count, at => Listed { name: "depot-{at}", capacity: quota })
  relay = Relay(hub_sites + depot_sites)
  var center = relay.sign_in("center"), clinic = relay.sign_in("clinic")
  var shelter = relay.sign_in("shelter")
  var depots = depot_sites.map(site => relay.sign_in(site.name))

  urgent = call_count + 1
  fill(edit depots, edit center, "center 2 1 1", 1)
  clinic.expect_reply("DIAL center 5 {call_count} {call_count}", "OK {urgent} {call_count}")
  center.expect_reply("ANSWER {urgent}", "OK")
  fill(edit depots, edit shelter, "shelter 1 1 1", urgent + 1)

  clinic.read_timeout = 100s
  clinic.expect_reply("HANGUP {urgent}", "OK")
  center.expect_line("ENDED {urgent} hung_up")
  center.expect_line("RESUMED 1 1")
  relay.kill()
}
