// Checks that the built relay won't start on the data of one that's running, or disturb it.
//
// It starts in an empty folder, with the program's path in PROGRAM and a free port in PORT.
import exec
import ./rig/relay { Relay, port_for, prepare_command, usual_sites }

fn main() {
  first = Relay(usual_sites(), 0)
  var center = first.sign_in("center")

  code = exec.run(prepare_command(usual_sites(), 0, port_for(1)), timeout: 50s).code()
  if code != 3 { panic("the second relay exited with {code}") }
  center.expect_reply("PING", "OK")
  first.shut_down()
}
