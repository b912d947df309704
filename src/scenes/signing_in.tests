// Signing in, and lines that aren't commands.
import server/scenarios { close, wait, write_bytes }
import ./rig { hello, send, sign_in, usual_sites, with_relay }

with scenarios

test "a caller who has signed in can list the links" {
  with_relay(usual_sites(), () => {
    sign_in("ann", "depot")
    expect send("ann", "LINKS")
      == ["OK 3", "LINK center 0 64", "LINK shelter 0 64", "LINK depot 0 48"]
  })
}

test "nothing runs without the site's own token" {
  with_relay(usual_sites(), () => {
    for (greeting, goodbye) in [
      ("LINKS", "BYE hello_first\n"),
      ("HELLO center", "BYE hello_first\n"),
      ("HELLO center not-the-right-token", "BYE denied\n"),
      ("HELLO center depot-0123456789abcdef", "BYE denied\n"),
    ] {
      reply = write_bytes(greeting, "{greeting}\nLINKS\n", 1s)
      expect reply.bytes() == goodbye
      expect reply.is_closed()
    }
  })
}

test "a typo is refused, and a line that's too long closes the connection" {
  with_relay(usual_sites(), () => {
    expect send("ann", "{hello("depot")}\nEAT\nPING") == ["OK depot", "ERR syntax", "OK"]
    expect send("bo", "{hello("depot")}\n{"x".repeat(2_000)}") == ["OK depot", "BYE too_long"]
  })
}

test "a site takes 256 callers, and another only once one of them has left" {
  with_relay(usual_sites(), () => {
    for caller in 0..256 { sign_in("{caller}", "depot") }
    expect send("ann", hello("depot")) == ["BYE full"]
    sign_in("bo", "center")

    close("0")
    wait(1s)
    sign_in("cy", "depot")
  })
}
