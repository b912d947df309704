// These tests run the real main on a simulated network, disk and clock.
import server/scenarios { checkpoint, send_sigterm, wait, write_bytes }
import ./scene { hello, receive, send, sign_in }

with scenarios

fn with_server(scenario: fn()) {
  scenarios.run(
    main,
    settings: [scene.tokens, "--listen", "127.0.0.1:8090", "--sites", "sites.json"],
    files: [("sites.json", scene.sites_json)],
    scenario,
  )
}

// ## Signing in

test "a caller who has signed in can list the links" {
  with_server(() => {
    sign_in("ann", "depot")
    expect send("ann", "LINKS")
      == ["OK 3", "LINK center 0 64", "LINK shelter 0 64", "LINK depot 0 48"]
  })
}

test "nothing runs without the site's own token" {
  with_server(() => {
    for (greeting, goodbye) in [
      ("LINKS", "BYE hello_first\n"),
      ("HELLO center", "BYE hello_first\n"),
      ("HELLO center not-the-right-token", "BYE denied\n"),
      ("HELLO center depot-0123456789abcdef", "BYE denied\n"),
    ] {
      reply = write_bytes(greeting, "{greeting}\nLINKS\n", 1s)
      expect reply.bytes() == goodbye
      expect reply.is_closed()
    }
  })
}

test "a line that isn't a command closes the connection" {
  with_server(() => {
    expect send("ann", "{hello("depot")}\nEAT\nLINKS") == ["OK depot", "BYE unknown_command"]
    expect send("bo", "{hello("depot")}\n{"x".repeat(2_000)}") == ["OK depot", "BYE too_long"]
  })
}

test "a silent caller is dropped, and one who pings isn't" {
  with_server(() => {
    for caller in ["ann", "bo"] { sign_in(caller, "depot") }
    wait(90s)
    expect send("ann", "PING\nPING me\nPING") == ["OK", "ERR syntax", "OK"]
    wait(90s)
    expect send("ann", "PING") == ["OK"]
    expect receive("bo") == ["BYE idle"]
  })
}

test "a shutdown says goodbye, and doesn't wait for an idle caller" {
  with_server(() => {
    sign_in("ann", "center")
    since = checkpoint()
    send_sigterm()
    expect since.exit_codes() == [0]
    expect checkpoint().at - since.at < 1000
    expect receive("ann") == ["BYE shutdown"]
  })
}
