// These tests run the real main on a simulated network, disk and clock.
import server/scenarios { checkpoint, close, send_sigterm, start, write_bytes }

with scenarios

fn token(name: Str) -> Text { "{name}-0123456789abcdef" }

fn tokens(names: [Str]) -> Text { names.map(name => "{name}:{token(name)}").join(",") }

fn with_server(scenario: fn()) {
  settings: List<Text> = [
    "--listen",
    "127.0.0.1:8090",
    "SALES_TOKENS={tokens(["ann", "bob", "cy"])}",
    "MANAGER_TOKENS={tokens(["meg"])}",
  ]
  scenarios.run(main, settings: settings.map(it => it[..]), scenario)
}

// Sends a line on the named connection, which stays open, and returns what arrives.
fn send(connection: Str, line: Str) -> Text {
  write_bytes(connection, "{line}\n", 1s).bytes().utf8_lossy().trim_end()
}

fn receive(connection: Str) -> Text {
  write_bytes(connection, "", 100ms).bytes().utf8_lossy().trim_end()
}

fn log_in(name: Str) { expect send(name, "LOGIN {token(name)}").starts_with("OK ") }

test "a token says who is on the connection" {
  with_server(() => {
    expect send("ann", "LOGIN {token("ann")}") == "OK salesperson ann"
    expect send("meg", "LOGIN {token("meg")}") == "OK manager meg"
    expect send("meg", "DANCE") == "ERR unknown_command"
  })
}

test "a bad first line closes the connection, and the lines after it aren't run" {
  with_server(() => {
    for (line, refusal) in [
      ("LOGIN guess", "bad_token"),
      ("TEAM", "unknown_command"),
      ("LOGIN \u{1b}", "bad_text"),
    ] {
      reply = write_bytes(refusal, "{line}\nLOGIN {token("meg")}\n", 1s)
      expect reply.bytes().utf8_lossy() == "ERR {refusal}\n"
      expect reply.is_closed()
    }
  })
}

test "the team follows the tokens, and anyone who has left is on leave" {
  with_server(() => {
    start(["SALES_TOKENS={tokens(["ann", "cy", "di"])}"])
    log_in("meg")
    expect send("meg", "TEAM") == """
      OK 4
      ann signed_out points=0 behind=0.00 cover=-
      bob on_leave points=0 behind=- cover=-
      cy signed_out points=0 behind=0.00 cover=-
      di signed_out points=0 behind=0.00 cover=-
      """
  })
}

fn presence_of(name: Str) -> Text {
  send("meg", "TEAM").lines().first_where(line => line.starts_with("{name} "))?.words().get(1)
    else ""
}

test "a salesperson is ready from READY until AWAY, leave or the end of the connection" {
  with_server(() => {
    for name in ["ann", "meg"] { log_in(name) }
    expect presence_of("ann") == "away"
    expect send("meg", "READY") == "ERR sales_only"
    for (sender, line, presence) in [
      ("ann", "READY", "ready"),
      ("meg", "LEAVE ann", "on_leave"),
      ("meg", "RETURN ann", "ready"),
      ("ann", "AWAY", "away"),
    ] {
      expect send(sender, line) == "OK"
      expect presence_of("ann") == presence
    }

    close("ann")
    expect receive("meg") == ""
    expect presence_of("ann") == "signed_out"
  })
}

test "a second connection replaces the first, whose end doesn't sign it out" {
  with_server(() => {
    for name in ["ann", "meg"] { log_in(name) }
    expect send("laptop", "LOGIN {token("ann")}\nREADY") == "OK salesperson ann\nOK"
    expect receive("ann") == "BYE replaced"
    expect presence_of("ann") == "ready"
  })
}

test "a shutdown doesn't wait for an idle client" {
  with_server(() => {
    log_in("ann")
    since = checkpoint()
    send_sigterm()
    expect since.exit_codes() == [0]
    expect checkpoint().at - since.at < 1000
    expect receive("ann") == "BYE shutting_down"
  })
}
