// These tests run the real main on a simulated network, disk and clock.
import server/scenarios { checkpoint, send_sigterm, start, write_bytes }

with scenarios

fn token(name: Str) -> Text { "{name}-0123456789abcdef" }

fn tokens(names: [Str]) -> Text { names.map(name => "{name}:{token(name)}").join(",") }

fn with_server(scenario: fn()) {
  settings: List<Text> = [
    "--listen",
    "127.0.0.1:8090",
    "SALES_TOKENS={tokens(["ann", "bob", "cy"])}",
    "MANAGER_TOKENS={tokens(["meg"])}",
  ]
  scenarios.run(main, settings: settings.map(it => it[..]), scenario)
}

// Sends a line on the named connection, which stays open, and returns what arrives.
fn send(connection: Str, line: Str) -> Text {
  write_bytes(connection, "{line}\n", 1s).bytes().utf8_lossy().trim_end()
}

fn receive(connection: Str) -> Text {
  write_bytes(connection, "", 100ms).bytes().utf8_lossy().trim_end()
}

fn log_in(name: Str) { expect send(name, "LOGIN {token(name)}").starts_with("OK ") }

test "a token says who is on the connection" {
  with_server(() => {
    expect send("ann", "LOGIN {token("ann")}") == "OK salesperson ann"
    expect send("meg", "LOGIN {token("meg")}") == "OK manager meg"
    expect send("meg", "DANCE") == "ERR unknown_command"
  })
}

test "a bad first line closes the connection, and the lines after it aren't run" {
  with_server(() => {
    for (line, refusal) in [
      ("LOGIN guess", "bad_token"),
      ("TEAM", "unknown_command"),
      ("LOGIN \u{1b}", "bad_text"),
    ] {
      reply = write_bytes(refusal, "{line}\nLOGIN {token("meg")}\n", 1s)
      expect reply.bytes().utf8_lossy() == "ERR {refusal}\n"
      expect reply.is_closed()
    }
  })
}

test "the team follows the tokens, and anyone who has left is on leave" {
  with_server(() => {
    start(["SALES_TOKENS={tokens(["ann", "cy", "di"])}"])
    log_in("meg")
    expect send("meg", "TEAM") == """
      OK 4
      ann working points=0 behind=0.00 cover=-
      bob on_leave points=0 behind=- cover=-
      cy working points=0 behind=0.00 cover=-
      di working points=0 behind=0.00 cover=-
      """
  })
}

test "a shutdown doesn't wait for an idle client" {
  with_server(() => {
    log_in("ann")
    since = checkpoint()
    send_sigterm()
    expect since.exit_codes() == [0]
    expect checkpoint().at - since.at < 1000
    expect receive("ann") == "BYE shutting_down"
  })
}
