// The steps that the scenes share. Each runs the real main on a simulated network, disk and clock.
import server/scenarios { close, kill, power_loss, send_sigterm, start, write_bytes }
import ../main

pub fn token(name: Str) -> Text { "{name}-0123456789abcdef" }

pub fn tokens(names: [Str]) -> Text { names.map(name => "{name}:{token(name)}").join(",") }

pub fn with_server(scenario: fn()) {
  settings: List<Text> = [
    "--listen",
    "127.0.0.1:8090",
    "SALES_TOKENS={tokens(["ann", "bob", "cy"])}",
    "MANAGER_TOKENS={tokens(["meg"])}",
  ]
  scenarios.run(main.main, settings: settings.map(it => it[..]), scenario)
}

// Sends a line on the named connection, which stays open, and returns what arrives.
pub fn send(connection: Str, line: Str) -> Text {
  write_bytes(connection, "{line}\n", 1s).bytes().utf8_lossy().trim_end()
}

pub fn receive(connection: Str) -> Text {
  write_bytes(connection, "", 100ms).bytes().utf8_lossy().trim_end()
}

// Each of the staff has a connection with their name.
pub fn log_in(name: Str) { expect send(name, "LOGIN {token(name)}").starts_with("OK ") }

// Signs a salesperson in and sends READY. Returns the notices that follow.
pub fn go_ready(name: Str) -> Text {
  log_in(name)
  (reply, notices) = send(name, "READY").cut('\n')
  expect reply == "OK"
  notices else ""
}

pub fn all_go_ready(names: [Str]) {
  for name in names { _ = go_ready(name) }
}

// Connects Pat to Ann, on lead 1.
pub fn begin_chat() {
  _ = go_ready("ann")
  expect send("pat", "CALL acme.com 300 20000 now Acme") == "OK waiting"
  expect receive("ann") == "OFFER 1 new 52 acme.com 300 20000 now Acme"
  expect send("ann", "ACCEPT 1") == "OK"
  expect receive("pat") == "HELLO ann"
}

pub fn dial_with_contact(prospect: Str, call: Str) {
  expect send(prospect, "CALL {call}\nCONTACT 555 0100") == "OK waiting\nOK"
}

pub type Stop = crash | power_loss | shutdown

// Stops the relay, starts it again on the same disk, and signs those staff in.
pub fn restart(stop: Stop, staff: [Str] = []) {
  match stop {
    :crash => kill()
    :power_loss => power_loss()
    :shutdown => send_sigterm()
  }

  start([])

  // The staff's old connections are dead. Only one that has been opened can be closed.
  for name in ["ann", "bob", "cy", "meg"] {
    _ = write_bytes(name, "", 1ms)
    close(name)
  }

  for name in staff { log_in(name) }
}

pub fn presence_of(name: Str) -> Text {
  send("meg", "TEAM").lines().first_where(line => line.starts_with("{name} "))?.words().get(1)
    else ""
}

// WHY's `offered` lines, each as its name and its last word.
pub fn offers_in(explanation: Str) -> List<Text> {
  explanation.lines().filter_map(line => {
    ["offered", name, _, outcome] = line.words().list() else return none
    "{name} {outcome}"
  })
}
