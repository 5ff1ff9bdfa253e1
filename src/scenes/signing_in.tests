// First lines, tokens, who is at their desk, and the limits on one address.
import fake_net
import net
import tasks
import server/scenarios { close, start, wait, write_bytes }
import ./steps {
  begin_chat, go_ready, log_in, presence_of, receive, send, token, tokens, with_server,
}

with scenarios

// ## The first line

test "a token says who is on the connection" {
  with_server(() => {
    expect send("ann", "LOGIN {token("ann")}") == "OK salesperson ann"
    expect send("meg", "LOGIN {token("meg")}") == "OK manager meg"
    expect send("meg", "DANCE") == "ERR unknown_command"
  })
}

test "a bad first line closes the connection, and the lines after it aren't run" {
  with_server(() => {
    for (line, refusal) in [
      ("LOGIN guess", "bad_token"),
      ("TEAM", "unknown_command"),
      ("LOGIN \u{1b}", "bad_text"),
    ] {
      reply = write_bytes(refusal, "{line}\nLOGIN {token("meg")}\n", 1s)
      expect reply.bytes().utf8_lossy() == "ERR {refusal}\n"
      expect reply.is_closed()
    }
  })
}

test "a first line that's too long closes the connection" {
  with_server(() => {
    reply = write_bytes("pat", "{"x".repeat(1_025)}\n", 1s)
    expect reply.bytes() == "ERR line_too_long\n" and reply.is_closed()
  })
}

test "a connection that sends nothing is closed after 30 seconds" {
  with_server(() => {
    early = write_bytes("pat", "", 29s)
    expect early.bytes().is_empty() and not early.is_closed()
    last = write_bytes("pat", "", 2s)
    expect last.bytes() == "BYE idle\n" and last.is_closed()
  })
}

// ## The team and their desks

test "the team follows the tokens, and anyone who has left is on leave" {
  with_server(() => {
    start(["SALES_TOKENS={tokens(["ann", "cy", "di"])}"])
    log_in("meg")
    expect send("meg", "TEAM") == """
      OK 4
      ann signed_out points=0 behind=0.00 cover=-
      bob on_leave points=0 behind=- cover=-
      cy signed_out points=0 behind=0.00 cover=-
      di signed_out points=0 behind=0.00 cover=-
      """
  })
}

test "a token that's missing for one start leaves that person on leave until RETURN" {
  with_server(() => {
    start(["SALES_TOKENS={tokens(["ann", "bob"])}"])
    start(["SALES_TOKENS={tokens(["ann", "bob", "cy"])}"])
    _ = go_ready("cy")
    log_in("meg")
    expect send("pat", "CALL acme.com 300 20000 now Acme") == "OK waiting"
    expect receive("cy") == ""
    expect send("meg", "TEAM").ends_with("\ncy on_leave points=0 behind=- cover=-")
    expect send("meg", "RETURN cy") == "OK"
    expect receive("cy") == "OFFER 1 new 52 acme.com 300 20000 now Acme"
  })
}

test "it's the token that makes a manager, and not the name or any other kind of connection" {
  with_server(() => {
    start(["MANAGER_TOKENS=ann:{token("boss")}"])
    begin_chat()
    expect send("boss", "LOGIN {token("boss")}") == "OK manager ann"
    for line in [
      "LEAVE bob",
      "RETURN bob",
      "COVER ann bob",
      "BACKUP 1 bob",
      "OWNER 1 bob",
      "RESCORE 1 1 1 now",
      "JUNK 1",
      "ACCOUNT bob globex.com Globex",
      "SHARE nhs.uk",
      "UNSHARE nhs.uk",
    ] {
      books = send("boss", "TEAM\nACCOUNTS\nLEADS\nSHARED")
      expect send("ann", line) == "ERR managers_only"
      expect send("pat", line) == "ERR unknown_command"
      expect send("stranger", line) == "ERR unknown_command"
      expect send("boss", "TEAM\nACCOUNTS\nLEADS\nSHARED") == books
      expect send("boss", line).starts_with("OK")
      expect send("boss", "TEAM\nACCOUNTS\nLEADS\nSHARED") != books
    }

    // Nor does sharing a name give the manager that salesperson's desk.
    expect send("boss", "SAY 1 Hello") == "ERR sales_only"
    close("boss")
    expect send("pat", "SAY Hello") == "OK" and receive("ann") == "SAID 1 Hello"
  })
}

test "a salesperson is ready from READY until AWAY, leave or the end of the connection" {
  with_server(() => {
    for name in ["ann", "meg"] { log_in(name) }
    expect presence_of("ann") == "away"
    expect send("meg", "READY") == "ERR sales_only"
    for (sender, line, presence) in [
      ("ann", "READY", "ready"),
      ("meg", "LEAVE ann", "on_leave"),
      ("meg", "RETURN ann", "ready"),
      ("ann", "AWAY", "away"),
    ] {
      expect send(sender, line) == "OK"
      expect presence_of("ann") == presence
    }

    close("ann")
    expect receive("meg") == ""
    expect presence_of("ann") == "signed_out"
  })
}

test "a second connection replaces the first, whose end doesn't sign it out" {
  with_server(() => {
    for name in ["ann", "meg"] { log_in(name) }
    expect send("laptop", "LOGIN {token("ann")}\nREADY") == "OK salesperson ann\nOK"
    expect receive("ann") == "BYE replaced"
    expect presence_of("ann") == "ready"
  })
}

// ## Limits on one address

const stranger = "8.8.8.8"

// Sends a first line on a new connection from that address. A scene's own are all from 127.0.0.1.
fn greet_from(address: Str, line: Str) -> Text {
  fake_net.at(address)
  :ok(socket) = Net.connect("127.0.0.1", 8090) else panic("the relay is listening")
  expect Net.write(socket, "{line}\n") is :sent
  var reply = List<u8>()
  while not reply.has('\n') { expect Net.read(socket, edit reply, 100) is :ok(_) }
  reply.utf8_lossy().trim_end()
}

// Makes that many tries at one moment, and returns how many got this reply.
fn count_replies(address: Str, line: Str, tries: Int, reply: Str) -> Int {
  replies = tasks.map_index(tries, _ => greet_from(address, line))
  expect replies.all(it => it == reply or it == "ERR try_later")
  replies.count(it => it == reply)
}

test "a public address gets 30 wrong tokens, and then one every two seconds" {
  with_server(() => {
    expect count_replies(stranger, "LOGIN guess", 40, "ERR bad_token") == 30
    expect greet_from("1.1.1.1", "LOGIN guess") == "ERR bad_token"
    wait(4s)
    expect count_replies(stranger, "LOGIN guess", 10, "ERR bad_token") == 2
    expect count_replies("10.0.0.9", "LOGIN guess", 40, "ERR bad_token") == 40
  })
}

test "a guesser can't find a short token once out of tries, or lock out a long one" {
  with_server(() => {
    start(["SALES_TOKENS={tokens(["ann"])},bob:bob1", "MANAGER_TOKENS={tokens(["meg"])},max:max1"])
    _ = count_replies(stranger, "LOGIN guess", 40, "ERR bad_token")
    for short in ["bob1", "max1"] {
      expect greet_from(stranger, "LOGIN {short}") == "ERR try_later"
    }

    expect greet_from(stranger, "LOGIN {token("ann")}") == "OK salesperson ann"
    expect greet_from(stranger, "LOGIN {token("meg")}") == "OK manager meg"
    expect greet_from("1.1.1.1", "LOGIN max1") == "OK manager max"
  })
}

test "a right token uses up no tries" {
  with_server(() => {
    start(["MANAGER_TOKENS={tokens(["meg"])},max:max1"])
    for _ in 0..40 {
      for secret in ["max1", token("meg"), token("ann")] {
        expect greet_from(stranger, "LOGIN {secret}").starts_with("OK ")
      }
    }

    expect count_replies(stranger, "LOGIN guess", 40, "ERR bad_token") == 30
  })
}

test "a public address can't make more than 30 calls at once" {
  with_server(() => {
    call = "CALL acme.com 1 1 now Acme"
    expect count_replies(stranger, call, 40, "OK waiting") == 30
    expect greet_from("1.1.1.1", call) == "OK waiting"
    expect count_replies("10.0.0.9", call, 40, "OK waiting") == 40
  })
}
