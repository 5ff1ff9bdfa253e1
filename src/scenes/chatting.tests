// What a live call and its chat carry, and how they end.
import tasks
import server/scenarios { checkpoint, close, count_writes_containing, wait, write_bytes }
import ./steps {
  all_go_ready, begin_chat, dial_with_contact, go_ready, log_in, receive, send, token, with_server,
}

with scenarios

// ## What's said

test "a chat is carried both ways, and ending it closes the prospect's connection" {
  with_server(() => {
    begin_chat()
    expect send("pat", "SAY How much?") == "OK"
    expect receive("ann") == "SAID 1 How much?"
    expect send("pat", "TEAM") == "ERR unknown_command"
    expect send("ann", "SAY 1 Not much.\nEND 1") == "OK\nOK"
    last = write_bytes("pat", "", 1s)
    expect last.bytes() == "SAID ann Not much.\nBYE ended\n" and last.is_closed()
  })
}

test "when everyone talks at once, each line reaches its own chat, and no log, file or report" {
  with_server(() => {
    all_go_ready(["ann", "bob"])
    for name in ["cy", "meg"] { log_in(name) }
    for (prospect, company, name, id) in [
      ("pat", "acme", "ann", 1),
      ("sam", "acme", "ann", 2),
      ("kim", "globex", "bob", 3),
    ] {
      expect send(prospect, "CALL {company}.com 1 1 now {company}") == "OK waiting"
      expect receive(name).starts_with("OFFER {id} ") and send(name, "ACCEPT {id}") == "OK"
      expect receive(prospect) == "HELLO {name}"
    }

    expect send("lee", "CALL acme.com 1 1 now acme") == "OK waiting"
    expect receive("ann").starts_with("OFFER 4 ")

    since = checkpoint()
    people = ["ann", "bob", "cy", "meg", "pat", "sam", "kim", "lee"]
    heard = simulate(only: [], () => tasks.map_index(people.size, i => {
      name = people[i]
      targets = if i < 4 { ["SAY 1", "SAY 2", "SAY 3", "SAY 4"] } else { ["SAY"] }
      lines = targets.map(it => "{it} whisper from {name}")
      all = "{send(name, lines.join("\n"))}\n{receive(name)}"
      all.lines().filter(line => line.contains("whisper")).sorted().join("; ")
    }))

    expect heard == [
      "SAID 1 whisper from pat; SAID 2 whisper from sam",
      "SAID 3 whisper from kim",
      "",
      "",
      "SAID ann whisper from ann",
      "SAID ann whisper from ann",
      "SAID bob whisper from bob",
      "",
    ]
    expect not send("meg", "TEAM\nACCOUNTS\nLEADS\nWHY 1\nWHY 2\nWHY 3").contains("whisper")
    expect since.places_reached("whisper").is_empty()
    expect count_writes_containing("whisper") == 0 and count_writes_containing("globex") > 0
  })
}

test "a line that's too long is refused, and the chat goes on" {
  with_server(() => {
    begin_chat()
    expect send("ann", "SAY 1 {"x".repeat(1_019)}") == "ERR line_too_long"
    expect send("ann", "SAY 1 {"x".repeat(1_018)}") == "OK"
    expect receive("pat") == "SAID ann {"x".repeat(1_018)}"
  })
}

test "direction marks are dropped from a contact and from what's said" {
  with_server(() => {
    _ = go_ready("ann")
    expect send("pat", "CALL acme.com 300 20000 now Acme") == "OK waiting"
    expect send("pat", "CONTACT \u{202d}+1 555 0100\u{202c}") == "OK"
    _ = receive("ann")
    expect send("ann", "ACCEPT 1\nREAD 1") == "OK\nOK +1 555 0100" and receive("pat") == "HELLO ann"
    expect send("pat", "SAY שלום\u{200f}!") == "OK" and receive("ann") == "SAID 1 שלום!"
    expect send("ann", "SAY 1 \u{2067}hello\u{2069}") == "OK" and receive("pat") == "SAID ann hello"
    expect send("pat", "SAY \u{200f}") == "ERR unknown_command"
    for unsafe in ["\t", "\u{1b}", "\u{2028}"] {
      expect send("pat", "SAY a{unsafe}b") == "ERR bad_text"
    }

    // A mark's three bytes count toward the line's limit.
    expect send("pat", "SAY \u{200f}{"x".repeat(1_018)}") == "ERR line_too_long"
    expect send("pat", "SAY \u{200f}{"x".repeat(1_017)}") == "OK"
  })
}

test "a call with direction marks reaches its company's owner without them" {
  with_server(() => {
    log_in("meg")
    expect send("meg", "ACCOUNT bob teva.co.il טבע") == "OK 1"
    _ = go_ready("bob")
    expect send("pat", "CALL \u{200e}teva.co.il 300 20000 now טבע\u{200f}") == "OK waiting"
    expect receive("bob") == "OFFER 1 owner 52 teva.co.il 300 20000 now טבע"
  })
}

test "a prospect who floods is slowed down, and loses nothing" {
  with_server(() => {
    begin_chat()
    _ = send("pat", "SAY hi\n".repeat(40).trim_end())
    expect receive("ann").lines().size == 20
    wait(10s)
    expect receive("ann").lines().size == 20
  })
}

// ## Endings

test "a chat doesn't follow a salesperson to a new connection" {
  with_server(() => {
    begin_chat()
    (_, laptop) = simulate(
      only: [],
      () => tasks.all(
        () => send("pat", "SAY whisper"),
        () => send("laptop", "LOGIN {token("ann")}\nSAY 1 Hello"),
      ),
    )

    expect laptop == "OK salesperson ann\nERR not_in_chat" and receive("laptop") == ""
  })
}

test "a dropped connection ends the chat for the other side" {
  with_server(() => {
    begin_chat()
    (dropped, other, notice) = each(("pat", "ann", "ENDED 1"), ("ann", "pat", "BYE dropped"))
    close(dropped)
    expect receive(other) == notice
  })
}

test "a dropped chat doesn't become a callback, and keeps its contact and its cost" {
  with_server(() => {
    _ = go_ready("ann")
    log_in("meg")
    dial_with_contact("pat", "acme.com 300 20000 now Acme")
    expect receive("ann").starts_with("OFFER 1 ") and send("ann", "ACCEPT 1") == "OK"
    close("ann")
    expect receive("pat") == "HELLO ann\nBYE dropped"
    expect send("meg", "CALLBACKS\nREAD 1") == "OK 0\nOK 555 0100"
    expect send("meg", "TEAM").contains("\nann signed_out points=52 ")
  })
}

test "deadlines pass while nobody sends anything" {
  with_server(() => {
    _ = go_ready("ann")
    _ = send("pat", "CALL acme.com 1 1 now Acme")
    wait(32s)
    expect receive("ann").ends_with("WITHDRAWN 1 no_answer\nAWAY")
    wait(270s)
    last = write_bytes("pat", "", 1s)
    expect last.bytes() == "BYE nobody_available\n" and last.is_closed()
  })
}
