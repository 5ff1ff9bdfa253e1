// These tests run the real main on a simulated network, disk and clock.
import fake_net
import net
import runtime
import tasks
import server/scenarios {
  checkpoint, close, count_writes_containing, kill, power_loss, send_sigterm, set_disk_fault, start,
  wait, write_bytes,
}

with scenarios

fn token(name: Str) -> Text { "{name}-0123456789abcdef" }

fn tokens(names: [Str]) -> Text { names.map(name => "{name}:{token(name)}").join(",") }

fn with_server(scenario: fn()) {
  settings: List<Text> = [
    "--listen",
    "127.0.0.1:8090",
    "SALES_TOKENS={tokens(["ann", "bob", "cy"])}",
    "MANAGER_TOKENS={tokens(["meg"])}",
  ]
  scenarios.run(main, settings: settings.map(it => it[..]), scenario)
}

// Sends a line on the named connection, which stays open, and returns what arrives.
fn send(connection: Str, line: Str) -> Text {
  write_bytes(connection, "{line}\n", 1s).bytes().utf8_lossy().trim_end()
}

fn receive(connection: Str) -> Text {
  write_bytes(connection, "", 100ms).bytes().utf8_lossy().trim_end()
}

// Each of the staff has a connection with their name.
fn log_in(name: Str) { expect send(name, "LOGIN {token(name)}").starts_with("OK ") }

type Stop = crash | power_loss | shutdown

// Stops the relay, starts it again on the same disk, and signs those staff in.
fn restart(stop: Stop, staff: [Str] = []) {
  match stop {
    :crash => kill()
    :power_loss => power_loss()
    :shutdown => send_sigterm()
  }

  start([])

  // The staff's old connections are dead. Only one that has been opened can be closed.
  for name in ["ann", "bob", "cy", "meg"] {
    _ = write_bytes(name, "", 1ms)
    close(name)
  }

  for name in staff { log_in(name) }
}

test "a token says who is on the connection" {
  with_server(() => {
    expect send("ann", "LOGIN {token("ann")}") == "OK salesperson ann"
    expect send("meg", "LOGIN {token("meg")}") == "OK manager meg"
    expect send("meg", "DANCE") == "ERR unknown_command"
  })
}

test "a bad first line closes the connection, and the lines after it aren't run" {
  with_server(() => {
    for (line, refusal) in [
      ("LOGIN guess", "bad_token"),
      ("TEAM", "unknown_command"),
      ("LOGIN \u{1b}", "bad_text"),
    ] {
      reply = write_bytes(refusal, "{line}\nLOGIN {token("meg")}\n", 1s)
      expect reply.bytes().utf8_lossy() == "ERR {refusal}\n"
      expect reply.is_closed()
    }
  })
}

test "a first line that's too long closes the connection" {
  with_server(() => {
    reply = write_bytes("pat", "{"x".repeat(1_025)}\n", 1s)
    expect reply.bytes() == "ERR line_too_long\n" and reply.is_closed()
  })
}

test "a connection that sends nothing is closed after 30 seconds" {
  with_server(() => {
    early = write_bytes("pat", "", 29s)
    expect early.bytes().is_empty() and not early.is_closed()
    last = write_bytes("pat", "", 2s)
    expect last.bytes() == "BYE idle\n" and last.is_closed()
  })
}

test "the team follows the tokens, and anyone who has left is on leave" {
  with_server(() => {
    start(["SALES_TOKENS={tokens(["ann", "cy", "di"])}"])
    log_in("meg")
    expect send("meg", "TEAM") == """
      OK 4
      ann signed_out points=0 behind=0.00 cover=-
      bob on_leave points=0 behind=- cover=-
      cy signed_out points=0 behind=0.00 cover=-
      di signed_out points=0 behind=0.00 cover=-
      """
  })
}

test "a token that's missing for one start leaves that person on leave until RETURN" {
  with_server(() => {
    start(["SALES_TOKENS={tokens(["ann", "bob"])}"])
    start(["SALES_TOKENS={tokens(["ann", "bob", "cy"])}"])
    _ = go_ready("cy")
    log_in("meg")
    expect send("pat", "CALL acme.com 300 20000 now Acme") == "OK waiting"
    expect receive("cy") == ""
    expect send("meg", "TEAM").ends_with("\ncy on_leave points=0 behind=- cover=-")
    expect send("meg", "RETURN cy") == "OK"
    expect receive("cy") == "OFFER 1 new 52 acme.com 300 20000 now Acme"
  })
}

fn presence_of(name: Str) -> Text {
  send("meg", "TEAM").lines().first_where(line => line.starts_with("{name} "))?.words().get(1)
    else ""
}

test "a salesperson is ready from READY until AWAY, leave or the end of the connection" {
  with_server(() => {
    for name in ["ann", "meg"] { log_in(name) }
    expect presence_of("ann") == "away"
    expect send("meg", "READY") == "ERR sales_only"
    for (sender, line, presence) in [
      ("ann", "READY", "ready"),
      ("meg", "LEAVE ann", "on_leave"),
      ("meg", "RETURN ann", "ready"),
      ("ann", "AWAY", "away"),
    ] {
      expect send(sender, line) == "OK"
      expect presence_of("ann") == presence
    }

    close("ann")
    expect receive("meg") == ""
    expect presence_of("ann") == "signed_out"
  })
}

test "a second connection replaces the first, whose end doesn't sign it out" {
  with_server(() => {
    for name in ["ann", "meg"] { log_in(name) }
    expect send("laptop", "LOGIN {token("ann")}\nREADY") == "OK salesperson ann\nOK"
    expect receive("ann") == "BYE replaced"
    expect presence_of("ann") == "ready"
  })
}

// Signs a salesperson in and sends READY. Returns the notices that follow.
fn go_ready(name: Str) -> Text {
  log_in(name)
  (reply, notices) = send(name, "READY").cut('\n')
  expect reply == "OK"
  notices else ""
}

fn all_go_ready(names: [Str]) {
  for name in names { _ = go_ready(name) }
}

// Connects Pat to Ann, on lead 1.
fn begin_chat() {
  _ = go_ready("ann")
  expect send("pat", "CALL acme.com 300 20000 now Acme") == "OK waiting"
  expect receive("ann") == "OFFER 1 new 52 acme.com 300 20000 now Acme"
  expect send("ann", "ACCEPT 1") == "OK"
  expect receive("pat") == "HELLO ann"
}

test "a chat is carried both ways, and ending it closes the prospect's connection" {
  with_server(() => {
    begin_chat()
    expect send("pat", "SAY How much?") == "OK"
    expect receive("ann") == "SAID 1 How much?"
    expect send("pat", "TEAM") == "ERR unknown_command"
    expect send("ann", "SAY 1 Not much.\nEND 1") == "OK\nOK"
    last = write_bytes("pat", "", 1s)
    expect last.bytes() == "SAID ann Not much.\nBYE ended\n" and last.is_closed()
  })
}

test "when everyone talks at once, each line reaches its own chat, and no log, file or report" {
  with_server(() => {
    all_go_ready(["ann", "bob"])
    for name in ["cy", "meg"] { log_in(name) }
    for (prospect, company, name, id) in [
      ("pat", "acme", "ann", 1),
      ("sam", "acme", "ann", 2),
      ("kim", "globex", "bob", 3),
    ] {
      expect send(prospect, "CALL {company}.com 1 1 now {company}") == "OK waiting"
      expect receive(name).starts_with("OFFER {id} ") and send(name, "ACCEPT {id}") == "OK"
      expect receive(prospect) == "HELLO {name}"
    }

    expect send("lee", "CALL acme.com 1 1 now acme") == "OK waiting"
    expect receive("ann").starts_with("OFFER 4 ")

    since = checkpoint()
    people = ["ann", "bob", "cy", "meg", "pat", "sam", "kim", "lee"]
    heard = simulate(only: [], () => tasks.map_index(people.size, i => {
      name = people[i]
      targets = if i < 4 { ["SAY 1", "SAY 2", "SAY 3", "SAY 4"] } else { ["SAY"] }
      lines = targets.map(it => "{it} whisper from {name}")
      all = "{send(name, lines.join("\n"))}\n{receive(name)}"
      all.lines().filter(line => line.contains("whisper")).sorted().join("; ")
    }))

    expect heard == [
      "SAID 1 whisper from pat; SAID 2 whisper from sam",
      "SAID 3 whisper from kim",
      "",
      "",
      "SAID ann whisper from ann",
      "SAID ann whisper from ann",
      "SAID bob whisper from bob",
      "",
    ]
    expect not send("meg", "TEAM\nACCOUNTS\nLEADS\nWHY 1\nWHY 2\nWHY 3").contains("whisper")
    expect since.places_reached("whisper").is_empty()
    expect count_writes_containing("whisper") == 0 and count_writes_containing("globex") > 0
  })
}

test "a chat doesn't follow a salesperson to a new connection" {
  with_server(() => {
    begin_chat()
    (_, laptop) = simulate(
      only: [],
      () => tasks.all(
        () => send("pat", "SAY whisper"),
        () => send("laptop", "LOGIN {token("ann")}\nSAY 1 Hello"),
      ),
    )

    expect laptop == "OK salesperson ann\nERR not_in_chat" and receive("laptop") == ""
  })
}

test "a line that's too long is refused, and the chat goes on" {
  with_server(() => {
    begin_chat()
    expect send("ann", "SAY 1 {"x".repeat(1_019)}") == "ERR line_too_long"
    expect send("ann", "SAY 1 {"x".repeat(1_018)}") == "OK"
    expect receive("pat") == "SAID ann {"x".repeat(1_018)}"
  })
}

test "direction marks are dropped from a contact and from what's said" {
  with_server(() => {
    _ = go_ready("ann")
    expect send("pat", "CALL acme.com 300 20000 now Acme") == "OK waiting"
    expect send("pat", "CONTACT \u{202d}+1 555 0100\u{202c}") == "OK"
    _ = receive("ann")
    expect send("ann", "ACCEPT 1\nREAD 1") == "OK\nOK +1 555 0100" and receive("pat") == "HELLO ann"
    expect send("pat", "SAY שלום\u{200f}!") == "OK" and receive("ann") == "SAID 1 שלום!"
    expect send("ann", "SAY 1 \u{2067}hello\u{2069}") == "OK" and receive("pat") == "SAID ann hello"
    expect send("pat", "SAY \u{200f}") == "ERR unknown_command"
    for unsafe in ["\t", "\u{1b}", "\u{2028}"] {
      expect send("pat", "SAY a{unsafe}b") == "ERR bad_text"
    }

    // A mark's three bytes count toward the line's limit.
    expect send("pat", "SAY \u{200f}{"x".repeat(1_018)}") == "ERR line_too_long"
    expect send("pat", "SAY \u{200f}{"x".repeat(1_017)}") == "OK"
  })
}

test "a call with direction marks reaches its company's owner without them" {
  with_server(() => {
    log_in("meg")
    expect send("meg", "ACCOUNT bob teva.co.il טבע") == "OK 1"
    _ = go_ready("bob")
    expect send("pat", "CALL \u{200e}teva.co.il 300 20000 now טבע\u{200f}") == "OK waiting"
    expect receive("bob") == "OFFER 1 owner 52 teva.co.il 300 20000 now טבע"
  })
}

test "it's the token that makes a manager, and not the name or any other kind of connection" {
  with_server(() => {
    start(["MANAGER_TOKENS=ann:{token("boss")}"])
    begin_chat()
    expect send("boss", "LOGIN {token("boss")}") == "OK manager ann"
    for line in [
      "LEAVE bob",
      "RETURN bob",
      "COVER ann bob",
      "BACKUP 1 bob",
      "OWNER 1 bob",
      "RESCORE 1 1 1 now",
      "JUNK 1",
      "ACCOUNT bob globex.com Globex",
      "SHARE nhs.uk",
      "UNSHARE nhs.uk",
    ] {
      books = send("boss", "TEAM\nACCOUNTS\nLEADS\nSHARED")
      expect send("ann", line) == "ERR managers_only"
      expect send("pat", line) == "ERR unknown_command"
      expect send("stranger", line) == "ERR unknown_command"
      expect send("boss", "TEAM\nACCOUNTS\nLEADS\nSHARED") == books
      expect send("boss", line).starts_with("OK")
      expect send("boss", "TEAM\nACCOUNTS\nLEADS\nSHARED") != books
    }

    // Nor does sharing a name give the manager that salesperson's desk.
    expect send("boss", "SAY 1 Hello") == "ERR sales_only"
    close("boss")
    expect send("pat", "SAY Hello") == "OK" and receive("ann") == "SAID 1 Hello"
  })
}

test "a dropped connection ends the chat for the other side" {
  with_server(() => {
    begin_chat()
    (dropped, other, notice) = each(("pat", "ann", "ENDED 1"), ("ann", "pat", "BYE dropped"))
    close(dropped)
    expect receive(other) == notice
  })
}

test "a dropped chat doesn't become a callback, and keeps its contact and its cost" {
  with_server(() => {
    _ = go_ready("ann")
    log_in("meg")
    dial_with_contact("pat", "acme.com 300 20000 now Acme")
    expect receive("ann").starts_with("OFFER 1 ") and send("ann", "ACCEPT 1") == "OK"
    close("ann")
    expect receive("pat") == "HELLO ann\nBYE dropped"
    expect send("meg", "CALLBACKS\nREAD 1") == "OK 0\nOK 555 0100"
    expect send("meg", "TEAM").contains("\nann signed_out points=52 ")
  })
}

test "a prospect who floods is slowed down, and loses nothing" {
  with_server(() => {
    begin_chat()
    _ = send("pat", "SAY hi\n".repeat(40).trim_end())
    expect receive("ann").lines().size == 20
    wait(10s)
    expect receive("ann").lines().size == 20
  })
}

test "callers from one new company who dial in at once get one owner, who pays once" {
  with_server(() => {
    all_go_ready(["ann", "bob", "cy"])
    calls = ["acme.com 1 1 now Acme", "eu.acme.com 1 1 now Acme Europe", "acme.com 1 1 now ACME"]
    simulate(only: [], () => {
      _ = tasks.map_index(3, i => send("caller-{i}", "CALL {calls[i]}"))

      // Everyone grabs at every lead.
      _ = tasks.map(["ann", "bob", "cy"], name => send(name, "ACCEPT 3\nACCEPT 2\nACCEPT 1"))
      _ = tasks.map(["ann", "bob", "cy"], name => send(name, "ACCEPT 2\nACCEPT 3"))
    })

    for i in 0..3 { expect receive("caller-{i}") == "HELLO ann" }
    expect send("bob", "TEAM").contains("ann ready points=8 ")
  })
}

test "an acceptance that races with a hang-up is either charged or refused, and never half done" {
  with_server(() => {
    _ = go_ready("ann")
    _ = send("pat", "CALL acme.com 1 1 now Acme")
    _ = receive("ann")
    (reply, _) =
      simulate(only: [], () => tasks.all(() => send("ann", "ACCEPT 1"), () => close("pat")))
    was_accepted = reply == "OK\nENDED 1"
    expect was_accepted or reply.lines().sorted() == ["ERR not_offered", "WITHDRAWN 1 hung_up"]
    expect send("ann", "TEAM").contains("ann ready points={if was_accepted { 8 } else { 0 }} ")
    expect send("ann", "FIND acme.com Acme").starts_with("OK known") == was_accepted
  })
}

test "an acceptance that races with a mark is free only if it came first" {
  with_server(() => {
    begin_chat()
    _ = go_ready("bob")
    log_in("meg")
    _ = send("sam", "CALL acme.com 1 1 now Globex")
    expect receive("ann").starts_with("OFFER 2 owner ")
    (reply, _) = simulate(
      only: [],
      () => tasks.all(() => send("ann", "ACCEPT 2"), () => send("meg", "SHARE acme.com")),
    )
    if reply == "OK" {
      expect receive("bob") == "" and send("meg", "WHY 2").contains(" by=domain ")
    } else {
      expect reply.lines().sorted() == ["ERR not_offered", "WITHDRAWN 2 rerouted"]
      expect receive("bob").starts_with("OFFER 2 new ")
    }

    expect send("pat", "SAY Hello") == "OK" and receive("ann") == "SAID 1 Hello"
  })
}

test "when a lead is ruled junk on several connections at once, it's refunded once" {
  with_server(() => {
    begin_chat()
    for i in 0..3 {
      expect send("meg-{i}", "LOGIN {token("meg")}") == "OK manager meg"
    }

    replies = simulate(only: [], () => tasks.map_index(3, i => send("meg-{i}", "JUNK 1")))
    expect replies.sorted() == ["ERR already_junk", "ERR already_junk", "OK 52"]
    expect send("ann", "TEAM").contains("ann ready points=0 behind=0.00")
  })
}

test "however corrections and a junk ruling race, the refund is what the lead then cost" {
  with_server(() => {
    begin_chat()
    lines = ["JUNK 1", "RESCORE 1 1 1 now", "RESCORE 1 1000 250000 now"]
    for line in lines {
      expect send(line, "LOGIN {token("meg")}") == "OK manager meg"
    }

    replies = simulate(only: [], () => tasks.map(lines, line => send(line, line)))
    expect send("ann", "TEAM").count("points=0 behind=0.00") == 3

    // These are the acceptance and the three rulings, each of which ends with its points.
    explanation = send("ann", "WHY 1")
    history = explanation.lines().last_items(4).map(line => copy line)
    points = history.map(line => "OK {line.cut('=').1 else ""}")
    junk = history.find_where(line => line.starts_with("junk ")) else panic("it was ruled junk")
    expect points[0] == "OK 52" and points[1..].sorted() == replies.sorted()
    expect points[junk] == replies[0] and points[junk - 1] == replies[0]
    expect points[junk + 1..].all(it => it == "OK 0")
  })
}

test "deadlines pass while nobody sends anything" {
  with_server(() => {
    _ = go_ready("ann")
    _ = send("pat", "CALL acme.com 1 1 now Acme")
    wait(32s)
    expect receive("ann").ends_with("WITHDRAWN 1 no_answer\nAWAY")
    wait(270s)
    last = write_bytes("pat", "", 1s)
    expect last.bytes() == "BYE nobody_available\n" and last.is_closed()
  })
}

test "a shutdown doesn't wait for an idle client" {
  with_server(() => {
    log_in("ann")
    since = checkpoint()
    send_sigterm()
    expect since.exit_codes() == [0]
    expect checkpoint().at - since.at < 1000
    expect receive("ann") == "BYE shutting_down"
  })
}

test "the books survive a power failure, and the calls that were live don't" {
  with_server(() => {
    begin_chat()
    log_in("meg")
    expect send("meg", "LEAVE cy\nBACKUP 1 bob") == "OK\nOK"
    explanation = send("meg", "WHY 1")
    expect send("sam", "CALL globex.com 1 1 now Globex") == "OK waiting"

    restart(:power_loss, staff: ["meg"])
    expect send("meg", "WHY 1") == explanation
    expect send("meg", "TEAM") == """
      OK 3
      ann signed_out points=52 behind=-26.00 cover=-
      bob signed_out points=0 behind=26.00 cover=-
      cy on_leave points=0 behind=- cover=-
      """

    _ = go_ready("bob")
    expect send("kim", "CALL acme.com 1 1 now Acme") == "OK waiting"
    expect receive("bob") == "OFFER 3 backup 8 acme.com 1 1 now Acme"
    expect send("meg", "JUNK 1") == "OK 52"
  })
}

test "marks, and the accounts that share a marked domain, survive a power failure" {
  with_server(() => {
    all_go_ready(["ann", "bob"])
    log_in("meg")
    expect send("meg", "SHARE guys.nhs.uk") == "OK nhs.uk"
    _ = send("pat", "CALL guys.nhs.uk 5000 90000 now Guy's Hospital")
    _ = send("sam", "CALL leeds.nhs.uk 5000 90000 now Leeds Hospitals")
    for (name, id) in [("ann", 1), ("bob", 2)] {
      expect receive(name).starts_with("OFFER {id} new 80 ") and send(name, "ACCEPT {id}") == "OK"
    }

    explanation = send("meg", "WHY 2")
    expect explanation.contains("\ncompany new account=2\nshared nhs.uk\n")

    restart(:power_loss, staff: ["ann", "meg"])
    expect send("ann", "SHARED\nFIND york.nhs.uk York") == "OK 1\nnhs.uk\nOK new"
    expect send("meg", "UNSHARE nhs.uk") == "OK nhs.uk"
    expect send("ann", "SHARED\nFIND york.nhs.uk York")
      == "OK 0\nOK known account=1 by=domain owner=ann backup=-"
    expect send("meg", "WHY 2") == explanation
  })
}

test "a moved company's listed domain gives way to another account's, and is back after a crash" {
  with_server(() => {
    _ = go_ready("ann")
    log_in("meg")
    ann_accepts(1, "gmail.com 300 20000 now Acme")
    ann_accepts(2, "acme.com 300 20000 now Acme")
    expect send("meg", "JUNK 1\nOWNER 1 bob\nJUNK 2\nSHARE acme.com")
      == "OK 52\nOK\nOK 0\nOK acme.com"
    find = "FIND acme.com Other"
    expect send("meg", find) == "OK new"
    ann_accepts(3, "acme.com 300 20000 now Globex")
    expect send("meg", "UNSHARE acme.com") == "OK acme.com"
    expect send("meg", find) == "OK known account=2 by=domain owner=ann backup=-"
    expect send("meg", "JUNK 3") == "OK 52"

    restart(:crash, staff: ["meg"])
    expect send("meg", find) == "OK known account=1 by=domain owner=bob backup=-"
    expect send("meg", "ACCOUNT cy eu.acme.com Other") == "ERR exists"
  })
}

fn ann_accepts(id: Int, call: Str) {
  expect send("caller-{id}", "CALL {call}") == "OK waiting"
  expect receive("ann").starts_with("OFFER {id} ") and send("ann", "ACCEPT {id}") == "OK"
}

test "while the disk is full, chats go on and no lead is assigned" {
  with_server(() => {
    begin_chat()
    _ = send("sam", "CALL globex.com 1 1 now Globex")
    _ = receive("ann")
    set_disk_fault(:full)
    expect send("ann", "ACCEPT 2") == "ERR down"
    expect receive("sam") == ""
    expect send("kim", "CALL initech.com 1 1 now Initech") == "ERR down"
    expect send("pat", "SAY Hello") == "OK"
    close("pat")
    expect receive("ann") == "SAID 1 Hello\nENDED 1"

    set_disk_fault(:ok)
    expect send("ann", "ACCEPT 2") == "OK"
    expect send("ann", "TEAM").contains("ann ready points=60 ")
  })
}

// This runs many times, with a crash, a power loss or a bad disk at each write and sync in turn.
test "whatever fails, an assignment is saved whole or not at all, and a confirmed one is kept" {
  with_server(() => {
    _ = go_ready("ann")
    _ = send("pat", "CALL acme.com 1 1 now Acme")
    _ = receive("ann")
    (reply, greeting) = simulate(() => (send("ann", "ACCEPT 1"), receive("pat")))

    log_in("meg")
    was_saved = send("meg", "WHY 1").starts_with("OK ")
    expect was_saved or not (reply.starts_with("OK") or greeting.contains("HELLO"))
    expect send("meg", "FIND acme.com Acme").starts_with("OK known") == was_saved
    expect send("meg", "TEAM").contains("points=8 ") == was_saved
  })
}

test "whatever fails, a junk ruling that's sent again is refunded once" {
  with_server(() => {
    begin_chat()
    log_in("meg")
    first = simulate(() => send("meg", "JUNK 1"))

    close("meg")
    log_in("meg")
    second = send("meg", "JUNK 1")
    expect second == "ERR already_junk" or (second == "OK 52" and first != "OK 52")
    expect send("meg", "TEAM").count("points=0 behind=0.00") == 3
  })
}

test "whatever fails, a correction is saved whole or not at all, and a confirmed one is kept" {
  with_server(() => {
    begin_chat()
    log_in("meg")
    reply = simulate(() => send("meg", "RESCORE 1 40 5000 year"))

    restart(:power_loss, staff: ["bob"])
    was_saved = send("bob", "WHY 1").ends_with(" 40 5000 year cost=10")
    expect was_saved or not reply.starts_with("OK")
    cost = if was_saved { 10 } else { 52 }
    expect send("bob", "LEADS").contains("\n1 ann cost={cost} ")
    expect send("bob", "TEAM").contains("\nann signed_out points={cost} ")
  })
}

test "whatever fails, a mark that was confirmed is kept" {
  with_server(() => {
    log_in("meg")
    reply = simulate(() => send("meg", "SHARE nhs.uk"))

    restart(:power_loss, staff: ["ann"])
    marks = send("ann", "SHARED")
    expect marks == "OK 1\nnhs.uk" or (marks == "OK 0" and not reply.starts_with("OK"))
  })
}

// ## Callbacks

fn dial_with_contact(prospect: Str, call: Str) {
  expect send(prospect, "CALL {call}\nCONTACT 555 0100") == "OK waiting\nOK"
}

test "live calls with contacts come back from a crash as callbacks, which still get one owner" {
  with_server(() => {
    words = ["gmail.com 1 1 now Acme", "acme.com 1 1 now Acme", "acme.com 1 1 now Acme Europe"]
    for i, call in words { dial_with_contact("caller-{i}", call) }
    restart(:crash)
    expect go_ready("ann") == "CALLBACK 1 new 8 {words[0]}"
    expect send("ann", "ACCEPT 1") == "OK\nCALLBACK 2 owner 8 {words[1]}"

    restart(:crash)
    expect go_ready("bob") == ""
    expect go_ready("ann") == "CALLBACK 2 owner 8 {words[1]}"
    expect send("ann", "ACCEPT 2") == "OK\nCALLBACK 3 owner 8 {words[2]}"
    expect send("ann", "ACCEPT 3\nREAD 3") == "OK\nOK 555 0100"
    books = send("bob", "TEAM")
    expect books.contains("ann ready points=8 ") and books.contains("bob ready points=0 ")
    expect send("kim", "CALL globex.com 1 1 now Globex") == "OK waiting"
    expect receive("bob").starts_with("OFFER 4 ")
  })
}

test "a callback that was new for a while after its contact still holds others back after a crash" {
  with_server(() => {
    log_in("meg")
    expect send("meg", "ACCOUNT cy acme.com Acme") == "OK 1"
    dial_with_contact("pat", "acme.com 1 1 now Roadrunner")
    dial_with_contact("sam", "gmail.com 1 1 now Roadrunner")
    was_new = each(true, false)
    if was_new { _ = send("meg", "SHARE acme.com\nUNSHARE acme.com") }
    restart(:crash)
    expect go_ready("ann")
      == if was_new { "" } else { "CALLBACK 2 new 8 gmail.com 1 1 now Roadrunner" }
  })
}

test "however the relay stops, a callback keeps its time and its ended offers" {
  with_server(() => {
    _ = go_ready("ann")
    dial_with_contact("pat", "acme.com 1 1 now Acme")
    expect send("sam", "CALL globex.com 1 1 now Globex") == "OK waiting"
    expect send("ann", "PASS 1").contains("\nOK\n")

    restart(each(Stop.all))
    expect go_ready("ann") == "CALLBACK 1 new 8 acme.com 1 1 now Acme"
    expect send("ann", "ACCEPT 1") == "OK"
    explanation = send("ann", "WHY 1")
    called_at = explanation.lines()[2].trim_prefix("called ")
    expect explanation.contains("\noffered ann {called_at} passed\n")
  })
}

// WHY's `offered` lines, each as its name and its last word.
fn offers_in(explanation: Str) -> List<Text> {
  explanation.lines().filter_map(line => {
    ["offered", name, _, outcome] = line.words().list() else return none
    "{name} {outcome}"
  })
}

test "a stop records nobody as having dodged a callback" {
  with_server(() => {
    all_go_ready(["ann", "bob", "cy"])
    dial_with_contact("pat", "acme.com 300 20000 now Acme")
    close("pat")
    expect receive("ann").ends_with("\nCALLBACK 1 new 52 acme.com 300 20000 now Acme")

    restart(:shutdown)
    _ = go_ready("ann")
    expect send("ann", "ACCEPT 1") == "OK"
    explanation = send("ann", "WHY 1")
    expect offers_in(explanation) == ["ann hung_up", "ann furthest_behind"]
    expect explanation.starts_with("OK 11\n")
  })
}

test "whatever is open at a stop, WHY has just the offers that had ended before it" {
  with_server(() => {
    all_go_ready(each(["ann", "bob", "cy"], ["cy", "bob", "ann"]))
    dial_with_contact("pat", "acme.com 1 1 now Acme")
    var ended = List<Text>()
    if each(true, false) {
      close("pat")
      ended = ["ann hung_up"]
    }

    _ = receive("ann")
    if each(true, false) {
      if each(true, false) { close("ann") } else { _ = send("ann", "AWAY") }
      ended = ["ann unavailable"]
    }

    // The open offer may be about to run out, while half a line holds the stop up.
    wait(each(100ms, 29s))
    _ = write_bytes("sam", "CALL", 100ms)
    simulate(only: [], send_sigterm)

    start([])
    close("cy")
    _ = go_ready("cy")
    expect send("cy", "ACCEPT 1") == "OK"
    expect offers_in(send("cy", "WHY 1")) == ended + ["cy furthest_behind"]
  })
}

test "an accepted callback stays open across a crash, and one that's done or discarded stays gone" {
  with_server(() => {
    dial_with_contact("pat", "acme.com 300 20000 now Acme")
    dial_with_contact("sam", "globex.com 1 1 now Globex")
    for prospect in ["pat", "sam"] { close(prospect) }
    log_in("meg")
    expect send("meg", "DISCARD 2") == "OK"
    _ = go_ready("ann")
    expect send("ann", "ACCEPT 1") == "OK"
    time: Text = send("ann", "WHY 1").lines()[2].trim_prefix("called ")

    restart(:crash)
    expect go_ready("ann") == ""
    expect send("ann", "CALLBACKS") == "OK 1\n1 ann {time} acme.com 300 20000 now Acme"
    expect send("ann", "DONE 1\nDONE 1") == "OK\nERR no_such_callback"

    restart(:crash, staff: ["meg"])
    expect send("meg", "CALLBACKS\nREAD 1\nREAD 2") == "OK 0\nOK 555 0100\nERR no_contact"
    expect send("meg", "TEAM").contains("ann signed_out points=52 ")
  })
}

test "of an acceptance and a discard that race, just one succeeds" {
  with_server(() => {
    dial_with_contact("pat", "acme.com 1 1 now Acme")
    close("pat")
    _ = go_ready("ann")
    log_in("meg")
    (acceptance, discard) = simulate(
      only: [],
      () => tasks.all(() => send("ann", "ACCEPT 1"), () => send("meg", "DISCARD 1")),
    )
    if acceptance == "OK" {
      expect discard == "ERR no_such_callback" and send("ann", "READ 1") == "OK 555 0100"
    } else {
      expect acceptance.lines().sorted() == ["ERR not_offered", "WITHDRAWN 1 discarded"]
      expect discard == "OK" and send("meg", "READ 1\nLEADS") == "ERR no_contact\nOK 0"
    }
  })
}

test "a contact reaches no notice, report or log, and nobody but its taker and a manager" {
  with_server(() => {
    all_go_ready(["ann", "bob"])
    log_in("meg")
    since = checkpoint()
    _ = send("pat", "CALL acme.com 1 1 now Acme")
    _ = send("sam", "CALL globex.com 1 1 now Globex\nCONTACT whisper two")
    (reply, _, to_ann, to_bob) = simulate(
      only: [],
      () => tasks.all(
        () => send("pat", "CONTACT whisper one"),
        () => close("sam"),
        () => send("ann", "ACCEPT 1"),
        () => send("bob", "ACCEPT 2"),
      ),
    )
    expect not "{reply}{to_ann}{to_bob}".contains("whisper")
    for name in ["ann", "bob", "meg"] {
      expect not send(name, "TEAM\nACCOUNTS\nLEADS\nCALLBACKS\nWHY 1\nWHY 2").contains("whisper")
    }

    first = if reply.lines().has("OK") { "OK whisper one" } else { "ERR no_contact" }
    expect send("ann", "READ 1\nREAD 2") == "{first}\nERR no_contact"
    expect send("bob", "READ 1\nREAD 2") == "ERR no_contact\nOK whisper two"
    expect send("meg", "READ 1\nREAD 2") == "{first}\nOK whisper two"
    expect since.places_reached("whisper").is_empty()
  })
}

test "whatever fails, a contact that got OK is called back" {
  with_server(() => {
    _ = send("pat", "CALL acme.com 1 1 now Acme")
    reply = simulate(() => send("pat", "CONTACT 555 0100"))

    restart(:power_loss, staff: ["meg"])
    found = (send("meg", "READ 1"), go_ready("ann"))
    expect found == ("OK 555 0100", "CALLBACK 1 new 8 acme.com 1 1 now Acme")
      or (found == ("ERR no_contact", "") and not reply.starts_with("OK"))
  })
}

test "whatever fails, a callback is accepted and paid for exactly once" {
  with_server(() => {
    dial_with_contact("pat", "acme.com 1 1 now Acme")
    close("pat")
    _ = go_ready("ann")
    reply = simulate(() => send("ann", "ACCEPT 1"))

    close("ann")
    notices = go_ready("ann")
    if notices != "" {
      expect notices.starts_with("CALLBACK 1 new ") and not reply.starts_with("OK")
      expect send("ann", "ACCEPT 1") == "OK"
    }

    expect send("ann", "LEADS\nREAD 1")
      == "OK 1\n1 ann cost=8 genuine acme.com 1 1 now Acme\nOK 555 0100"
  })
}

// ## A disk that fails, and then works again
// The store turns away every change while it recovers, even one that would save nothing.

// A call is saved, so it runs into the fault.
fn call_on_bad_disk() {
  expect send("kim", "CALL initech.com 1 1 now Initech") == "ERR down"
}

test "a salesperson who is sent a message just as the disk fails keeps their chat" {
  with_server(() => {
    begin_chat()
    set_disk_fault(:error)
    (_, reply) = simulate(only: [], () => tasks.all(call_on_bad_disk, () => send("pat", "SAY Hi")))
    set_disk_fault(:ok)
    wait(10s)
    expect receive("ann") == if reply == "OK" { "SAID 1 Hi" } else { "" }
    expect send("pat", "SAY Still there?") == "OK" and receive("ann") == "SAID 1 Still there?"
  })
}

// Runs `work` while the disk fails in each way, and then gives the relay time to recover.
fn on_bad_disk<T: Owned>(work: concurrent fn() -> T) -> T {
  set_disk_fault(each(:full, :error, :error_after(1), :slow(2s)))
  (_, outcome) = simulate(only: [], () => tasks.all(keep_saving, work))
  wait(each(0s, 10s))
  set_disk_fault(:ok)
  wait(10s)
  outcome
}

fn keep_saving() {
  for line in ["LEAVE cy", "RETURN cy"] { _ = send("meg", line) }
}

test "whatever the disk does, chats last, and each message that got OK arrives once and in order" {
  with_server(() => {
    begin_chat()
    log_in("meg")
    (names, commands, labels) = (["ann", "pat"], ["SAY 1", "SAY"], ["SAID ann", "SAID 1"])
    early = on_bad_disk(() => tasks.map_index(2, i => {
      send(names[i], List.filled_by(3, n => "{commands[i]} {n}").join("\n"))
    }))

    heard = List.filled_by(2, i => "{early[i]}\n{receive(names[i])}")
    for i in 0..2 {
      replies = heard[i].lines().filter(line => line == "OK" or line == "ERR down")
      expect replies.size == 3
      var taken = List<Text>()
      for n, reply in replies {
        if reply == "OK" { taken.push("{labels[i]} {n}") }
      }

      expect heard[1 - i].lines().filter(line => line.starts_with("SAID")).join(";")
        == taken.join(";")
    }

    expect send("pat", "SAY Still there?") == "OK" and receive("ann") == "SAID 1 Still there?"
  })
}

test "nobody is charged for a prospect who hung up while the disk was failing" {
  with_server(() => {
    _ = go_ready("ann")
    expect send("pat", "CALL acme.com 1 1 now Acme") == "OK waiting"
    expect receive("ann").starts_with("OFFER 1 ")
    set_disk_fault(:error)
    call_on_bad_disk()
    close("pat")
    wait(3s)
    set_disk_fault(:ok)
    wait(10s)
    expect send("ann", "ACCEPT 1") == "WITHDRAWN 1 hung_up\nERR not_offered"
  })
}

test "whatever the disk does, a connection that ends leaves no call, chat or desk behind" {
  with_server(() => {
    begin_chat()
    expect send("sam", "CALL globex.com 1 1 now Globex") == "OK waiting"
    expect receive("ann").starts_with("OFFER 2 ")
    log_in("meg")
    (gone, witness, notices) = each(
      (["pat"], "ann", ["ENDED 1"]),
      (["sam"], "ann", ["WITHDRAWN 2 hung_up"]),
      (["pat", "sam"], "ann", ["ENDED 1", "WITHDRAWN 2 hung_up"]),
      (["ann"], "pat", ["BYE dropped"]),
    )
    _ = on_bad_disk(() => tasks.map(gone, name => close(name)))
    expect receive(witness).lines().sorted() == notices
    expect presence_of("ann") == if gone.has("ann") { "signed_out" } else { "ready" }
  })
}

// ## Limits on one address

const stranger = "8.8.8.8"

// Sends a first line on a new connection from that address. A scene's own are all from 127.0.0.1.
fn greet_from(address: Str, line: Str) -> Text {
  fake_net.at(address)
  :ok(socket) = Net.connect("127.0.0.1", 8090) else panic("the relay is listening")
  expect Net.write(socket, "{line}\n") is :sent
  var reply = List<u8>()
  while not reply.has('\n') { expect Net.read(socket, edit reply, 100) is :ok(_) }
  reply.utf8_lossy().trim_end()
}

// Makes that many tries at one moment, and returns how many got this reply.
fn count_replies(address: Str, line: Str, tries: Int, reply: Str) -> Int {
  replies = tasks.map_index(tries, _ => greet_from(address, line))
  expect replies.all(it => it == reply or it == "ERR try_later")
  replies.count(it => it == reply)
}

test "a public address gets 30 wrong tokens, and then one every two seconds" {
  with_server(() => {
    expect count_replies(stranger, "LOGIN guess", 40, "ERR bad_token") == 30
    expect greet_from("1.1.1.1", "LOGIN guess") == "ERR bad_token"
    wait(4s)
    expect count_replies(stranger, "LOGIN guess", 10, "ERR bad_token") == 2
    expect count_replies("10.0.0.9", "LOGIN guess", 40, "ERR bad_token") == 40
  })
}

test "a guesser can't find a short token once out of tries, or lock out a long one" {
  with_server(() => {
    start(["SALES_TOKENS={tokens(["ann"])},bob:bob1", "MANAGER_TOKENS={tokens(["meg"])},max:max1"])
    _ = count_replies(stranger, "LOGIN guess", 40, "ERR bad_token")
    for short in ["bob1", "max1"] {
      expect greet_from(stranger, "LOGIN {short}") == "ERR try_later"
    }

    expect greet_from(stranger, "LOGIN {token("ann")}") == "OK salesperson ann"
    expect greet_from(stranger, "LOGIN {token("meg")}") == "OK manager meg"
    expect greet_from("1.1.1.1", "LOGIN max1") == "OK manager max"
  })
}

test "a right token uses up no tries" {
  with_server(() => {
    start(["MANAGER_TOKENS={tokens(["meg"])},max:max1"])
    for _ in 0..40 {
      for secret in ["max1", token("meg"), token("ann")] {
        expect greet_from(stranger, "LOGIN {secret}").starts_with("OK ")
      }
    }

    expect count_replies(stranger, "LOGIN guess", 40, "ERR bad_token") == 30
  })
}

test "a public address can't make more than 30 calls at once" {
  with_server(() => {
    call = "CALL acme.com 1 1 now Acme"
    expect count_replies(stranger, call, 40, "OK waiting") == 30
    expect greet_from("1.1.1.1", call) == "OK waiting"
    expect count_replies("10.0.0.9", call, 40, "OK waiting") == 40
  })
}

// ## Short of memory
// This shortage is past the store's reserve. test/low_memory.py has one that isn't.

// Pat is chatting with Ann on lead 1, Ann has Sam's offer, and Bob is ready too.
fn run_short_of_memory() {
  begin_chat()
  expect send("sam", "CALL globex.com 1 1 now Globex") == "OK waiting"
  expect receive("ann").starts_with("OFFER 2 ")
  _ = go_ready("bob")
  log_in("meg")
  runtime.simulate_memory_shortage(true)
  expect send("kim", "CALL initech.com 1 1 now Initech") == "ERR down"
  expect send("ann", "ACCEPT 2") == "ERR down"
}

const sams_offer = "OFFER 2 new 8 globex.com 1 1 now Globex"

test "when memory is short, a prospect who hangs up is gone" {
  with_server(() => {
    run_short_of_memory()
    (prospect, notice) = each(("pat", "ENDED 1"), ("sam", "WITHDRAWN 2 hung_up"))
    close(prospect)
    expect receive("ann") == notice
  })
}

test "when memory is short, a salesperson who drops leaves no chat or offer behind" {
  with_server(() => {
    run_short_of_memory()
    close("ann")
    expect receive("pat") == "BYE dropped" and receive("bob") == sams_offer
    expect presence_of("ann") == "signed_out"
  })
}

test "when memory is too short to move an offer on, its call is ended and not left hanging" {
  with_server(() => {
    run_short_of_memory()
    wait(32s)
    expect receive("ann") == "WITHDRAWN 2 no_answer\nAWAY" and receive("bob") == ""
    expect receive("sam") == "BYE nobody_available"
  })
}

test "when memory is short, a call that nobody takes still ends after five minutes" {
  with_server(() => {
    expect send("pat", "CALL acme.com 1 1 now Acme") == "OK waiting"
    runtime.simulate_memory_shortage(true)
    wait(295s)
    expect receive("pat") == ""
    wait(7s)
    expect receive("pat") == "BYE nobody_available"
  })
}

test "when memory is short, a salesperson can end a chat" {
  with_server(() => {
    run_short_of_memory()
    expect send("ann", "END 1") == "OK"
    expect receive("pat") == "BYE ended"
  })
}

test "once there's memory again, the lead that was refused can be accepted, and is paid for once" {
  with_server(() => {
    run_short_of_memory()
    runtime.simulate_memory_shortage(false)
    expect send("ann", "ACCEPT 2") == "OK" and receive("sam") == "HELLO ann"
    expect send("meg", "TEAM").contains("ann ready points=60 ")
  })
}

// ## Callbacks when there's no room

type Shortage = disk | memory

fn set_shortage(shortage: Shortage, is_on: Bool) {
  match shortage {
    :disk => set_disk_fault(if is_on { :full } else { :ok })
    :memory => runtime.simulate_memory_shortage(is_on)
  }
}

test "with no room, a contact is refused, but one that got OK still becomes a callback" {
  with_server(() => {
    dial_with_contact("pat", "acme.com 1 1 now Acme")
    _ = send("sam", "CALL globex.com 1 1 now Globex")
    shortage = each(Shortage.all)
    set_shortage(shortage, true)
    expect send("sam", "CONTACT 555 0199") == "ERR down"
    wait(302s)
    expect receive("pat") == "BYE will_call_back" and receive("sam") == "BYE nobody_available"
    set_shortage(shortage, false)
    expect go_ready("ann") == "CALLBACK 1 new 8 acme.com 1 1 now Acme" and go_ready("bob") == ""
  })
}

test "with no room, a missed callback isn't lost, and doesn't keep other calls from ending" {
  with_server(() => {
    log_in("meg")
    (owner, earlier) = each(("ann", "WITHDRAWN 2 no_answer\n"), ("cy", ""))
    expect send("meg", "ACCOUNT {owner} globex.com Globex") == "OK 1"
    dial_with_contact("pat", "acme.com 1 1 now Acme")
    if each(true, false) { close("pat") }
    _ = send("sam", "CALL globex.com 1 1 now Globex")
    all_go_ready(["ann", "bob"])
    shortage = each(Shortage.all)
    set_shortage(shortage, true)
    wait(302s)
    expect receive("sam") == "BYE nobody_available"
    set_shortage(shortage, false)
    wait(70s)
    expect receive("ann") == "{earlier}WITHDRAWN 1 no_answer\nAWAY"
    expect send("ann", "READY") == "OK\nCALLBACK 1 new 8 acme.com 1 1 now Acme"
  })
}

test "on a full disk, someone else's missed callback doesn't turn a live caller away" {
  with_server(() => {
    all_go_ready(["ann", "bob", "cy"])
    dial_with_contact("pat", "acme.com 300 20000 now Acme")
    close("pat")
    wait(3s)
    expect send("sam", "CALL globex.com 300 20000 now Globex") == "OK waiting"
    expect receive("bob").starts_with("OFFER 2 ")
    wait(20s)
    set_disk_fault(:full)
    wait(15s)
    set_disk_fault(:ok)
    wait(4s)
    expect receive("sam") == ""
    expect receive("cy") == "OFFER 2 new 52 globex.com 300 20000 now Globex"
    expect send("cy", "ACCEPT 2") == "OK\nCALLBACK 1 new 52 acme.com 300 20000 now Acme"
    expect send("cy", "ACCEPT 1") == "OK" and receive("sam") == "HELLO cy"
  })
}

test "on a full disk, whoever has a callback, a live offer moves on and the call lasts five minutes" {
  with_server(() => {
    all_go_ready(["ann", "bob", "cy"])
    log_in("meg")
    expect send("meg", "ACCOUNT {each("ann", "bob", "cy")} acme.com Acme") == "OK 1"
    for prospect in each(["sam"], ["pat", "sam"], ["sam", "pat"]) {
      if prospect == "sam" {
        expect send("sam", "CALL globex.com 1 1 now Globex") == "OK waiting"
      } else {
        dial_with_contact("pat", "acme.com 1 1 now Acme")
        if each(true, false) { close("pat") }
      }

      wait(3s)
    }

    set_disk_fault(:full, optional: true)
    for name in ["ann", "bob", "cy"] {
      expect receive(name).contains(" new 8 globex.com 1 1 now Globex")
      wait(31s)
      expect receive("sam") == "" and receive(name).ends_with("\nAWAY")
    }

    wait(198s)
    expect receive("sam") == ""
    wait(7s)
    expect receive("sam") == "BYE nobody_available"
  })
}

test "a callback's offer that ends on a full disk is still in WHY" {
  with_server(() => {
    _ = go_ready("ann")
    log_in("meg")
    expect send("meg", "ACCOUNT ann globex.com Globex") == "OK 1"
    dial_with_contact("pat", "acme.com 1 1 now Acme")
    close("pat")
    expect send("sam", "CALL globex.com 1 1 now Globex") == "OK waiting"
    set_disk_fault(:full)
    wait(32s)
    expect presence_of("ann") == "away"
    set_disk_fault(:ok)
    _ = go_ready("bob")
    expect send("bob", "ACCEPT 1") == "OK"
    expect offers_in(send("bob", "WHY 1")) == ["ann no_answer", "bob furthest_behind"]
  })
}

test "a callback's offer that ends on a full disk is left out of WHY after a crash" {
  with_server(() => {
    _ = go_ready("ann")
    log_in("meg")
    expect send("meg", "ACCOUNT ann globex.com Globex") == "OK 1"
    dial_with_contact("pat", "acme.com 300 20000 now Acme")
    close("pat")
    expect receive("ann").ends_with("\nCALLBACK 1 new 52 acme.com 300 20000 now Acme")
    expect send("sam", "CALL globex.com 300 20000 now Globex") == "OK waiting"
    expect receive("ann").starts_with("OFFER 2 owner ")
    set_disk_fault(:full)
    wait(35s)
    expect receive("ann") == "WITHDRAWN 2 no_answer\nWITHDRAWN 1 no_answer\nAWAY"
    set_disk_fault(:ok)

    restart(:crash)
    _ = go_ready("bob")
    expect send("bob", "ACCEPT 1") == "OK"
    expect offers_in(send("bob", "WHY 1")) == ["ann hung_up", "bob furthest_behind"]
  })
}

test "an ACCEPT that a full disk refused can end as a missed offer" {
  with_server(() => {
    all_go_ready(["ann", "bob"])
    expect send("pat", "CALL acme.com 300 20000 now Acme") == "OK waiting"
    expect receive("ann").starts_with("OFFER 1 ")
    set_disk_fault(:full)
    wait(2s)
    expect send("ann", "ACCEPT 1") == "ERR down"
    wait(33s)
    set_disk_fault(:ok)
    wait(3s)
    expect receive("ann") == "WITHDRAWN 1 no_answer\nAWAY"
    expect receive("bob").starts_with("OFFER 1 ") and send("bob", "ACCEPT 1") == "OK"
    expect offers_in(send("bob", "WHY 1")) == ["ann no_answer", "bob furthest_behind"]
  })
}

test "a prospect with a contact who hangs up when there's no room is a callback once there is" {
  with_server(() => {
    dial_with_contact("pat", "acme.com 1 1 now Acme")
    _ = go_ready("ann")
    shortage = each(Shortage.all)
    set_shortage(shortage, true)
    close("pat")
    wait(3s)
    set_shortage(shortage, false)
    wait(3s)
    expect receive("ann") == "WITHDRAWN 1 hung_up\nCALLBACK 1 new 8 acme.com 1 1 now Acme"
  })
}

test "whatever the disk does, a hang-up and an acceptance leave one lead or one callback" {
  with_server(() => {
    dial_with_contact("pat", "acme.com 1 1 now Acme")
    _ = go_ready("ann")
    log_in("meg")
    (reply, _) = on_bad_disk(() => tasks.all(() => send("ann", "ACCEPT 1"), () => close("pat")))
    was_accepted = "{reply}\n{receive("ann")}".lines().has("OK")
    expect send("ann", "ACCEPT 1") == if was_accepted { "ERR not_offered" } else { "OK" }

    restart(:crash)
    expect go_ready("ann") == ""
    expect send("ann", "LEADS\nREAD 1")
      == "OK 1\n1 ann cost=8 genuine acme.com 1 1 now Acme\nOK 555 0100"
  })
}
