// Several connections act at once, in many orders and with no faults.
import tasks
import server/scenarios { checkpoint, close }
import ./steps {
  all_go_ready, begin_chat, dial_with_contact, go_ready, log_in, receive, send, token, with_server,
}

with scenarios

// ## Acceptances

test "callers from one new company who dial in at once get one owner, who pays once" {
  with_server(() => {
    all_go_ready(["ann", "bob", "cy"])
    calls = ["acme.com 1 1 now Acme", "eu.acme.com 1 1 now Acme Europe", "acme.com 1 1 now ACME"]
    simulate(only: [], () => {
      _ = tasks.map_index(3, i => send("caller-{i}", "CALL {calls[i]}"))

      // Everyone grabs at every lead.
      _ = tasks.map(["ann", "bob", "cy"], name => send(name, "ACCEPT 3\nACCEPT 2\nACCEPT 1"))
      _ = tasks.map(["ann", "bob", "cy"], name => send(name, "ACCEPT 2\nACCEPT 3"))
    })

    for i in 0..3 { expect receive("caller-{i}") == "HELLO ann" }
    expect send("bob", "TEAM").contains("ann ready points=8 ")
  })
}

test "an acceptance that races with a hang-up is either charged or refused, and never half done" {
  with_server(() => {
    _ = go_ready("ann")
    _ = send("pat", "CALL acme.com 1 1 now Acme")
    _ = receive("ann")
    (reply, _) =
      simulate(only: [], () => tasks.all(() => send("ann", "ACCEPT 1"), () => close("pat")))
    was_accepted = reply == "OK\nENDED 1"
    expect was_accepted or reply.lines().sorted() == ["ERR not_offered", "WITHDRAWN 1 hung_up"]
    expect send("ann", "TEAM").contains("ann ready points={if was_accepted { 8 } else { 0 }} ")
    expect send("ann", "FIND acme.com Acme").starts_with("OK known") == was_accepted
  })
}

test "an acceptance that races with a mark is free only if it came first" {
  with_server(() => {
    begin_chat()
    _ = go_ready("bob")
    log_in("meg")
    _ = send("sam", "CALL acme.com 1 1 now Globex")
    expect receive("ann").starts_with("OFFER 2 owner ")
    (reply, _) = simulate(
      only: [],
      () => tasks.all(() => send("ann", "ACCEPT 2"), () => send("meg", "SHARE acme.com")),
    )
    if reply == "OK" {
      expect receive("bob") == "" and send("meg", "WHY 2").contains(" by=domain ")
    } else {
      expect reply.lines().sorted() == ["ERR not_offered", "WITHDRAWN 2 rerouted"]
      expect receive("bob").starts_with("OFFER 2 new ")
    }

    expect send("pat", "SAY Hello") == "OK" and receive("ann") == "SAID 1 Hello"
  })
}

test "of an acceptance and a discard that race, just one succeeds" {
  with_server(() => {
    dial_with_contact("pat", "acme.com 1 1 now Acme")
    close("pat")
    _ = go_ready("ann")
    log_in("meg")
    (acceptance, discard) = simulate(
      only: [],
      () => tasks.all(() => send("ann", "ACCEPT 1"), () => send("meg", "DISCARD 1")),
    )
    if acceptance == "OK" {
      expect discard == "ERR no_such_callback" and send("ann", "READ 1") == "OK 555 0100"
    } else {
      expect acceptance.lines().sorted() == ["ERR not_offered", "WITHDRAWN 1 discarded"]
      expect discard == "OK" and send("meg", "READ 1\nLEADS") == "ERR no_contact\nOK 0"
    }
  })
}

test "a contact reaches no notice, report or log, and nobody but its taker and a manager" {
  with_server(() => {
    all_go_ready(["ann", "bob"])
    log_in("meg")
    since = checkpoint()
    _ = send("pat", "CALL acme.com 1 1 now Acme")
    _ = send("sam", "CALL globex.com 1 1 now Globex\nCONTACT whisper two")
    (reply, _, to_ann, to_bob) = simulate(
      only: [],
      () => tasks.all(
        () => send("pat", "CONTACT whisper one"),
        () => close("sam"),
        () => send("ann", "ACCEPT 1"),
        () => send("bob", "ACCEPT 2"),
      ),
    )
    expect not "{reply}{to_ann}{to_bob}".contains("whisper")
    for name in ["ann", "bob", "meg"] {
      expect not send(name, "TEAM\nACCOUNTS\nLEADS\nCALLBACKS\nWHY 1\nWHY 2").contains("whisper")
    }

    first = if reply.lines().has("OK") { "OK whisper one" } else { "ERR no_contact" }
    expect send("ann", "READ 1\nREAD 2") == "{first}\nERR no_contact"
    expect send("bob", "READ 1\nREAD 2") == "ERR no_contact\nOK whisper two"
    expect send("meg", "READ 1\nREAD 2") == "{first}\nOK whisper two"
    expect since.places_reached("whisper").is_empty()
  })
}

// ## Rulings

test "when a lead is ruled junk on several connections at once, it's refunded once" {
  with_server(() => {
    begin_chat()
    for i in 0..3 {
      expect send("meg-{i}", "LOGIN {token("meg")}") == "OK manager meg"
    }

    replies = simulate(only: [], () => tasks.map_index(3, i => send("meg-{i}", "JUNK 1")))
    expect replies.sorted() == ["ERR already_junk", "ERR already_junk", "OK 52"]
    expect send("ann", "TEAM").contains("ann ready points=0 behind=0.00")
  })
}

test "however corrections and a junk ruling race, the refund is what the lead then cost" {
  with_server(() => {
    begin_chat()
    lines = ["JUNK 1", "RESCORE 1 1 1 now", "RESCORE 1 1000 250000 now"]
    for line in lines {
      expect send(line, "LOGIN {token("meg")}") == "OK manager meg"
    }

    replies = simulate(only: [], () => tasks.map(lines, line => send(line, line)))
    expect send("ann", "TEAM").count("points=0 behind=0.00") == 3

    // These are the acceptance and the three rulings, each of which ends with its points.
    explanation = send("ann", "WHY 1")
    history = explanation.lines().last_items(4).map(line => copy line)
    points = history.map(line => "OK {line.cut('=').1 else ""}")
    junk = history.find_where(line => line.starts_with("junk ")) else panic("it was ruled junk")
    expect points[0] == "OK 52" and points[1..].sorted() == replies.sorted()
    expect points[junk] == replies[0] and points[junk - 1] == replies[0]
    expect points[junk + 1..].all(it => it == "OK 0")
  })
}
