// A disk that fails or fills. shortages.tests has what a full one shares with short memory.
import tasks
import server/scenarios { close, set_disk_fault, wait }
import ./steps {
  all_go_ready, begin_chat, dial_with_contact, go_ready, log_in, offers_in, presence_of, receive,
  restart, send, with_server,
}

with scenarios

// ## A fault during one change
// Each runs many times, with a crash, a power loss or a bad disk at each write and sync in turn.

test "whatever fails, an assignment is saved whole or not at all, and a confirmed one is kept" {
  with_server(() => {
    _ = go_ready("ann")
    _ = send("pat", "CALL acme.com 1 1 now Acme")
    _ = receive("ann")
    (reply, greeting) = simulate(() => (send("ann", "ACCEPT 1"), receive("pat")))

    log_in("meg")
    was_saved = send("meg", "WHY 1").starts_with("OK ")
    expect was_saved or not (reply.starts_with("OK") or greeting.contains("HELLO"))
    expect send("meg", "FIND acme.com Acme").starts_with("OK known") == was_saved
    expect send("meg", "TEAM").contains("points=8 ") == was_saved
  })
}

test "whatever fails, a junk ruling that's sent again is refunded once" {
  with_server(() => {
    begin_chat()
    log_in("meg")
    first = simulate(() => send("meg", "JUNK 1"))

    close("meg")
    log_in("meg")
    second = send("meg", "JUNK 1")
    expect second == "ERR already_junk" or (second == "OK 52" and first != "OK 52")
    expect send("meg", "TEAM").count("points=0 behind=0.00") == 3
  })
}

test "whatever fails, a correction is saved whole or not at all, and a confirmed one is kept" {
  with_server(() => {
    begin_chat()
    log_in("meg")
    reply = simulate(() => send("meg", "RESCORE 1 40 5000 year"))

    restart(:power_loss, staff: ["bob"])
    was_saved = send("bob", "WHY 1").ends_with(" 40 5000 year cost=10")
    expect was_saved or not reply.starts_with("OK")
    cost = if was_saved { 10 } else { 52 }
    expect send("bob", "LEADS").contains("\n1 ann cost={cost} ")
    expect send("bob", "TEAM").contains("\nann signed_out points={cost} ")
  })
}

test "whatever fails, a mark that was confirmed is kept" {
  with_server(() => {
    log_in("meg")
    reply = simulate(() => send("meg", "SHARE nhs.uk"))

    restart(:power_loss, staff: ["ann"])
    marks = send("ann", "SHARED")
    expect marks == "OK 1\nnhs.uk" or (marks == "OK 0" and not reply.starts_with("OK"))
  })
}

test "whatever fails, a contact that got OK is called back" {
  with_server(() => {
    _ = send("pat", "CALL acme.com 1 1 now Acme")
    reply = simulate(() => send("pat", "CONTACT 555 0100"))

    restart(:power_loss, staff: ["meg"])
    found = (send("meg", "READ 1"), go_ready("ann"))
    expect found == ("OK 555 0100", "CALLBACK 1 new 8 acme.com 1 1 now Acme")
      or (found == ("ERR no_contact", "") and not reply.starts_with("OK"))
  })
}

test "whatever fails, a callback is accepted and paid for exactly once" {
  with_server(() => {
    dial_with_contact("pat", "acme.com 1 1 now Acme")
    close("pat")
    _ = go_ready("ann")
    reply = simulate(() => send("ann", "ACCEPT 1"))

    close("ann")
    notices = go_ready("ann")
    if notices != "" {
      expect notices.starts_with("CALLBACK 1 new ") and not reply.starts_with("OK")
      expect send("ann", "ACCEPT 1") == "OK"
    }

    expect send("ann", "LEADS\nREAD 1")
      == "OK 1\n1 ann cost=8 genuine acme.com 1 1 now Acme\nOK 555 0100"
  })
}

// ## A disk that fails, and then works again
// The store turns away every change while it recovers, even one that would save nothing.

// A call is saved, so it runs into the fault.
fn call_on_bad_disk() {
  expect send("kim", "CALL initech.com 1 1 now Initech") == "ERR down"
}

test "a salesperson who is sent a message just as the disk fails keeps their chat" {
  with_server(() => {
    begin_chat()
    set_disk_fault(:error)
    (_, reply) = simulate(only: [], () => tasks.all(call_on_bad_disk, () => send("pat", "SAY Hi")))
    set_disk_fault(:ok)
    wait(10s)
    expect receive("ann") == if reply == "OK" { "SAID 1 Hi" } else { "" }
    expect send("pat", "SAY Still there?") == "OK" and receive("ann") == "SAID 1 Still there?"
  })
}

test "nobody is charged for a prospect who hung up while the disk was failing" {
  with_server(() => {
    _ = go_ready("ann")
    expect send("pat", "CALL acme.com 1 1 now Acme") == "OK waiting"
    expect receive("ann").starts_with("OFFER 1 ")
    set_disk_fault(:error)
    call_on_bad_disk()
    close("pat")
    wait(3s)
    set_disk_fault(:ok)
    wait(10s)
    expect send("ann", "ACCEPT 1") == "WITHDRAWN 1 hung_up\nERR not_offered"
  })
}

// Runs `work` while the disk fails in each way, and then gives the relay time to recover.
fn on_bad_disk<T: Owned>(work: concurrent fn() -> T) -> T {
  set_disk_fault(each(:full, :error, :error_after(1), :slow(2s)))
  (_, outcome) = simulate(only: [], () => tasks.all(keep_saving, work))
  wait(each(0s, 10s))
  set_disk_fault(:ok)
  wait(10s)
  outcome
}

fn keep_saving() {
  for line in ["LEAVE cy", "RETURN cy"] { _ = send("meg", line) }
}

test "whatever the disk does, chats last, and each message that got OK arrives once and in order" {
  with_server(() => {
    begin_chat()
    log_in("meg")
    (names, commands, labels) = (["ann", "pat"], ["SAY 1", "SAY"], ["SAID ann", "SAID 1"])
    early = on_bad_disk(() => tasks.map_index(2, i => {
      send(names[i], List.filled_by(3, n => "{commands[i]} {n}").join("\n"))
    }))

    heard = List.filled_by(2, i => "{early[i]}\n{receive(names[i])}")
    for i in 0..2 {
      replies = heard[i].lines().filter(line => line == "OK" or line == "ERR down")
      expect replies.size == 3
      var taken = List<Text>()
      for n, reply in replies {
        if reply == "OK" { taken.push("{labels[i]} {n}") }
      }

      expect heard[1 - i].lines().filter(line => line.starts_with("SAID")).join(";")
        == taken.join(";")
    }

    expect send("pat", "SAY Still there?") == "OK" and receive("ann") == "SAID 1 Still there?"
  })
}

test "whatever the disk does, a connection that ends leaves no call, chat or desk behind" {
  with_server(() => {
    begin_chat()
    expect send("sam", "CALL globex.com 1 1 now Globex") == "OK waiting"
    expect receive("ann").starts_with("OFFER 2 ")
    log_in("meg")
    (gone, witness, notices) = each(
      (["pat"], "ann", ["ENDED 1"]),
      (["sam"], "ann", ["WITHDRAWN 2 hung_up"]),
      (["pat", "sam"], "ann", ["ENDED 1", "WITHDRAWN 2 hung_up"]),
      (["ann"], "pat", ["BYE dropped"]),
    )
    _ = on_bad_disk(() => tasks.map(gone, name => close(name)))
    expect receive(witness).lines().sorted() == notices
    expect presence_of("ann") == if gone.has("ann") { "signed_out" } else { "ready" }
  })
}

test "whatever the disk does, a hang-up and an acceptance leave one lead or one callback" {
  with_server(() => {
    dial_with_contact("pat", "acme.com 1 1 now Acme")
    _ = go_ready("ann")
    log_in("meg")
    (reply, _) = on_bad_disk(() => tasks.all(() => send("ann", "ACCEPT 1"), () => close("pat")))
    was_accepted = "{reply}\n{receive("ann")}".lines().has("OK")
    expect send("ann", "ACCEPT 1") == if was_accepted { "ERR not_offered" } else { "OK" }

    restart(:crash)
    expect go_ready("ann") == ""
    expect send("ann", "LEADS\nREAD 1")
      == "OK 1\n1 ann cost=8 genuine acme.com 1 1 now Acme\nOK 555 0100"
  })
}

// ## A disk that stays full

test "while the disk is full, chats go on and no lead is assigned" {
  with_server(() => {
    begin_chat()
    _ = send("sam", "CALL globex.com 1 1 now Globex")
    _ = receive("ann")
    set_disk_fault(:full)
    expect send("ann", "ACCEPT 2") == "ERR down"
    expect receive("sam") == ""
    expect send("kim", "CALL initech.com 1 1 now Initech") == "ERR down"
    expect send("pat", "SAY Hello") == "OK"
    close("pat")
    expect receive("ann") == "SAID 1 Hello\nENDED 1"

    set_disk_fault(:ok)
    expect send("ann", "ACCEPT 2") == "OK"
    expect send("ann", "TEAM").contains("ann ready points=60 ")
  })
}

test "an ACCEPT that a full disk refused can end as a missed offer" {
  with_server(() => {
    all_go_ready(["ann", "bob"])
    expect send("pat", "CALL acme.com 300 20000 now Acme") == "OK waiting"
    expect receive("ann").starts_with("OFFER 1 ")
    set_disk_fault(:full)
    wait(2s)
    expect send("ann", "ACCEPT 1") == "ERR down"
    wait(33s)
    set_disk_fault(:ok)
    wait(3s)
    expect receive("ann") == "WITHDRAWN 1 no_answer\nAWAY"
    expect receive("bob").starts_with("OFFER 1 ") and send("bob", "ACCEPT 1") == "OK"
    expect offers_in(send("bob", "WHY 1")) == ["ann no_answer", "bob furthest_behind"]
  })
}

test "on a full disk, someone else's missed callback doesn't turn a live caller away" {
  with_server(() => {
    all_go_ready(["ann", "bob", "cy"])
    dial_with_contact("pat", "acme.com 300 20000 now Acme")
    close("pat")
    wait(3s)
    expect send("sam", "CALL globex.com 300 20000 now Globex") == "OK waiting"
    expect receive("bob").starts_with("OFFER 2 ")
    wait(20s)
    set_disk_fault(:full)
    wait(15s)
    set_disk_fault(:ok)
    wait(4s)
    expect receive("sam") == ""
    expect receive("cy") == "OFFER 2 new 52 globex.com 300 20000 now Globex"
    expect send("cy", "ACCEPT 2") == "OK\nCALLBACK 1 new 52 acme.com 300 20000 now Acme"
    expect send("cy", "ACCEPT 1") == "OK" and receive("sam") == "HELLO cy"
  })
}

test "on a full disk, whoever has a callback, a live offer moves on and the call lasts five minutes" {
  with_server(() => {
    all_go_ready(["ann", "bob", "cy"])
    log_in("meg")
    expect send("meg", "ACCOUNT {each("ann", "bob", "cy")} acme.com Acme") == "OK 1"
    for prospect in each(["sam"], ["pat", "sam"], ["sam", "pat"]) {
      if prospect == "sam" {
        expect send("sam", "CALL globex.com 1 1 now Globex") == "OK waiting"
      } else {
        dial_with_contact("pat", "acme.com 1 1 now Acme")
        if each(true, false) { close("pat") }
      }

      wait(3s)
    }

    set_disk_fault(:full, optional: true)
    for name in ["ann", "bob", "cy"] {
      expect receive(name).contains(" new 8 globex.com 1 1 now Globex")
      wait(31s)
      expect receive("sam") == "" and receive(name).ends_with("\nAWAY")
    }

    wait(198s)
    expect receive("sam") == ""
    wait(7s)
    expect receive("sam") == "BYE nobody_available"
  })
}

test "a callback's offer that ends on a full disk is still in WHY" {
  with_server(() => {
    _ = go_ready("ann")
    log_in("meg")
    expect send("meg", "ACCOUNT ann globex.com Globex") == "OK 1"
    dial_with_contact("pat", "acme.com 1 1 now Acme")
    close("pat")
    expect send("sam", "CALL globex.com 1 1 now Globex") == "OK waiting"
    set_disk_fault(:full)
    wait(32s)
    expect presence_of("ann") == "away"
    set_disk_fault(:ok)
    _ = go_ready("bob")
    expect send("bob", "ACCEPT 1") == "OK"
    expect offers_in(send("bob", "WHY 1")) == ["ann no_answer", "bob furthest_behind"]
  })
}

test "a callback's offer that ends on a full disk is left out of WHY after a crash" {
  with_server(() => {
    _ = go_ready("ann")
    log_in("meg")
    expect send("meg", "ACCOUNT ann globex.com Globex") == "OK 1"
    dial_with_contact("pat", "acme.com 300 20000 now Acme")
    close("pat")
    expect receive("ann").ends_with("\nCALLBACK 1 new 52 acme.com 300 20000 now Acme")
    expect send("sam", "CALL globex.com 300 20000 now Globex") == "OK waiting"
    expect receive("ann").starts_with("OFFER 2 owner ")
    set_disk_fault(:full)
    wait(35s)
    expect receive("ann") == "WITHDRAWN 2 no_answer\nWITHDRAWN 1 no_answer\nAWAY"
    set_disk_fault(:ok)

    restart(:crash)
    _ = go_ready("bob")
    expect send("bob", "ACCEPT 1") == "OK"
    expect offers_in(send("bob", "WHY 1")) == ["ann hung_up", "bob furthest_behind"]
  })
}
