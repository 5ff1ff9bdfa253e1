// What outlasts a shutdown, a crash or a power failure.
import server/scenarios { checkpoint, close, send_sigterm, start, wait, write_bytes }
import ./steps {
  Stop, all_go_ready, begin_chat, dial_with_contact, go_ready, log_in, offers_in, receive, restart,
  send, with_server,
}

with scenarios

// ## The books

test "the books survive a power failure, and the calls that were live don't" {
  with_server(() => {
    begin_chat()
    log_in("meg")
    expect send("meg", "LEAVE cy\nBACKUP 1 bob") == "OK\nOK"
    explanation = send("meg", "WHY 1")
    expect send("sam", "CALL globex.com 1 1 now Globex") == "OK waiting"

    restart(:power_loss, staff: ["meg"])
    expect send("meg", "WHY 1") == explanation
    expect send("meg", "TEAM") == """
      OK 3
      ann signed_out points=52 behind=-26.00 cover=-
      bob signed_out points=0 behind=26.00 cover=-
      cy on_leave points=0 behind=- cover=-
      """

    _ = go_ready("bob")
    expect send("kim", "CALL acme.com 1 1 now Acme") == "OK waiting"
    expect receive("bob") == "OFFER 3 backup 8 acme.com 1 1 now Acme"
    expect send("meg", "JUNK 1") == "OK 52"
  })
}

test "marks, and the accounts that share a marked domain, survive a power failure" {
  with_server(() => {
    all_go_ready(["ann", "bob"])
    log_in("meg")
    expect send("meg", "SHARE guys.nhs.uk") == "OK nhs.uk"
    _ = send("pat", "CALL guys.nhs.uk 5000 90000 now Guy's Hospital")
    _ = send("sam", "CALL leeds.nhs.uk 5000 90000 now Leeds Hospitals")
    for (name, id) in [("ann", 1), ("bob", 2)] {
      expect receive(name).starts_with("OFFER {id} new 80 ") and send(name, "ACCEPT {id}") == "OK"
    }

    explanation = send("meg", "WHY 2")
    expect explanation.contains("\ncompany new account=2\nshared nhs.uk\n")

    restart(:power_loss, staff: ["ann", "meg"])
    expect send("ann", "SHARED\nFIND york.nhs.uk York") == "OK 1\nnhs.uk\nOK new"
    expect send("meg", "UNSHARE nhs.uk") == "OK nhs.uk"
    expect send("ann", "SHARED\nFIND york.nhs.uk York")
      == "OK 0\nOK known account=1 by=domain owner=ann backup=-"
    expect send("meg", "WHY 2") == explanation
  })
}

fn ann_accepts(id: Int, call: Str) {
  expect send("caller-{id}", "CALL {call}") == "OK waiting"
  expect receive("ann").starts_with("OFFER {id} ") and send("ann", "ACCEPT {id}") == "OK"
}

test "a moved company's listed domain gives way to another account's, and is back after a crash" {
  with_server(() => {
    _ = go_ready("ann")
    log_in("meg")
    ann_accepts(1, "gmail.com 300 20000 now Acme")
    ann_accepts(2, "acme.com 300 20000 now Acme")
    expect send("meg", "JUNK 1\nOWNER 1 bob\nJUNK 2\nSHARE acme.com")
      == "OK 52\nOK\nOK 0\nOK acme.com"
    find = "FIND acme.com Other"
    expect send("meg", find) == "OK new"
    ann_accepts(3, "acme.com 300 20000 now Globex")
    expect send("meg", "UNSHARE acme.com") == "OK acme.com"
    expect send("meg", find) == "OK known account=2 by=domain owner=ann backup=-"
    expect send("meg", "JUNK 3") == "OK 52"

    restart(:crash, staff: ["meg"])
    expect send("meg", find) == "OK known account=1 by=domain owner=bob backup=-"
    expect send("meg", "ACCOUNT cy eu.acme.com Other") == "ERR exists"
  })
}

// ## Callbacks

test "live calls with contacts come back from a crash as callbacks, which still get one owner" {
  with_server(() => {
    words = ["gmail.com 1 1 now Acme", "acme.com 1 1 now Acme", "acme.com 1 1 now Acme Europe"]
    for i, call in words { dial_with_contact("caller-{i}", call) }
    restart(:crash)
    expect go_ready("ann") == "CALLBACK 1 new 8 {words[0]}"
    expect send("ann", "ACCEPT 1") == "OK\nCALLBACK 2 owner 8 {words[1]}"

    restart(:crash)
    expect go_ready("bob") == ""
    expect go_ready("ann") == "CALLBACK 2 owner 8 {words[1]}"
    expect send("ann", "ACCEPT 2") == "OK\nCALLBACK 3 owner 8 {words[2]}"
    expect send("ann", "ACCEPT 3\nREAD 3") == "OK\nOK 555 0100"
    books = send("bob", "TEAM")
    expect books.contains("ann ready points=8 ") and books.contains("bob ready points=0 ")
    expect send("kim", "CALL globex.com 1 1 now Globex") == "OK waiting"
    expect receive("bob").starts_with("OFFER 4 ")
  })
}

test "a callback that was new for a while after its contact still holds others back after a crash" {
  with_server(() => {
    log_in("meg")
    expect send("meg", "ACCOUNT cy acme.com Acme") == "OK 1"
    dial_with_contact("pat", "acme.com 1 1 now Roadrunner")
    dial_with_contact("sam", "gmail.com 1 1 now Roadrunner")
    was_new = each(true, false)
    if was_new { _ = send("meg", "SHARE acme.com\nUNSHARE acme.com") }
    restart(:crash)
    expect go_ready("ann")
      == if was_new { "" } else { "CALLBACK 2 new 8 gmail.com 1 1 now Roadrunner" }
  })
}

test "however the relay stops, a callback keeps its time and its ended offers" {
  with_server(() => {
    _ = go_ready("ann")
    dial_with_contact("pat", "acme.com 1 1 now Acme")
    expect send("sam", "CALL globex.com 1 1 now Globex") == "OK waiting"
    expect send("ann", "PASS 1").contains("\nOK\n")

    restart(each(Stop.all))
    expect go_ready("ann") == "CALLBACK 1 new 8 acme.com 1 1 now Acme"
    expect send("ann", "ACCEPT 1") == "OK"
    explanation = send("ann", "WHY 1")
    called_at = explanation.lines()[2].trim_prefix("called ")
    expect explanation.contains("\noffered ann {called_at} passed\n")
  })
}

test "an accepted callback stays open across a crash, and one that's done or discarded stays gone" {
  with_server(() => {
    dial_with_contact("pat", "acme.com 300 20000 now Acme")
    dial_with_contact("sam", "globex.com 1 1 now Globex")
    for prospect in ["pat", "sam"] { close(prospect) }
    log_in("meg")
    expect send("meg", "DISCARD 2") == "OK"
    _ = go_ready("ann")
    expect send("ann", "ACCEPT 1") == "OK"
    time: Text = send("ann", "WHY 1").lines()[2].trim_prefix("called ")

    restart(:crash)
    expect go_ready("ann") == ""
    expect send("ann", "CALLBACKS") == "OK 1\n1 ann {time} acme.com 300 20000 now Acme"
    expect send("ann", "DONE 1\nDONE 1") == "OK\nERR no_such_callback"

    restart(:crash, staff: ["meg"])
    expect send("meg", "CALLBACKS\nREAD 1\nREAD 2") == "OK 0\nOK 555 0100\nERR no_contact"
    expect send("meg", "TEAM").contains("ann signed_out points=52 ")
  })
}

// ## A shutdown

test "a shutdown doesn't wait for an idle client" {
  with_server(() => {
    log_in("ann")
    since = checkpoint()
    send_sigterm()
    expect since.exit_codes() == [0]
    expect checkpoint().at - since.at < 1000
    expect receive("ann") == "BYE shutting_down"
  })
}

test "a stop records nobody as having dodged a callback" {
  with_server(() => {
    all_go_ready(["ann", "bob", "cy"])
    dial_with_contact("pat", "acme.com 300 20000 now Acme")
    close("pat")
    expect receive("ann").ends_with("\nCALLBACK 1 new 52 acme.com 300 20000 now Acme")

    restart(:shutdown)
    _ = go_ready("ann")
    expect send("ann", "ACCEPT 1") == "OK"
    explanation = send("ann", "WHY 1")
    expect offers_in(explanation) == ["ann hung_up", "ann furthest_behind"]
    expect explanation.starts_with("OK 11\n")
  })
}

test "whatever is open at a stop, WHY has just the offers that had ended before it" {
  with_server(() => {
    all_go_ready(each(["ann", "bob", "cy"], ["cy", "bob", "ann"]))
    dial_with_contact("pat", "acme.com 1 1 now Acme")
    var ended = List<Text>()
    if each(true, false) {
      close("pat")
      ended = ["ann hung_up"]
    }

    _ = receive("ann")
    if each(true, false) {
      if each(true, false) { close("ann") } else { _ = send("ann", "AWAY") }
      ended = ["ann unavailable"]
    }

    // The open offer may be about to run out, while half a line holds the stop up.
    wait(each(100ms, 29s))
    _ = write_bytes("sam", "CALL", 100ms)
    simulate(only: [], send_sigterm)

    start([])
    close("cy")
    _ = go_ready("cy")
    expect send("cy", "ACCEPT 1") == "OK"
    expect offers_in(send("cy", "WHY 1")) == ended + ["cy furthest_behind"]
  })
}
