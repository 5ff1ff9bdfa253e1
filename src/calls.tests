// How a call becomes a callback, and how that's dealt.
import ./relay { Relay, acme, globex }

// What the store reads back after a restart.
pub fn as_loaded(take calls: Calls) -> Calls { Calls { ..calls, waiting: store.Table() } }

test "a call with a contact becomes a callback, which can't be passed and starts no chat" {
  var relay = Relay()
  _ = relay.dial("pat", acme)
  for text in ["555 0100", "jo@acme.com, after 3pm"] { expect relay.contact("pat", text) == "OK" }
  relay.hang_up("pat")
  _ = relay.dial("sam", globex)
  relay.hang_up("sam")

  relay.make_ready("ann")
  expect relay.notices("ann") == "CALLBACK 1 new 52 {acme}"
  relay.make_ready("bob")
  expect relay.send("ann", "READ 1") == "ERR no_contact"
  expect relay.send("ann", "PASS 1") == "ERR cannot_pass"
  expect relay.send("bob", "PASS 1") == "ERR not_offered"
  expect relay.send("ann", "ACCEPT 1") == "OK" and relay.points("ann") == 52
  expect relay.send("ann", "ACCEPT 1") == "ERR not_offered"
  expect relay.all_notices().is_empty()
  for name in ["ann", "meg"] {
    expect relay.send(name, "READ 1") == "OK jo@acme.com, after 3pm"
  }

  expect relay.send("bob", "READ 1") == "ERR no_contact"
  expect relay.send("ann", "SAY 1 hello") == "ERR not_in_chat"
  explanation = relay.send("ann", "WHY 1")
  expect explanation.lines()[0] == "OK 10" and explanation.lines()[3] == "callback"
}

test "a live call goes ahead of the callbacks, and holds back one that's linked to it" {
  var relay = Relay()
  for call in [acme, globex] { relay.leave_callback(call) }
  relay.dial_small("pat", "gmail.com", "Acme")
  for name in ["ann", "bob"] { relay.make_ready(name) }
  expect relay.notices("ann") == "OFFER 3 new 8 gmail.com 1 1 now Acme"
  expect relay.notices("bob") == "CALLBACK 2 new 80 {globex}"
  expect relay.send("ann", "ACCEPT 3") == "OK"
  expect relay.notices("ann") == "CALLBACK 1 owner 52 {acme}"
  expect relay.send("ann", "ACCEPT 1") == "OK" and relay.send("bob", "ACCEPT 2") == "OK"
  expect relay.points("ann") == 8 and relay.points("bob") == 80
}

test "a callback's offer isn't withdrawn for a live call, which is next in line" {
  var relay = Relay()
  for call in [acme, globex] { relay.leave_callback(call) }
  relay.make_ready("ann")
  relay.dial_small("pat", "gmail.com", each("Initech", "Acme"))
  expect relay.offers() == ["1 ann"]
  _ = relay.all_notices()
  expect relay.send("ann", "ACCEPT 1") == "OK" and relay.notices("ann").starts_with("OFFER 3 ")
}

test "when a caller links a callback's offer to a later live call's, the live one stands" {
  var relay = Relay.with_ready(["ann", "bob"])
  relay.leave_callback(acme)
  _ = relay.dial("pat", globex)
  expect relay.offers() == ["1 ann", "2 bob"]
  relay.dial_small("sam", "acme.com", "Globex")
  expect relay.offers() == ["2 bob"] and relay.notices("ann").ends_with("WITHDRAWN 1 rerouted")
}

test "a callback goes to the owner who passed the live call, or else only to the backup" {
  var relay = Relay.with_ready(["ann", "cy"])
  relay.manage(["ACCOUNT cy acme.com Acme"])
  _ = relay.dial("pat", acme)
  expect relay.contact("pat", "555 0100") == "OK" and relay.send("cy", "PASS 1") == "OK"
  _ = relay.all_notices()
  relay.hang_up("pat")
  expect relay.notices("cy") == "CALLBACK 1 owner 52 {acme}"
  relay.manage(["LEAVE cy"])
  expect relay.notices("cy") == "WITHDRAWN 1 unavailable" and relay.notices("ann") == ""
  relay.manage(["COVER cy ann"])
  expect relay.notices("ann") == "CALLBACK 1 backup 52 {acme}"
  expect relay.send("ann", "ACCEPT 1") == "OK" and relay.points("ann") == 0
  expect relay.send("cy", "READ 1") == "ERR no_contact"
  expect relay.send("meg", "JUNK 1") == "OK 0"
}

test "after five minutes a contact gets a callback, which waits, and whose offers run out" {
  var relay = Relay()
  _ = relay.dial("pat", acme)
  _ = relay.dial("sam", globex)
  expect relay.contact("pat", "555 0100") == "OK"
  relay.wait(5m)
  expect relay.notices("pat") == "BYE will_call_back"
  expect relay.notices("sam") == "BYE nobody_available"
  expect relay.contact("pat", "555 0199") == "ERR not_waiting"
  relay.hang_up("pat")

  relay.wait(1h)
  for name in ["ann", "bob"] { relay.make_ready(name) }
  relay.wait(29s)
  expect relay.notices("ann") == "CALLBACK 1 new 52 {acme}"
  relay.wait(1s)
  expect relay.notices("ann") == "WITHDRAWN 1 no_answer\nAWAY"
  expect relay.notices("bob") == "CALLBACK 1 new 52 {acme}"
}

test "a callback's explanation has the live call's offers too" {
  var relay = Relay.with_ready(["ann"])
  _ = relay.dial("pat", globex)
  expect relay.contact("pat", "555 0100") == "OK"
  (ending, withdrawal) = each(("hung_up", "WITHDRAWN 1 hung_up\n"), ("passed", ""))
  if ending == "passed" { expect relay.send("ann", "PASS 1") == "OK" }
  relay.wait(20s)
  relay.hang_up("pat")
  relay.wait(20s)
  expect relay.notices("ann") == "OFFER 1 new 80 {globex}\n{withdrawal}CALLBACK 1 new 80 {globex}"
  expect relay.send("ann", "ACCEPT 1") == "OK"
  expect relay.send("ann", "WHY 1") == """
    OK 11
    lead 1 {globex}
    called 1970-01-01T00:00:00.000Z
    callback
    score 80 = (10 for size + 10 for budget) x 4 for timing
    company new account=1
    offered ann 1970-01-01T00:00:00.000Z {ending}
    offered ann 1970-01-01T00:00:20.000Z furthest_behind
    team ann available behind=0.00
    team bob signed_out behind=-
    team cy signed_out behind=-
    accepted ann 1970-01-01T00:00:40.000Z cost=80
    """
}

test "going away or signing out moves a callback on, and its explanation shows that" {
  var relay = Relay()
  relay.leave_callback(acme)
  for name in ["ann", "bob"] { relay.make_ready(name) }
  if each(true, false) { expect relay.send("ann", "AWAY") == "OK" } else { relay.sign_out("ann") }
  relay.make_ready("ann")
  expect relay.send("bob", "ACCEPT 1") == "OK"
  expect relay.send("meg", "WHY 1").contains("\noffered ann {relay.now} unavailable\n")
}

test "whoever is ready first can take all of the night's new companies, and the others catch up" {
  var relay = Relay()
  for n in 1..=3 { relay.leave_callback("c{n}.com 1 1 now Company {n}") }
  relay.make_ready("ann")
  for n in 1..=3 { expect relay.send("ann", "ACCEPT {n}") == "OK" }
  relay.make_ready("bob")
  for n in 4..=6 { expect relay.deal("c{n}.com 1 1 now Company {n}") == "bob" }
  expect relay.deal(acme) == "ann"
}
