import ./relay { Relay, acme }

const time = "1970-01-01T00:00:00.000Z"

fn listed(edit relay: Relay, name: Name, line: Str) -> List<Int> {
  relay.send(name, line).lines()[1..].filter_map(row => row.cut(' ').0.to_int())
}

test "a callback is listed from when its call ends until it's closed, and can still be read" {
  var relay = Relay()
  _ = relay.dial("pat", acme)
  relay.dial_small("sam", "globex.com", "Globex")
  relay.wait(10s)
  expect relay.contact("pat", "555 0100") == "OK" and relay.send("meg", "CALLBACKS") == "OK 0"
  for prospect in ["pat", "sam"] { relay.hang_up(prospect) }
  relay.make_ready("ann")
  expect relay.send("meg", "CALLBACKS") == "OK 1\n1 - {time} {acme}"
  expect relay.send("ann", "CALLBACKS") == "OK 0"
  for name in ["ann", "meg"] { expect relay.send(name, "DONE 1") == "ERR no_such_callback" }

  expect relay.send("ann", "ACCEPT 1") == "OK"
  for name in ["ann", "meg"] {
    expect relay.send(name, "CALLBACKS") == "OK 1\n1 ann {time} {acme}"
  }

  expect relay.send("ann", "CALLBACKS 1") == "OK 0" and relay.send("bob", "CALLBACKS") == "OK 0"
  expect relay.send("bob", "DONE 1") == "ERR no_such_callback"
  expect relay.send("meg", "DISCARD 1") == "ERR no_such_callback"
  (closer, line, reply, points) =
    each(("ann", "DONE 1", "OK", 52), ("meg", "DONE 1", "OK", 52), ("meg", "JUNK 1", "OK 52", 0))
  expect relay.send(closer, line) == reply and relay.points("ann") == points
  for name in ["ann", "meg"] {
    expect relay.send(name, "DONE 1") == "ERR no_such_callback"
    expect relay.send(name, "CALLBACKS") == "OK 0" and relay.send(name, "READ 1") == "OK 555 0100"
  }
}

test "a call that's live, or was accepted live, isn't a callback" {
  var relay = Relay.with_ready(["ann"])
  _ = relay.dial("pat", acme)
  expect relay.contact("pat", "555 0100") == "OK"
  if each(true, false) {
    expect relay.send("ann", "ACCEPT 1") == "OK"
    relay.hang_up("pat")
    expect not relay.send("ann", "WHY 1").contains("callback")
  }

  expect relay.send("meg", "CALLBACKS") == "OK 0"
  expect relay.send("meg", each("DONE 1", "DISCARD 1")) == "ERR no_such_callback"
}

test "a manager can discard a callback, which withdraws its offer and leaves no record" {
  var relay = Relay()
  relay.leave_callback(acme)
  relay.make_ready("bob")
  _ = relay.all_notices()
  expect relay.send("bob", "DISCARD 1") == "ERR managers_only"
  expect relay.send("meg", "DISCARD 1") == "OK" and relay.notices("bob") == "WITHDRAWN 1 discarded"
  expect relay.send("bob", "ACCEPT 1") == "ERR not_offered"
  for (line, reply) in [
    ("READ 1", "ERR no_contact"),
    ("FIND acme.com Acme", "OK new"),
    ("WHY 1", "ERR no_such_lead"),
    ("CALLBACKS", "OK 0"),
    ("DISCARD 1", "ERR no_such_callback"),
  ] {
    expect relay.send("meg", line) == reply
  }
}

test "accepted and unaccepted callbacks are listed together by number, 100 at a time" {
  var relay = Relay.with_ready(["ann"])
  relay.manage(["ACCOUNT cy globex.com Globex"])
  for id in 1..=120 {
    relay.leave_callback(if id % 10 == 0 { "globex.com 1 1 now Globex" } else { acme })
    if id % 10 != 0 { expect relay.send("ann", "ACCEPT {id}") == "OK" }
  }

  ids = List.filled_by(120, i => i + 1)
  expect listed(edit relay, "meg", "CALLBACKS") == ids[..100]
  expect listed(edit relay, "meg", "CALLBACKS 100") == ids[100..]
  own = ids.filter(id => id % 10 != 0)
  expect listed(edit relay, "ann", "CALLBACKS") == own[..100]
  expect listed(edit relay, "ann", "CALLBACKS {own[99]}") == own[100..]
}

// This follows README.md's steps.
test "a manager can see and end the hold by a callback whose owner is absent" {
  var relay = Relay()
  for call in ["gmail.com 1 1 now Acme", acme] { relay.leave_callback(call) }
  relay.make_ready("ann")
  expect relay.send("ann", "ACCEPT 1") == "OK"
  relay.manage(["LEAVE ann"])
  relay.wait(240h)
  relay.crash()
  relay.make_ready("bob")
  relay.dial_small("pat", "acme.com", "Acme Europe")
  expect relay.offers().is_empty()

  expect relay.send("meg", "CALLBACKS 1") == "OK 1\n2 - {time} {acme}"
  expect relay.send("meg", "FIND acme.com Acme") == "OK known account=1 by=name owner=ann backup=-"
  expect relay.send("meg", "TEAM").contains("\nann on_leave ")
  (line, offer) = each(
    ("COVER ann bob", "2 bob"),
    ("BACKUP 1 bob", "2 bob"),
    ("OWNER 1 bob", "2 bob"),
    ("DISCARD 2", "3 bob"),
  )
  relay.manage([line])
  expect relay.offers() == [offer]
  if offer == "2 bob" { expect relay.send("bob", "ACCEPT 2") == "OK" }
  expect relay.send("bob", "ACCEPT 3") == "OK" and relay.notices("pat") == "HELLO bob"
}
