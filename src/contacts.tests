import ./relay { Relay }

test "a waiting prospect may leave a contact, which whoever accepts the call can read" {
  var relay = Relay.with_ready(["ann"])
  _ = relay.dial("pat", "acme.com 300 20000 now Acme")
  expect relay.notices("ann").starts_with("OFFER 1 ")
  expect relay.contact("pat", "") == "ERR unknown_command"
  expect relay.contact("pat", "555 0100") == "OK" and relay.all_notices().is_empty()
  expect relay.send("ann", "READ 1") == "ERR no_contact"
  expect relay.send("ann", "ACCEPT 1") == "OK" and relay.notices("pat") == "HELLO ann"
  expect relay.contact("pat", "555 0199") == "ERR not_waiting"
  expect relay.send("ann", "READ 1") == "OK 555 0100"
}

test "a later contact replaces an earlier one, unless it's refused" {
  var relay = Relay()
  relay.dial_small("pat", "acme.com", "Acme")
  expect relay.contact("pat", "555 0100") == "OK"
  expect relay.contact("pat", "  jo@acme.com,  après 3pm ") == "OK"
  expect relay.contact("pat", "555\t0199") == "ERR bad_text"
  expect relay.send("meg", "READ 1") == "OK jo@acme.com,  après 3pm"
}

test "a contact that comes after the call was ended is refused" {
  var relay = Relay()
  relay.dial_small("pat", "acme.com", "Acme")
  relay.wait(5m)
  expect relay.contact("pat", "555 0100") == "ERR not_waiting"
  expect relay.send("meg", "READ 1") == "ERR no_contact"
}

test "owning the company doesn't let anyone read a contact, and a lead may have none" {
  var relay = Relay.with_ready(["ann"])
  relay.dial_small("pat", "acme.com", "Acme")
  expect relay.contact("pat", "555 0100") == "OK" and relay.send("ann", "ACCEPT 1") == "OK"
  expect relay.deal("acme.com 1 1 now Acme") == "ann"
  relay.manage(["OWNER 1 bob"])
  expect relay.send("bob", "READ 1") == "ERR no_contact"
  expect relay.send("ann", "READ 1") == "OK 555 0100"
  expect relay.send(each("ann", "meg"), "READ {each(0, 2, 3)}") == "ERR no_contact"
}
