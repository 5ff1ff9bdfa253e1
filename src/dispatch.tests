import ./relay { Relay }

test "a call is offered to one salesperson at a time, until each has passed" {
  var relay = Relay.with_ready(["ann", "bob"])
  expect relay.dial("pat", "acme.com 300 20000 now Acme, Inc.") == "OK waiting"
  expect relay.notices("ann") == "OFFER 1 new 52 acme.com 300 20000 now Acme, Inc."
  expect relay.send("bob", "PASS 1") == "ERR not_offered"
  expect relay.send("ann", "PASS 1") == "OK"
  expect relay.offers() == ["1 bob"]
  expect relay.send("bob", "PASS 1") == "OK"
  expect relay.offers().is_empty()
  relay.make_ready("cy")
  expect relay.offers() == ["1 cy"]
}

test "a burst of new companies is spread out, and the rest wait in order" {
  var relay = Relay.with_ready(["ann", "bob"])
  for name in ["a", "b", "c", "d"] { relay.dial_small(name, "{name}.com", name) }
  expect relay.offers() == ["1 ann", "2 bob"]
  relay.hang_up("b")
  expect relay.notices("bob").contains("WITHDRAWN 2 hung_up\nOFFER 3 new")
}

test "an offer moves on when its salesperson is no longer available" {
  var relay = Relay.with_ready(["ann", "bob"])
  relay.dial_small("pat", "acme.com", "Acme")
  match each("away", "leave", "signed out") {
    "away" => expect relay.send("ann", "AWAY") == "OK"
    "leave" => relay.manage(["LEAVE ann"])
    else => relay.sign_out("ann")
  }

  expect relay.offers() == ["1 bob"]
}

test "a known company waits for its owner or backup, and nobody else gets it" {
  var relay = Relay.with_ready(["ann"])
  relay.manage(["ACCOUNT cy acme.com Acme", "BACKUP 1 bob"])
  relay.dial_small("pat", "acme.com", "Acme")
  expect relay.offers().is_empty()
  relay.make_ready("bob")
  expect relay.notices("bob").starts_with("OFFER 1 backup")
  relay.make_ready("cy")
  expect relay.offers() == ["1 bob"]
  expect relay.send("bob", "PASS 1") == "OK"
  expect relay.notices("cy").starts_with("OFFER 1 owner")
  expect relay.send("cy", "PASS 1") == "OK"
  expect relay.offers().is_empty()
}

test "an owner who is deciding on a new company is still offered their own" {
  var relay = Relay.with_ready(["ann"])
  relay.manage(["ACCOUNT ann acme.com Acme"])
  for name in ["globex", "acme", "initech"] { relay.dial_small(name, "{name}.com", name) }
  expect relay.offers() == ["1 ann", "2 ann"]
}

test "an open offer follows the company when a manager gives it to someone" {
  var relay = Relay.with_ready(["ann", "bob", "cy"])
  relay.dial_small("pat", "acme.com", "Acme")
  relay.manage(["ACCOUNT bob acme.com Acme"])
  expect relay.notices("ann").ends_with("WITHDRAWN 1 rerouted")
  expect relay.offers() == ["1 bob"]
  relay.manage(["OWNER 1 cy"])
  expect relay.offers() == ["1 cy"]
}

test "callers from one new company are held while one has an offer, but not once all have passed" {
  var relay = Relay.with_ready(["ann", "bob"])
  relay.dial_small("pat", "gmail.com", "Acme")
  relay.dial_small("sam", "acme.com", "ACME Inc")
  relay.dial_small("kim", "eu.acme.com", "Acme Europe")
  expect relay.offers() == ["1 ann"]
  for name in ["ann", "bob"] { expect relay.send(name, "PASS 1") == "OK" }
  expect relay.offers() == ["2 ann"]
}

test "a malformed call is refused" {
  var relay = Relay()
  for (call, refusal) in [
    ("acme 1 1 now Acme", "bad_domain"),
    ("acme.com -1 1 now Acme", "bad_number"),
    ("acme.com 1 99999999999999999999 now Acme", "bad_number"),
    ("acme.com 1 1 soon Acme", "bad_timing"),
    ("acme.com 1 1 now", "bad_company"),
    ("acme.com 1 1", "unknown_command"),
  ] {
    expect relay.dial("pat", call) == "ERR {refusal}"
  }
}
