import ./relay { Relay }

test "an unanswered offer moves on after 30 seconds, and its salesperson is marked away" {
  var relay = Relay.with_ready(["ann", "bob"])
  relay.dial_small("pat", "acme.com", "Acme")
  relay.wait(29s)
  expect relay.offers() == ["1 ann"]
  relay.wait(1s)
  expect relay.offers() == ["1 bob"]
  expect relay.notices("ann").ends_with("\nWITHDRAWN 1 no_answer\nAWAY")
  expect relay.send("ann", "ACCEPT 1") == "ERR not_offered"

  // Missing an offer isn't passing it.
  expect relay.send("bob", "PASS 1") == "OK"
  expect relay.offers().is_empty()
  relay.make_ready("ann")
  expect relay.offers() == ["1 ann"]
}

test "a prospect whom nobody takes in five minutes is told so" {
  var relay = Relay()
  relay.dial_small("pat", "acme.com", "Acme")
  relay.wait(299s)
  expect relay.notices("pat") == ""
  relay.wait(1s)
  expect relay.notices("pat") == "BYE nobody_available"
  relay.make_ready("ann")
  expect relay.offers().is_empty()
}

test "an offer made at the last moment can still be accepted" {
  var relay = Relay()
  relay.dial_small("pat", "acme.com", "Acme")
  relay.wait(299s)
  relay.make_ready("ann")
  relay.wait(29s)
  expect relay.send("ann", "ACCEPT 1") == "OK"
  relay.wait(1h)
  expect relay.notices("pat") == "HELLO ann"
}

test "someone who misses two offers is marked away once, and later offers keep their time" {
  var relay = Relay.with_ready(["ann", "bob"])
  relay.manage(["ACCOUNT ann acme.com Acme", "ACCOUNT bob globex.com Globex"])
  for name in ["pat", "sam"] { relay.dial_small(name, "acme.com", "Acme") }
  relay.wait(10s)
  relay.dial_small("kim", "globex.com", "Globex")
  relay.wait(20s)
  expect relay.notices("ann").ends_with("\nWITHDRAWN 1 no_answer\nAWAY\nWITHDRAWN 2 no_answer")
  expect relay.offers() == ["3 bob"]
}
