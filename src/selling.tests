import ./relay { Relay }

test "accepting a new company wins it, and costs its points" {
  var relay = Relay.with_ready(["ann", "bob"])
  _ = relay.dial("pat", "acme.com 300 20000 now Acme")
  expect relay.send("bob", "ACCEPT 1") == "ERR not_offered"
  expect relay.send("ann", "ACCEPT 1") == "OK"
  expect relay.send("ann", "ACCEPT 1") == "ERR not_offered"
  expect relay.notices("pat") == "HELLO ann"
  expect relay.send("bob", "ACCOUNTS") == "OK 1\n1 owner=ann backup=- acme.com Acme"
  expect relay.send("bob", "TEAM") == """
    OK 3
    ann ready points=52 behind=-34.67 cover=-
    bob ready points=0 behind=17.33 cover=-
    cy signed_out points=0 behind=17.33 cover=-
    """
}

test "leads are dealt by value, and not by count" {
  var relay = Relay.with_ready(["ann", "bob"])
  expect relay.deal("big.com 50 1000 now Big") == "ann"  // 28 points
  takers = ["a", "b", "c", "d", "e"].map(name => relay.deal("{name}.com 1 1 now {name}"))
  expect takers == ["bob", "bob", "bob", "bob", "ann"]
}

test "time signed out is caught up, and time on leave isn't" {
  var relay = Relay.with_ready(["ann"])
  relay.manage(["LEAVE cy"])
  for name in ["a", "b", "c"] { expect relay.deal("{name}.com 1 1 now {name}") == "ann" }
  relay.manage(["RETURN cy"])
  relay.make_ready("cy")
  expect ["d", "e"].map(name => relay.deal("{name}.com 1 1 now {name}")) == ["ann", "cy"]

  expect relay.send("cy", "AWAY") == "OK"
  relay.make_ready("bob")
  takers = ["f", "g", "h", "i", "j"].map(name => relay.deal("{name}.com 1 1 now {name}"))
  expect takers == ["bob", "bob", "bob", "bob", "ann"]
}

test "callers who were held go to the winner at no cost, by whichever key they share" {
  var relay = Relay.with_ready(["ann", "bob"])
  relay.dial_small("pat", "gmail.com", "Acme")
  relay.dial_small("sam", "acme.com", "ACME Inc")
  relay.dial_small("kim", "eu.acme.com", "Acme Europe")
  for id in 1..=3 {
    expect relay.offers() == ["{id} ann"]
    expect relay.send("ann", "ACCEPT {id}") == "OK"
  }

  expect relay.points("ann") == 8
  expect relay.send("bob", "FIND gmail.com Acme Europe").starts_with("OK known account=1 by=name")
}

test "a backup who takes a call neither pays for the company nor wins it" {
  var relay = Relay.with_ready(["bob"])
  relay.manage(["ACCOUNT ann acme.com Acme", "COVER ann bob"])
  expect relay.deal("acme.com 1 1 now Acme") == "bob"
  expect relay.points("bob") == 0
  relay.make_ready("ann")
  expect relay.deal("acme.com 1 1 now Acme") == "ann"
}

test "a caller whom nobody accepted teaches the relay nothing" {
  var relay = Relay.with_ready(["ann"])
  relay.manage(["ACCOUNT ann acme.com Acme"])
  relay.dial_small("prankster", "globex.com", "Acme")
  relay.hang_up("prankster")
  expect relay.send("ann", "FIND globex.com Globex") == "OK new"
}

test "a manager can split off a company that was matched by its name" {
  var relay = Relay.with_ready(["ann", "bob"])
  expect relay.deal("delta.com 1 1 now Delta") == "ann"
  expect relay.deal("deltafaucet.com 1 1 now Delta") == "ann"
  relay.manage(["ACCOUNT bob deltafaucet.com Delta"])
  expect relay.deal("deltafaucet.com 1 1 now Delta") == "bob"
  expect relay.deal("delta.com 1 1 now Delta") == "ann"
}

test "a colleague's leave can cut someone else's catch-up short" {
  var relay = Relay.with_ready(["ann"])
  relay.manage(["LEAVE cy"])
  for n in 0..9 {
    expect relay.deal("c{n}.com 1000 250000 now Firm {n}") == "ann"
  }

  relay.manage(["RETURN cy"])
  for name in ["bob", "cy"] { relay.make_ready(name) }
  for n in 9..18 { _ = relay.deal("c{n}.com 1000 250000 now Firm {n}") }
  expect relay.points("ann") == 900 and relay.points("bob") == 600
  expect relay.send("meg", "TEAM").count("behind=0.00") == 3
}
