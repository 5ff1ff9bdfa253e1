import sim
import ./relay { Domain, FirmName, Relay }

test "a call is offered to one salesperson at a time, until each has passed" {
  var relay = Relay.with_ready(["ann", "bob"])
  expect relay.dial("pat", "acme.com 300 20000 now Acme, Inc.") == "OK waiting"
  expect relay.notices("ann") == "OFFER 1 new 52 acme.com 300 20000 now Acme, Inc."
  expect relay.send("bob", "PASS 1") == "ERR not_offered"
  expect relay.send("ann", "PASS 1") == "OK"
  expect relay.offers() == ["1 bob"]
  expect relay.send("bob", "PASS 1") == "OK"
  expect relay.offers().is_empty()
  relay.make_ready("cy")
  expect relay.offers() == ["1 cy"]
}

test "a burst of new companies is spread out, and the rest wait in order" {
  var relay = Relay.with_ready(["ann", "bob"])
  for name in ["a", "b", "c", "d"] { relay.dial_small(name, "{name}.com", name) }
  expect relay.offers() == ["1 ann", "2 bob"]
  relay.hang_up("b")
  expect relay.notices("bob").contains("WITHDRAWN 2 hung_up\nOFFER 3 new")
}

test "an offer moves on when its salesperson is no longer available" {
  var relay = Relay.with_ready(["ann", "bob"])
  relay.dial_small("pat", "acme.com", "Acme")
  match each("away", "leave", "signed out") {
    "away" => expect relay.send("ann", "AWAY") == "OK"
    "leave" => relay.manage(["LEAVE ann"])
    else => relay.sign_out("ann")
  }

  expect relay.offers() == ["1 bob"]
}

test "a known company waits for its owner or backup, and nobody else gets it" {
  var relay = Relay.with_ready(["ann"])
  relay.manage(["ACCOUNT cy acme.com Acme", "BACKUP 1 bob"])
  relay.dial_small("pat", "acme.com", "Acme")
  expect relay.offers().is_empty()
  relay.make_ready("bob")
  expect relay.notices("bob").starts_with("OFFER 1 backup")
  relay.make_ready("cy")
  expect relay.offers() == ["1 bob"]
  expect relay.send("bob", "PASS 1") == "OK"
  expect relay.notices("cy").starts_with("OFFER 1 owner")
  expect relay.send("cy", "PASS 1") == "OK"
  expect relay.offers().is_empty()
}

test "an owner who is deciding on a new company is still offered their own" {
  var relay = Relay.with_ready(["ann"])
  relay.manage(["ACCOUNT ann acme.com Acme"])
  for name in ["globex", "acme", "initech"] { relay.dial_small(name, "{name}.com", name) }
  expect relay.offers() == ["1 ann", "2 ann"]
}

test "an open offer follows the company when a manager gives it to someone" {
  var relay = Relay.with_ready(["ann", "bob", "cy"])
  relay.dial_small("pat", "acme.com", "Acme")
  relay.manage(["ACCOUNT bob acme.com Acme"])
  expect relay.notices("ann").ends_with("WITHDRAWN 1 rerouted")
  expect relay.offers() == ["1 bob"]
  relay.manage(["OWNER 1 cy"])
  expect relay.offers() == ["1 cy"]
}

test "callers from one new company are held while one has an offer, but not once all have passed" {
  var relay = Relay.with_ready(["ann", "bob"])
  relay.dial_small("pat", "gmail.com", "Acme")
  relay.dial_small("sam", "acme.com", "ACME Inc")
  relay.dial_small("kim", "eu.acme.com", "Acme Europe")
  expect relay.offers() == ["1 ann"]
  for name in ["ann", "bob"] { expect relay.send(name, "PASS 1") == "OK" }
  expect relay.offers() == ["2 ann"]
}

// The first two have nothing in common, but the third has the name of one and the other's domain.
const acme_callers: List<Text> = [
  "gmail.com 1 1 now Acme",
  "acme.com 1 1 now Acme Europe",
  "acme.com 1 1 now Acme",
]

fn dial_acme(edit relay: Relay, caller: Int) {
  expect relay.dial("caller-{caller}", acme_callers[caller]) == "OK waiting"
}

test "callers who are linked only through a later one get one owner, who pays once" {
  var relay = Relay()
  for caller in 0..3 { dial_acme(edit relay, caller) }
  for name in ["ann", "bob"] { relay.make_ready(name) }
  for id in [1, 3, 2] {
    expect relay.offers() == ["{id} ann"]
    expect relay.send("ann", "ACCEPT {id}") == "OK"
  }

  expect relay.points("ann") == 8 and relay.points("bob") == 0
}

test "when a caller links two open offers, the later one is withdrawn until the link is gone" {
  var relay = Relay.with_ready(["ann", "bob"])
  for caller in 0..2 { dial_acme(edit relay, caller) }
  expect relay.offers() == ["1 ann", "2 bob"]
  dial_acme(edit relay, 2)
  expect relay.notices("bob").ends_with("WITHDRAWN 2 rerouted")
  expect relay.send("bob", "ACCEPT 2") == "ERR not_offered"
  relay.hang_up("caller-2")
  expect relay.offers() == ["1 ann", "2 bob"]
}

test "an offer of a new company is withdrawn when a caller links it to a known one" {
  var relay = Relay.with_ready(["ann", "bob"])
  for caller in 0..2 { dial_acme(edit relay, caller) }
  expect relay.send("ann", "ACCEPT 1") == "OK"
  dial_acme(edit relay, 2)
  expect relay.offers() == ["3 ann"]
  expect relay.send("ann", "ACCEPT 3") == "OK"
  expect relay.offers() == ["2 ann"]
}

// Cy owns Acme. Ann has Globex on offer when a prank gives Globex's domain and Acme's name.
fn prank_globex(ready: [Name]) -> Relay {
  var relay = Relay.with_ready(ready)
  relay.manage(["ACCOUNT cy acme.com Acme"])
  expect relay.dial("pat", "globex.com 300 20000 now Globex") == "OK waiting"
  expect relay.notices("ann") == "OFFER 1 new 52 globex.com 300 20000 now Globex"
  relay.dial_small("prank", "globex.com", "Acme")
  relay
}

test "an offer stands when a linked caller dials in for an owner who isn't there" {
  var relay = prank_globex(["ann", "bob"])
  expect relay.all_notices().is_empty()
  expect relay.send("ann", "ACCEPT 1") == "OK" and relay.points("ann") == 52
  expect relay.notices("ann") == "OFFER 2 owner 8 globex.com 1 1 now Acme"
}

test "a caller who was known from the start holds another back just while they're on offer" {
  var relay = prank_globex(["ann", "bob", "cy"])
  expect relay.notices("cy") == "OFFER 2 owner 8 globex.com 1 1 now Acme"
  expect relay.notices("ann") == "WITHDRAWN 1 rerouted"
  (answer, name, notice) = each(
    ("PASS", "ann", "OFFER 1 new 52 globex.com 300 20000 now Globex"),
    ("ACCEPT", "cy", "OFFER 1 owner 52 globex.com 300 20000 now Globex"),
  )
  expect relay.send("cy", "{answer} 2") == "OK"
  expect relay.notices(name) == notice and relay.offers() == ["1 {name}"]
}

test "a caller who was new on dialing in holds others back, even with no offer" {
  var relay = Relay()
  for caller in [0, 2, 1] { dial_acme(edit relay, caller) }
  for name in ["ann", "bob"] { relay.make_ready(name) }
  expect relay.send("ann", "ACCEPT 1") == "OK" and relay.send("ann", "AWAY") == "OK"
  expect relay.offers().is_empty()
  relay.make_ready("ann")
  for id in [2, 3] { expect relay.send("ann", "ACCEPT {id}") == "OK" }
  expect relay.notices("bob") == ""
  expect relay.points("ann") == 8 and relay.points("bob") == 0
}

type Crowd = List<(Domain, FirmName)> where it.size <= 7

// Everyone accepts but the passer.
fn answer_any_offer(edit relay: Relay, passer: Text?) {
  offers = relay.offers()
  [id, name] = offers[Sim.below(offers.size)].words().list() else panic("an offer is two words")
  expect relay.send(name, "{if passer == some(name) { "PASS" } else { "ACCEPT" }} {id}") == "OK"
}

test "whoever calls together, and in any order, callers with one domain or name get one owner" (
  crowd: Crowd,
  is_team_early: Bool,
) {
  team: List<Name> = ["ann", "bob", "cy"]
  var relay = Relay.with_ready(if is_team_early { team } else { [] })
  for i, (domain, firm) in crowd {
    relay.dial_small("caller-{i}", "{domain.name}.com", firm.name)
  }

  for name in team { relay.make_ready(name) }
  for _ in crowd { answer_any_offer(edit relay, passer: none) }

  greetings = List.filled_by(crowd.size, i => relay.notices("caller-{i}"))
  for i, (domain, firm) in crowd {
    expect greetings[i].starts_with("HELLO ")
    for j, other in crowd {
      are_linked = firm == other.1 or (domain == other.0 and domain is not :gmail)
      if are_linked { expect greetings[i] == greetings[j] }
    }
  }
}

test "whoever calls for an owner who takes no calls, all the other callers are served" (
  crowd: Crowd,
  owned: (Domain, FirmName),
) {
  var relay = Relay.with_ready(["ann", "bob", "cy"])
  relay.manage(["ACCOUNT cy {owned.0.name}.com {owned.1.name}"])
  match each("signed out", "on leave", "passing") {
    "signed out" => relay.sign_out("cy")
    "on leave" => relay.manage(["LEAVE cy"])
    else => {}
  }

  for i, (domain, firm) in crowd {
    relay.dial_small("caller-{i}", "{domain.name}.com", firm.name)
    if not relay.offers().is_empty() and Sim.below(3) == 0 { answer_any_offer(edit relay, "cy") }
  }

  while not relay.offers().is_empty() { answer_any_offer(edit relay, "cy") }
  for i, (domain, firm) in crowd {
    is_served = relay.notices("caller-{i}").starts_with("HELLO ")
    expect is_served or relay.send("meg", "FIND {domain.name}.com {firm.name}").contains("owner=cy")
  }
}

test "a malformed call is refused" {
  var relay = Relay()
  for (call, refusal) in [
    ("acme 1 1 now Acme", "bad_domain"),
    ("acme.com -1 1 now Acme", "bad_number"),
    ("acme.com 1 99999999999999999999 now Acme", "bad_number"),
    ("acme.com 1 1 soon Acme", "bad_timing"),
    ("acme.com 1 1 now", "bad_company"),
    ("acme.com 1 1", "unknown_command"),
  ] {
    expect relay.dial("pat", call) == "ERR {refusal}"
  }
}
