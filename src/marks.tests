import sim
import ./relay { FirmName, Relay }

test "a domain is marked as a caller's is reduced, and the marks are listed in order" {
  var relay = Relay()
  for (line, reply) in [
    ("SHARE sbcglobal.net", "OK sbcglobal.net"),
    ("SHARE leeds.nhs.uk", "OK nhs.uk"),
    ("SHARE Guys.NHS.uk", "OK nhs.uk"),
    ("SHARE mail.isp.co.uk", "OK isp.co.uk"),
    ("SHARED", "OK 3\nisp.co.uk\nnhs.uk\nsbcglobal.net"),
    ("UNSHARE york.nhs.uk", "OK nhs.uk"),
    ("UNSHARE nhs.uk", "OK nhs.uk"),
  ] {
    expect relay.send("meg", line) == reply
  }

  expect relay.send("ann", "SHARED") == "OK 2\nisp.co.uk\nsbcglobal.net"
}

test "only a manager changes the marks, and not for a malformed or personal domain" {
  var relay = Relay()
  for (name, line, reply) in [
    ("ann", "SHARE acme.com", "ERR managers_only"),
    ("ann", "UNSHARE acme.com", "ERR managers_only"),
    ("meg", "SHARE gmail.com", "ERR personal_domain"),
    ("meg", "SHARE mail.GMAIL.com", "ERR personal_domain"),
    ("meg", "UNSHARE yahoo.co.uk", "ERR personal_domain"),
    ("meg", "SHARE nodot", "ERR bad_domain"),
    ("meg", "UNSHARE a..com", "ERR bad_domain"),
    ("meg", "SHARE a.com b.com", "ERR unknown_command"),
    ("meg", "UNSHARE acme.com", "OK acme.com"),
  ] {
    expect relay.send(name, line) == reply
    expect relay.send(name, "SHARED") == "OK 0"
  }
}

// Ann wins Guy's Hospital and Bob wins Leeds Hospitals, while nhs.uk is marked.
fn deal_two_hospitals() -> Relay {
  var relay = Relay.with_ready(["ann", "bob"])
  expect relay.send("meg", "SHARE guys.nhs.uk") == "OK nhs.uk"
  for (name, id, call) in [
    ("ann", 1, "guys.nhs.uk 5000 90000 now Guy's Hospital"),
    ("bob", 2, "leeds.nhs.uk 5000 90000 now Leeds Hospitals"),
  ] {
    expect relay.dial("caller-{id}", call) == "OK waiting"
    expect relay.notices(name) == "OFFER {id} new 80 {call}"
  }

  expect relay.send("ann", "ACCEPT 1") == "OK" and relay.send("bob", "ACCEPT 2") == "OK"
  relay
}

test "two companies at a marked domain are dealt and paid for apart, and known by name" {
  var relay = deal_two_hospitals()
  expect relay.points("ann") == 80 and relay.points("bob") == 80
  relay.dial_small("kim", "nhs.uk", "Leeds Hospitals Ltd")
  expect relay.notices("bob") == "OFFER 3 owner 8 nhs.uk 1 1 now Leeds Hospitals Ltd"
}

test "once a domain is unmarked, it matches the oldest account that was made meanwhile" {
  var relay = deal_two_hospitals()
  expect relay.send("ann", "FIND york.nhs.uk York") == "OK new"
  relay.manage(["UNSHARE nhs.uk"])
  expect relay.send("ann", "FIND york.nhs.uk York")
    == "OK known account=1 by=domain owner=ann backup=-"
  expect relay.send("meg", "ACCOUNT cy york.nhs.uk York") == "ERR exists"
}

test "marking a domain lets a manager split its companies, and leaves the books as they were" {
  var relay = Relay.with_ready(["ann", "bob"])
  expect relay.deal("sbcglobal.net 3 500 now Joe's Plumbing") == "ann"
  expect relay.deal("sbcglobal.net 300 20000 now Mary's Bakery") == "ann"
  _ = relay.all_notices()
  explanations = [relay.send("meg", "WHY 1"), relay.send("meg", "WHY 2")]
  expect relay.dial("lee", "sbcglobal.net 300 20000 now Lee Roofing") == "OK waiting"
  expect relay.notices("ann") == "OFFER 3 owner 52 sbcglobal.net 300 20000 now Lee Roofing"

  relay.manage(["SHARE sbcglobal.net"])
  expect relay.notices("ann") == "WITHDRAWN 3 rerouted"
  expect relay.notices("bob") == "OFFER 3 new 52 sbcglobal.net 300 20000 now Lee Roofing"
  find = "FIND sbcglobal.net Mary's Bakery"
  expect relay.send("meg", find) == "OK known account=1 by=name owner=ann backup=-"
  expect relay.send("meg", "ACCOUNT bob sbcglobal.net Mary's Bakery") == "OK 2"
  expect relay.send("meg", find) == "OK known account=2 by=name owner=bob backup=-"
  expect relay.points("ann") == 8
  expect [relay.send("meg", "WHY 1"), relay.send("meg", "WHY 2")] == explanations
}

test "a lead that was accepted while its domain was marked matches once it's unmarked" {
  var relay = Relay.with_ready(["ann"])
  relay.manage(["ACCOUNT ann acme.com Acme", "SHARE acme.de"])
  expect relay.deal("acme.de 1 1 now Acme") == "ann"
  expect relay.send("ann", "FIND acme.de Other") == "OK new"
  relay.manage(["UNSHARE acme.de"])
  expect relay.send("ann", "FIND acme.de Other").starts_with("OK known account=1 by=domain ")
}

test "waiting callers are unlinked and linked again as soon as the mark changes" {
  var relay = Relay.with_ready(["ann", "bob"])
  for name in ["guys", "leeds"] { relay.dial_small(name, "{name}.nhs.uk", name) }
  expect relay.offers() == ["1 ann"]
  relay.manage(["SHARE nhs.uk"])
  expect relay.offers() == ["1 ann", "2 bob"]
  relay.manage(["UNSHARE nhs.uk"])
  expect relay.offers() == ["1 ann"] and relay.notices("bob").ends_with("WITHDRAWN 2 rerouted")
}

test "a caller whom a mark made new for a while is no longer known from the start" {
  var relay = Relay()
  relay.manage(["ACCOUNT cy acme.com Acme"])
  for domain in ["acme.com", "gmail.com"] { relay.dial_small(domain, domain, "Roadrunner") }
  was_marked = each(false, true)
  if was_marked { relay.manage(["SHARE acme.com", "UNSHARE acme.com"]) }
  relay.make_ready("ann")
  expect relay.offers().is_empty() == was_marked
}

type Site = shared | red | green

// Takes the same steps on two relays. Where one is given the marked domain, the other gets
// gmail.com.
fn follow_personal_twin(mark: Str, domains: [Text]) {
  var marked = Relay.with_ready(["ann", "bob"]), twin = Relay.with_ready(["ann", "bob"])
  marked.manage(["SHARE {mark}"])
  var calls = 0
  for _ in 0..30 {
    (site, firm) = (sim.one_of(Site.all), sim.one_of(FirmName.all).name)
    (domain, twin_domain): (Text, Text) = if site is :shared {
      (domains[Sim.below(domains.size)], "gmail.com")
    } else {
      ("{site.name}.com", "{site.name}.com")
    }

    (name, id) = (sim.one_of(["ann", "bob"]), max(calls - Sim.below(4), 0))
    (sender, line): (Text, Text) = match Sim.below(8) {
      0 => ("meg", "ACCOUNT {name} DOMAIN {firm}")
      1 => ("meg", "JUNK {id}")
      2 => (name, "FIND DOMAIN {firm}")
      else => (name, "ACCEPT {id}")
    }

    if Sim.below(4) == 0 {
      calls += 1
      marked.dial_small("caller-{calls}", domain, firm)
      twin.dial_small("caller-{calls}", twin_domain, firm)
    }

    reply = marked.send(sender, line.replace("DOMAIN", domain))
    expect reply == twin.send(sender, line.replace("DOMAIN", twin_domain))
    expect marked.offers() == twin.offers()
    expect marked.send("meg", "TEAM") == twin.send("meg", "TEAM")
  }
}

test "a marked domain and its subdomains say no more about a caller than gmail.com does" {
  mark = each("nhs.uk", "isp.co.uk", "co.uk")
  simulate(() => follow_personal_twin(mark, [mark, "a.{mark}", "b.{mark}", "www.b.{mark}"]))
}
