import sim
import ./relay { Domain, FirmName, Relay }

test "a company is matched by its domain first, and then by its name" {
  var relay = Relay()
  expect relay.send("meg", "ACCOUNT ann acme.com Acme, Inc.") == "OK 1"
  expect relay.send("meg", "ACCOUNT bob globex.com Globex") == "OK 2"
  expect relay.send("meg", "ACCOUNT cy gmail.com Joe's Cafe") == "OK 3"
  for (company, reply) in [
    ("eu.acme.com Roadrunner", "known account=1 by=domain owner=ann backup=-"),
    ("acme.com Globex", "known account=1 by=domain owner=ann backup=-"),
    ("gmail.com ACME", "known account=1 by=name owner=ann backup=-"),
    ("globex.de Globex GmbH", "known account=2 by=name owner=bob backup=-"),
    ("yahoo.com Joes Café", "known account=3 by=name owner=cy backup=-"),
    ("gmail.com Initech", "new"),
    ("notacme.com Acme Widgets", "new"),
  ] {
    expect relay.send("cy", "FIND {company}") == "OK {reply}"
  }
}

test "an account's own backup comes before its owner's cover" {
  var relay = Relay()
  relay.manage(["ACCOUNT ann acme.com Acme", "COVER ann bob"])
  expect relay.send("ann", "FIND acme.com Acme").ends_with("owner=ann backup=bob")
  relay.manage(["BACKUP 1 cy"])
  expect relay.send("ann", "FIND acme.com Acme").ends_with("owner=ann backup=cy")
  relay.manage(["BACKUP 1 -", "OWNER 1 cy"])
  expect relay.send("ann", "FIND acme.com Acme").ends_with("owner=cy backup=-")
}

test "a company that was moved to its backup goes to their cover while they're on leave" {
  var relay = Relay.with_ready(["cy"])
  relay.manage(["ACCOUNT ann acme.com Acme", "BACKUP 1 bob", "OWNER 1 bob"])
  relay.manage(["COVER bob cy", "LEAVE bob"])
  relay.dial_small("pat", "acme.com", "Acme")
  expect relay.notices("cy") == "OFFER 1 backup 8 acme.com 1 1 now Acme"
  expect relay.send("cy", "ACCEPT 1") == "OK"
}

test "only a manager can change owners, backups or leave" {
  var relay = Relay()
  relay.manage(["ACCOUNT ann acme.com Acme"])
  line = each("ACCOUNT bob b.com B", "OWNER 1 bob", "BACKUP 1 bob", "COVER ann bob", "LEAVE ann")
  expect relay.send("bob", line) == "ERR managers_only"
}

test "a refused command is told why" {
  var relay = Relay()
  relay.manage(["ACCOUNT ann acme.com Acme"])
  for (line, refusal) in [
    ("ACCOUNT bob www.acme.com Other", "exists"),
    ("ACCOUNT bob gmail.com Acme Ltd", "exists"),
    ("ACCOUNT meg b.com B", "no_such_name"),
    ("ACCOUNT bob b.com", "bad_company"),
    ("ACCOUNT bob b B", "bad_domain"),
    ("OWNER 2 bob", "no_such_account"),
    ("OWNER 1 zed", "no_such_name"),
    ("OWNER x bob", "bad_number"),
    ("BACKUP 1 zed", "no_such_name"),
    ("COVER ann Zed", "no_such_name"),
    ("LEAVE zed", "no_such_name"),
    ("LEAVE", "unknown_command"),
  ] {
    expect relay.send("meg", line) == "ERR {refusal}"
  }
}

test "accounts are listed 100 at a time" {
  var relay = Relay()
  for n in 1..=101 { relay.manage(["ACCOUNT ann c{n}.com Company {n}"]) }
  expect relay.send("bob", "ACCOUNTS").ends_with("\n100 owner=ann backup=- c100.com Company 100")
  expect relay.send("bob", "ACCOUNTS 100") == "OK 1\n101 owner=ann backup=- c101.com Company 101"
}

test "ruling a lead junk refunds what it cost, once, and only a manager can do it" {
  var relay = Relay.with_ready(["ann", "bob"])
  expect relay.deal("a.com 1 1 now A") == "ann" and relay.deal("b.com 1 1 now B") == "bob"
  before = relay.send("meg", "TEAM")
  expect relay.deal("junk.com 5000 900000 now Junk") == "ann"
  expect relay.send("ann", "JUNK 3") == "ERR managers_only"
  expect relay.send("meg", "JUNK 3") == "OK 100"
  expect relay.send("meg", "JUNK 3") == "ERR already_junk"
  expect relay.send("meg", "JUNK 4") == "ERR no_such_lead"
  expect relay.send("meg", "TEAM") == before
}

test "the refund goes to whoever paid, though the company has changed hands" {
  var relay = Relay.with_ready(["ann"])
  expect relay.deal("acme.com 1 1 now Acme") == "ann"
  relay.manage(["OWNER 1 bob", "LEAVE ann", "JUNK 1"])
  expect relay.points("ann") == 0 and relay.points("bob") == 0
  expect relay.send("meg", "FIND acme.com Acme").contains("owner=bob")
}

test "a company that was won is forgotten once all of its leads are junk, and is dealt afresh" {
  var relay = Relay.with_ready(["ann"])
  for _ in 0..2 { expect relay.deal("acme.com 1 1 now Acme") == "ann" }
  expect relay.send("meg", "JUNK 1") == "OK 8"
  expect relay.send("meg", "FIND acme.com Acme").contains("owner=ann")
  expect relay.send("meg", "JUNK 2") == "OK 0"
  expect relay.send("meg", "ACCOUNTS") == "OK 0"
  expect relay.send("meg", "OWNER 1 bob") == "ERR no_such_account"
  expect relay.deal("acme.com 1 1 year Acme") == "ann" and relay.points("ann") == 4
}

test "a junk lead's domain no longer points to the account that it named" {
  var relay = Relay.with_ready(["ann"])
  relay.manage(["ACCOUNT ann acme.com Acme"])
  expect relay.deal("globex.com 1 1 now Acme") == "ann"
  expect relay.send("meg", "FIND globex.com Globex").contains("account=1")
  expect relay.send("meg", "JUNK 1") == "OK 0"
  expect relay.send("meg", "FIND globex.com Globex") == "OK new"
  expect relay.send("meg", "FIND acme.com Acme").contains("account=1")
}

test "a manager can see in WHY that a false call attached a domain, and split it off" {
  var relay = Relay.with_ready(["ann"])
  relay.manage(["ACCOUNT ann acme.com Acme"])
  for name in ["Acme", "BigCo"] { expect relay.deal("bigco.com 1 1 now {name}") == "ann" }
  expect relay.send("meg", "WHY 1").contains("\nlead 1 bigco.com 1 1 now Acme\n")
  expect relay.send("meg", "WHY 1").contains("\ncompany known account=1 by=name ")
  expect relay.send("meg", "WHY 2").contains("\ncompany known account=1 by=domain ")
  relay.manage(["JUNK 1"])
  expect relay.send("meg", "FIND bigco.com Other").contains("account=1")
  relay.manage(["ACCOUNT bob bigco.com BigCo"])
  for company in ["bigco.com Other", "gmail.com BigCo"] {
    expect relay.send("meg", "FIND {company}").contains("account=2")
  }
}

test "the junk lead that won an account no longer sends another company to its owner" {
  var relay = Relay.with_ready(["ann", "bob"])
  expect relay.deal("globex.com 1 1 now Acme") == "ann"
  expect relay.deal("acme.com 1 1 now Acme") == "ann"
  expect relay.send("meg", "JUNK 1") == "OK 8"
  expect relay.send("meg", "FIND globex.com Globex") == "OK new"
  expect relay.send("meg", "ACCOUNTS") == "OK 1\n1 owner=ann backup=- acme.com Acme"
  expect relay.send("meg", "ACCOUNT bob globex.com Globex") == "OK 2"
}

test "unless a manager says so, a domain or a name is known just if a genuine lead gave it" {
  simulate(deal_and_rule_junk)
}

fn deal_and_rule_junk() {
  var relay = Relay.with_ready(["ann", "bob"]), genuine = Map<Int, (Domain, FirmName)>(), calls = 0
  for _ in 0..20 {
    if Sim.below(5) < genuine.size {
      id = genuine.keys()[Sim.below(genuine.size)]
      relay.manage(["JUNK {id}"])
      _ = genuine.swap_remove(id)
    } else {
      lead = (sim.one_of(Domain.all), sim.one_of(FirmName.all))
      _ = relay.deal("{lead.0.name}.com 1 1 now {lead.1.name}")
      calls += 1
      genuine[calls] = lead
    }

    for domain in Domain.all {
      is_known = relay.send("meg", "FIND {domain.name}.com Other") != "OK new"
      expect is_known == (domain is not :gmail and genuine.any((_, lead) => lead.0 == domain))
    }

    for firm in FirmName.all {
      is_known = relay.send("meg", "FIND other.com {firm.name}") != "OK new"
      expect is_known == genuine.any((_, lead) => lead.1 == firm)
    }
  }
}

// ## What ACCOUNTS lists

// Ann accepts a call from each domain and name in turn.
fn after_calls(callers: [(Str, Str)]) -> Relay {
  var relay = Relay.with_ready(["ann"])
  for (domain, name) in callers { expect relay.deal("{domain} 300 20000 now {name}") == "ann" }
  relay
}

test "a moved company keeps its listed domain and name, whatever is ruled junk later" {
  var relay = after_calls([("acme.io", "Acme Labs"), ("acme.io", "Acme"), ("acme.com", "Acme")])
  relay.manage(["JUNK 1", "JUNK 2", "OWNER 1 bob", "JUNK 3"])
  expect relay.send("meg", "ACCOUNTS") == "OK 1\n1 owner=bob backup=- acme.com Acme"
  for (company, clue) in [("acme.com Acme Labs", "domain"), ("gmail.com Acme", "name")] {
    expect relay.send("meg", "FIND {company}") == "OK known account=1 by={clue} owner=bob backup=-"
  }

  expect relay.send("meg", "FIND acme.io Acme Labs") == "OK new"
  relay.make_ready("bob")
  expect relay.dial("pat", "acme.com 300 20000 now Acme") == "OK waiting"
  expect relay.notices("bob") == "OFFER 4 owner 52 acme.com 300 20000 now Acme"
  expect relay.send("bob", "ACCEPT 4") == "OK" and relay.points("bob") == 0
}

test "each junk ruling brings a won company's listing up to date, and it can't be added again" {
  var relay =
    after_calls(["prank.com", "bigco.com", "acme.com", "gmail.com"].map(it => (it, "Acme")))
  relay.manage(["JUNK 1", "JUNK 2"])
  expect relay.send("meg", "ACCOUNTS") == "OK 1\n1 owner=ann backup=- acme.com Acme"
  expect relay.send("meg", "FIND bigco.com BigCo") == "OK new"
  expect relay.send("meg", "ACCOUNT bob acme.com Acme") == "ERR exists"
}

test "a listing takes no caller from another account" {
  var relay = after_calls([("acme.com", "Prank")])
  relay.manage(["ACCOUNT cy globex.com Globex"])
  expect relay.deal("acme.com 300 20000 now Globex") == "ann"
  for line in ["JUNK 1", "OWNER 1 bob", "JUNK 2"] {
    relay.manage([line])
    expect relay.send("meg", "FIND gmail.com Globex")
      == "OK known account=2 by=name owner=cy backup=-"
  }
}

test "a domain that isn't listed can be given an account of its own" {
  var relay = after_calls([("acme.com", "Acme"), ("bigco.com", "Acme")])
  expect relay.send("meg", "ACCOUNT bob bigco.com BigCo") == "OK 2"
}

test "a personal domain stays listed only if it won the company, and a genuine lead gave it" {
  (last, listed) = each(("gmail.com", "gmail.com"), ("yahoo.com", "acme.com"))
  var relay = after_calls(["gmail.com", "acme.com", last].map(it => (it, "Acme")))
  relay.manage(["JUNK 1"])
  expect relay.send("meg", "ACCOUNTS") == "OK 1\n1 owner=ann backup=- {listed} Acme"

  relay = after_calls(["prank.com", "gmail.com", "acme.com", last].map(it => (it, "Acme")))
  relay.manage(["JUNK 1", "JUNK 2"])
  expect relay.send("meg", "ACCOUNTS") == "OK 1\n1 owner=ann backup=- acme.com Acme"
}

test "once the winning domain is listed again, it stays while a genuine lead gave it" {
  (won, other) = each(("acme.com", "gmail.com"), ("gmail.com", "yahoo.com"))
  var relay = after_calls([(won, "Acme"), ("prank.com", "Acme")])
  relay.manage(["JUNK 1"])
  relay.dial_small("pat", other, "Acme")
  relay.dial_small("sam", won, "Acme")
  expect relay.send("ann", "ACCEPT 4") == "OK"
  relay.manage(["JUNK 2"])

  // Lead 3 is now the earliest genuine one.
  expect relay.send("ann", "ACCEPT 3") == "OK" and relay.deal("prank.com 1 1 now Acme") == "ann"
  relay.manage(["JUNK 5"])
  expect relay.send("meg", "ACCOUNTS") == "OK 1\n1 owner=ann backup=- {won} Acme"
  relay.manage(["JUNK 4"])
  expect relay.send("meg", "ACCOUNTS") == "OK 1\n1 owner=ann backup=- {other} Acme"
}

test "a moved company's relisted domain still comes before a name" {
  var relay = after_calls([("gmail.com", "Acme"), ("acme.com", "Acme")])
  for line in ["ACCOUNT cy globex.com Globex", "JUNK 1", "OWNER 1 bob", "JUNK 2"] {
    relay.manage([line])
    expect relay.send("meg", "FIND acme.com Globex").starts_with("OK known account=1 by=domain ")
  }
}

// Each account's domain and name, by its number.
fn listings(edit relay: Relay) -> Map<Text, (Text, Text)> {
  var listed = Map<Text, (Text, Text)>()
  for line in relay.send("meg", "ACCOUNTS").lines()[1..] {
    [id, _, _, domain, name] = line.words().list() else panic("each name is one word")
    listed[id] = (domain, name)
  }

  listed
}

// The account that each possible caller would match.
fn destinations(edit relay: Relay) -> List<Text> {
  var found = List<Text>()
  for domain in Domain.all {
    for firm in FirmName.all {
      found.push(relay.send("meg", "FIND {domain.name}.com {firm.name}").cut_text(" owner=").0)
    }
  }

  found
}

test "whatever is dealt, moved or ruled junk, a listed company is known and can't be added again" {
  simulate(() => {
    var relay = Relay.with_ready(["ann", "bob"]), genuine = List<Int>(), calls = 0
    var moved = Map<Text, (Text, Text)>()
    for _ in 0..30 {
      if Sim.below(7) < genuine.size {
        relay.manage(["JUNK {genuine.remove(Sim.below(min(genuine.size, 2)))}"])
      } else if Sim.below(5) == 0 and listings(edit relay).entry_list().last() is some(newest) {
        before = destinations(edit relay)
        relay.manage(["OWNER {newest.key} bob"])
        expect destinations(edit relay) == before
        moved[newest.key] = newest.value
      } else {
        _ = relay.deal("{sim.one_of(Domain.all).name}.com 1 1 now {sim.one_of(FirmName.all).name}")
        calls += 1
        genuine.push(calls)
      }

      listed = listings(edit relay)
      for id, company in moved { expect listed.get(id) == some(company) }
      for _, (domain, name) in listed {
        expect relay.send("meg", "FIND other.com {name}") != "OK new"
        expect domain == "gmail.com" or relay.send("meg", "FIND {domain} Other") != "OK new"
        expect relay.send("meg", "ACCOUNT cy {domain} {name}") == "ERR exists"
        expect relay.send("meg", "ACCOUNT cy gmail.com {name}") == "ERR exists"
      }
    }
  })
}
