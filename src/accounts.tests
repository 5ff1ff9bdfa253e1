// How the accounts that were saved as version 1 behave.
import sim
import ./relay { Relay }

test "a junk lead's domain that older data still lists matches nobody, and can be won" {
  var relay = Relay.with_ready(["bob"])
  listed = Company { ..Company.parse("bigco.com", "Acme"), domain_key: none }
  saved = AccountV1 { company: listed, owner: "ann", tenure: :won }
  _ = relay.state.accounts.add(Account.upgrade(saved))
  expect relay.deal("bigco.com 1 1 now BigCo") == "bob" and relay.points("bob") == 8
}

fn as_version_1(account: Account) -> AccountV1 {
  listing = account.listing
  listed = Company {
    name: listing.name,
    domain: listing.domain,
    name_key: listing.own_name_key() else "",
    domain_key: listing.own_domain_key(),
  }

  AccountV1 {
    company: listed,
    owner: account.owner,
    backup: account.backup,
    tenure: account.tenure,
  }
}

fn reload_from_version_1(edit relay: Relay) {
  saved = relay.state.accounts.rows.all().values().map(as_version_1)
  relay.state.accounts = Accounts()
  for account in saved { _ = relay.state.accounts.add(Account.upgrade(account)) }
}

test "whenever the accounts are read from version 1, every later answer is the same" {
  simulate(() => {
    var upgraded = Relay.with_ready(["ann"]), twin = Relay.with_ready(["ann"])
    var genuine = List<Int>(), calls = 0
    for _ in 0..12 {
      domain = sim.one_of(["gmail.com", "yahoo.com", "acme.com", "eu.acme.com"])
      name = sim.one_of(["Acme", "Acme", "Prank"])
      var lines: List<Text> = ["ACCOUNTS", "FIND {domain} Other", "FIND other.com {name}"]
      if Sim.below(6) < genuine.size {
        lines.insert(0, "JUNK {genuine.remove(Sim.below(min(genuine.size, 2)))}")
      } else if Sim.below(10) == 0 {
        lines.insert(0, "OWNER 1 ann")
      } else {
        expect upgraded.deal("{domain} 1 1 now {name}") == twin.deal("{domain} 1 1 now {name}")
        calls += 1
        genuine.push(calls)
      }

      if Sim.below(2) == 0 { reload_from_version_1(edit upgraded) }
      for line in lines { expect upgraded.send("meg", line) == twin.send("meg", line) }
    }
  })
}
