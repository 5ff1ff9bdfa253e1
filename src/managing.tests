import ./relay { Relay }

test "a company is matched by its domain first, and then by its name" {
  var relay = Relay()
  expect relay.send("meg", "ACCOUNT ann acme.com Acme, Inc.") == "OK 1"
  expect relay.send("meg", "ACCOUNT bob globex.com Globex") == "OK 2"
  expect relay.send("meg", "ACCOUNT cy gmail.com Joe's Cafe") == "OK 3"
  for (company, reply) in [
    ("eu.acme.com Roadrunner", "known account=1 by=domain owner=ann backup=-"),
    ("acme.com Globex", "known account=1 by=domain owner=ann backup=-"),
    ("gmail.com ACME", "known account=1 by=name owner=ann backup=-"),
    ("globex.de Globex GmbH", "known account=2 by=name owner=bob backup=-"),
    ("yahoo.com Joes Café", "known account=3 by=name owner=cy backup=-"),
    ("gmail.com Initech", "new"),
    ("notacme.com Acme Widgets", "new"),
  ] {
    expect relay.send("cy", "FIND {company}") == "OK {reply}"
  }
}

test "an account's own backup comes before its owner's cover" {
  var relay = Relay()
  relay.manage(["ACCOUNT ann acme.com Acme", "COVER ann bob"])
  expect relay.send("ann", "FIND acme.com Acme").ends_with("owner=ann backup=bob")
  relay.manage(["BACKUP 1 cy"])
  expect relay.send("ann", "FIND acme.com Acme").ends_with("owner=ann backup=cy")
  relay.manage(["BACKUP 1 -", "OWNER 1 cy"])
  expect relay.send("ann", "FIND acme.com Acme").ends_with("owner=cy backup=-")
}

test "only a manager can change owners, backups or leave" {
  var relay = Relay()
  relay.manage(["ACCOUNT ann acme.com Acme"])
  line = each("ACCOUNT bob b.com B", "OWNER 1 bob", "BACKUP 1 bob", "COVER ann bob", "LEAVE ann")
  expect relay.send("bob", line) == "ERR managers_only"
}

test "a refused command is told why" {
  var relay = Relay()
  relay.manage(["ACCOUNT ann acme.com Acme"])
  for (line, refusal) in [
    ("ACCOUNT bob www.acme.com Other", "exists"),
    ("ACCOUNT bob gmail.com Acme Ltd", "exists"),
    ("ACCOUNT meg b.com B", "no_such_name"),
    ("ACCOUNT bob b.com", "bad_company"),
    ("ACCOUNT bob b B", "bad_domain"),
    ("OWNER 2 bob", "no_such_account"),
    ("OWNER 1 zed", "no_such_name"),
    ("OWNER x bob", "bad_number"),
    ("BACKUP 1 zed", "no_such_name"),
    ("COVER ann Zed", "no_such_name"),
    ("LEAVE zed", "no_such_name"),
    ("LEAVE", "unknown_command"),
  ] {
    expect relay.send("meg", line) == "ERR {refusal}"
  }
}

test "accounts are listed 100 at a time" {
  var relay = Relay()
  for n in 1..=101 { relay.manage(["ACCOUNT ann c{n}.com Company {n}"]) }
  expect relay.send("bob", "ACCOUNTS").ends_with("\n100 owner=ann backup=- c100.com Company 100")
  expect relay.send("bob", "ACCOUNTS 100") == "OK 1\n101 owner=ann backup=- c101.com Company 101"
}
