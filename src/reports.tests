import ./relay { Relay, acme }

test "a deal is explained by the score and by where everyone stood at the time" {
  var relay = Relay.with_ready(["ann", "bob", "cy"])
  relay.state.team.set_roster(["ann", "bob", "cy", "di", "ed"])
  relay.manage(["LEAVE di"])
  expect relay.deal("globex.com 1 1 now Globex") == "ann"
  _ = relay.dial("pat", "acme.com 300 20000 now Acme, Inc.")
  relay.wait(5s)
  expect relay.send("bob", "PASS 2") == "OK"
  relay.wait(2s)
  expect relay.send("cy", "ACCEPT 2") == "OK"

  explanation = """
    lead 2 acme.com 300 20000 now Acme, Inc.
    called 1970-01-01T00:00:00.000Z
    score 52 = (7 for size + 6 for budget) x 4 for timing
    company new account=2
    offered bob 1970-01-01T00:00:00.000Z passed
    offered cy 1970-01-01T00:00:05.000Z furthest_behind
    team ann available behind=-4.00
    team bob passed behind=-
    team cy available behind=4.00
    team di on_leave behind=-
    team ed signed_out behind=-
    accepted cy 1970-01-01T00:00:07.000Z cost=52
    """
  expect relay.send("ann", "WHY 2") == "OK 12\n{explanation}"

  relay.manage(["RETURN di", "OWNER 2 ann", "JUNK 1", "JUNK 2"])
  expect relay.send("ann", "WHY 2")
    == "OK 13\n{explanation}\njunk meg 1970-01-01T00:00:07.000Z refund=52"
}

test "a backup's call is explained by the match and by where the owner was" {
  var relay = Relay.with_ready(["ann", "bob"])
  relay.manage(["ACCOUNT ann acme.com Acme", "BACKUP 1 bob"])
  relay.dial_small("pat", "gmail.com", "ACME")
  relay.wait(30s)
  expect relay.send("bob", "WHY 1") == "ERR no_such_lead"
  expect relay.send("bob", "ACCEPT 1") == "OK"
  expect relay.send("cy", "WHY 1") == """
    OK 10
    lead 1 gmail.com 1 1 now ACME
    called 1970-01-01T00:00:00.000Z
    score 8 = (1 for size + 1 for budget) x 4 for timing
    company known account=1 by=name owner=ann backup=bob
    offered ann 1970-01-01T00:00:00.000Z no_answer
    offered bob 1970-01-01T00:00:30.000Z backup
    team ann away behind=-
    team bob available behind=-
    team cy signed_out behind=-
    accepted bob 1970-01-01T00:00:30.000Z cost=0
    """
}

test "an explanation names the mark that the caller's domain was under when it was accepted" {
  (before, during, lines) = each(
    ("SHARE co.uk", "SHARE acme.com", "shared co.uk\n"),
    ("SHARE co.uk", "SHARE isp.co.uk", "shared isp.co.uk\n"),
    ("SHARE acme.com", "SHARE isp.co.uk", "shared isp.co.uk\n"),
    ("SHARE isp.co.uk", "UNSHARE isp.co.uk", ""),
  )
  var relay = Relay.with_ready(["ann"])
  relay.manage([before])
  relay.dial_small("pat", "mail.isp.co.uk", "Acme")
  relay.manage([during])
  expect relay.send("ann", "ACCEPT 1") == "OK"
  expect relay.send("ann", "WHY 1").contains("\ncompany new account=1\n{lines}offered ann ")
}

test "an offer that still fits after a mark stands, and is explained as it was made" {
  var relay = Relay.with_ready(["ann"])
  relay.manage(["ACCOUNT ann nhs.uk Leeds Hospitals"])
  relay.dial_small("pat", "leeds.nhs.uk", "Leeds Hospitals")
  _ = relay.all_notices()
  relay.manage(["SHARE nhs.uk"])
  expect relay.all_notices().is_empty() and relay.send("ann", "ACCEPT 1") == "OK"
  expect relay.send("ann", "WHY 1").contains(" by=domain owner=ann backup=-\nshared nhs.uk\n")
}

test "leads are listed 100 at a time" {
  var relay = Relay.with_ready(["ann"])
  for _ in 0..101 { _ = relay.deal("acme.com 1 1 now Acme") }
  relay.manage(["JUNK 101"])
  expect relay.send("bob", "LEADS")
    .starts_with("OK 100\n1 ann cost=8 genuine acme.com 1 1 now Acme")
  expect relay.send("bob", "LEADS 100") == "OK 1\n101 ann cost=0 junk acme.com 1 1 now Acme"
}

test "WHY shows someone who was deciding on another new company as busy" {
  var relay = Relay.with_ready(["ann", "bob"])
  expect relay.dial("pat", acme) == "OK waiting"
  expect relay.dial("sam", "globex.com 300 20000 now Globex") == "OK waiting"
  expect relay.offers() == ["1 ann", "2 bob"] and relay.send("bob", "ACCEPT 2") == "OK"
  expect relay.send("meg", "WHY 2").lines().filter(line => line.starts_with("team "))
    == ["team ann busy behind=-", "team bob available behind=0.00", "team cy signed_out behind=-"]
}
