import ./relay { Relay }

test "a domain is marked as a caller's is reduced, and the marks are listed in order" {
  var relay = Relay()
  for (line, reply) in [
    ("SHARE sbcglobal.net", "OK sbcglobal.net"),
    ("SHARE leeds.nhs.uk", "OK nhs.uk"),
    ("SHARE Guys.NHS.uk", "OK nhs.uk"),
    ("SHARE mail.isp.co.uk", "OK isp.co.uk"),
    ("SHARED", "OK 3\nisp.co.uk\nnhs.uk\nsbcglobal.net"),
    ("UNSHARE york.nhs.uk", "OK nhs.uk"),
    ("UNSHARE nhs.uk", "OK nhs.uk"),
  ] {
    expect relay.send("meg", line) == reply
  }

  expect relay.send("ann", "SHARED") == "OK 2\nisp.co.uk\nsbcglobal.net"
}

test "only a manager changes the marks, and not for a malformed or personal domain" {
  var relay = Relay()
  for (name, line, reply) in [
    ("ann", "SHARE acme.com", "ERR managers_only"),
    ("ann", "UNSHARE acme.com", "ERR managers_only"),
    ("meg", "SHARE gmail.com", "ERR personal_domain"),
    ("meg", "SHARE mail.GMAIL.com", "ERR personal_domain"),
    ("meg", "UNSHARE yahoo.co.uk", "ERR personal_domain"),
    ("meg", "SHARE nodot", "ERR bad_domain"),
    ("meg", "UNSHARE a..com", "ERR bad_domain"),
    ("meg", "SHARE a.com b.com", "ERR unknown_command"),
    ("meg", "UNSHARE acme.com", "OK acme.com"),
  ] {
    expect relay.send(name, line) == reply
    expect relay.send(name, "SHARED") == "OK 0"
  }
}
