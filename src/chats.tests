import ./relay { Relay }

// Ann is chatting with Pat on lead 1, and Bob with Sam on lead 2.
fn two_chats() -> Relay {
  var relay = Relay.with_ready(["ann", "bob"])
  for name in ["pat", "sam"] { relay.dial_small(name, "{name}.com", name) }
  expect relay.send("ann", "ACCEPT 1") == "OK" and relay.send("bob", "ACCEPT 2") == "OK"
  _ = all_notices(edit relay)
  relay
}

fn all_notices(edit relay: Relay) -> List<Text> {
  ["ann", "bob", "pat", "sam"].map(person => relay.notices(person))
}

test "a message reaches the other person in the chat, and nobody else" {
  var relay = two_chats()
  expect relay.say("pat", "How  much?") == "OK" and relay.say("pat", "Grüße") == "OK"
  expect all_notices(edit relay) == ["SAID 1 How  much?\nSAID 1 Grüße", "", "", ""]
  expect relay.send("bob", "SAY 2 Hello") == "OK"
  expect all_notices(edit relay) == ["", "", "", "SAID bob Hello"]
}

test "nobody can speak in a chat that isn't theirs, or end it" {
  var relay = two_chats()
  line = each("SAY 1 Buy from me", "END 1")
  expect relay.send("bob", line) == "ERR not_in_chat"
  expect relay.send("meg", line) == "ERR sales_only"
  expect all_notices(edit relay) == ["", "", "", ""]
}

test "a prospect can't speak before being accepted, or forge a line" {
  var relay = two_chats()
  relay.dial_small("kim", "kim.com", "Kim")
  expect relay.say("kim", "Anyone?") == "ERR not_in_chat"
  expect relay.say("pat", "Hi\rENDED 1") == "ERR bad_text"
}

test "each side is told when the other goes" {
  var relay = two_chats()
  relay.hang_up("pat")
  expect relay.send("bob", "END 2") == "OK"
  expect all_notices(edit relay) == ["ENDED 1", "", "", "BYE ended"]
  expect relay.send("ann", "SAY 1 Hello?") == "ERR not_in_chat"
  expect relay.say("sam", "Hello?") == "ERR not_in_chat"
}

test "signing out drops a chat, but going away or on leave doesn't" {
  var relay = two_chats()
  relay.sign_out("ann")
  relay.manage(["LEAVE bob"])
  expect relay.send("bob", "AWAY") == "OK" and relay.send("bob", "SAY 2 Still here") == "OK"
  expect all_notices(edit relay) == ["", "", "BYE dropped", "SAID bob Still here"]
}

test "a message to someone who isn't reading is refused, and not lost" {
  var relay = two_chats()
  for _ in 0..256 { expect relay.send("ann", "SAY 1 Hello?") == "OK" }
  expect relay.send("ann", "SAY 1 Hello?") == "ERR backed_up"
  expect relay.notices("pat").lines().size == 256
  expect relay.send("ann", "SAY 1 Hello?") == "OK"
}
