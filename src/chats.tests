import ./relay { Relay }

// Ann is chatting with Pat on lead 1, and Bob with Sam on lead 2.
fn two_chats() -> Relay {
  var relay = Relay.with_ready(["ann", "bob"])
  for name in ["pat", "sam"] { relay.dial_small(name, "{name}.com", name) }
  expect relay.send("ann", "ACCEPT 1") == "OK" and relay.send("bob", "ACCEPT 2") == "OK"
  _ = relay.all_notices()
  relay
}

test "a message reaches the other person in the chat, and nobody else" {
  var relay = two_chats()
  expect relay.say("pat", "How  much?") == "OK" and relay.say("pat", "Grüße") == "OK"
  expect relay.all_notices() == Map.of_pairs([("ann", ["SAID 1 How  much?", "SAID 1 Grüße"])])
  expect relay.send("bob", "SAY 2 Hello") == "OK"
  expect relay.all_notices() == Map.of_pairs([("sam", ["SAID bob Hello"])])
}

test "nobody can speak in a chat that isn't theirs, or end it" {
  var relay = two_chats()
  line = each("SAY 1 Buy from me", "END 1")
  expect relay.send("bob", line) == "ERR not_in_chat"
  expect relay.send("meg", line) == "ERR sales_only"
  expect relay.all_notices().is_empty()
}

test "a prospect can't speak before being accepted, or forge a line" {
  var relay = two_chats()
  relay.dial_small("kim", "kim.com", "Kim")
  expect relay.say("kim", "Anyone?") == "ERR not_in_chat"
  expect relay.say("pat", "Hi\rENDED 1") == "ERR bad_text"
}

test "each side is told when the other goes" {
  var relay = two_chats()
  relay.hang_up("pat")
  expect relay.send("bob", "END 2") == "OK"
  expect relay.all_notices() == Map.of_pairs([("ann", ["ENDED 1"]), ("sam", ["BYE ended"])])
  expect relay.send("ann", "SAY 1 Hello?") == "ERR not_in_chat"
  expect relay.say("sam", "Hello?") == "ERR not_in_chat"
}

test "signing out drops a chat, but going away or on leave doesn't" {
  var relay = two_chats()
  relay.sign_out("ann")
  relay.manage(["LEAVE bob"])
  expect relay.send("bob", "AWAY") == "OK" and relay.send("bob", "SAY 2 Still here") == "OK"
  expect relay.all_notices()
    == Map.of_pairs([("pat", ["BYE dropped"]), ("sam", ["SAID bob Still here"])])
}

test "a message to someone who isn't reading is refused, and not lost" {
  var relay = two_chats()
  for _ in 0..256 { expect relay.send("ann", "SAY 1 Hello?") == "OK" }
  expect relay.send("ann", "SAY 1 Hello?") == "ERR backed_up"
  expect relay.notices("pat").lines().size == 256
  expect relay.send("ann", "SAY 1 Hello?") == "OK"
}
