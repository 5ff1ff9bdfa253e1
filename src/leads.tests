// How a manager corrects a lead.
import ./relay { Relay, acme, globex }

const initech = "initech.com 1 1 now Initech"
const time = "1970-01-01T00:01:00.000Z"

// Ann has been chatting with Pat for a minute, on lead 1, which cost her 80. Bob is ready too.
fn with_globex_won() -> Relay {
  var relay = Relay.with_ready(["ann", "bob"])
  expect relay.dial("pat", globex) == "OK waiting" and relay.send("ann", "ACCEPT 1") == "OK"
  relay.wait(1m)
  relay
}

fn why(edit relay: Relay, id: Int) -> List<Text> {
  reply = relay.send("cy", "WHY {id}")
  lines = reply.lines()
  expect lines[0] == "OK {lines.size - 1}"
  lines[1..].map(line => copy line)
}

test "a correction moves its taker's points at once, and the next offer goes by them" {
  var relay = with_globex_won()
  expect relay.deal(acme) == "bob"
  expect relay.send("meg", "RESCORE 1 40 5000 year") == "OK 10"
  expect relay.send("meg", "TEAM") == """
    OK 3
    ann ready points=10 behind=10.67 cover=-
    bob ready points=52 behind=-31.33 cover=-
    cy signed_out points=0 behind=20.67 cover=-
    """
  expect relay.send("meg", "LEADS")
    == "OK 2\n1 ann cost=10 genuine {globex}\n2 bob cost=52 genuine {acme}"

  _ = relay.all_notices()
  expect relay.say("pat", "Hello") == "OK" and relay.dial("sam", initech) == "OK waiting"
  expect relay.notices("ann") == "SAID 1 Hello\nOFFER 3 new 8 {initech}"
}

test "each correction adds a line to its own lead's explanation, and rewrites none" {
  var relay = with_globex_won()
  expect relay.deal(acme) == "bob"
  var lines = why(edit relay, 1)
  other = why(edit relay, 2)
  for (answers, cost) in [
    ("40 5000 year", 10),
    ("1000 250000 now", 100),
    ("1000 250000 now", 100),
  ] {
    expect relay.send("meg", "RESCORE 1 {answers}") == "OK {cost}"
    relay.crash()
    expect relay.points("ann") == cost and relay.points("bob") == 52
    lines.push("rescored meg {time} {answers} cost={cost}")
    expect why(edit relay, 1) == lines and why(edit relay, 2) == other
  }

  expect lines.size == 12
}

test "a known company's lead still costs nothing" {
  var relay = Relay.with_ready(["ann", "bob"])
  relay.manage(["ACCOUNT bob acme.com Acme"])
  expect relay.deal(acme) == "bob"
  relay.wait(1m)
  expect relay.send("meg", "RESCORE 1 1000 250000 now") == "OK 0"
  expect relay.send("meg", "TEAM").count("points=0 behind=0.00") == 3
  expect relay.send("meg", "WHY 1").ends_with(" cost=0\nrescored meg {time} 1000 250000 now cost=0")
}

test "it's whoever accepted the lead whose points move, though the company has changed hands" {
  var relay = with_globex_won()
  relay.manage(["OWNER 1 bob"])
  expect relay.send("meg", "RESCORE 1 9 999 browsing") == "OK 2"
  expect relay.points("ann") == 2 and relay.points("bob") == 0
  expect relay.send("meg", "FIND globex.com Globex").contains(" owner=bob ")
}

test "a correction tells nobody, withdraws no offer, and leaves its callback listed as it was" {
  var relay = Relay.with_ready(["ann", "bob"])
  relay.leave_callback(globex)
  expect relay.send("ann", "ACCEPT 1") == "OK" and relay.deal(acme) == "bob"
  expect relay.dial("sam", initech) == "OK waiting" and relay.offers() == ["3 bob"]
  _ = relay.all_notices()
  listing = relay.send("meg", "CALLBACKS")
  expect relay.send("meg", "RESCORE 1 50 10000 quarter") == "OK 30"
  expect relay.all_notices().is_empty()
  expect relay.send("meg", "CALLBACKS") == listing and listing.ends_with(globex)
  expect relay.send("bob", "ACCEPT 3") == "OK" and relay.points("bob") == 60
}

test "a refused correction is told why, and changes nothing" {
  var relay = with_globex_won()
  expect relay.dial("sam", acme) == "OK waiting" and relay.offers() == ["2 bob"]
  expect relay.send("ann", "RESCORE 1 1 1 now") == "ERR managers_only"
  for (words, refusal) in [
    ("2 1 1 now", "no_such_lead"),
    ("3 1 1 now", "no_such_lead"),
    ("x 1 1 now", "bad_number"),
    ("1 -1 1 now", "bad_number"),
    ("1 1 9223372036854775808 now", "bad_number"),
    ("1 1 1 soon", "bad_timing"),
    ("1 1 1", "unknown_command"),
    ("1 1 1 now Globex", "unknown_command"),
  ] {
    expect relay.send("meg", "RESCORE {words}") == "ERR {refusal}"
  }

  expect relay.points("ann") == 80 and why(edit relay, 1).size == 9
}

test "junk refunds the corrected cost, and no later correction moves points or alters the refund" {
  var relay = with_globex_won()
  lines = why(edit relay, 1)
  expect relay.send("meg", "RESCORE 1 40 5000 year") == "OK 10"
  expect relay.send("meg", "JUNK 1") == "OK 10"
  answers = each("1 1 browsing", "1000 250000 now")
  expect relay.send("meg", "RESCORE 1 {answers}") == "OK 0"
  expect relay.send("meg", "JUNK 1") == "ERR already_junk"
  expect relay.send("meg", "TEAM").count("points=0 behind=0.00") == 3
  expect relay.send("meg", "LEADS") == "OK 1\n1 ann cost=10 junk {globex}"
  expect relay.send("meg", "FIND globex.com Globex") == "OK new"
  expect why(edit relay, 1)
    == lines + [
      "rescored meg {time} 40 5000 year cost=10",
      "junk meg {time} refund=10",
      "rescored meg {time} {answers} cost=0",
    ]
}

// Ann wins a company while Cy is on leave. Then Cy is back, Di is hired, and `absent` is on leave
// for the corrections.
fn books_after(answers: Str, absent: Str, corrections: [Str]) -> Text {
  var relay = Relay.with_ready(["ann"])
  relay.manage(["LEAVE cy"])
  expect relay.deal("globex.com {answers} Globex") == "ann"
  relay.state.team.set_roster(["ann", "bob", "cy", "di"])
  relay.manage(["RETURN cy", "LEAVE {absent}"])
  relay.manage(corrections)
  relay.manage(["RETURN {absent}"])
  relay.send("meg", "TEAM")
}

test "whoever has had leave, the books end up as if the prospect had given the right answers" (
  given: Answers,
  right: Answers,
) {
  for absent in ["ann", "bob", "cy"] {
    expect books_after(given.text(), absent, ["RESCORE 1 {right.text()}"])
      == books_after(right.text(), absent, [])
  }
}
