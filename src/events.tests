// Takes random steps on both the relay and the plain model in model.tests, and compares them.
import sim
import ./model { Account, Caller, Firm, Model, people, prospect }
import ./relay { Relay }
import ./scoring

const company_count = 12

fn draw_person() -> Text { people[Sim.below(people.size)] }

// Half of the callers give a personal domain or a neighbor's, which links two companies.
fn draw_firm() -> Firm {
  name = Sim.below(company_count)
  match Sim.below(4) {
    0 => Firm { domain: none, name, provider: sim.one_of(["gmail.com", "yahoo.co.uk"]) }
    1 => Firm { domain: name + 1, name }
    else => Firm { domain: name, name }
  }
}

// One of the ways to write a company's domain and its name.
fn spell(firm: Firm) -> (Text, Text) {
  domain: Text = if firm.domain is some(number) {
    "{sim.one_of(["", "eu.", "US."])}c{number}.com"
  } else {
    firm.provider else panic("a personal domain has one")
  }

  (domain, "Firm {firm.name}{sim.one_of(["", ", Inc.", " LTD"])}")
}

// Returns them with their score.
fn draw_answers() -> (Text, Int) {
  (answers, score) = sim.one_of([("1 1 year", 4), ("1 1 now", 8), ("300 20000 now", 52)])
  (answers, score)
}

// ## Prospects and salespeople

fn dial(edit relay: Relay, edit model: Model) {
  firm = draw_firm()
  (domain, name) = spell(firm)
  (answers, points) = draw_answers()
  model.call_count += 1
  expect relay.dial(prospect(model.call_count), "{domain} {answers} {name}") == "OK waiting"
  words = "{domain.lower_ascii()} {answers} {name}"
  place = model.line.count(other => not other.is_callback)
  model.line.insert(place, Caller { id: model.call_count, firm, points, words })
}

fn answer_offer(edit relay: Relay, edit model: Model, name: Text, accepts: Bool) {
  at = model.line.find_where(caller => caller.offer?.to == some(name)) else return
  (id, is_callback) = (model.line[at].id, model.line[at].is_callback)
  reply = relay.send(name, "{if accepts { "ACCEPT" } else { "PASS" }} {id}")
  expect reply == if is_callback and not accepts { "ERR cannot_pass" } else { "OK" }
  if accepts {
    is_marked = model.is_marked(model.line[at].firm)
    cost = model.accept(at, name)
    explanation = relay.send(name, "WHY {id}")
    expect explanation.ends_with(" cost={cost}") and explanation.contains("\nshared ") == is_marked
    expect explanation.contains("\ncallback\n") == is_callback
  } else if not is_callback {
    model.line[at].passed.add(name)
    model.line[at].offer = none
  }
}

fn find(edit relay: Relay, model: Model, asker: Text) {
  firm = draw_firm()
  (domain, name) = spell(firm)
  reply = relay.send(asker, "FIND {domain} {name}")
  if model.account_of(firm) is some(at) {
    expect reply.starts_with("OK known account={at + 1} ")
    expect reply.ends_with(
      " owner={model.accounts[at].owner} backup={model.backup_of(at) else "-"}"
    )
  } else {
    expect reply == "OK new"
  }
}

// ## Chats, and people who try what they may not

// It's one of the latest calls, which may be waiting, chatting or over.
fn draw_lead(model: Model) -> Int { max(model.call_count - Sim.below(8), 0) }

fn refusal_for(model: Model, name: Text, reason: Str) -> Text {
  if model.signed_in.has(name) { "ERR {reason}" } else { "ERR sales_only" }
}

fn speak_as_prospect(edit relay: Relay, edit model: Model, id: Int) {
  reply = relay.say(prospect(id), "How much?")
  expect reply == if model.chats.has(id) { "OK" } else { "ERR not_in_chat" }
  if model.chats.get(id) is some(name) { model.tell(name, "SAID {id} How much?") }
}

fn speak_as_staff(edit relay: Relay, edit model: Model, name: Text, id: Int, ends: Bool) {
  reply = relay.send(name, if ends { "END {id}" } else { "SAY {id} Not much." })
  if model.chats.get(id) != some(name) {
    expect reply == refusal_for(model, name, "not_in_chat")
    return
  }

  expect reply == "OK"
  if ends { model.end_chat(id, "ended") } else { model.tell(prospect(id), "SAID {name} Not much.") }
}

fn grab_offer(edit relay: Relay, model: Model, name: Text, id: Int) {
  if model.line.any(caller => caller.id == id and caller.offer?.to == some(name)) { return }
  reply = relay.send(name, "{sim.one_of(["ACCEPT", "PASS"])} {id}")
  expect reply == refusal_for(model, name, "not_offered")
}

fn pose_as_manager(edit relay: Relay, name: Text, id: Int) {
  other = draw_person()
  lines: List<Text> = [
    "JUNK {id}",
    "RESCORE {id} 1 1 browsing",
    "DISCARD {id}",
    "LEAVE {other}",
    "RETURN {other}",
    "COVER {other} {name}",
    "OWNER 1 {name}",
    "BACKUP 1 {name}",
    "SHARE c{id}.com",
    "UNSHARE c{id}.com",
    "ACCOUNT {name} c{id}.com Firm {id}",
  ]
  expect relay.send(name, lines[Sim.below(lines.size)]) == "ERR managers_only"
}

fn talk_or_meddle(edit relay: Relay, edit model: Model, name: Text) {
  id = draw_lead(model)
  sender: Text = if Sim.below(6) == 0 { "meg" } else { name }
  match Sim.below(8) {
    0 | 1 => speak_as_prospect(edit relay, edit model, id)
    2..=4 => speak_as_staff(edit relay, edit model, sender, id, ends: false)
    5 => speak_as_staff(edit relay, edit model, sender, id, ends: true)
    6 => grab_offer(edit relay, model, sender, id)
    else => pose_as_manager(edit relay, name, id)
  }
}

// ## Contacts and callbacks

fn send_contact(edit relay: Relay, edit model: Model, id: Int) {
  text = "555 {Sim.below(100)}"
  is_waiting = model.line.any(caller => caller.id == id and not caller.is_callback)
  expect relay.contact(prospect(id), text) == if is_waiting { "OK" } else { "ERR not_waiting" }
  if is_waiting { model.contacts[id] = text }
}

fn read_contact(edit relay: Relay, model: Model, name: Text, id: Int) {
  may_read = name == "meg" or model.deals.any(deal => deal.id == id and deal.taker == name)
  expect relay.send(name, "READ {id}")
    == if may_read and model.contacts.get(id) is some(text) {
      "OK {text}"
    } else {
      "ERR no_contact"
    }
}

fn mark_done(edit relay: Relay, edit model: Model, name: Text, id: Int) {
  open = model.deals.find_where(deal => {
    deal.id == id and deal.is_open_callback and (name == "meg" or name == deal.taker)
  })

  expect relay.send(name, "DONE {id}") == if open is none { "ERR no_such_callback" } else { "OK" }
  if open is some(at) { model.deals[at].is_open_callback = false }
}

fn discard(edit relay: Relay, edit model: Model, id: Int) {
  open = model.line.find_where(caller => caller.id == id and caller.is_callback)
  reply = relay.send("meg", "DISCARD {id}")
  expect reply == if open is none { "ERR no_such_callback" } else { "OK" }
  if open is some(at) { model.discard(at) }
}

fn list_callbacks(edit relay: Relay, model: Model, name: Text) {
  accepted = model.deals.filter(deal => deal.is_open_callback).map(deal => (deal.id, deal.taker))
  waiting: List<(Int, Text)> = model.line.filter(it => it.is_callback).map(it => (it.id, "-"))
  expected = (accepted + waiting).filter(it => name == "meg" or it.1 == name).sorted()
  listing = relay.send(name, "CALLBACKS")
  expect listing.lines()[1..].map(line => line.words().list()[..2].join(" "))
    == expected.map(((id, taker)) => "{id} {taker}")
}

fn take_callback_step(edit relay: Relay, edit model: Model) {
  id = draw_lead(model)
  name: Text = if Sim.below(3) == 0 { "meg" } else { draw_person() }
  match Sim.below(20) {
    0..=4 => {
      dial(edit relay, edit model)
      send_contact(edit relay, edit model, model.call_count)
    }
    5..=7 => send_contact(edit relay, edit model, id)
    8..=12 => {
      caller = model.line.last_where(it => not it.is_callback and model.contacts.has(it.id))?.id
      relay.hang_up(prospect(caller else id))
      model.hang_up(caller else id)
    }
    13 | 14 => read_contact(edit relay, model, name, id)
    15 | 16 => mark_done(edit relay, edit model, name, id)
    17 => discard(edit relay, edit model, id)
    18 => list_callbacks(edit relay, model, name)
    else => {
      relay.crash()
      model.crash()
    }
  }
}

// ## The manager

fn list_accounts(edit relay: Relay, model: Model) {
  firms = model.accounts.filter(it => not it.is_forgotten).map(it => it.listed)
  listing = relay.send("meg", "ACCOUNTS")
  expect listing.lines()[0] == "OK {firms.size}"
  for at, line in listing.lines()[1..] {
    [_, _, _, domain, _, name, ..] = line.words().list() else panic("a name has two words or more")
    expect name.trim_suffix(",") == "{firms[at].name}"
    expect if firms[at].domain is some(number) {
      domain.ends_with("c{number}.com")
    } else {
      firms[at].provider == some(domain)
    }
  }
}

fn rule_junk(edit relay: Relay, edit model: Model) {
  if model.deals.is_empty() { return }
  at = Sim.below(model.deals.size)
  deal = model.deals[at]
  reply: Text = if deal.is_junk { "ERR already_junk" } else { "OK {deal.cost}" }
  expect relay.send("meg", "JUNK {deal.id}") == reply
  model.rule_junk(at)
  list_accounts(edit relay, model)
}

fn rescore(edit relay: Relay, edit model: Model) {
  id = Sim.below(model.call_count + 1)
  (answers, score) = draw_answers()
  reply = relay.send("meg", "RESCORE {id} {answers}")
  if model.deals.find_where(deal => deal.id == id) is some(at) {
    cost = model.rescore(at, score)
    expect reply == "OK {cost}"
    expect relay.send("meg", "WHY {id}").ends_with(" {answers} cost={cost}")
  } else {
    expect reply == "ERR no_such_lead"
  }
}

fn add_account(edit relay: Relay, edit model: Model, owner: Text) {
  firm = draw_firm()
  (domain, name) = spell(firm)
  reply = relay.send("meg", "ACCOUNT {owner} {domain} {name}")
  if model.has_twin(firm) {
    expect reply == "ERR exists"
  } else {
    model.accounts.push(Account { firm, listed: firm, owner, is_given: true })
    expect reply == "OK {model.accounts.size}"
  }
}

// Returns where the account is, if there's one with the number that was drawn.
fn change_account(edit relay: Relay, model: Model, command: Str, name: Str) -> Int? {
  at = Sim.below(model.accounts.size + 1)
  exists = model.accounts.get(at)?.is_forgotten == some(false)
  reply = relay.send("meg", "{command} {at + 1} {name}")
  expect reply == if exists { "OK" } else { "ERR no_such_account" }
  if exists { at } else { none }
}

// It's often a waiting caller's domain, so that offers have to move.
fn change_mark(edit relay: Relay, edit model: Model) {
  firm = model.line.get(Sim.below(model.line.size + 1))?.firm else draw_firm()
  is_shared = Sim.below(2) == 0
  reply = relay.send("meg", "{if is_shared { "SHARE" } else { "UNSHARE" }} {spell(firm).0}")
  if firm.domain is some(number) {
    expect reply == "OK c{number}.com"
    if is_shared { model.marked.add(number) } else { model.marked.swap_remove(number) }
  } else {
    expect reply == "ERR personal_domain"
  }
}

fn manage(edit relay: Relay, edit model: Model, name: Text) {
  backup: Text? = if Sim.below(4) == 0 { none } else { draw_person() }
  match Sim.below(10) {
    0 | 1 => rule_junk(edit relay, edit model)
    2 => {
      relay.manage(["LEAVE {name}"])
      model.on_leave.add(name)
    }
    3..=5 => {
      relay.manage(["RETURN {name}"])
      model.on_leave.swap_remove(name)
    }
    6 => {
      relay.manage(["COVER {name} {backup else "-"}"])
      if backup is some(cover) {
        model.covers[name] = cover
      } else {
        _ = model.covers.swap_remove(name)
      }
    }
    7 => add_account(edit relay, edit model, name)
    8 => if change_account(edit relay, model, "OWNER", name) is some(at) {
      model.accounts[at].owner = name
      model.accounts[at].is_given = true
    }
    else => if change_account(edit relay, model, "BACKUP", backup else "-") is some(at) {
      model.accounts[at].backup = backup
    }
  }
}

fn take_random_step(edit relay: Relay, edit model: Model) {
  name = draw_person()
  match Sim.below(33) {
    0..=5 => dial(edit relay, edit model)
    6..=12 => answer_offer(edit relay, edit model, name, accepts: true)
    13 => answer_offer(edit relay, edit model, name, accepts: false)
    14..=17 => {
      relay.make_ready(name)
      model.signed_in.add(name)
      model.ready.add(name)
    }
    18 => {
      relay.sign_out(name)
      model.sign_out(name)
    }
    19 => {
      reply = relay.send(name, "AWAY")
      expect reply == if model.signed_in.has(name) { "OK" } else { "ERR sales_only" }
      model.ready.swap_remove(name)
    }
    20..=26 => manage(edit relay, edit model, name)
    27 => find(edit relay, model, name)
    28 | 29 => change_mark(edit relay, edit model)
    30 | 31 => rescore(edit relay, edit model)
    else => {
      is_waiting = not model.line.is_empty() and Sim.below(3) > 0
      id = if is_waiting { model.line[Sim.below(model.line.size)].id } else { draw_lead(model) }
      relay.hang_up(prospect(id))
      model.hang_up(id)
    }
  }
}

fn compare(edit relay: Relay, edit model: Model) {
  model.settle()
  expect relay.offers()
    == model.line.sorted_by(it => it.id).filter_map(it => "{it.id} {(try it.offer).to}")
  expect relay.all_notices() == replace(edit model.told, Map())
  for name in people { expect relay.points(name) == model.had(name, name) }
}

fn follow_model(has_talk: Bool) {
  var relay = Relay(), model = Model {}
  for _ in 0..150 {
    take_random_step(edit relay, edit model)
    compare(edit relay, edit model)
    if has_talk and Sim.below(2) == 0 {
      talk_or_meddle(edit relay, edit model, draw_person())
      compare(edit relay, edit model)
    }
  }
}

// These are two tests since each gets only so many steps, and talk uses up a third of them.
test "the relay makes the same offers, charges and notices as a plain model" {
  set_time_limit(120s)
  simulate(() => follow_model(has_talk: false))
}

test "it still does while people chat, and try what they may not" {
  set_time_limit(120s)
  simulate(() => follow_model(has_talk: true))
}

test "it still does with contacts, callbacks and crashes" {
  set_time_limit(120s)
  simulate(() => {
    var relay = Relay(), model = Model {}
    for _ in 0..75 {
      take_random_step(edit relay, edit model)
      compare(edit relay, edit model)
      take_callback_step(edit relay, edit model)
      compare(edit relay, edit model)
    }
  })
}

type Budgets = List<scoring.Count> where it.size <= 30

test "among people who are always there, nobody gets more than one lead ahead" (budgets: Budgets) {
  var relay = Relay.with_ready(["ann", "bob", "cy"])
  for i, budget in budgets {
    _ = relay.deal("c{i}.com 1 {budget} now Company {i}")
    totals = people.map(name => relay.points(name)).sorted()
    expect totals[2] - totals[0] <= 64  // That's the most that one of these leads can score.
  }
}
