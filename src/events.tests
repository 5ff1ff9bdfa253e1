// Takes random steps on both the relay and the plain model in model.tests, and compares them.
import sim
import ./model { Account, Caller, Firm, Model, people }
import ./relay { Relay }
import ./scoring

const company_count = 12

fn draw_person() -> Text { people[Sim.below(people.size)] }

// Half of the callers give a personal domain or a neighbor's, which links two companies.
fn draw_firm() -> Firm {
  name = Sim.below(company_count)
  match Sim.below(4) {
    0 => Firm { domain: none, name }
    1 => Firm { domain: name + 1, name }
    else => Firm { domain: name, name }
  }
}

// One of the ways to write a company's domain and its name.
fn spell(firm: Firm) -> (Text, Text) {
  domain: Text = if firm.domain is some(number) {
    "{sim.one_of(["", "eu.", "US."])}c{number}.com"
  } else {
    sim.one_of(["gmail.com", "yahoo.co.uk"])
  }

  (domain, "Firm {firm.name}{sim.one_of(["", ", Inc.", " LTD"])}")
}

// ## Prospects and salespeople

fn dial(edit relay: Relay, edit model: Model) {
  firm = draw_firm()
  (domain, name) = spell(firm)
  (answers, points) = sim.one_of([("1 1 year", 4), ("1 1 now", 8), ("300 20000 now", 52)])
  model.call_count += 1
  expect relay.dial("caller-{model.call_count}", "{domain} {answers} {name}") == "OK waiting"
  model.line.push(Caller { id: model.call_count, firm, points })
}

fn answer_offer(edit relay: Relay, edit model: Model, name: Text, accepts: Bool) {
  at = model.line.find_where(caller => caller.offer?.to == some(name)) else return
  id = model.line[at].id
  expect relay.send(name, "{if accepts { "ACCEPT" } else { "PASS" }} {id}") == "OK"
  if accepts {
    cost = model.accept(at, name)
    expect relay.send(name, "WHY {id}").ends_with(" cost={cost}")
  } else {
    model.line[at].passed.add(name)
    model.line[at].offer = none
  }
}

fn find(edit relay: Relay, model: Model, asker: Text) {
  firm = draw_firm()
  (domain, name) = spell(firm)
  reply = relay.send(asker, "FIND {domain} {name}")
  if model.account_of(firm) is some(at) {
    expect reply.starts_with("OK known account={at + 1} ")
    expect reply.ends_with(
      " owner={model.accounts[at].owner} backup={model.backup_of(at) else "-"}"
    )
  } else {
    expect reply == "OK new"
  }
}

// ## The manager

fn rule_junk(edit relay: Relay, edit model: Model) {
  if model.deals.is_empty() { return }
  at = Sim.below(model.deals.size)
  deal = model.deals[at]
  reply: Text = if deal.is_junk { "ERR already_junk" } else { "OK {deal.cost}" }
  expect relay.send("meg", "JUNK {deal.id}") == reply
  model.rule_junk(at)
}

fn add_account(edit relay: Relay, edit model: Model, owner: Text) {
  firm = draw_firm()
  (domain, name) = spell(firm)
  reply = relay.send("meg", "ACCOUNT {owner} {domain} {name}")
  if model.has_twin(firm) {
    expect reply == "ERR exists"
  } else {
    model.accounts.push(Account { firm, owner, is_given: true })
    expect reply == "OK {model.accounts.size}"
  }
}

// Returns where the account is, if there's one with the number that was drawn.
fn change_account(edit relay: Relay, model: Model, command: Str, name: Str) -> Int? {
  at = Sim.below(model.accounts.size + 1)
  exists = model.accounts.get(at)?.is_forgotten == some(false)
  reply = relay.send("meg", "{command} {at + 1} {name}")
  expect reply == if exists { "OK" } else { "ERR no_such_account" }
  if exists { at } else { none }
}

fn manage(edit relay: Relay, edit model: Model, name: Text) {
  backup: Text? = if Sim.below(4) == 0 { none } else { draw_person() }
  match Sim.below(10) {
    0 | 1 => rule_junk(edit relay, edit model)
    2 => {
      relay.manage(["LEAVE {name}"])
      model.on_leave.add(name)
    }
    3..=5 => {
      relay.manage(["RETURN {name}"])
      model.on_leave.swap_remove(name)
    }
    6 => {
      relay.manage(["COVER {name} {backup else "-"}"])
      if backup is some(cover) {
        model.covers[name] = cover
      } else {
        _ = model.covers.swap_remove(name)
      }
    }
    7 => add_account(edit relay, edit model, name)
    8 => if change_account(edit relay, model, "OWNER", name) is some(at) {
      model.accounts[at].owner = name
      model.accounts[at].is_given = true
    }
    else => if change_account(edit relay, model, "BACKUP", backup else "-") is some(at) {
      model.accounts[at].backup = backup
    }
  }
}

fn take_random_step(edit relay: Relay, edit model: Model) {
  name = draw_person()
  match Sim.below(28) {
    0..=5 => dial(edit relay, edit model)
    6..=12 => answer_offer(edit relay, edit model, name, accepts: true)
    13 => answer_offer(edit relay, edit model, name, accepts: false)
    14..=17 => {
      relay.make_ready(name)
      model.ready.add(name)
    }
    18 => {
      relay.sign_out(name)
      model.ready.swap_remove(name)
    }
    19..=25 => manage(edit relay, edit model, name)
    26 => find(edit relay, model, name)
    else => if not model.line.is_empty() {
      relay.hang_up("caller-{model.line.remove(Sim.below(model.line.size)).id}")
    }
  }
}

test "the relay makes the same offers and charges as a plain model" {
  set_time_limit(120s)
  simulate(() => {
    var relay = Relay(), model = Model {}
    for _ in 0..150 {
      take_random_step(edit relay, edit model)
      model.settle()
      expect relay.offers() == model.line.filter_map(it => "{it.id} {(try it.offer).to}")
      for name in people { expect relay.points(name) == model.had(name, name) }
    }
  })
}

type Budgets = List<scoring.Count> where it.size <= 30

test "among people who are always there, nobody gets more than one lead ahead" (budgets: Budgets) {
  var relay = Relay.with_ready(["ann", "bob", "cy"])
  for i, budget in budgets {
    _ = relay.deal("c{i}.com 1 {budget} now Company {i}")
    totals = people.map(name => relay.points(name)).sorted()
    expect totals[2] - totals[0] <= 64  // That's the most that one of these leads can score.
  }
}
