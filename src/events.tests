// Compares the relay with a plain model of SPEC.md and NOTES.md. The model keeps no running totals,
// and works out who is behind from the whole history each time.
import sim
import ./relay { Relay }
import ./scoring

const people: List<Text> = ["ann", "bob", "cy"]
const company_count = 12

data Deal { id: Int, company: Int, taker: Text, cost: Int, on_leave: Set<Text>, is_junk: Bool }

data Caller {
  id: Int,
  company: Int,
  points: Int,
  offered_to: Text? = none,
  is_offered_as_new: Bool = false,
  passed: Set<Text> = Set(),
}

data Model {
  ready: Set<Text> = Set(),
  on_leave: Set<Text> = Set(),
  covers: Map<Text, Text> = Map(),
  owners: Map<Int, Text> = Map(),
  deals: List<Deal> = [],
  line: List<Caller> = [],
  call_count: Int = 0,
}

// What `name` has had while `colleague` wasn't on leave.
fn Model.had(self, name: Text, colleague: Text) -> Int {
  @deals
    .filter(deal => deal.taker == name and not deal.is_junk and not deal.on_leave.has(colleague))
    .sum(deal => deal.cost)
}

fn Model.is_present(self, name: Text) -> Bool { @ready.has(name) and not @on_leave.has(name) }

fn Model.owner_and_backup(self, company: Int) -> List<Text> {
  owner = @owners.get(company) else return []
  if @covers.get(owner) is some(cover) { [owner, cover] } else { [owner] }
}

fn Model.next_offer(self, caller: Caller) -> Text? {
  if @owners.has(caller.company) {
    entitled = @owner_and_backup(caller.company)
    return entitled.first_where(name => @is_present(name) and not caller.passed.has(name))
  }

  if @line.any(other => other.company == caller.company and other.offered_to is not none) {
    return none
  }

  free = people.filter(name => {
    is_deciding = @line.any(other => other.offered_to == some(name) and other.is_offered_as_new)
    @is_present(name) and not caller.passed.has(name) and not is_deciding
  })

  free.min_by(name => free.sum(other => @had(name, other) - @had(other, name)))
}

fn Model.settle(edit self) {
  for i in 0..@line.size {
    caller = @line[i]
    name = caller.offered_to else continue
    is_entitled = if caller.is_offered_as_new {
      not @owners.has(caller.company)
    } else {
      @owner_and_backup(caller.company).has(name)
    }

    if not (is_entitled and @is_present(name)) { @line[i].offered_to = none }
  }

  for i in 0..@line.size {
    if @line[i].offered_to is not none { continue }
    @line[i].offered_to = @next_offer(@line[i])
    @line[i].is_offered_as_new = not @owners.has(@line[i].company)
  }
}

fn dial(edit relay: Relay, edit model: Model) {
  // Half of the companies are recognized by their domains, and half by their names.
  company = Sim.below(company_count)
  (domain, name): (Text, Text) = if company % 2 == 0 {
    ("{sim.one_of(["", "eu.", "US."])}c{company}.com", "Unit {Sim.below(3)} of {company}")
  } else {
    (sim.one_of(["gmail.com", "yahoo.co.uk"]), "Firm {company}{sim.one_of(["", ", Inc.", " LTD"])}")
  }

  (answers, points) = sim.one_of([("1 1 year", 4), ("1 1 now", 8), ("300 20000 now", 52)])
  model.call_count += 1
  expect relay.dial("caller-{model.call_count}", "{domain} {answers} {name}") == "OK waiting"
  model.line.push(Caller { id: model.call_count, company, points })
}

fn answer_offer(edit relay: Relay, edit model: Model, name: Text, accepts: Bool) {
  at = model.line.find_where(caller => caller.offered_to == some(name)) else return
  caller = model.line[at]
  expect relay.send(name, "{if accepts { "ACCEPT" } else { "PASS" }} {caller.id}") == "OK"
  if not accepts {
    model.line[at].passed.add(name)
    model.line[at].offered_to = none
    return
  }

  _ = model.line.remove(at)
  cost = if model.owners.has(caller.company) { 0 } else { caller.points }
  _ = model.owners.get_or_insert(caller.company, name)
  model.deals.push(Deal {
    id: caller.id,
    company: caller.company,
    taker: name,
    cost,
    on_leave: model.on_leave,
    is_junk: false,
  })

  expect relay.send(name, "WHY {caller.id}").ends_with(" cost={cost}")
}

fn rule_junk(edit relay: Relay, edit model: Model) {
  if model.deals.is_empty() { return }
  at = Sim.below(model.deals.size)
  deal = model.deals[at]
  reply: Text = if deal.is_junk { "ERR already_junk" } else { "OK {deal.cost}" }
  expect relay.send("meg", "JUNK {deal.id}") == reply
  model.deals[at].is_junk = true
  if model.deals.all(other => other.company != deal.company or other.is_junk) {
    _ = model.owners.swap_remove(deal.company)
  }
}

fn take_random_step(edit relay: Relay, edit model: Model) {
  name = people[Sim.below(people.size)]
  match Sim.below(24) {
    0..=4 => dial(edit relay, edit model)
    5..=11 => answer_offer(edit relay, edit model, name, accepts: true)
    12 => answer_offer(edit relay, edit model, name, accepts: false)
    13 => rule_junk(edit relay, edit model)
    14..=17 => {
      relay.make_ready(name)
      model.ready.add(name)
    }
    18 => {
      relay.sign_out(name)
      model.ready.swap_remove(name)
    }
    19 => {
      relay.manage(["LEAVE {name}"])
      model.on_leave.add(name)
    }
    20 | 21 => {
      relay.manage(["RETURN {name}"])
      model.on_leave.swap_remove(name)
    }
    22 => {
      cover = people[Sim.below(people.size)]
      relay.manage(["COVER {name} {cover}"])
      model.covers[name] = cover
    }
    else => if not model.line.is_empty() {
      relay.hang_up("caller-{model.line.remove(Sim.below(model.line.size)).id}")
    }
  }
}

test "the relay makes the same offers and charges as a plain model" {
  simulate(() => {
    var relay = Relay(), model = Model {}
    for _ in 0..150 {
      take_random_step(edit relay, edit model)
      model.settle()
      expect relay.offers() == model.line.filter_map(it => "{it.id} {try it.offered_to}")
      for name in people { expect relay.points(name) == model.had(name, name) }
    }
  })
}

type Budgets = List<scoring.Count> where it.size <= 30

test "among people who are always there, nobody gets more than one lead ahead" (budgets: Budgets) {
  var relay = Relay.with_ready(["ann", "bob", "cy"])
  for i, budget in budgets {
    _ = relay.deal("c{i}.com 1 {budget} now Company {i}")
    totals = people.map(name => relay.points(name)).sorted()
    expect totals[2] - totals[0] <= 64  // That's the most that one of these leads can score.
  }
}
