// These tests break each rule in `State.rules` on purpose, which the commands never do.
import ./accounts { Account }
import ./calls { LeadId }
import ./leads { Correction, Ruling }
import ./listings { Listing }
import ./refusal { Refusal }
import ./relay { Relay }
import ./scoring

// Whether the store would save that edit.
fn rules_allow(before: State, make_edit: fn(edit State) fails Refusal) -> Bool {
  var after = copy before, tx = saved_state.fake_tx("", Moment.epoch())
  make_edit(edit after)
  saved_state.run_rules(before, after, edit tx)
  tx.broken_rule is none
}

// Ann has won Acme with lead 1, and then the manager has sent that line.
fn acme_won(line: Str) -> State {
  var relay = Relay.with_ready(["ann"])
  expect relay.deal("acme.com 1 1 now Acme") == "ann"
  relay.manage([line])
  relay.state
}

fn is_allowed(make_edit: fn(edit State) fails Refusal) -> Bool {
  rules_allow(acme_won("COVER ann bob"), make_edit)
}

// Saves another lead like the first, but with these differences.
fn add_lead(edit state: State, make_edit: fn(edit Lead)) {
  var lead = Lead { ..state.leads.get(LeadId(1)), charge: none }
  make_edit(edit lead)
  assignment = state.leads.assignments.get(LeadId(1)) else panic("lead 1 has one")
  state.leads.add(LeadId(state.leads.rows.size() + 1), lead, assignment)
}

fn win(edit state: State, domain: Str, name: Str, taker: Name, owner: Name) {
  company = Company.parse(domain, name)
  account = state.accounts.add(Account { listing: Listing(company), owner, tenure: :won })
  charge = state.team.charge(taker, 8)
  add_lead(edit state, lead => {
    lead.enquiry.company = company
    lead = Lead { ..lead, account, taker, charge }
  })
}

test "a known company's lead can't go to a third person, or to another account" {
  expect is_allowed(state => add_lead(edit state, lead => { lead.taker = "ann" }))
  expect is_allowed(state => add_lead(edit state, lead => { lead.taker = "bob" }))
  expect not is_allowed(state => add_lead(edit state, lead => { lead.taker = "cy" }))
  expect not is_allowed(state => add_lead(edit state, lead => { lead.account = AccountId(2) }))
}

test "a company can't be won twice, or for someone else" {
  expect is_allowed(state => win(edit state, "globex.com", "Globex", "cy", "cy"))
  expect not is_allowed(state => win(edit state, "acme.de", "Acme", "cy", "cy"))
  expect not is_allowed(state => win(edit state, "globex.com", "Globex", "cy", "bob"))
}

test "a company at a marked domain goes by its name alone" {
  marked = acme_won("SHARE acme.com")
  expect rules_allow(marked, state => win(edit state, "acme.com", "Globex", "cy", "cy"))
  expect not rules_allow(marked, state => {
    add_lead(edit state, lead => { lead.enquiry.company = Company.parse("acme.com", "Globex") })
  })
}

// Bob has Globex, with Cy for its backup. Ann's Acme is also known as acme.de and Roadrunner.
fn may_take(domain: Str, name: Str, account: Int, taker: Name) -> Bool {
  var relay = Relay.with_ready(["ann"])
  for call in ["acme.com 1 1 now Acme", "acme.de 1 1 now Acme", "acme.de 1 1 now Roadrunner"] {
    expect relay.deal(call) == "ann"
  }

  relay.manage(["ACCOUNT bob globex.com Globex", "BACKUP 2 cy", "COVER bob ann"])
  rules_allow(relay.state, state => add_lead(edit state, lead => {
    lead.enquiry.company = Company.parse(domain, name)
    lead = Lead { ..lead, account: AccountId(account), taker }
  }))
}

test may_take {
  "acme.com", "Globex", 1, "ann"      => true
  "acme.com", "Globex", 2, "bob"      => false
  "acme.de", "Globex", 1, "ann"       => true
  "acme.de", "Globex", 2, "bob"       => false
  "gmail.com", "Roadrunner", 1, "ann" => true
  "gmail.com", "Roadrunner", 1, "bob" => false
  "gmail.com", "Globex", 2, "cy"      => true
  "gmail.com", "Globex", 2, "ann"     => false
  "gmail.com", "Initech", 1, "ann"    => false
}

test "someone on leave can't take a lead" {
  expect not rules_allow(acme_won("LEAVE ann"), state => add_lead(edit state, _ => {}))
}

fn rule_junk(edit state: State, refund: scoring.Points) {
  _ = state.leads.mark_junk(LeadId(1), Ruling { manager: "meg", at: Moment.epoch() })
  state.team.refund("ann", team.Charge { points: refund, colleagues: [] })
}

test "points can't move without a lead, or by another amount than its cost" {
  expect not is_allowed(state => { _ = state.team.charge("bob", 8) })
  expect is_allowed(state => rule_junk(edit state, 8))
  expect not is_allowed(state => rule_junk(edit state, each(0, 7)))
}

test "a lead and its explanation can't be lost" {
  expect not is_allowed(state => {
    state.leads = Leads.new()
    state.team.refund("ann", team.Charge { points: 8, colleagues: [] })
  })
}

// These answers score 2.
fn add_correction(edit state: State) {
  state.leads.add_correction(LeadId(1), Correction {
    ruling: Ruling { manager: "meg", at: Moment.epoch() },
    answers: scoring.Answers { employees: 1, budget: 1, timing: :browsing },
    cost: 2,
    follows_junk: false,
  })
}

fn may_recharge(earlier: Str, is_recorded: Bool, points: scoring.Points, drops_cy: Bool) -> Bool {
  rules_allow(acme_won(earlier), state => {
    lead = state.leads.get(LeadId(1))
    var charge = lead.charge else panic("lead 1 won its company")
    if lead.junk is none { _ = state.team.recharge("ann", charge, points) }
    if drops_cy { charge.colleagues = ["ann", "bob"] }
    state.leads.set_charge(LeadId(1), Charge { ..charge, points })
    if is_recorded { add_correction(edit state) }
  })
}

test may_recharge {
  "TEAM", true, 2, false                => true
  "TEAM", false, 2, false               => false
  "TEAM", true, 3, false                => false
  "TEAM", true, 2, true                 => false
  "RESCORE 1 1 1 year", true, 2, false  => true
  "RESCORE 1 1 1 year", false, 2, false => false
  "JUNK 1", true, 2, false              => false
}

test "a correction can't be lost" {
  var before = State {}
  add_correction(edit before)
  expect not rules_allow(before, state => { state = State {} })
}
