// All that the relay knows. Whatever belongs to a connection is unsaved, since a restart ends it.
import server/saved_state
import server/store
import ./accounts { AccountId, Accounts }
import ./callbacks { Callbacks }
import ./calls { Calls, LeadId }
import ./chats { Chats }
import ./company { Company }
import ./contacts { Contacts }
import ./desks { Desk }
import ./leads { Lead, Leads }
import ./marks { Marks }
import ./outboxes { Outboxes }
import ./team { Charge, Name, Team }

pub data State {
  team: Team = Team.new(),
  accounts: Accounts = Accounts.new(),
  leads: Leads = Leads.new(),
  marks: Marks = Marks.new(),
  calls: Calls = Calls.new(),
  contacts: Contacts = Contacts.new(),
  callbacks: Callbacks = Callbacks.new(),
  chats: Chats = Chats.new(),
  desks: store.Table<Name, Desk, store.Unsaved> = store.Table(),
  outboxes: Outboxes = Outboxes.new(),
}

pub State is store.Tables

pub const database = saved_state.Database<State>.new()

pub State is saved_state.Stored {
  // This runs after every change, and nothing is saved if a rule is broken.
  fn rules(before: State, after: State, edit tx: saved_state.Tx) {
    tx.guard_rule(
      "a known company goes to its owner or backup, and a new one to its new owner",
      all_new_leads(before, after, lead => is_rightly_routed(before, after, lead)),
    )

    tx.guard_rule(
      "nobody takes a lead while on leave",
      all_new_leads(before, after, lead => not before.team.is_on_leave(lead.taker)),
    )

    points_add_up = after.leads.rows.totals_match(
      before.leads.rows,
      key: lead => lead.taker,
      amount: lead => if lead.junk is none { lead.cost() } else { 0 },
      totals: after.team.members,
      totals_before: before.team.members,
      total: member => member.points,
    )
    tx.guard_rule("everyone's points are the cost of their leads that aren't junk", points_add_up)

    leads_are_kept = after.leads.rows.all_changes(before.leads.rows, (id, was, now) => {
      match (was, now) {
        (none, _) => after.leads.assignments.has(id)
        (some(old_lead), some(lead)) =>
          old_lead == Lead { ..lead, junk: none } or corrected(before, after, id) == some(lead)
        (some(_), none) => false
      }
    })

    tx.guard_rule(
      "a lead is saved with its explanation, and only a junk ruling or a correction changes it",
      leads_are_kept,
    )

    tx.guard_rule(
      "no assignment or correction is lost or rewritten",
      after.leads.assignments.all_old_rows(before.leads.assignments, _ => false)
        and after.leads.corrections.all_old_rows(before.leads.corrections, _ => false),
    )
  }
}

// What the lead should now be, if this change saves a correction that may alter its charge.
fn corrected(before: State, after: State, id: LeadId) -> Lead? {
  lead = try before.leads.rows.get(id)
  if lead.junk is not none { return none }
  charge = try lead.charge
  correction = try after.leads.corrections.get((id, before.leads.corrections.count_under(id) + 1))
  Lead { ..lead, charge: Charge { ..charge, points: correction.answers.score() } }
}

fn all_new_leads(before: State, after: State, rule: fn(Lead) -> Bool) -> Bool {
  after.leads.rows.all_changes(before.leads.rows, (_, was, now) => {
    if was is none and now is some(lead) { rule(lead) } else { true }
  })
}

// This matches the company afresh, so it doesn't rely on the offer having been kept up to date.
fn is_rightly_routed(before: State, after: State, lead: Lead) -> Bool {
  if known_account(before, lead.enquiry.company) is some(id) {
    account = before.accounts.rows.get(id) else return false
    has_own_backup = account.backup is some(name) and name != account.owner
    cover = before.team.members.get(account.owner)?.cover
    backup = if has_own_backup { account.backup } else { cover }
    may_take = lead.taker == account.owner or some(lead.taker) == backup
    return may_take and lead.account == id and lead.charge is none
  }

  known_account(after, lead.enquiry.company) == some(lead.account)
    and not before.accounts.rows.has(lead.account)
    and after.accounts.rows.get(lead.account)?.owner == some(lead.taker)
    and lead.charge is not none
}

// This repeats matching.stet on purpose, and calls none of its helpers. Otherwise a slip there
// would be in the check too.
fn known_account(state: State, company: Company) -> AccountId? {
  (accounts, leads) = (state.accounts.rows, state.leads.rows)
  if company.domain_key is some(key) and state.marks.mark_on(company) is none {
    for row in accounts.all_with_key(it => it.domain, key) { return row.key() }
    for row in leads.all_with_key(it => it.domain, key) { return row.value().account }
    for row in accounts.all_with_key(it => it.relisted_domain, (key, true)) { return row.key() }
  }

  for row in accounts.all_with_key(it => it.name, company.name_key) { return row.key() }
  for row in leads.all_with_key(it => it.name, company.name_key) { return row.value().account }
  for row in accounts.all_with_key(it => it.relisted_name, (company.name_key, true)) {
    return row.key()
  }

  none
}
