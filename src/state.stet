// All that the relay knows. Whatever belongs to a connection is unsaved, since a restart ends it.
import server/saved_state
import server/store
import ./accounts { Accounts }
import ./calls { Calls }
import ./chats { Chats }
import ./desks { Desk }
import ./leads { Lead, Leads }
import ./matching
import ./outboxes { Outboxes }
import ./team { Name, Team }

pub data State {
  team: Team = Team.new(),
  accounts: Accounts = Accounts.new(),
  leads: Leads = Leads.new(),
  calls: Calls = Calls.new(),
  chats: Chats = Chats.new(),
  desks: store.Table<Name, Desk, store.Unsaved> = store.Table(),
  outboxes: Outboxes = Outboxes.new(),
}

pub State is store.Tables

pub const database = saved_state.Database<State>.new()

pub State is saved_state.Stored {
  // This runs after every change, and nothing is saved if a rule is broken.
  fn rules(before: State, after: State, edit tx: saved_state.Tx) {
    tx.guard_rule(
      "a known company goes to its owner or backup, and a new one to its new owner",
      all_new_leads(before, after, lead => is_rightly_routed(before, after, lead)),
    )

    tx.guard_rule(
      "nobody takes a lead while on leave",
      all_new_leads(before, after, lead => not before.team.is_on_leave(lead.taker)),
    )

    points_add_up = after.leads.rows.totals_match(
      before.leads.rows,
      key: lead => lead.taker,
      amount: lead => if lead.junk is none { lead.cost() } else { 0 },
      totals: after.team.members,
      totals_before: before.team.members,
      total: member => member.points,
    )
    tx.guard_rule("everyone's points are the cost of their leads that aren't junk", points_add_up)

    leads_are_kept = after.leads.rows.all_changes(before.leads.rows, (id, was, now) => {
      match (was, now) {
        (none, _) => after.leads.assignments.has(id)
        (some(old_lead), some(lead)) => old_lead == Lead { ..lead, junk: none }
        (some(_), none) => false
      }
    })

    tx.guard_rule(
      "a lead is saved with its explanation, and only a junk ruling changes either",
      leads_are_kept and after.leads.assignments.all_old_rows(before.leads.assignments, _ => false),
    )
  }
}

fn all_new_leads(before: State, after: State, rule: fn(Lead) -> Bool) -> Bool {
  after.leads.rows.all_changes(before.leads.rows, (_, was, now) => {
    if was is none and now is some(lead) { rule(lead) } else { true }
  })
}

// This matches the company afresh, so it doesn't rely on the offer having been kept up to date.
fn is_rightly_routed(before: State, after: State, lead: Lead) -> Bool {
  if matching.find(before, lead.enquiry.company) is some(known) {
    may_take = lead.taker == known.owner or some(lead.taker) == known.backup
    return may_take and lead.account == known.account and lead.charge is none
  }

  won = matching.find(after, lead.enquiry.company) else return false
  won.owner == lead.taker and won.account == lead.account and lead.charge is not none
}
