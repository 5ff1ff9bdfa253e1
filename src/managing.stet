// The commands that only a manager may give.
import ./accounts { Account, AccountId }
import ./callbacks
import ./calls { LeadId }
import ./contacts
import ./leads { Correction, Lead, Ruling }
import ./listings { Listing }
import ./matching
import ./protocol { ManagerCommand }
import ./refusal { Refusal }
import ./scoring { Answers, Points }
import ./state { State }
import ./team { Charge, Name }

// Nothing has changed that's a manager's to decide. An account may have been won, with no backup.
pub spec fn decisions_stand(state: State, was: State) -> Bool {
  identical(state.marks, was.marks)
    and identical(state.leads.corrections, was.leads.corrections)
    and (every id: LeadId {
      state.leads.rows.row(id)?.junk == was.leads.rows.row(id)?.junk
        and if was.leads.rows.row(id) is some(lead) { state.leads.rows.row(id) == some(lead) }
    })
    and (every name: Name {
      state.team.is_working(name) == was.team.is_working(name)
        and state.team.members.row(name)?.cover == was.team.members.row(name)?.cover
        and state.team.points_of(name) >= was.team.points_of(name)
    })
    and every id: AccountId {
      match (was.accounts.rows.row(id), state.accounts.rows.row(id)) {
        (none, some(added)) => added.tenure is :won and added.backup is none
        (before, after) => before == after
      }
    }
}

// If the lead was paid for and not refunded, it now costs the score, and its taker has moved by the
// difference against those who were working when it was dealt. Nothing else in the books has moved.
pub spec fn has_rescored(state: State, was: State, id: LeadId, score: Points) -> Bool {
  was.leads.rows.row(id) is some(lead)
    and if lead.junk is none and lead.charge is some(charge) {
      state.leads.rows.row(id) == some(Lead { ..lead, charge: Charge { ..charge, points: score } })
        and state.leads.rows.differs_only_at(was.leads.rows, id)
        and state.team.has_moved(was.team, lead.taker, score - charge.points, charge.colleagues)
    } else {
      identical(state.leads.rows, was.leads.rows) and identical(state.team, was.team)
    }
}

// Returns the reply.
pub fn run(edit state: State, manager: Name, command: ManagerCommand, now: Moment) -> Text {
  claim if succeeds and contacts.no_lead_is_lost(old state) { contacts.no_lead_is_lost(state) }

  match command {
    :set_leave(name, is_on_leave) => state.team.set_leave(name, is_on_leave)
    :set_cover(name, cover) => {
      check_on_team(state, cover)
      state.team.set_cover(name, cover)
    }
    :add_account(company, owner) => {
      check_on_team(state, owner)
      if state.accounts.lists(state.marks.keys_of(company)) { fail Refusal.exists }
      id = state.accounts.add(Account { listing: Listing(company), owner, tenure: :given })
      return "OK {id}"
    }
    :set_owner(id, owner) => {
      check_on_team(state, owner)
      state.accounts.set_owner(id, owner)
    }
    :set_backup(id, backup) => {
      check_on_team(state, backup)
      state.accounts.set_backup(id, backup)
    }
    :rule_junk(id) => return "OK {rule_junk(edit state, id, Ruling { manager, at: now })}"
    :rescore(id, answers) =>
      return "OK {rescore(edit state, id, answers, Ruling { manager, at: now })}"
    :set_shared(domain_key, is_shared) => {
      state.marks.set(domain_key, is_shared)
      return "OK {domain_key}"
    }
    :discard(id) => callbacks.discard(edit state, id)
  }

  "OK"
}

// Returns the points that were refunded.
fn rule_junk(edit state: State, id: LeadId, ruling: Ruling) -> Int {
  // **Junk.** Whoever paid gets back just what the lead records, and nobody else's points move.
  claim if succeeds and (old state.leads).rows.row(id) is some(was) {
    if was.charge is some(charge) {
      result == charge.points
        and state.team.has_moved(old state.team, was.taker, -charge.points, charge.colleagues)
    } else {
      result == 0 and state.team.has_moved(old state.team, was.taker, 0, [])
    }
  }

  // A lead can be ruled junk exactly once.
  claim succeeds == ((old state.leads).rows.row(id) is some(was) and was.junk is none)
  claim if succeeds { state.leads.rows.row(id)?.junk == some(ruling) }

  lead = state.leads.mark_junk(id, ruling)
  if lead.charge is some(charge) { state.team.refund(lead.taker, charge) }
  state.accounts.recover_origin(lead.account, state.leads)
  state.accounts.drop_junk(lead.account, state.leads.genuine_companies(lead.account))
  state.callbacks.close(id)
  lead.cost()
}

// Returns what the lead now costs. A junk lead has been refunded, so it still costs nothing.
fn rescore(edit state: State, id: LeadId, answers: Answers, ruling: Ruling) -> Points {
  claim if succeeds { has_rescored(state, old state, id, answers.score()) }
  claim matching.only_points_differ(state, old state)

  lead = state.leads.get(id)
  follows_junk = lead.junk is not none
  var cost: Points = 0
  if lead.charge is some(charge) and not follows_junk {
    cost = answers.score()
    state.leads.set_charge(id, state.team.recharge(lead.taker, charge, cost))
  }

  state.leads.add_correction(id, Correction { ruling, answers, cost, follows_junk })
  cost
}

fn check_on_team(state: State, person: Name?) {
  if person is some(name) and not state.team.members.has(name) { fail Refusal.no_such_name }
}
