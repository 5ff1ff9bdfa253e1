// Everything that can happen to the relay. Each event is one change to the State, and nothing in it
// waits, so two events can never interleave.
import ./accounts { AccountId }
import ./calls { Enquiry, LeadId }
import ./chats
import ./deadlines
import ./desks
import ./dispatch
import ./fairness
import ./managing
import ./outboxes { SessionId }
import ./prospects
import ./protocol { StaffRequest }
import ./refusal { Refusal }
import ./reports
import ./selling
import ./sign_in { Staff }
import ./state { State }
import ./team { Name }

pub type Event =
  | sign_in(session: SessionId, staff: Staff)
  | staff_request(session: SessionId, staff: Staff, request: StaffRequest)
  | sign_out(session: SessionId, staff: Staff)
  | dial_in(session: SessionId, enquiry: Enquiry)
  | prospect_says(session: SessionId, text: Text)
  | hang_up(session: SessionId)
  | deadline

// Returns the reply.
pub fn handle(edit state: State, event: Event, now: Moment) -> Text {
  // No event leaves an offer open that shouldn't be. The line is empty when the relay starts.
  claim if succeeds and fairness.offers_are_current(old state) {
    fairness.offers_are_current(state)
  }

  claim if succeeds and fairness.colleagues_are_held(old state) {
    fairness.colleagues_are_held(state)
  }

  claim if succeeds and fairness.nobody_is_overlooked(old state) {
    fairness.nobody_is_overlooked(state)
  }

  // **Managers.** Nobody else can rule junk, record leave, or name an owner or a backup.
  claim if not is_from_manager(event) { keeps_managers_decisions(state, old state) }

  // **Leave.** Only a junk ruling can move someone who is on leave against any colleague.
  claim if event is not :staff_request(_, _, :manage(:rule_junk(_)))
      and fairness.offers_are_current(old state) {
    every absent: Name, other: Name {
      if not (old state).team.is_working(absent) {
        state.team.gap(absent, other) == (old state).team.gap(absent, other)
      }
    }
  }

  reply = apply(edit state, event, now)
  if can_move_calls(event) { dispatch.run(edit state, now) }
  reply
}

spec fn is_from_manager(event: Event) -> Bool {
  event is :staff_request(_, staff, _) and staff.role is :manager
}

// The only accounts that may be added are those that were won, which have no backup.
spec fn keeps_managers_decisions(state: State, was: State) -> Bool {
  (every id: LeadId {
    state.leads.rows.row(id)?.junk == was.leads.rows.row(id)?.junk
  })
    and (every name: Name {
      state.team.is_working(name) == was.team.is_working(name)
        and state.team.members.row(name)?.cover == was.team.members.row(name)?.cover
        and state.team.points_of(name) >= was.team.points_of(name)
    })
    and every id: AccountId {
      match (was.accounts.rows.row(id), state.accounts.rows.row(id)) {
        (none, some(added)) => added.tenure is :won and added.backup is none
        (before, after) => before == after
      }
    }
}

fn can_move_calls(event: Event) -> Bool {
  event is not :prospect_says(_, _) | :staff_request(_, _, :query(_) | :sell(:say(_, _)))
}

fn apply(edit state: State, event: Event, now: Moment) -> Text {
  match event {
    :sign_in(session, staff) => {
      if staff.role is :salesperson { desks.sign_in(edit state, staff.name, session) }
      return "OK {staff.role.name} {staff.name}"
    }
    :staff_request(_, _, :query(query)) => return reports.run(state, query)
    :staff_request(_, staff, :manage(command)) => {
      if staff.role is not :manager { fail Refusal.managers_only }
      return managing.run(edit state, staff.name, command, now)
    }
    :staff_request(session, staff, :sell(command)) => {
      if not desks.is_at_desk(state, staff.name, session) { fail Refusal.sales_only }
      selling.run(edit state, staff.name, command, now)
    }
    :sign_out(session, staff) => {
      desks.sign_out(edit state, staff.name, session)
      _ = state.outboxes.collect(session)
    }
    :dial_in(session, enquiry) => {
      prospects.dial_in(edit state, session, enquiry, now)
      return "OK waiting"
    }
    :prospect_says(session, text) => chats.say_to_salesperson(edit state, session, text)
    :deadline => deadlines.expire(edit state, now)
    :hang_up(session) => {
      prospects.hang_up(edit state, session)
      _ = state.outboxes.collect(session)
    }
  }

  "OK"
}
