// Everything that can happen to the relay. Each event is one change to the State, and nothing in it
// waits, so two events can never interleave.
part proofs/events

import ./calls { Enquiry, LeadId }
import ./chats { Chat }
import ./contacts
import ./deadlines { Shortage }
import ./desks
import ./dispatch
import ./fairness
import ./managing
import ./outboxes { SessionId }
import ./prospects
import ./protocol { ProspectRequest, StaffRequest }
import ./refusal { Refusal }
import ./reports
import ./selling
import ./sign_in { Staff }
import ./state { State }
import ./team { Name }

pub type Event =
  | sign_in(session: SessionId, staff: Staff)
  | staff_request(session: SessionId, staff: Staff, request: StaffRequest)
  | sign_out(session: SessionId, staff: Staff)
  | dial_in(session: SessionId, enquiry: Enquiry)
  | prospect_says(session: SessionId, text: Text)
  | leave_contact(session: SessionId, text: Text)
  | hang_up(session: SessionId)
  | deadline(shortage: Shortage?)
  | notices_sent(session: SessionId, through: Int)

pub fn from_prospect(session: SessionId, request: ProspectRequest) -> Event {
  match request {
    :say(text) => :prospect_says(session, text)
    :contact(text) => :leave_contact(session, text)
  }
}

// Returns the reply. proofs/events.stet spells out the rules that aren't another module's.
pub fn handle(edit state: State, event: Event, now: Moment) -> Text {
  // **Offers.** None is left open that shouldn't be, and no call lacks one that it should have.
  claim if succeeds { fairness.keeps_offer_rules(state, old state) }

  // **Managers.** Nobody else can correct a lead, rule junk, record leave, mark a domain, or name
  // an owner or a backup.
  claim if not is_from_manager(event) { managing.decisions_stand(state, old state) }

  // **Shared domains.**
  claim if event is :staff_request(_, _, :manage(:set_shared(domain_key, is_shared))) and succeeds {
    has_only_marked(state, old state, domain_key, is_shared)
  }

  // **Corrections.**
  claim if event is :staff_request(_, staff, :manage(:rescore(id, answers))) {
    succeeds == may_rescore(old state, staff, id)
      and only_books_changed(state, old state)
      and only_takers_points_moved(state, old state, id)
      and gaps_stand_outside_charge(state, old state, id)
      and if succeeds { managing.has_rescored(state, old state, id, answers.score()) }
  }

  // **Leave.**
  claim if not is_junk_or_correction(event) and fairness.offers_are_current(old state) {
    gaps_stand_on_leave(state, old state)
  }

  // **Chats.** What's said goes to the other person in the chat, and changes nothing else.
  claim if event is :prospect_says(session, text) and succeeds {
    result == "OK" and chats.has_relayed_from_prospect(state, old state, session, text)
  }

  claim if event is :staff_request(session, staff, :sell(:say(id, text))) and succeeds {
    result == "OK" and chats.has_relayed_from_desk(state, old state, session, staff.name, id, text)
  }

  claim if succeeds and chats.are_staffed(old state) { chats.are_staffed(state) }
  claim if succeeds and chats.are_staffed(old state) { chats_stay_put(state, old state, event) }

  // **Callbacks.** CONTACT saves the text, which stays with its lead unless a manager discards it.
  claim if event is :leave_contact(session, text) and succeeds {
    result == "OK" and contacts.has_only_left(state, old state, session, text)
  }

  claim contacts_stay_put(state, old state, event)
  claim if succeeds and contacts.no_lead_is_lost(old state) { contacts.no_lead_is_lost(state) }

  // **Contacts.** Only READ looks at one, and only for someone who may read it.
  claim if event is not :staff_request(_, _, :read_contact(_)) { contacts.read never called }
  claim if event is :staff_request(_, staff, :read_contact(id)) {
    identical(state, old state) and match readable_contact(state, staff, id) {
      some(text) => succeeds and result == "OK {text}"
      none => fails
    }
  }

  // **Connections.** A live call stays with the one that dialed, and a desk with the one that
  // signed in.
  claim calls_stay_put(state, old state, event) and desks_stay_put(state, old state, event)

  reply = apply(edit state, event, now)
  proof if event is :staff_request(_, _, :manage(:rescore(_, _))) {
    fairness.open_offers_ignore_points(state, old state)
  }

  if can_move_calls(event) { dispatch.run(edit state, now) }
  reply
}

// This comes before the first event. A restart leaves no live calls and no chats.
pub fn start(edit state: State, salespeople: [Name], now: Moment) {
  // What `handle` keeps true is true to begin with.
  claim if succeeds and is_just_loaded(old state) {
    fairness.offers_are_current(state)
      and fairness.linked_callers_are_held(state)
      and fairness.nobody_is_overlooked(state)
      and fairness.remembers_new_callers(state, state)
      and chats.are_staffed(state)
  }

  // **Callbacks.** Each call that was saved is back in line as it was, with no connection.
  claim if succeeds and is_just_loaded(old state) {
    state.calls.copies_are_current() and every id: LeadId {
      state.calls.waiting.row(id)?.enquiry == (old state).calls.saved.row(id)?.enquiry
        and state.calls.waiting.row(id)?.session is none
    }
  }

  claim if succeeds {
    identical(state.contacts, (old state).contacts) and every id: LeadId {
      (state.calls.saved.row(id) is none) == ((old state).calls.saved.row(id) is none)
    }
  }

  state.team.set_roster(salespeople)
  state.calls.restore()
  dispatch.run(edit state, now)
}

// Whether `dispatch.run` has to follow the event. True is always safe, but costs a pass over the
// line. False is for an event that leaves alone who is waiting and on offer, which account each
// matches, its owner and backup, and who is ready. The claim on offers in `handle` checks that.
fn can_move_calls(event: Event) -> Bool {
  match event {
    :sign_in(_, _) | :sign_out(_, _) | :dial_in(_, _) | :hang_up(_) | :deadline(_) => true
    :prospect_says(_, _) | :leave_contact(_, _) | :notices_sent(_, _) => false
    :staff_request(_, _, request) => match request {
      :query(_) | :read_contact(_) | :mark_done(_) | :sell(:say(_, _)) => false
      :manage(:rescore(_, _)) => false  // Points decide only who gets the next offer.
      :sell(:set_ready(_) | :accept(_) | :pass(_) | :end(_)) => true
      :manage(:add_account(_, _) | :set_owner(_, _) | :set_backup(_, _) | :set_cover(_, _)) => true
      :manage(:set_leave(_, _) | :rule_junk(_) | :set_shared(_, _) | :discard(_)) => true
    }
  }
}

fn apply(edit state: State, event: Event, now: Moment) -> Text {
  claim calls_stay_put(state, old state, event)
  claim desks_stay_put(state, old state, event)
  claim if succeeds and chats.are_staffed(old state) { chats.are_staffed(state) }
  claim every id: LeadId {
    if state.calls.waiting.row(id) is some(call) {
      call.has_been_new == ((old state).calls.waiting.row(id)?.has_been_new == some(true))
    }
  }

  claim contacts_stay_put(state, old state, event)
  claim if succeeds and contacts.no_lead_is_lost(old state) { contacts.no_lead_is_lost(state) }

  match event {
    :sign_in(session, staff) => {
      if staff.role is :salesperson { desks.sign_in(edit state, staff.name, session) }
      return "OK {staff.role.name} {staff.name}"
    }
    :staff_request(_, staff, :query(query)) => return reports.run(state, staff, query)
    :staff_request(_, staff, :read_contact(id)) => return "OK {contacts.read(state, staff, id)}"
    :staff_request(_, staff, :mark_done(id)) => state.callbacks.mark_done(id, staff)
    :staff_request(_, staff, :manage(command)) => {
      if staff.role is not :manager { fail Refusal.managers_only }
      return managing.run(edit state, staff.name, command, now)
    }
    :staff_request(session, staff, :sell(command)) => {
      if not desks.is_at_desk(state, staff.name, session) { fail Refusal.sales_only }
      selling.run(edit state, staff.name, command, now)
    }
    :sign_out(session, staff) => {
      desks.sign_out(edit state, staff.name, session)
      state.outboxes.discard(session)
    }
    :dial_in(session, enquiry) => {
      prospects.dial_in(edit state, session, enquiry, now)
      return "OK waiting"
    }
    :prospect_says(session, text) => chats.say_to_salesperson(edit state, session, text)
    :leave_contact(session, text) => prospects.leave_contact(edit state, session, text)
    :deadline(shortage) => deadlines.expire(edit state, now, shortage)
    :notices_sent(session, through) => state.outboxes.remove_through(session, through)
    :hang_up(session) => {
      prospects.hang_up(edit state, session)
      state.outboxes.discard(session)
    }
  }

  "OK"
}
