// Everything that can happen to the relay. Each event is one change to the State, and nothing in it
// waits, so two events can never interleave.
import ./calls { Enquiry, LeadId }
import ./chats { Chat }
import ./contacts
import ./deadlines { Shortage }
import ./desks
import ./dispatch
import ./fairness
import ./managing
import ./outboxes { SessionId }
import ./prospects
import ./protocol { ProspectRequest, StaffRequest }
import ./refusal { Refusal }
import ./reports
import ./selling
import ./sign_in { Staff }
import ./state { State }
import ./team { Name }

pub type Event =
  | sign_in(session: SessionId, staff: Staff)
  | staff_request(session: SessionId, staff: Staff, request: StaffRequest)
  | sign_out(session: SessionId, staff: Staff)
  | dial_in(session: SessionId, enquiry: Enquiry)
  | prospect_says(session: SessionId, text: Text)
  | leave_contact(session: SessionId, text: Text)
  | hang_up(session: SessionId)
  | deadline(shortage: Shortage?)
  | notices_sent(session: SessionId, through: Int)

pub fn from_prospect(session: SessionId, request: ProspectRequest) -> Event {
  match request {
    :say(text) => :prospect_says(session, text)
    :contact(text) => :leave_contact(session, text)
  }
}

// Returns the reply.
pub fn handle(edit state: State, event: Event, now: Moment) -> Text {
  // No event leaves an offer open that shouldn't be, or a call without one that it should have.
  claim if succeeds and fairness.offers_are_current(old state) {
    fairness.offers_are_current(state)
  }

  claim if succeeds and fairness.colleagues_are_held(old state) {
    fairness.colleagues_are_held(state)
  }

  claim if succeeds and fairness.nobody_is_overlooked(old state) {
    fairness.nobody_is_overlooked(state)
  }

  // A caller counts as known from the start just if they've matched an account after every event.
  claim if succeeds and fairness.remembers_new_callers(old state, old state) {
    fairness.remembers_new_callers(state, old state)
  }

  // **Managers.** Nobody else can correct a lead, rule junk, record leave, mark a domain, or name
  // an owner or a backup.
  claim if not is_from_manager(event) { managing.decisions_stand(state, old state) }

  // **Shared domains.** A mark changes no owner, points, chat or explanation.
  claim if event is :staff_request(_, _, :manage(:set_shared(domain_key, is_shared))) and succeeds {
    state.marks.domains.has(domain_key) == is_shared
      and state.marks.domains.differs_only_at((old state).marks.domains, domain_key)
      and identical(state, State {
        ..old state,
        marks: state.marks,
        calls: state.calls,
        outboxes: state.outboxes,
      })
  }

  // **Corrections.** A manager can correct any accepted lead.
  claim if event is :staff_request(_, staff, :manage(:rescore(id, answers))) {
    succeeds == (staff.role is :manager and (old state).leads.rows.row(id) is not none)
      and if succeeds { managing.has_rescored(state, old state, id, answers.score()) }
  }

  // That changes no owner, offer, chat or assignment, and tells nobody.
  claim if event is :staff_request(_, _, :manage(:rescore(_, _))) {
    identical(state, State { ..old state, team: state.team, leads: state.leads })
      and identical(state.leads.assignments, (old state).leads.assignments)
  }

  // Nobody gains or loses points by another's lead, or by one that was refunded.
  claim if event is :staff_request(_, _, :manage(:rescore(id, _))) {
    every name: Name {
      state.team.points_of(name) == (old state).team.points_of(name)
        or ((old state).leads.rows.row(id) is some(lead)
          and lead.taker == name
          and lead.junk is none)
    }
  }

  // **Leave.** Only a junk ruling or a correction can move someone who is on leave against any
  // colleague.
  claim if event is not :staff_request(_, _, :manage(:rule_junk(_) | :rescore(_, _)))
      and fairness.offers_are_current(old state) {
    every absent: Name, other: Name {
      if not (old state).team.is_working(absent) {
        state.team.gap(absent, other) == (old state).team.gap(absent, other)
      }
    }
  }

  // And a correction never moves someone who wasn't working when that lead was accepted.
  claim if event is :staff_request(_, _, :manage(:rescore(id, _)))
      and (old state).leads.rows.row(id) is some(lead) {
    every absent: Name, other: Name {
      if absent != lead.taker and not (lead.charge is some(it) and it.colleagues.has(absent)) {
        state.team.gap(absent, other) == (old state).team.gap(absent, other)
      }
    }
  }

  // **Chats.** What's said goes to the other person in the chat, and changes nothing else.
  claim if event is :prospect_says(session, text) and succeeds {
    result == "OK" and chats.has_relayed_from_prospect(state, old state, session, text)
  }

  claim if event is :staff_request(session, staff, :sell(:say(id, text))) and succeeds {
    result == "OK" and chats.has_relayed_from_desk(state, old state, session, staff.name, id, text)
  }

  // A chat is between a caller and whoever accepted their offer, on the same two connections for as
  // long as it lasts.
  claim if succeeds and chats.are_staffed(old state) { chats.are_staffed(state) }
  claim every id: LeadId {
    if succeeds and chats.are_staffed(old state) and state.chats.rows.row(id) is some(chat) {
      state.desks.row(chat.salesperson)?.session == (old state).desks.row(chat.salesperson)?.session
        and ((old state).chats.rows.row(id) == some(chat)
          or begins_chat(event, old state, id, chat))
    }
  }

  // **Callbacks.** CONTACT saves the text with the sender's own call, and tells nobody.
  claim if event is :leave_contact(session, text) and succeeds {
    result == "OK" and contacts.has_only_left(state, old state, session, text)
  }

  // From then on the contact stays, and so does its lead, unless a manager discards it.
  claim every id: LeadId {
    state.contacts.text_of(id) == (old state).contacts.text_of(id)
      or may_change_contact(event, old state, id, state.contacts.text_of(id))
  }

  claim if succeeds and contacts.no_lead_is_lost(old state) { contacts.no_lead_is_lost(state) }

  // **Contacts.** Only READ looks at one, and only for a manager or whoever accepted that lead.
  claim if event is not :staff_request(_, _, :read_contact(_)) { contacts.read never called }
  claim if event is :staff_request(_, staff, :read_contact(id)) {
    may_read = staff.role is :manager or state.leads.rows.row(id)?.taker == some(staff.name)
    identical(state, old state)
      and if may_read and state.contacts.text_of(id) is some(text) {
        succeeds and result == "OK {text}"
      } else {
        fails
      }
  }

  // A live call stays with the connection that dialed, and a desk with the one that signed in.
  claim calls_stay_put(state, old state, event) and desks_stay_put(state, old state, event)

  reply = apply(edit state, event, now)
  proof if event is :staff_request(_, _, :manage(:rescore(_, _))) {
    fairness.open_offers_ignore_points(state, old state)
  }

  if can_move_calls(event) { dispatch.run(edit state, now) }
  reply
}

// This comes before the first event. A restart leaves no live calls and no chats.
pub fn start(edit state: State, salespeople: [Name], now: Moment) {
  // What `handle` keeps true is true to begin with.
  claim if succeeds and is_just_loaded(old state) {
    fairness.offers_are_current(state)
      and fairness.colleagues_are_held(state)
      and fairness.nobody_is_overlooked(state)
      and fairness.remembers_new_callers(state, state)
      and chats.are_staffed(state)
  }

  // **Callbacks.** Each call that was saved is back in line as it was, with no connection.
  claim if succeeds and is_just_loaded(old state) {
    state.calls.copies_are_current() and every id: LeadId {
      state.calls.waiting.row(id)?.enquiry == (old state).calls.saved.row(id)?.enquiry
        and state.calls.waiting.row(id)?.session is none
    }
  }

  claim if succeeds {
    identical(state.contacts, (old state).contacts) and every id: LeadId {
      (state.calls.saved.row(id) is none) == ((old state).calls.saved.row(id) is none)
    }
  }

  state.team.set_roster(salespeople)
  state.calls.restore()
  dispatch.run(edit state, now)
}

spec fn is_just_loaded(state: State) -> Bool {
  every id: LeadId {
    state.calls.waiting.row(id) is none and state.chats.rows.row(id) is none
  }
}

spec fn is_from_manager(event: Event) -> Bool {
  event is :staff_request(_, staff, _) and staff.role is :manager
}

spec fn may_change_contact(event: Event, was: State, id: LeadId, text: Text?) -> Bool {
  was.calls.waiting.row(id) is some(call) and match event {
    :leave_contact(session, given) => call.session == some(session) and text == some(given)
    :staff_request(_, staff, :manage(:discard(discarded))) =>
      staff.role is :manager and discarded == id and call.session is none and text is none
    else => false
  }
}

spec fn begins_chat(event: Event, was: State, id: LeadId, chat: Chat) -> Bool {
  event is :staff_request(session, staff, :sell(:accept(accepted)))
    and accepted == id
    and chat.salesperson == staff.name
    and was.desks.row(staff.name)?.session == some(session)
    and was.calls.waiting.row(id) is some(call)
    and call.session == some(chat.prospect)
    and call.offer?.choice.name == some(staff.name)
}

spec fn calls_stay_put(state: State, was: State, event: Event) -> Bool {
  every id: LeadId {
    if state.calls.waiting.row(id)?.session is some(session) {
      was.calls.waiting.row(id)?.session == some(session)
        or (event is :dial_in(caller, _) and caller == session)
    }
  }
}

spec fn desks_stay_put(state: State, was: State, event: Event) -> Bool {
  every name: Name {
    if state.desks.row(name) is some(desk) {
      was.desks.row(name)?.session == some(desk.session)
        or event == :sign_in(desk.session, Staff { name, role: :salesperson })
    }
  }
}

fn can_move_calls(event: Event) -> Bool {
  event is not :prospect_says(_, _)
    | :leave_contact(_, _)
    | :notices_sent(_, _)
    | :staff_request(_, _, :query(_) | :read_contact(_) | :mark_done(_) | :sell(:say(_, _)))
    | :staff_request(_, _, :manage(:rescore(_, _)))
}

fn apply(edit state: State, event: Event, now: Moment) -> Text {
  claim calls_stay_put(state, old state, event)
  claim desks_stay_put(state, old state, event)
  claim every id: LeadId {
    if state.calls.waiting.row(id) is some(call) {
      call.has_been_new == ((old state).calls.waiting.row(id)?.has_been_new == some(true))
    }
  }

  claim every id: LeadId {
    state.contacts.text_of(id) == (old state).contacts.text_of(id)
      or may_change_contact(event, old state, id, state.contacts.text_of(id))
  }

  claim if succeeds and contacts.no_lead_is_lost(old state) { contacts.no_lead_is_lost(state) }

  match event {
    :sign_in(session, staff) => {
      if staff.role is :salesperson { desks.sign_in(edit state, staff.name, session) }
      return "OK {staff.role.name} {staff.name}"
    }
    :staff_request(_, staff, :query(query)) => return reports.run(state, staff, query)
    :staff_request(_, staff, :read_contact(id)) => return "OK {contacts.read(state, staff, id)}"
    :staff_request(_, staff, :mark_done(id)) => state.callbacks.mark_done(id, staff)
    :staff_request(_, staff, :manage(command)) => {
      if staff.role is not :manager { fail Refusal.managers_only }
      return managing.run(edit state, staff.name, command, now)
    }
    :staff_request(session, staff, :sell(command)) => {
      if not desks.is_at_desk(state, staff.name, session) { fail Refusal.sales_only }
      selling.run(edit state, staff.name, command, now)
    }
    :sign_out(session, staff) => {
      desks.sign_out(edit state, staff.name, session)
      state.outboxes.discard(session)
    }
    :dial_in(session, enquiry) => {
      prospects.dial_in(edit state, session, enquiry, now)
      return "OK waiting"
    }
    :prospect_says(session, text) => chats.say_to_salesperson(edit state, session, text)
    :leave_contact(session, text) => prospects.leave_contact(edit state, session, text)
    :deadline(shortage) => deadlines.expire(edit state, now, shortage)
    :notices_sent(session, through) => state.outboxes.remove_through(session, through)
    :hang_up(session) => {
      prospects.hang_up(edit state, session)
      state.outboxes.discard(session)
    }
  }

  "OK"
}
