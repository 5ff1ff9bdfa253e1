// The rules that the claims on `handle` and `start` name, in the order that those have them.
part of events

// ## Managers and shared domains

spec fn is_from_manager(event: Event) -> Bool {
  event is :staff_request(_, staff, _) and staff.role is :manager
}

// That one mark was put on or taken off, and no owner, points, chat or explanation changed.
spec fn has_only_marked(state: State, was: State, domain_key: Text, is_shared: Bool) -> Bool {
  state.marks.domains.has(domain_key) == is_shared
    and state.marks.domains.differs_only_at(was.marks.domains, domain_key)
    and identical(state, State {
      ..was,
      marks: state.marks,
      calls: state.calls,
      outboxes: state.outboxes,
    })
}

// ## Corrections

// A manager can correct any accepted lead.
spec fn may_rescore(state: State, staff: Staff, id: LeadId) -> Bool {
  staff.role is :manager and state.leads.rows.row(id) is not none
}

// No owner, offer, chat or assignment changed, and nobody was told anything.
spec fn only_books_changed(state: State, was: State) -> Bool {
  identical(state, State { ..was, team: state.team, leads: state.leads })
    and identical(state.leads.assignments, was.leads.assignments)
}

// Nobody gained or lost points by another's lead, or by one that was refunded.
spec fn only_takers_points_moved(state: State, was: State, id: LeadId) -> Bool {
  every name: Name {
    state.team.points_of(name) == was.team.points_of(name)
      or (was.leads.rows.row(id) is some(lead) and lead.taker == name and lead.junk is none)
  }
}

// Whoever wasn't working when that lead was accepted has the same gap to each colleague.
spec fn gaps_stand_outside_charge(state: State, was: State, id: LeadId) -> Bool {
  if was.leads.rows.row(id) is some(lead) {
    every absent: Name, other: Name {
      if absent != lead.taker and not (lead.charge is some(it) and it.colleagues.has(absent)) {
        state.team.gap(absent, other) == was.team.gap(absent, other)
      }
    }
  }
}

// ## Leave

spec fn is_junk_or_correction(event: Event) -> Bool {
  event is :staff_request(_, _, :manage(:rule_junk(_) | :rescore(_, _)))
}

// Whoever was on leave has the same gap to each colleague.
spec fn gaps_stand_on_leave(state: State, was: State) -> Bool {
  every absent: Name, other: Name {
    if not was.team.is_working(absent) {
      state.team.gap(absent, other) == was.team.gap(absent, other)
    }
  }
}

// ## Chats

// A chat is between a caller and whoever accepted their offer, on the same two connections for as
// long as it lasts.
spec fn chats_stay_put(state: State, was: State, event: Event) -> Bool {
  every id: LeadId {
    if state.chats.rows.row(id) is some(chat) {
      state.desks.row(chat.salesperson)?.session == was.desks.row(chat.salesperson)?.session
        and (was.chats.rows.row(id) == some(chat) or begins_chat(event, was, id, chat))
    }
  }
}

spec fn begins_chat(event: Event, was: State, id: LeadId, chat: Chat) -> Bool {
  event is :staff_request(session, staff, :sell(:accept(accepted)))
    and accepted == id
    and chat.salesperson == staff.name
    and was.desks.row(staff.name)?.session == some(session)
    and was.calls.waiting.row(id) is some(call)
    and call.session == some(chat.prospect)
    and call.offer?.choice.name == some(staff.name)
}

// ## Callbacks and contacts

// A contact changes only if its own caller replaces it, or a manager discards its callback.
spec fn contacts_stay_put(state: State, was: State, event: Event) -> Bool {
  every id: LeadId {
    state.contacts.text_of(id) == was.contacts.text_of(id)
      or may_change_contact(event, was, id, state.contacts.text_of(id))
  }
}

spec fn may_change_contact(event: Event, was: State, id: LeadId, text: Text?) -> Bool {
  was.calls.waiting.row(id) is some(call) and match event {
    :leave_contact(session, given) => call.session == some(session) and text == some(given)
    :staff_request(_, staff, :manage(:discard(discarded))) =>
      staff.role is :manager and discarded == id and call.session is none and text is none
    else => false
  }
}

// The lead's contact, if the reader is a manager or accepted that lead.
spec fn readable_contact(state: State, reader: Staff, id: LeadId) -> Text? {
  may_read = reader.role is :manager or state.leads.rows.row(id)?.taker == some(reader.name)
  if may_read { state.contacts.text_of(id) } else { none }
}

// ## Connections

spec fn calls_stay_put(state: State, was: State, event: Event) -> Bool {
  every id: LeadId {
    if state.calls.waiting.row(id)?.session is some(session) {
      was.calls.waiting.row(id)?.session == some(session)
        or (event is :dial_in(caller, _) and caller == session)
    }
  }
}

spec fn desks_stay_put(state: State, was: State, event: Event) -> Bool {
  every name: Name {
    if state.desks.row(name) is some(desk) {
      was.desks.row(name)?.session == some(desk.session)
        or event == :sign_in(desk.session, Staff { name, role: :salesperson })
    }
  }
}

// ## Starting

spec fn is_just_loaded(state: State) -> Bool {
  every id: LeadId {
    state.calls.waiting.row(id) is none and state.chats.rows.row(id) is none
  }
}
