// What happens at the prospect's end of a call.
import ./calls { Call, Enquiry }
import ./chats
import ./contacts
import ./dispatch
import ./outboxes { SessionId }
import ./refusal { Refusal }
import ./state { State }

pub fn dial_in(edit state: State, session: SessionId, enquiry: Enquiry, now: Moment) {
  state.calls.add(Call { session, enquiry, called_at: now })
}

pub fn leave_contact(edit state: State, session: SessionId, text: Text) {
  claim if succeeds { contacts.has_only_left(state, old state, session, text) }

  id = state.calls.of_session(session) else fail Refusal.not_waiting
  state.calls.save(id)
  state.contacts.set(id, text)
}

pub fn hang_up(edit state: State, session: SessionId) {
  claim state.calls.keeps_saved((old state).calls)

  chats.hang_up(edit state, session)
  if state.calls.of_session(session) is some(id) {
    dispatch.withdraw(edit state, id, :hung_up)
    state.calls.disconnect(id)
  }
}
