// Ends the offers that nobody answers, and the live calls that nobody takes.
import ./calls { Call }
import ./desks
import ./dispatch
import ./state { State }
import ./team { Name }

const offer_time = 30s
const max_wait = 5m

// A call that has an offer gets that offer's full time, however long it has waited.
fn is_overdue(call: Call, now: Moment) -> Bool {
  if call.offer is some(offer) { return now >= offer.made_at + offer_time }
  not call.is_callback() and now >= call.called_at + max_wait
}

pub fn any_due(state: State, now: Moment) -> Bool {
  state.calls.waiting.all().any(row => is_overdue(row.value(), now))
}

// With `gives_up`, an overdue offer ends its call too, and isn't made to anyone else.
pub fn expire(edit state: State, now: Moment, gives_up: Bool) {
  // It signs nobody out.
  claim every name: Name {
    state.desks.row(name)?.session == (old state).desks.row(name)?.session
  }

  for (id, call) in state.calls.waiting.all().to_list() {
    if not is_overdue(call, now) { continue }
    if call.offer is some(offer) {
      dispatch.withdraw(edit state, id, :no_answer)
      mark_away(edit state, offer.choice.name)
    }

    if call.session is some(session) and (call.offer is none or gives_up) {
      state.calls.disconnect(id)
      reason = if state.calls.saved.has(id) { "will_call_back" } else { "nobody_available" }
      state.outboxes.dismiss(session, reason)
    }
  }
}

// Otherwise an empty desk, being ever further behind, would hold up every caller in turn.
fn mark_away(edit state: State, name: Name) {
  if desks.presence(state, name) is not :ready { return }
  desks.set_ready(edit state, name, false)
  desks.tell(edit state, name, "AWAY")
}
