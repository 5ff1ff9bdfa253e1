// Ends the offers that nobody answers, and the live calls that nobody takes.
import ./calls { Call }
import ./desks
import ./dispatch
import ./state { State }
import ./team { Name }

const offer_time = 30s
const max_wait = 5m

// A call that has an offer gets that offer's full time, however long it has waited.
fn is_overdue(call: Call, now: Moment) -> Bool {
  if call.offer is some(offer) { return now >= offer.made_at + offer_time }
  not call.is_callback() and now >= call.called_at + max_wait
}

pub fn any_due(state: State, now: Moment) -> Bool {
  state.calls.waiting.all().any(row => is_overdue(row.value(), now))
}

// `gives_up` is for when the store has no room. An overdue offer then ends its call too, and isn't
// made to anyone else. Saved calls are left as they are, since changing one takes room.
pub fn expire(edit state: State, now: Moment, gives_up: Bool) {
  // It signs nobody out.
  claim every name: Name {
    state.desks.row(name)?.session == (old state).desks.row(name)?.session
  }

  claim state.calls.keeps_saved((old state).calls)

  holders = holders_of_saved_offers(state)  // Marking one of them away would end that offer.
  for id in state.calls.waiting.all().keys() {
    invariant state.calls.keeps_saved((old state).calls)

    call = state.calls.call(id)
    if not is_overdue(call, now) or (gives_up and state.calls.saved.has(id)) { continue }
    if call.offer is some(offer) {
      dispatch.withdraw(edit state, id, :no_answer)
      name = offer.choice.name
      if not (gives_up and holders.has(name)) { mark_away(edit state, name) }
    }

    if call.session is some(session) and (call.offer is none or gives_up) {
      state.calls.disconnect(id)
      reason = if state.calls.saved.has(id) { "will_call_back" } else { "nobody_available" }
      state.outboxes.dismiss(session, reason)
    }
  }
}

fn holders_of_saved_offers(state: State) -> Set<Name> {
  Set.of(state.calls.saved.all().keys().filter_map(id => state.calls.call(id).offer?.choice.name))
}

// Otherwise an empty desk, being ever further behind, would hold up every caller in turn.
fn mark_away(edit state: State, name: Name) {
  if desks.presence(state, name) is not :ready { return }
  desks.set_ready(edit state, name, false)
  desks.tell(edit state, name, "AWAY")
}
