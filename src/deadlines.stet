// Ends the offers that nobody answers, and the live calls that nobody takes.
import ./calls { Call, Ending, LeadId }
import ./desks
import ./dispatch
import ./state { State }
import ./team { Name }

const offer_time = 30s
const max_wait = 5m

// A call that has an offer gets that offer's full time, however long it has waited.
fn is_overdue(call: Call, now: Moment) -> Bool {
  if call.offer is some(offer) { return now >= offer.made_at + offer_time }
  not call.is_callback() and now >= call.called_at + max_wait
}

pub fn any_due(state: State, now: Moment) -> Bool {
  state.calls.waiting.all().any(row => is_overdue(row.value(), now))
}

// What the store has run out of. Changing a saved call takes room, so its deadlines then wait.
pub type Shortage =
  | disk    // The other calls go on as usual.
  | memory  // An overdue offer ends its call too, and isn't made to anyone else.

pub fn expire(edit state: State, now: Moment, shortage: Shortage?) {
  // It signs nobody out.
  claim every name: Name {
    state.desks.row(name)?.session == (old state).desks.row(name)?.session
  }

  claim state.calls.keeps_saved((old state).calls) and adds_no_caller(state, old state)

  var held = saved_offers(state)  // Marking their holders away would change those calls.
  for id in state.calls.waiting.all().keys() {
    invariant state.calls.keeps_saved((old state).calls) and adds_no_caller(state, old state)

    call = state.calls.call(id)
    if not is_overdue(call, now) or (shortage is not none and state.calls.saved.has(id)) {
      continue
    }

    if call.offer is some(offer) {
      dispatch.withdraw(edit state, id, :no_answer)
      name = offer.choice.name
      if shortage is some(:disk) and held.swap_remove(name) is some(ids) {
        for other in ids { withdraw_unsaved(edit state, other, now) }
      }

      if shortage is none or not held.has(name) { mark_away(edit state, name) }
    }

    if call.session is some(session) and (call.offer is none or shortage is some(:memory)) {
      state.calls.disconnect(id)
      reason = if state.calls.saved.has(id) { "will_call_back" } else { "nobody_available" }
      state.outboxes.dismiss(session, reason)
    }
  }
}

// Each call in the line was there before, though it may have lost its connection.
spec fn adds_no_caller(state: State, was: State) -> Bool {
  every id: LeadId {
    if state.calls.waiting.row(id) is some(call) {
      was.calls.waiting.row(id) is some(before)
        and call.has_been_new == before.has_been_new
        and (call.session is none or call.session == before.session)
    }
  }
}

// The saved calls that are on offer to each person.
fn saved_offers(state: State) -> Map<Name, List<LeadId>> {
  var held = Map<Name, List<LeadId>>()
  for id in state.calls.saved.all().keys() {
    name = state.calls.call(id).offer?.choice.name else continue
    held.get_or_insert(name, []).push(id)
  }

  held
}

fn withdraw_unsaved(edit state: State, id: LeadId, now: Moment) {
  claim state.calls.keeps_saved((old state).calls) and adds_no_caller(state, old state)

  ending: Ending = if is_overdue(state.calls.call(id), now) { :no_answer } else { :unavailable }
  name = state.calls.end_offer_unsaved(id, ending)
  desks.tell(edit state, name, "WITHDRAWN {id} {ending.name}")
}

// Otherwise an empty desk, being ever further behind, would hold up every caller in turn.
fn mark_away(edit state: State, name: Name) {
  if desks.presence(state, name) is not :ready { return }
  desks.set_ready(edit state, name, false)
  desks.tell(edit state, name, "AWAY")
}
