// Ends the offers that nobody answers, and the live calls that nobody takes.
import ./calls { Call, Ending, LeadId }
import ./desks
import ./dispatch
import ./state { State }
import ./team { Name }

const offer_time = 30s
const max_wait = 5m

// A call that has an offer gets that offer's full time, however long it has waited.
fn is_overdue(call: Call, now: Moment) -> Bool {
  if call.offer is some(offer) { return now >= offer.made_at + offer_time }
  not call.is_callback() and now >= call.called_at + max_wait
}

pub fn any_due(state: State, now: Moment) -> Bool {
  state.calls.waiting.all().any(row => is_overdue(row.value(), now))
}

// What the store has run out of. Changing a saved call takes room, so such a call's own deadlines
// then wait. On a full disk it can still lose its offer, if that salesperson misses another.
pub type Shortage = disk | memory

pub fn expire(edit state: State, now: Moment, shortage: Shortage?) {
  // It signs nobody out.
  claim every name: Name {
    state.desks.row(name)?.session == (old state).desks.row(name)?.session
  }

  claim keeps_line_sound(state, old state)

  match shortage {
    none => expire_as_usual(edit state, now)
    some(:disk) => expire_on_full_disk(edit state, now)
    some(:memory) => expire_without_memory(edit state, now)
  }
}

// A missed offer is withdrawn, and its call waits for the next one.
fn expire_as_usual(edit state: State, now: Moment) {
  claim keeps_line_sound(state, old state)

  for id in state.calls.waiting.all().keys() {
    invariant keeps_line_sound(state, old state)

    call = state.calls.call(id)
    if not is_overdue(call, now) { continue }
    if call.offer is some(offer) {
      dispatch.withdraw(edit state, id, :no_answer)
      mark_away(edit state, offer.choice.name)
    } else {
      dismiss_caller(edit state, id)
    }
  }
}

// Whoever is marked away loses their other offers too. Those of saved calls are withdrawn here,
// since `dispatch.run` would write their endings to the disk.
fn expire_on_full_disk(edit state: State, now: Moment) {
  claim keeps_line_sound(state, old state)

  var saved_offers = saved_offers_by_name(state)
  for id in state.calls.waiting.all().keys() {
    invariant keeps_line_sound(state, old state)

    call = state.calls.call(id)
    if not is_overdue(call, now) or state.calls.saved.has(id) { continue }
    if call.offer is some(offer) {
      dispatch.withdraw(edit state, id, :no_answer)
      for other in saved_offers.swap_remove(offer.choice.name) else [] {
        ending: Ending = if is_overdue(state.calls.call(other), now) {
          :no_answer
        } else {
          :unavailable
        }

        dispatch.withdraw(edit state, other, ending, has_room: false)
      }

      mark_away(edit state, offer.choice.name)
    } else {
      dismiss_caller(edit state, id)
    }
  }
}

// There's no room for another offer, so a missed one ends its call. Someone who is offered a saved
// call isn't marked away, since that would change the call.
fn expire_without_memory(edit state: State, now: Moment) {
  claim keeps_line_sound(state, old state)

  saved_offers = saved_offers_by_name(state)
  for id in state.calls.waiting.all().keys() {
    invariant keeps_line_sound(state, old state)

    call = state.calls.call(id)
    if not is_overdue(call, now) or state.calls.saved.has(id) { continue }
    if call.offer is some(offer) {
      dispatch.withdraw(edit state, id, :no_answer)
      if not saved_offers.has(offer.choice.name) { mark_away(edit state, offer.choice.name) }
    }

    dismiss_caller(edit state, id)
  }
}

// The saved calls are kept, and each call in the line was there before, though it may have lost its
// connection.
spec fn keeps_line_sound(state: State, was: State) -> Bool {
  state.calls.keeps_saved(was.calls) and every id: LeadId {
    if state.calls.waiting.row(id) is some(call) {
      was.calls.waiting.row(id) is some(before)
        and call.has_been_new == before.has_been_new
        and (call.session is none or call.session == before.session)
    }
  }
}

// The saved calls that are on offer to each person.
fn saved_offers_by_name(state: State) -> Map<Name, List<LeadId>> {
  var offers = Map<Name, List<LeadId>>()
  for id in state.calls.saved.all().keys() {
    name = state.calls.call(id).offer?.choice.name else continue
    offers.get_or_insert(name, []).push(id)
  }

  offers
}

fn dismiss_caller(edit state: State, id: LeadId) {
  proved require state.calls.waiting.row(id)?.offer is none

  session = state.calls.call(id).session else return
  state.calls.disconnect(id)
  reason = if state.calls.saved.has(id) { "will_call_back" } else { "nobody_available" }
  state.outboxes.dismiss(session, reason)
}

// Otherwise an empty desk, being ever further behind, would hold up every caller in turn.
fn mark_away(edit state: State, name: Name) {
  if desks.presence(state, name) is not :ready { return }
  desks.set_ready(edit state, name, false)
  desks.tell(edit state, name, "AWAY")
}
