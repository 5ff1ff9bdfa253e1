// Lists and closes the open callbacks. One that's unaccepted is a call in the line, and one that's
// accepted is a lead.
import server/store
import ./calls { Enquiry, LeadId }
import ./dispatch
import ./refusal { Refusal }
import ./sign_in { Staff }
import ./state { State }
import ./team { Name }

pub data TakerIndexes { taker: store.Index<Name> }

TakerIndexes is store.Indexes<LeadId, Name> {
  fn add_keys(edit self, _id: LeadId, taker: Name) { @taker.add(taker) }
}

// Who took each callback that has been accepted, and not yet closed.
pub type Callbacks {
  pub readonly takers: store.Table<LeadId, Name, store.InMemory, TakerIndexes> = store.Table(),
}

pub Callbacks is store.Tables

pub fn Callbacks.new() -> Callbacks { Callbacks {} }

pub fn Callbacks.assign(edit self, id: LeadId, taker: Name) { @takers.insert(id, taker) }

pub fn Callbacks.close(edit self, id: LeadId) { @takers.remove(id) }

pub fn Callbacks.mark_done(edit self, id: LeadId, staff: Staff) {
  taker = @takers.get(id) else fail Refusal.no_such_callback
  if staff.role is not :manager and staff.name != taker { fail Refusal.no_such_callback }
  @close(id)
}

pub fn discard(edit state: State, id: LeadId) {
  call = state.calls.waiting.get(id) else fail Refusal.no_such_callback
  if not call.is_callback() { fail Refusal.no_such_callback }
  dispatch.withdraw(edit state, id, :discarded)
  _ = state.calls.remove(id)
  state.contacts.remove(id)
}

// ## Listing

pub data OpenCallback { id: LeadId, taker: Name?, called_at: Moment, enquiry: Enquiry }

// The first `count` after that number that the viewer may see.
pub fn open_after(state: State, viewer: Staff, after: LeadId, count: Size) -> List<OpenCallback> {
  takers = state.callbacks.takers
  if viewer.role is not :manager {
    own = takers.all_with_key(it => it.taker, viewer.name).after(after).limit(count)
    return own.keys().map(id => accepted(state, id))
  }

  var open = takers.all().after(after).limit(count).keys().map(id => accepted(state, id))
  for (id, call) in state.calls.waiting.all().after(after).to_list() {
    if not call.is_callback() { continue }
    open.push(OpenCallback { id, taker: none, called_at: call.called_at, enquiry: call.enquiry })
  }

  open.sort_by(it => it.id)
  open.truncate(count)
  open
}

fn accepted(state: State, id: LeadId) -> OpenCallback {
  lead = state.leads.rows.get(id) else panic("an accepted callback is a lead")
  called_at = state.leads.assignments.read(id, it => it.called_at)
    else panic("a lead is saved with its assignment")
  OpenCallback { id, taker: lead.taker, called_at, enquiry: lead.enquiry }
}
