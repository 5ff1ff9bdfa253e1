// How to reach the prospects who said so. No other module can see a contact except through `read`.
import server/store
import ./calls { LeadId }
import ./refusal { Refusal }
import ./sign_in { Staff }
import ./state { State }
import ./outboxes { SessionId }

pub type Contacts { texts: store.Table<LeadId, Text> = store.Table() }

pub Contacts is store.Tables

pub fn Contacts.new() -> Contacts { Contacts {} }

pub fn Contacts.set(edit self, id: LeadId, text: Str) { @texts.put(id, text) }

pub fn Contacts.remove(edit self, id: LeadId) { @texts.remove(id) }

pub spec fn Contacts.text_of(self, id: LeadId) -> Text? { @texts.row(id) }

// Each contact's lead has been accepted, or else it's in the line and on the disk.
pub spec fn no_lead_is_lost(state: State) -> Bool {
  state.calls.copies_are_current() and every id: LeadId {
    if state.contacts.text_of(id) is not none {
      state.leads.rows.row(id) is not none or state.calls.saved.row(id) is not none
    }
  }
}

// The text is now the contact of that connection's call, which waits as it did. Nobody was told.
pub spec fn has_only_left(state: State, was: State, session: SessionId, text: Text) -> Bool {
  identical(state, State { ..was, contacts: state.contacts, calls: state.calls })
    and identical(state.calls.waiting, was.calls.waiting)
    and any id: LeadId {
      was.calls.waiting.row(id)?.session == some(session)
        and state.contacts.text_of(id) == some(text)
    }
}

// Someone who may not read a contact isn't told whether there is one.
pub fn read(state: State, reader: Staff, id: LeadId) -> Text {
  is_taker = state.leads.rows.get(id)?.taker == some(reader.name)
  if reader.role is not :manager and not is_taker { fail Refusal.no_contact }
  state.contacts.texts.get(id) else fail Refusal.no_contact
}
