// How to reach the prospects who said so. No other module can see a contact except through `read`.
import server/store
import ./calls { LeadId }
import ./refusal { Refusal }
import ./sign_in { Staff }
import ./state { State }

pub type Contacts { texts: store.Table<LeadId, Text> = store.Table() }

pub Contacts is store.Tables

pub fn Contacts.new() -> Contacts { Contacts {} }

pub fn Contacts.set(edit self, id: LeadId, text: Str) { @texts.put(id, text) }

pub fn Contacts.remove(edit self, id: LeadId) { @texts.remove(id) }

// Someone who may not read a contact isn't told whether there is one.
pub fn read(state: State, reader: Staff, id: LeadId) -> Text {
  is_taker = state.leads.rows.get(id)?.taker == some(reader.name)
  if reader.role is not :manager and not is_taker { fail Refusal.no_contact }
  state.contacts.texts.get(id) else fail Refusal.no_contact
}
