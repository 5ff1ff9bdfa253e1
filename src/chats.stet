// Carries the chats. Nothing that's said is saved.
import server/store
import ./calls { LeadId }
import ./desks
import ./outboxes { SessionId }
import ./refusal { Refusal }
import ./state { State }
import ./team { Name }

// A message to someone with this many notices unsent is refused, so that a slow reader can't fill
// the memory, and a fast talker can't get them disconnected.
const max_unsent_notices = 256

pub data Chat { prospect: SessionId, salesperson: Name }

data ChatIndexes { prospect: store.Index<SessionId>, salesperson: store.Index<Name> }

ChatIndexes is store.Indexes<LeadId, Chat> {
  fn add_keys(edit self, _id: LeadId, chat: Chat) {
    @prospect.add_unique(chat.prospect)
    @salesperson.add(chat.salesperson)
  }
}

pub type Chats {
  pub readonly rows: store.Table<LeadId, Chat, store.Unsaved, ChatIndexes> = store.Table(),
}

pub Chats is store.Tables

pub fn Chats.new() -> Chats { Chats {} }

pub fn begin(edit state: State, id: LeadId, chat: Chat) {
  state.chats.rows.insert(id, chat)
  state.outboxes.tell(chat.prospect, "HELLO {chat.salesperson}")
}

// ## Terms for claims

// Each chat's salesperson is signed in.
pub spec fn are_staffed(state: State) -> Bool {
  every id: LeadId {
    if state.chats.rows.row(id) is some(chat) { state.desks.row(chat.salesperson) is not none }
  }
}

spec fn has_only_told(state: State, was: State, listener: SessionId, line: Str) -> Bool {
  state.outboxes.has_told(was.outboxes, listener, line)
    and identical(state, State { ..was, outboxes: state.outboxes })
}

pub spec fn has_relayed_from_prospect(
  state: State,
  was: State,
  speaker: SessionId,
  text: Str,
) -> Bool {
  any id: LeadId {
    was.chats.rows.row(id) is some(chat)
      and chat.prospect == speaker
      and was.desks.row(chat.salesperson) is some(desk)
      and has_only_told(state, was, desk.session, "SAID {id} {text}")
  }
}

pub spec fn has_relayed_from_desk(
  state: State,
  was: State,
  speaker: SessionId,
  name: Name,
  id: LeadId,
  text: Str,
) -> Bool {
  was.chats.rows.row(id) is some(chat)
    and chat.salesperson == name
    and was.desks.row(name)?.session == some(speaker)
    and has_only_told(state, was, chat.prospect, "SAID {name} {text}")
}

// ## The salesperson's end

pub fn say_to_prospect(edit state: State, name: Name, id: LeadId, text: Str) {
  relay(edit state, own_chat(state, name, id).prospect, "SAID {name} {text}")
}

pub fn end(edit state: State, name: Name, id: LeadId) {
  dismiss_prospect(edit state, name, id, "ended")
}

// Ends all the chats of a salesperson whose connection has ended.
pub fn drop_all(edit state: State, name: Name) {
  claim if succeeds {
    every id: LeadId {
      state.chats.rows.row(id) is none
        or (state.chats.rows.row(id) == (old state).chats.rows.row(id)
          and state.chats.rows.row(id)?.salesperson != some(name))
    }
  }

  for id in state.chats.rows.all_with_key(it => it.salesperson, name).keys() {
    dismiss_prospect(edit state, name, id, "dropped")
  }
}

fn dismiss_prospect(edit state: State, name: Name, id: LeadId, reason: Str) {
  state.outboxes.dismiss(own_chat(state, name, id).prospect, reason)
  state.chats.rows.remove(id)
}

fn own_chat(state: State, name: Name, id: LeadId) -> Chat {
  chat = state.chats.rows.get(id) else fail Refusal.not_in_chat
  if chat.salesperson != name { fail Refusal.not_in_chat }
  chat
}

// ## The prospect's end

pub fn say_to_salesperson(edit state: State, prospect: SessionId, text: Str) {
  (id, chat) = state.chats.rows.find(it => it.prospect, prospect) else fail Refusal.not_in_chat
  desk = state.desks.get(chat.salesperson) else panic("signing out ends a salesperson's chats")
  relay(edit state, desk.session, "SAID {id} {text}")
}

pub fn hang_up(edit state: State, prospect: SessionId) {
  (id, chat) = state.chats.rows.find(it => it.prospect, prospect) else return
  state.chats.rows.remove(id)
  desks.tell(edit state, chat.salesperson, "ENDED {id}")
}

fn relay(edit state: State, listener: SessionId, line: Str) {
  if state.outboxes.count(listener) >= max_unsent_notices { fail Refusal.backed_up }
  state.outboxes.tell(listener, line)
}
