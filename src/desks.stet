// Which salespeople are signed in, and whether they're ready for calls.
import ./chats
import ./fairness
import ./outboxes { SessionId }
import ./state { State }
import ./team { Name }

pub data Desk { session: SessionId, is_ready: Bool = false }

pub type Presence = on_leave | signed_out | away | ready

pub fn presence(state: State, name: Name) -> Presence {
  if state.team.is_on_leave(name) { return :on_leave }
  desk = state.desks.get(name) else return :signed_out
  if desk.is_ready { :ready } else { :away }
}

// It's in the order of their names.
pub fn everyone_ready(state: State) -> Set<Name> {
  claim every name: Name { result.has(name) == fairness.is_ready(state, name) }

  var names = Set<Name>()
  for name in state.team.working() {
    if presence(state, name) is :ready { names.add(name) }
  }

  names
}

// A new connection replaces an old one, which may be dead without anybody knowing yet.
pub fn sign_in(edit state: State, name: Name, session: SessionId) {
  if state.desks.get(name) is some(desk) {
    sign_out(edit state, name, desk.session)
    state.outboxes.dismiss(desk.session, "replaced")
  }

  state.desks.insert(name, Desk { session })
}

pub fn sign_out(edit state: State, name: Name, session: SessionId) {
  if not is_at_desk(state, name, session) { return }
  chats.drop_all(edit state, name)
  state.desks.remove(name)
}

pub fn is_at_desk(state: State, name: Name, session: SessionId) -> Bool {
  state.desks.get(name)?.session == some(session)
}

pub fn set_ready(edit state: State, name: Name, is_ready: Bool) {
  desk = state.desks.get(name) else panic("only someone at a desk is ready or away")
  state.desks.put(name, Desk { ..desk, is_ready })
}

// Sends a notice to a salesperson, if they're signed in.
pub fn tell(edit state: State, name: Name, line: Str) {
  if state.desks.get(name) is some(desk) { state.outboxes.tell(desk.session, line) }
}
