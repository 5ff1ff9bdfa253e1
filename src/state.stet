// All that the relay knows. Whatever belongs to a connection is unsaved, since a restart ends it.
import server/saved_state
import server/store
import ./accounts { Accounts }
import ./calls { Calls }
import ./chats { Chats }
import ./desks { Desk }
import ./leads { Leads }
import ./outboxes { Outboxes }
import ./team { Name, Team }

pub data State {
  team: Team = Team.new(),
  accounts: Accounts = Accounts.new(),
  leads: Leads = Leads.new(),
  calls: Calls = Calls.new(),
  chats: Chats = Chats.new(),
  desks: store.Table<Name, Desk, store.Unsaved> = store.Table(),
  outboxes: Outboxes = Outboxes.new(),
}

pub State is store.Tables

pub const database = saved_state.Database<State>.new()

pub State is saved_state.Stored {
  // This runs after every change, and nothing is saved if a rule is broken.
  fn rules(_before: State, _after: State, edit _tx: saved_state.Tx) {}
}
