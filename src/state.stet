// All that the relay knows, and the one way to change it.
import server/rules
import server/saved_state
import server/store
import ./accounts { Accounts }
import ./refusal { Refusal }
import ./team { Team }

pub data State { team: Team = Team.new(), accounts: Accounts = Accounts.new() }

pub State is store.Tables

pub const database = saved_state.Database<State>.new()

pub State is saved_state.Stored {
  // This runs after every change, and nothing is saved if a rule is broken.
  fn rules(_before: State, _after: State, edit _tx: saved_state.Tx) {}
}

// Runs `apply` on a draft of the State, with the time, and waits until its edits are on disk. If
// it fails, they're discarded.
pub fn change<T: Copy + Owned>(
  apply: pure fn(edit State, Moment) -> T fails Refusal uses nothing,
) -> T {
  database.change(rules.no_caller(), (state, tx) => apply(edit state, tx.now))
}
