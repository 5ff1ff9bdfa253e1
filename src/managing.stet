// The commands that only a manager may give.
import ./accounts { Account }
import ./protocol { ManagerCommand }
import ./refusal { Refusal }
import ./state { State }
import ./team { Name }

// Returns the reply.
pub fn run(edit state: State, command: ManagerCommand) -> Text {
  match command {
    :set_leave(name, is_on_leave) => state.team.set_leave(name, is_on_leave)
    :set_cover(name, cover) => {
      check_on_team(state, cover)
      state.team.set_cover(name, cover)
    }
    :add_account(company, owner) => {
      check_on_team(state, owner)
      return "OK {state.accounts.add(Account { company, owner })}"
    }
    :set_owner(id, owner) => {
      check_on_team(state, owner)
      state.accounts.set_owner(id, owner)
    }
    :set_backup(id, backup) => {
      check_on_team(state, backup)
      state.accounts.set_backup(id, backup)
    }
  }

  "OK"
}

fn check_on_team(state: State, person: Name?) {
  if person is some(name) and not state.team.members.has(name) { fail Refusal.no_such_name }
}
