// The commands that a salesperson gives from their desk.
import ./desks
import ./protocol { SalesCommand }
import ./state { State }
import ./team { Name }

pub fn run(edit state: State, name: Name, command: SalesCommand) {
  match command {
    :set_ready(is_ready) => desks.set_ready(edit state, name, is_ready)
    :pass(id) => {
      _ = state.calls.offer_to(id, name)
      _ = state.calls.end_offer(id, :passed)
    }
  }
}
