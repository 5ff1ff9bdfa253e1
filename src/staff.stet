// Carries out a request from one of the staff, if their role allows it.
import ./managing
import ./protocol { StaffRequest }
import ./refusal { Refusal }
import ./reports
import ./sign_in { Staff }
import ./state { State }

// Returns the reply.
pub fn run(edit state: State, staff: Staff, request: StaffRequest) -> Text {
  match request {
    :query(query) => reports.run(state, query)
    :manage(command) => {
      if staff.role is not :manager { fail Refusal.managers_only }
      managing.run(edit state, command)
    }
  }
}
