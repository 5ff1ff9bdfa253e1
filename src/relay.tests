// A relay with no network or disk, for the tests of its commands.
import server/saved_state
import ./events { Event }
import ./outboxes { SessionId }
import ./protocol
import ./sign_in { Staff }
import ./state { State }
import ./team { Name }

pub data Relay { state: State }

// Its salespeople are ann, bob and cy, and its manager is meg.
pub fn Relay.new() -> Relay {
  var state = State {}
  state.team.set_roster(["ann", "bob", "cy"])
  Relay { state }
}

// Makes a change as the store does: a refused one is discarded, and the rules have to hold.
fn Relay.handle(edit self, event: Event) -> Text {
  var draft = copy @state, tx = saved_state.fake_tx("", Moment.epoch())
  reply = events.handle(edit draft, event) catch e { return "ERR {e.name}" }
  saved_state.run_rules(@state, draft, edit tx)
  expect tx.broken_rule is none
  @state = draft
  reply
}

fn staff(name: Name) -> Staff {
  Staff { name, role: if name == "meg" { :manager } else { :salesperson } }
}

// Sends a line from one of the staff, and returns the reply.
pub fn Relay.send(edit self, name: Name, line: Str) -> Text {
  request = protocol.parse_staff_request(line) catch e { return "ERR {e.name}" }
  @handle(:staff_request(SessionId(name), staff(name), request))
}

// Sends the manager's lines, which all have to succeed.
pub fn Relay.manage(edit self, lines: [Str]) {
  for line in lines { expect @send("meg", line).starts_with("OK") }
}
