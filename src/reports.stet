// The replies to the commands that only read.
import ./state { State }

pub fn team(state: State) -> Text {
  listing(state.team.members.all().map(row => {
    "{row.key()} {if row.value().is_on_leave { "on_leave" } else { "working" }}"
  }))
}

fn listing(lines: [Text]) -> Text {
  var reply = "OK {lines.size}"
  for line in lines { reply.add("\n{line}") }
  reply
}
