// A relay with no network or disk, for the tests of its commands.
import server/saved_state
import ./calls
import ./deadlines
import ./events { Event }
import ./outboxes { SessionId }
import ./protocol
import ./sign_in { Staff }
import ./state { State }
import ./team { Name }

// What follows CALL, for 52 points and for 80.
pub const acme = "acme.com 300 20000 now Acme"
pub const globex = "globex.com 5000 90000 now Globex"

// With so few domains and names, random callers often share one.
pub type Domain = gmail | red | green | blue
pub type FirmName = oak | elm | ash | fir

pub data Relay {
  state: State,
  now: Moment = Moment.epoch(),
  people: Set<Text> = Set.of(["ann", "bob", "cy", "meg"]),  // And everyone who has dialed in.
}

// Its salespeople are ann, bob and cy, and its manager is meg.
pub fn Relay.new() -> Relay {
  var state = State {}
  state.team.set_roster(["ann", "bob", "cy"])
  Relay { state }
}

// Makes a change as the store does: a refused one is discarded, and the rules have to hold.
fn Relay.handle(edit self, event: Event) -> Text {
  var draft = copy @state, tx = saved_state.fake_tx("", @now)
  reply = events.handle(edit draft, event, @now) catch e { return "ERR {e.name}" }
  saved_state.run_rules(@state, draft, edit tx)
  expect tx.broken_rule is none
  @state = draft
  reply
}

fn staff(name: Name) -> Staff {
  Staff { name, role: if name == "meg" { :manager } else { :salesperson } }
}

// Sends a line from one of the staff, and returns the reply.
pub fn Relay.send(edit self, name: Name, line: Str) -> Text {
  request = protocol.parse_staff_request(line) catch e { return "ERR {e.name}" }
  @handle(:staff_request(SessionId(name), staff(name), request))
}

// Sends the manager's lines, which all have to succeed.
pub fn Relay.manage(edit self, lines: [Str]) {
  for line in lines { expect @send("meg", line).starts_with("OK") }
}

pub fn Relay.with_ready(names: [Name]) -> Relay {
  var relay = Relay()
  for name in names { relay.make_ready(name) }
  relay
}

// A session is named after the person on it.
pub fn Relay.make_ready(edit self, name: Name) {
  if not @state.desks.has(name) { _ = @handle(:sign_in(SessionId(name), staff(name))) }
  expect @send(name, "READY") == "OK"
}

pub fn Relay.sign_out(edit self, name: Name) {
  _ = @handle(:sign_out(SessionId(name), staff(name)))
}

pub fn Relay.dial(edit self, prospect: Str, call: Str) -> Text {
  greeting = protocol.parse_greeting("CALL {call}") catch e { return "ERR {e.name}" }
  :call(enquiry) = greeting else panic("CALL is a call")
  @people.add(prospect)
  @handle(:dial_in(SessionId(prospect), enquiry))
}

// Dials in with a lead that's worth 8 points.
pub fn Relay.dial_small(edit self, prospect: Str, domain: Str, name: Str) {
  expect @dial(prospect, "{domain} 1 1 now {name}") == "OK waiting"
}

fn Relay.send_as_prospect(edit self, prospect: Str, line: Str) -> Text {
  request = protocol.parse_prospect_request(line) catch e { return "ERR {e.name}" }
  @handle(events.from_prospect(SessionId(prospect), request))
}

pub fn Relay.say(edit self, prospect: Str, text: Str) -> Text {
  @send_as_prospect(prospect, "SAY {text}")
}

pub fn Relay.contact(edit self, prospect: Str, text: Str) -> Text {
  @send_as_prospect(prospect, "CONTACT {text}")
}

pub fn Relay.hang_up(edit self, prospect: Str) { _ = @handle(:hang_up(SessionId(prospect))) }

// Dials in, leaves a contact and hangs up.
pub fn Relay.leave_callback(edit self, call: Str) {
  expect @dial("caller", call) == "OK waiting" and @contact("caller", "555 0100") == "OK"
  @hang_up("caller")
}

// Returns what someone has been told since the last time.
pub fn Relay.notices(edit self, person: Str) -> Text {
  (notice, last) = @state.outboxes.read_after(SessionId(person), 0)
  @state.outboxes.remove_through(SessionId(person), last)
  notice.text.trim_end()
}

// Returns the lines that each person has been told since the last time.
pub fn Relay.all_notices(edit self) -> Map<Text, List<Text>> {
  var told = Map<Text, List<Text>>()
  for person in copy @people {
    if @state.outboxes.count(SessionId(person)) == 0 { continue }
    told[person] = @notices(person).lines().map(line => copy line)
  }

  told
}

// The open offers, each as its lead and its salesperson.
pub fn Relay.offers(self) -> List<Text> {
  @state.calls.waiting.all()
    .to_list()
    .filter_map(((id, call)) => { "{id} {(try call.offer).choice.name}" })
}

// Has a prospect dial in while nobody else is waiting, be accepted and hang up. Returns by whom.
pub fn Relay.deal(edit self, call: Str) -> Text {
  expect @dial("caller", call) == "OK waiting"
  [(id, waiting)] = @state.calls.waiting.all().to_list() else panic("others are waiting")
  taker = (waiting.offer else panic("nobody was offered it")).choice.name
  expect @send(taker, "ACCEPT {id}") == "OK"
  @hang_up("caller")
  taker
}

pub fn Relay.points(self, name: Name) -> Int { @state.team.known_member(name).points }

pub fn Relay.wait(edit self, time: Duration) {
  @now += time
  if deadlines.any_due(@state, @now) { _ = @handle(:deadline(shortage: none)) }
}

// Starts again with only the tables that are saved.
pub fn Relay.crash(edit self) {
  empty = State {}
  @state.calls = calls.as_loaded(copy @state.calls)
  @state.chats = empty.chats
  @state.desks = empty.desks
  @state.outboxes = empty.outboxes
  events.start(edit @state, ["ann", "bob", "cy"], @now)
}
