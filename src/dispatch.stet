// Offers the waiting calls to salespeople. `run` follows every event that could change who should
// get a call, so an offer that's open is always one that may be accepted.
import ./calls { Call, Ending, LeadId, Offer }
import ./desks
import ./links { Group, Links }
import ./matching { Match }
import ./routing { Choice, Status }
import ./state { State }
import ./team { Name }

// A waiting call, the account that it matches now, and the group of callers that it's linked to.
data Entry { id: LeadId, call: Call, account: Match?, group: Group }

pub fn run(edit state: State, now: Moment) {
  var line = read_line(state)
  if line.is_empty() { return }
  spoken_for = withdraw_stale_offers(edit state, edit line)
  make_offers(edit state, line, spoken_for, now)
}

fn read_line(state: State) -> List<Entry> {
  waiting = state.calls.waiting.all().to_list()
  var links = Links(), line = List<Entry>()
  for (_, call) in waiting { links.add(call.enquiry.company) }
  for (id, call) in take waiting {
    company = call.enquiry.company
    line.push(Entry {
      id,
      account: matching.find(state, company),
      group: links.group(company),
      call,
    })
  }

  line
}

// Returns the groups that are spoken for, by an account or by an offer that stands. A new company's
// caller in one of those is held back, so that they get the same owner and it's paid for once.
fn withdraw_stale_offers(edit state: State, edit line: List<Entry>) -> Set<Group> {
  var spoken_for = Set<Group>()
  for entry in line {
    if entry.account is not none { spoken_for.add(entry.group) }
  }

  for edit entry in line {
    offer = entry.call.offer else continue
    if why_stale(state, offer.choice, entry.account, spoken_for.has(entry.group)) is some(ending) {
      withdraw(edit state, entry.id, ending)
      entry.call.offer = none
    } else {
      spoken_for.add(entry.group)
    }
  }

  spoken_for
}

pub fn withdraw(edit state: State, id: LeadId, ending: Ending) {
  name = state.calls.end_offer(id, ending) else return
  desks.tell(edit state, name, "WITHDRAWN {id} {ending.name}")
}

// An offer stands even if a better choice turns up, so that it isn't snatched from under anybody.
fn why_stale(state: State, choice: Choice, account: Match?, is_spoken_for: Bool) -> Ending? {
  if desks.presence(state, choice.name) is not :ready { return :unavailable }
  is_current = match (choice.reason, account) {
    (:furthest_behind(_), none) => not is_spoken_for  // A later caller may have linked two groups.
    (:owner(was), some(found)) => found.account == was.account and found.owner == choice.name
    (:backup(was), some(found)) =>
      found.account == was.account and found.backup == some(choice.name)
    else => false
  }

  if is_current { none } else { :rerouted }
}

fn make_offers(edit state: State, line: [Entry], take spoken_for: Set<Group>, now: Moment) {
  presences = state.team.members.all().keys().map(name => (name, desks.presence(state, name)))
  var busy = Set<Name>()
  for entry in line {
    if entry.account is none and entry.call.offer is some(offer) { busy.add(offer.choice.name) }
  }

  for entry in line {
    if entry.call.offer is not none { continue }
    if entry.account is none and spoken_for.has(entry.group) { continue }
    available: List<Name> = presences.filter_map(((name, presence)) => {
      if status(name, presence, entry, busy) is :available { name } else { none }
    })

    choice = routing.choose(state.team, available, entry.account) else continue
    statuses = Map.of(presences, ((name, presence)) => (name, status(name, presence, entry, busy)))
    spoken_for.add(entry.group)
    if entry.account is none { busy.add(choice.name) }
    desks.tell(edit state, choice.name, offer_notice(entry, choice))
    state.calls.set_offer(entry.id, Offer { choice, made_at: now, statuses })
  }
}

fn status(name: Name, presence: desks.Presence, entry: Entry, busy: Set<Name>) -> Status {
  if entry.call.was_passed_by(name) { return :passed }
  match presence {
    :on_leave => :on_leave
    :signed_out => :signed_out
    :away => :away
    :ready => if entry.account is none and busy.has(name) { :busy } else { :available }
  }
}

fn offer_notice(entry: Entry, choice: Choice) -> Text {
  role = match choice.reason {
    :owner(_) => "owner"
    :backup(_) => "backup"
    :furthest_behind(_) => "new"
  }

  "OFFER {entry.id} {role} {entry.call.enquiry.answers.score()} {entry.call.enquiry.text()}"
}
