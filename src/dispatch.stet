// Offers the waiting calls to salespeople. `run` follows every event that could change who should
// get a call, so an offer that's open is always one that may be accepted.
import ./calls { Call, Ending, LeadId, Offer }
import ./desks
import ./matching { Match }
import ./routing { Choice, Status }
import ./state { State }
import ./team { Name }

// A waiting call, and the account that it matches now.
data Entry { id: LeadId, call: Call, account: Match? }

pub fn run(edit state: State, now: Moment) {
  var line = state.calls.waiting.all().map(row => {
    call = row.value()
    Entry { id: row.key(), account: matching.find(state, call.enquiry.company), call }
  })

  for edit entry in line {
    offer = entry.call.offer else continue
    withdraw(edit state, entry.id, why_stale(state, offer.choice, entry.account) else continue)
    entry.call.offer = none
  }

  if not line.is_empty() { make_offers(edit state, line, now) }
}

pub fn withdraw(edit state: State, id: LeadId, ending: Ending) {
  name = state.calls.end_offer(id, ending) else return
  desks.tell(edit state, name, "WITHDRAWN {id} {ending.name}")
}

// An offer stands even if a better choice turns up, so that it isn't snatched from under anybody.
fn why_stale(state: State, choice: Choice, account: Match?) -> Ending? {
  if desks.presence(state, choice.name) is not :ready { return :unavailable }
  is_current = match (choice.reason, account) {
    (:furthest_behind(_), none) => true
    (:owner(was), some(found)) => found.account == was.account and found.owner == choice.name
    (:backup(was), some(found)) =>
      found.account == was.account and found.backup == some(choice.name)
    else => false
  }

  if is_current { none } else { :rerouted }
}

fn make_offers(edit state: State, line: [Entry], now: Moment) {
  presences = state.team.members.all().keys().map(name => (name, desks.presence(state, name)))

  // A new company's caller is held back while a colleague of theirs has an offer, an account or a
  // hold. They then get the same owner, and the company is paid for once.
  var spoken_for = Set<Text>(), busy = Set<Name>()
  for entry in line {
    if entry.account is not none or entry.call.offer is not none {
      spoken_for.extend(entry.call.enquiry.company.keys())
    }

    if entry.account is none and entry.call.offer is some(offer) { busy.add(offer.choice.name) }
  }

  for entry in line {
    if entry.call.offer is not none { continue }
    keys = entry.call.enquiry.company.keys()
    if entry.account is none and keys.any(key => spoken_for.has(key)) {
      spoken_for.extend(keys)
      continue
    }

    available: List<Name> = presences.filter_map(((name, presence)) => {
      if status(name, presence, entry, busy) is :available { name } else { none }
    })

    choice = routing.choose(state.team, available, entry.account) else continue
    statuses = Map.of(presences, ((name, presence)) => (name, status(name, presence, entry, busy)))
    spoken_for.extend(keys)
    if entry.account is none { busy.add(choice.name) }
    desks.tell(edit state, choice.name, offer_notice(entry, choice))
    state.calls.set_offer(entry.id, Offer { choice, made_at: now, statuses })
  }
}

fn status(name: Name, presence: desks.Presence, entry: Entry, busy: Set<Name>) -> Status {
  if entry.call.was_passed_by(name) { return :passed }
  match presence {
    :on_leave => :on_leave
    :signed_out => :signed_out
    :away => :away
    :ready => if entry.account is none and busy.has(name) { :busy } else { :available }
  }
}

fn offer_notice(entry: Entry, choice: Choice) -> Text {
  role = match choice.reason {
    :owner(_) => "owner"
    :backup(_) => "backup"
    :furthest_behind(_) => "new"
  }

  "OFFER {entry.id} {role} {entry.call.enquiry.answers.score()} {entry.call.enquiry.text()}"
}
