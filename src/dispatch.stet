// Offers the waiting calls to salespeople. `run` follows every event that could change who should
// get a call, so an offer that's open is always one that may be accepted.
import ./calls { Call, Ending, LeadId, Offer }
import ./desks { Presence }
import ./fairness
import ./links { Group, Links }
import ./matching { Match }
import ./routing { Choice, Status }
import ./state { State }
import ./team { Name }

// A waiting call, the account that it matches now, and the group of callers that it's linked to.
data Entry { call: Call, account: Match?, group: Group }

type Line = Map<LeadId, Entry>  // It's in the order that they called.

pub fn run(edit state: State, now: Moment) {
  claim only_offers_changed(state, old state)

  var line = read_line(state)
  if line.is_empty() { return }
  spoken_for = withdraw_stale_offers(edit state, edit line)
  make_offers(edit state, line, spoken_for, now)
}

spec fn only_offers_changed(state: State, was: State) -> Bool {
  identical(state, State { ..was, calls: state.calls, outboxes: state.outboxes })
}

spec fn is_matched(state: State, entry: Entry) -> Bool {
  (entry.account is not none) == fairness.is_known(state, entry.call)
    and if entry.account is some(found) { fairness.is_match(state, entry.call, found) }
}

spec fn is_copy_of(line: Line, state: State) -> Bool {
  every id: LeadId {
    identical(line.get(id)?.call, state.calls.waiting.row(id))
      and if line.get(id) is some(entry) { is_matched(state, entry) }
  }
}

fn read_line(state: State) -> Line {
  claim is_copy_of(result, state)

  waiting = state.calls.waiting.all().to_map()
  var links = Links(), line = Line()
  for _, call in waiting { links.add(call.enquiry.company) }
  for id, call in take waiting {
    company = call.enquiry.company
    line[id] = Entry { account: matching.find(state, company), group: links.group(company), call }
  }

  line
}

// Returns the groups that are spoken for, by an account or by an offer that stands. A new company's
// caller in one of those is held back, so that they get the same owner and it's paid for once.
fn withdraw_stale_offers(edit state: State, edit line: Line) -> Set<Group> {
  proved require is_copy_of(line, state)
  claim is_copy_of(line, state) and only_offers_changed(state, old state)

  var spoken_for = Set<Group>()
  for _, entry in line {
    if entry.account is not none { spoken_for.add(entry.group) }
  }

  for id in line.keys() {
    invariant is_copy_of(line, state) and only_offers_changed(state, old state)

    edit entry = line[id]
    offer = entry.call.offer else continue
    if why_stale(state, offer.choice, entry.account, spoken_for.has(entry.group)) is some(ending) {
      withdraw(edit state, id, ending)
      entry.call = state.calls.call(id)
    } else {
      spoken_for.add(entry.group)
    }
  }

  spoken_for
}

pub fn withdraw(edit state: State, id: LeadId, ending: Ending) {
  name = state.calls.end_offer(id, ending) else return
  desks.tell(edit state, name, "WITHDRAWN {id} {ending.name}")
}

// An offer stands even if a better choice turns up, so that it isn't snatched from under anybody.
fn why_stale(state: State, choice: Choice, account: Match?, is_spoken_for: Bool) -> Ending? {
  if desks.presence(state, choice.name) is not :ready { return :unavailable }
  is_current = match (choice.reason, account) {
    (:furthest_behind(_), none) => not is_spoken_for  // A later caller may have linked two groups.
    (:owner(was), some(found)) => found.account == was.account and found.owner == choice.name
    (:backup(was), some(found)) =>
      found.account == was.account and found.backup == some(choice.name)
    else => false
  }

  if is_current { none } else { :rerouted }
}

fn make_offers(edit state: State, line: Line, take spoken_for: Set<Group>, now: Moment) {
  proved require is_copy_of(line, state)
  claim only_offers_changed(state, old state)

  ready = desks.everyone_ready(state)
  var busy = deciders(line)
  for id, entry in line {
    invariant only_offers_changed(state, old state)
    invariant every other: LeadId {
      if _rest.has(other) {
        identical(state.calls.waiting.row(other), (old state).calls.waiting.row(other))
      }
    }

    invariant every name: Name { busy.has(name) == fairness.is_deciding(state.calls, name) }

    if entry.call.offer is not none { continue }
    if entry.account is none and spoken_for.has(entry.group) { continue }
    offer = next_offer(state, entry, ready, busy, now) else continue
    send_offer(edit state, id, entry.call, offer)
    spoken_for.add(entry.group)
    if entry.account is none { busy.add(offer.choice.name) }
  }
}

// Whoever has an offer of a new company.
fn deciders(line: Line) -> Set<Name> {
  claim every name: Name {
    result.has(name) == any id: LeadId { fairness.decider(line.get(id)?.call) == some(name) }
  }

  var names = Set<Name>()
  for _, entry in line {
    invariant every id: LeadId {
      if not _rest.has(id) and fairness.decider(line.get(id)?.call) is some(name) {
        names.has(name)
      }
    }

    invariant every name: Name {
      if names.has(name) {
        any id: LeadId { fairness.decider(line.get(id)?.call) == some(name) }
      }
    }

    choice = entry.call.offer?.choice else continue
    if choice.account() is none { names.add(choice.name) }
  }

  names
}

fn next_offer(
  state: State,
  entry: Entry,
  ready: Set<Name>,
  busy: Set<Name>,
  now: Moment,
) -> Offer? {
  proved require is_matched(state, entry)
  proved require every name: Name { ready.has(name) == fairness.is_ready(state, name) }
  proved require every name: Name { busy.has(name) == fairness.is_deciding(state.calls, name) }
  claim if result is some(offer) {
    fairness.is_due(state, entry.call, offer.choice) and offer.choice.account() == entry.account
  }

  var available = List<Name>()
  for name in ready {
    invariant fairness.is_distinct(available)
    invariant every other: Name {
      available.has(other)
        == (not _rest.has(other) and fairness.is_available(state, other, entry.call))
    }

    if status(name, :ready, entry, busy) is :available { available.push(name) }
  }

  choice = try routing.choose(state.team, available, entry.account)
  statuses = Map.of(
    state.team.members.all().keys(),
    name => (name, status(name, desks.presence(state, name), entry, busy)),
  )
  Offer { choice, made_at: now, statuses }
}

// Every offer is made here.
fn send_offer(edit state: State, id: LeadId, call: Call, offer: Offer) {
  // **Offers.** Each goes to whoever the rules call for, among everyone who is available just then.
  proved require identical(state.calls.waiting.row(id), some(call)) and call.offer is none
  proved require fairness.is_due(state, call, offer.choice)

  // It's recorded as theirs, and they alone are told of it.
  claim identical(state.calls.waiting.row(id), some(Call { ..call, offer }))
  claim state.calls.waiting.differs_only_at((old state).calls.waiting, id)
  claim state.desks.row(offer.choice.name) is some(desk)
    and state.outboxes.has_told(
      (old state).outboxes,
      desk.session,
      offer_notice(id, call, offer.choice),
    )
  claim only_offers_changed(state, old state)

  desks.tell(edit state, offer.choice.name, offer_notice(id, call, offer.choice))
  state.calls.set_offer(id, offer)
}

fn status(name: Name, presence: Presence, entry: Entry, busy: Set<Name>) -> Status {
  if entry.call.was_passed_by(name) { return :passed }
  match presence {
    :on_leave => :on_leave
    :signed_out => :signed_out
    :away => :away
    :ready => if entry.account is none and busy.has(name) { :busy } else { :available }
  }
}

fn offer_notice(id: LeadId, call: Call, choice: Choice) -> Text {
  role = match choice.reason {
    :owner(_) => "owner"
    :backup(_) => "backup"
    :furthest_behind(_) => "new"
  }

  "OFFER {id} {role} {call.enquiry.answers.score()} {call.enquiry.text()}"
}
