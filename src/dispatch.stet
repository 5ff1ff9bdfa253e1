// Offers the waiting calls to salespeople. `run` follows every event that could change who should
// get a call, so an offer that's open is always one that may be accepted.
part proofs/dispatch

import ./calls { Call, Calls, Ending, LeadId, Offer }
import ./desks { Presence }
import ./fairness
import ./links { Group, Links }
import ./marks { Marks }
import ./matching { Match }
import ./routing { Choice, Status }
import ./state { State }
import ./team { Name }

// A waiting call, the account that it matches now, and the group of callers that it's linked to.
data Entry {
  call: Call,
  account: Match?,
  group: Group,
  account_holds_group: Bool,  // No new company in its group may be on offer.
}

type Line = Map<LeadId, Entry>  // The live calls by number, and then the callbacks by number.

pub fn run(edit state: State, now: Moment) {
  claim has_same_callers(state, old state) and fairness.remembers_new_callers(state, old state)

  // **Known companies.** No offer is left open that the wrong person could accept.
  claim fairness.offers_are_current(state)

  // **One owner.** A new company is never on offer through two of its callers at once.
  claim fairness.linked_callers_are_held(state)

  // Making no offers would keep both of those.
  claim fairness.nobody_is_overlooked(state)

  if state.calls.waiting.size() == 0 { return }
  ready = desks.everyone_ready(state)
  var line = read_line(state, ready)
  note_new_callers(edit state, edit line)
  withdraw_all(edit state, edit line, stale_offers(state, line))
  make_offers(edit state, line, ready, now)

  // So far that's known of each group, and a chain of callers never leaves its group.
  prove every chain: List<LeadId> {
    if chain.size > 0 and fairness.is_chain(state.marks, state.calls, chain) {
      line.get(chain[0])?.group == line.get(chain[chain.size - 1])?.group
    }
  } by {
    chain_is_one_group(state.marks, state.calls, line, chain)
  }
}

spec fn has_same_callers(state: State, was: State) -> Bool {
  identical(state, State { ..was, calls: state.calls, outboxes: state.outboxes })
    and state.calls.keeps_saved(was.calls)
    and every id: LeadId {
      state.calls.waiting.row(id)?.enquiry == was.calls.waiting.row(id)?.enquiry
        and state.calls.waiting.row(id)?.session == was.calls.waiting.row(id)?.session
    }
}

spec fn only_offers_changed(state: State, was: State) -> Bool {
  has_same_callers(state, was) and every id: LeadId {
    state.calls.waiting.row(id)?.has_been_new == was.calls.waiting.row(id)?.has_been_new
  }
}

fn read_line(state: State, ready: Set<Name>) -> Line {
  proved require every name: Name { ready.has(name) == fairness.is_ready(state, name) }
  claim is_copy_of(result, state) and is_grouped(state.marks, result)

  waiting = state.calls.in_line_order()
  spec rows = waiting
  var links = Links(), line = Line()
  all_keys = waiting.map(((_, call)) => state.marks.keys_of(call.enquiry.company))
  for keys in all_keys { links.add(keys) }

  for done, (id, call) in take waiting {
    invariant every i in 0..done { line.has(rows[i].0) }
    invariant every other: LeadId {
      if line.get(other) is some(entry) {
        identical(state.calls.waiting.row(other), some(entry.call)) and is_matched(state, entry)
      }
    }

    invariant every other: LeadId {
      if line.get(other) is some(entry) {
        links.puts_in(state.marks.keys_of(entry.call.enquiry.company), entry.group)
      }
    }

    account = matching.find(state, call.enquiry.company)
    account_holds_group = account is some(found) and holds_group(call, found, ready)
    line[id] = Entry { account, group: links.group(all_keys[done]), account_holds_group, call }
  }

  line
}

// A known caller who has been new may be the link between a company that was just won and the rest
// of its callers. Any other holds its group only while on offer, which by the end of `run` it is
// just if its owner or backup can take it.
fn holds_group(call: Call, found: Match, ready: Set<Name>) -> Bool {
  call.has_been_new
    or can_take(found.owner, call, ready)
    or (found.backup is some(backup) and can_take(backup, call, ready))
}

fn can_take(name: Name, call: Call, ready: Set<Name>) -> Bool {
  ready.has(name) and not call.was_passed_by(name)
}

fn note_new_callers(edit state: State, edit line: Line) {
  proved require is_copy_of(line, state) and is_grouped(state.marks, line)
  claim is_copy_of(line, state) and is_grouped(state.marks, line)
  claim has_same_callers(state, old state) and fairness.remembers_new_callers(state, old state)

  ids = newly_unknown(line)
  for id in ids {
    invariant is_copy_of(line, state) and has_same_callers(state, old state)
    invariant every other: LeadId {
      line.get(other)?.group == (old line).get(other)?.group
        and if (old line).get(other) is some(was) {
          line.get(other)?.call.has_been_new
            == some(was.call.has_been_new or (was.account is none and not _rest.has(other)))
        }
    }

    state.calls.note_new(id)
    line[id].call = state.calls.call(id)
  }
}

fn newly_unknown(line: Line) -> Set<LeadId> {
  claim every id: LeadId {
    result.has(id)
      == (line.get(id) is some(entry) and entry.account is none and not entry.call.has_been_new)
  }

  var ids = Set<LeadId>()
  for id, entry in line {
    if entry.account is none and not entry.call.has_been_new { ids.add(id) }
  }

  ids
}

// A group is spoken for by an account that holds it, or by the first of its offers that stands.
fn stale_offers(state: State, line: Line) -> Map<LeadId, Ending> {
  proved require is_copy_of(line, state)
  claim the_rest_may_stand(state, line, result)

  var spoken_for = Set<Group>(), stale = Map<LeadId, Ending>()
  for _, entry in line {
    invariant every id: LeadId {
      if not _rest.has(id) and line.get(id) is some(done) and done.account_holds_group {
        spoken_for.has(done.group)
      }
    }

    if entry.account_holds_group { spoken_for.add(entry.group) }
  }

  for id, entry in line {
    invariant every other: LeadId {
      if stale.get(other) is some(ending) {
        ending is not :passed and line.has(other) and not _rest.has(other)
      }
    }

    invariant every other: LeadId {
      if line.get(other) is some(it)
          and (it.account_holds_group or (not _rest.has(other) and stands(line, stale, other))) {
        spoken_for.has(it.group)
      }
    }

    invariant every other: LeadId {
      if not _rest.has(other) and stands(line, stale, other) {
        fairness.is_current(state, line.get(other)?.call)
      }
    }

    invariant every a: LeadId, b: LeadId {
      if are_in_one_group(line, a, b)
          and not _rest.has(a)
          and stands(line, stale, a)
          and fairness.decider(line.get(a)?.call) is not none {
        line.get(b)?.account_holds_group == some(false)
          and (_rest.has(b) or not stands(line, stale, b))
      }
    }

    offer = entry.call.offer else continue
    if why_stale(state, offer.choice, entry.account, spoken_for.has(entry.group)) is some(ending) {
      stale[id] = ending
    } else {
      spoken_for.add(entry.group)
    }
  }

  stale
}

fn withdraw_all(edit state: State, edit line: Line, stale: Map<LeadId, Ending>) {
  proved require is_copy_of(line, state)
    and is_grouped(state.marks, line)
    and the_rest_may_stand(state, line, stale)
  claim is_copy_of(line, state)
    and is_grouped(state.marks, line)
    and only_offers_changed(state, old state)
  claim fairness.offers_are_current(state) and groups_are_held(state, line)

  for id, ending in stale {
    invariant is_copy_of(line, state) and only_offers_changed(state, old state)
    invariant every other: LeadId { line.get(other)?.group == (old line).get(other)?.group }
    invariant every other: LeadId {
      if stale.has(other) and not _rest.has(other) {
        line.get(other)?.call.offer is none
      } else {
        identical(line.get(other), (old line).get(other))
      }
    }

    withdraw(edit state, id, ending)
    line[id].call = state.calls.call(id)
  }
}

pub fn withdraw(edit state: State, id: LeadId, ending: Ending, has_room: Bool = true) {
  proved require ending is not :passed
  claim only_offers_changed(state, old state)
  claim state.calls.waiting.differs_only_at((old state).calls.waiting, id)
  claim (old state).calls.waiting.row(id) is some(was)
    and state.calls.waiting.row(id) is some(call)
    and call.offer is none
    and every name: Name { call.was_passed_by(name) == was.was_passed_by(name) }

  name = state.calls.end_offer(id, ending, has_room) else return
  desks.tell(edit state, name, "WITHDRAWN {id} {ending.name}")
}

// An offer stands even if a better choice turns up, so that it isn't snatched from under anybody.
fn why_stale(state: State, choice: Choice, account: Match?, is_spoken_for: Bool) -> Ending? {
  if desks.presence(state, choice.name) is not :ready { return :unavailable }
  is_current = match (choice.reason, account) {
    (:furthest_behind(_), none) => not is_spoken_for  // A later caller may have linked two groups.
    (:owner(was), some(found)) => found.account == was.account and found.owner == choice.name
    (:backup(was), some(found)) =>
      found.account == was.account and found.backup == some(choice.name)
    else => false
  }

  if is_current { none } else { :rerouted }
}

// A new company's caller is held back while their group is spoken for. They then get the same
// owner, and the company is paid for once.
fn make_offers(edit state: State, line: Line, ready: Set<Name>, now: Moment) {
  proved require is_copy_of(line, state)
  proved require every name: Name { ready.has(name) == fairness.is_ready(state, name) }
  proved require fairness.offers_are_current(state) and groups_are_held(state, line)
  claim only_offers_changed(state, old state)
  claim fairness.offers_are_current(state) and groups_are_held(state, line)
  claim fairness.nobody_is_overlooked(state)

  var busy = deciders(line), spoken_for = groups_spoken_for(line)
  for id, entry in line {
    invariant fairness.offers_are_current(state) and groups_are_held(state, line)
    invariant every other: LeadId {
      if fairness.is_spoken_for(state, other)
          or line.get(other)?.account_holds_group == some(true) {
        line.get(other) is some(it) and spoken_for.has(it.group)
      }
    }

    invariant only_offers_changed(state, old state)
    invariant every other: LeadId {
      if _rest.has(other) {
        identical(state.calls.waiting.row(other), (old state).calls.waiting.row(other))
      }
    }

    invariant every name: Name { busy.has(name) == fairness.is_deciding(state.calls, name) }
    invariant spoken_for.is_empty() or any other: LeadId {
      fairness.is_spoken_for(state, other)
        or (_rest.has(other) and line.get(other)?.account_holds_group == some(true))
    }

    invariant every other: LeadId {
      if not _rest.has(other)
          and state.calls.waiting.row(other) is some(call)
          and call.offer is none {
        fairness.has_no_taker(state, call)
          or not (fairness.is_known(state, call) or spoken_for.is_empty())
      }
    }

    if entry.call.offer is not none { continue }
    if entry.account is none and spoken_for.has(entry.group) { continue }
    offer = next_offer(state, entry, ready, busy, now) else continue
    prove entry.account is none or entry.account_holds_group
    send_offer(edit state, id, entry.call, offer)
    spoken_for.add(entry.group)
    if entry.account is none { busy.add(offer.choice.name) }
  }
}

fn groups_spoken_for(line: Line) -> Set<Group> {
  claim every _, entry in line {
    if entry.account_holds_group or entry.call.offer is not none { result.has(entry.group) }
  }

  claim result.is_empty() or any id: LeadId {
    line.get(id) is some(entry) and (entry.account_holds_group or entry.call.offer is not none)
  }

  var groups = Set<Group>()
  for _, entry in line {
    if entry.account_holds_group or entry.call.offer is not none { groups.add(entry.group) }
  }

  groups
}

// Whoever has an offer of a new company.
fn deciders(line: Line) -> Set<Name> {
  claim every name: Name {
    result.has(name) == any id: LeadId { fairness.decider(line.get(id)?.call) == some(name) }
  }

  var names = Set<Name>()
  for _, entry in line {
    invariant every id: LeadId {
      if not _rest.has(id) and fairness.decider(line.get(id)?.call) is some(name) {
        names.has(name)
      }
    }

    invariant every name: Name {
      if names.has(name) {
        any id: LeadId { fairness.decider(line.get(id)?.call) == some(name) }
      }
    }

    choice = entry.call.offer?.choice else continue
    if choice.account() is none { names.add(choice.name) }
  }

  names
}

fn next_offer(
  state: State,
  entry: Entry,
  ready: Set<Name>,
  busy: Set<Name>,
  now: Moment,
) -> Offer? {
  proved require is_matched(state, entry)
  proved require every name: Name { ready.has(name) == fairness.is_ready(state, name) }
  proved require every name: Name { busy.has(name) == fairness.is_deciding(state.calls, name) }
  claim if result is some(offer) {
    fairness.is_due(state, entry.call, offer.choice) and offer.choice.account() == entry.account
  }

  claim if result is none { fairness.has_no_taker(state, entry.call) }
  claim if entry.account is some(found) {
    (result is none) == fairness.is_unattended(state, entry.call, found)
  }

  var available = List<Name>()
  for name in ready {
    invariant fairness.is_distinct(available)
    invariant every other: Name {
      available.has(other)
        == (not _rest.has(other) and fairness.is_available(state, other, entry.call))
    }

    if status(name, :ready, entry, busy) is :available { available.push(name) }
  }

  choice = try routing.choose(state.team, available, entry.account)
  statuses = Map.of(
    state.team.members.all().keys(),
    name => (name, status(name, desks.presence(state, name), entry, busy)),
  )
  Offer { choice, made_at: now, statuses }
}

// Every offer is made here.
fn send_offer(edit state: State, id: LeadId, call: Call, offer: Offer) {
  // **Offers.** Each goes to whoever the rules call for, among everyone who is available just then.
  proved require identical(state.calls.waiting.row(id), some(call)) and call.offer is none
  proved require fairness.is_due(state, call, offer.choice)

  // It's recorded as theirs, and they alone are told of it.
  claim identical(state.calls.waiting.row(id), some(Call { ..call, offer }))
  claim state.calls.waiting.differs_only_at((old state).calls.waiting, id)
  claim state.desks.row(offer.choice.name) is some(desk)
    and state.outboxes.has_told(
      (old state).outboxes,
      desk.session,
      offer_notice(id, call, offer.choice),
    )
  claim only_offers_changed(state, old state)

  desks.tell(edit state, offer.choice.name, offer_notice(id, call, offer.choice))
  state.calls.set_offer(id, offer)
}

fn status(name: Name, presence: Presence, entry: Entry, busy: Set<Name>) -> Status {
  if entry.call.was_passed_by(name) { return :passed }
  match presence {
    :on_leave => :on_leave
    :signed_out => :signed_out
    :away => :away
    :ready => if entry.account is none and busy.has(name) { :busy } else { :available }
  }
}

fn offer_notice(id: LeadId, call: Call, choice: Choice) -> Text {
  role = match choice.reason {
    :owner(_) => "owner"
    :backup(_) => "backup"
    :furthest_behind(_) => "new"
  }

  kind = if call.is_callback() { "CALLBACK" } else { "OFFER" }
  "{kind} {id} {role} {call.enquiry.answers.score()} {call.enquiry.text()}"
}
