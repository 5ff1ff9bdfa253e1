// The rules about offers, as terms for claims. dispatch.stet makes them true, and events.stet
// claims that every event keeps them. They read only the tables, and call none of the code that
// they judge.
import ./calls { Call, Calls, LeadId }
import ./marks { Marks }
import ./matching { Match }
import ./routing { Choice }
import ./state { State }
import ./team { Name }

// Signed in, READY and not on leave.
pub spec fn is_ready(state: State, name: Name) -> Bool {
  state.team.is_working(name) and state.desks.row(name)?.is_ready == some(true)
}

pub spec fn is_known(state: State, call: Call) -> Bool {
  matching.is_known(state.accounts, state.leads, state.marks.keys_of(call.enquiry.company))
}

// Who has been offered this call as a new company's.
pub spec fn decider(call: Call?) -> Name? {
  if call?.offer is some(offer) and offer.choice.reason is :furthest_behind(_) {
    offer.choice.name
  } else {
    none
  }
}

pub spec fn is_deciding(calls: Calls, name: Name) -> Bool {
  any id: LeadId { decider(calls.waiting.row(id)) == some(name) }
}

// A pass counts only while the call is live.
spec fn is_willing(state: State, name: Name, call: Call) -> Bool {
  is_ready(state, name)
    and (call.session is none or call.ended_offers.get(name)?.ending != some(:passed))
}

pub spec fn is_available(state: State, name: Name, call: Call) -> Bool {
  is_willing(state, name, call) and (is_known(state, call) or not is_deciding(state.calls, name))
}

pub spec fn is_match(state: State, call: Call, found: Match) -> Bool {
  matching.is_match(
    state.accounts,
    state.leads,
    state.team,
    state.marks.keys_of(call.enquiry.company),
    found,
  )
}

// The choice is the one that the rules call for, if it's made now.
pub spec fn is_due(state: State, call: Call, choice: Choice) -> Bool {
  is_available(state, choice.name, call) and match choice.reason {
    :owner(found) => is_match(state, call, found) and found.owner == choice.name
    :backup(found) => is_match(state, call, found)
      and found.backup == some(choice.name)
      and not is_available(state, found.owner, call)
    :furthest_behind(standings) => not is_known(state, call)
      and is_furthest_behind(state, call, choice.name, standings.map(it => it.name))
  }
}

// The group has each person who is available, once, and none of them is further behind.
spec fn is_furthest_behind(state: State, call: Call, name: Name, group: [Name]) -> Bool {
  (every other: Name { group.has(other) == is_available(state, other, call) })
    and is_distinct(group)
    and every other in group {
      state.team.shortfall(other, group) <= state.team.shortfall(name, group)
    }
}

pub spec fn is_distinct(names: [Name]) -> Bool {
  every i in 0..names.size, j in 0..i { names[i] != names[j] }
}

// ## What's true of the open offers between events

// Whoever has an offer is ready. It's for a new company, or for one that they own or back up now.
pub spec fn offers_are_current(state: State) -> Bool {
  every id: LeadId { is_current(state, state.calls.waiting.row(id)) }
}

pub spec fn is_current(state: State, waiting: Call?) -> Bool {
  if waiting is some(call) and call.offer is some(offer) {
    is_ready(state, offer.choice.name) and is_entitled(state, call, offer.choice)
  }
}

pub spec fn is_entitled(state: State, call: Call, choice: Choice) -> Bool {
  match choice.reason {
    :furthest_behind(_) => not is_known(state, call)
    :owner(was) | :backup(was) => is_known(state, call) and any found: Match {
      is_match(state, call, found)
        and found.account == was.account
        and (found.owner == choice.name or found.backup == some(choice.name))
    }
  }
}

pub spec fn are_directly_linked(marks: Marks, a: Call?, b: Call?) -> Bool {
  a?.enquiry.company is some(one)
    and b?.enquiry.company is some(other)
    and (one.name_key == other.name_key
      or (marks.keys_of(one).domain is some(key) and marks.keys_of(other).domain == some(key)))
}

// Each caller in it shares an unmarked domain or a name with the one before.
pub spec fn is_chain(marks: Marks, calls: Calls, chain: [LeadId]) -> Bool {
  every i in 1..chain.size {
    are_directly_linked(marks, calls.waiting.row(chain[i - 1]), calls.waiting.row(chain[i]))
  }
}

// `has_been_new` is set just if it was set before, or the caller matches no account now.
pub spec fn remembers_new_callers(state: State, was: State) -> Bool {
  every id: LeadId {
    if state.calls.waiting.row(id) is some(call) {
      call.has_been_new
        == (was.calls.waiting.row(id)?.has_been_new == some(true) or not is_known(state, call))
    }
  }
}

// The call is on offer, or it has an account that it hasn't always had.
pub spec fn is_spoken_for(state: State, id: LeadId) -> Bool {
  state.calls.waiting.row(id) is some(call)
    and (call.offer is not none or (is_known(state, call) and call.has_been_new))
}

// While a company is on offer as new, no caller who is linked to it is spoken for.
pub spec fn linked_callers_are_held(state: State) -> Bool {
  every chain: List<LeadId> {
    if chain.first() is some(first)
        and chain.last() is some(last)
        and first != last
        and is_chain(state.marks, state.calls, chain) {
      decider(state.calls.waiting.row(first)) is none or not is_spoken_for(state, last)
    }
  }
}

// A call has no offer only if nobody who may take it is available, or else it's a new company's and
// may be waiting for a call that's spoken for. That the two are really linked is left to the tests.
pub spec fn nobody_is_overlooked(state: State) -> Bool {
  every id: LeadId {
    if state.calls.waiting.row(id) is some(call) and call.offer is none {
      has_no_taker(state, call)
        or (not is_known(state, call) and any other: LeadId { is_spoken_for(state, other) })
    }
  }
}

pub spec fn has_no_taker(state: State, call: Call) -> Bool {
  if is_known(state, call) {
    any found: Match {
      is_match(state, call, found) and is_unattended(state, call, found)
    }
  } else {
    every name: Name { not is_available(state, name, call) }
  }
}

pub spec fn is_unattended(state: State, call: Call, found: Match) -> Bool {
  not is_willing(state, found.owner, call)
    and if found.backup is some(backup) { not is_willing(state, backup, call) }
}

// Each of those rules that held before an event holds after it.
pub spec fn keeps_offer_rules(state: State, was: State) -> Bool {
  (if offers_are_current(was) { offers_are_current(state) })
    and (if linked_callers_are_held(was) { linked_callers_are_held(state) })
    and (if nobody_is_overlooked(was) { nobody_is_overlooked(state) })
    and (if remembers_new_callers(was, was) { remembers_new_callers(state, was) })
}

// Points decide only the next offer, so a correction needn't bring the open ones up to date.
pub proof fn open_offers_ignore_points(state: State, was: State) {
  require matching.only_points_differ(state, was)
  claim keeps_offer_rules(state, was)

  matching.ignores_points(state, was)
}
