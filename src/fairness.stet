// The rules about offers, as terms for the claims in dispatch.stet. They read only the tables, and
// call none of the code that they judge.
import ./calls { Call, Calls, LeadId }
import ./matching { Match }
import ./routing { Choice }
import ./state { State }
import ./team { Name }

// Signed in, READY and not on leave.
pub spec fn is_ready(state: State, name: Name) -> Bool {
  state.team.is_working(name) and state.desks.row(name)?.is_ready == some(true)
}

pub spec fn is_known(state: State, call: Call) -> Bool {
  matching.is_known(state.accounts, state.leads, call.enquiry.company)
}

// Who has been offered this call as a new company's.
pub spec fn decider(call: Call?) -> Name? {
  if call?.offer is some(offer) and offer.choice.reason is :furthest_behind(_) {
    offer.choice.name
  } else {
    none
  }
}

pub spec fn is_deciding(calls: Calls, name: Name) -> Bool {
  any id: LeadId { decider(calls.waiting.row(id)) == some(name) }
}

pub spec fn is_available(state: State, name: Name, call: Call) -> Bool {
  is_ready(state, name)
    and call.ended_offers.get(name)?.ending != some(:passed)
    and (is_known(state, call) or not is_deciding(state.calls, name))
}

pub spec fn is_match(state: State, call: Call, found: Match) -> Bool {
  matching.is_match(state.accounts, state.leads, state.team, call.enquiry.company, found)
}

// The choice is the one that the rules call for, if it's made now.
pub spec fn is_due(state: State, call: Call, choice: Choice) -> Bool {
  is_available(state, choice.name, call) and match choice.reason {
    :owner(found) => is_match(state, call, found) and found.owner == choice.name
    :backup(found) => is_match(state, call, found)
      and found.backup == some(choice.name)
      and not is_available(state, found.owner, call)
    :furthest_behind(standings) => not is_known(state, call)
      and is_furthest_behind(state, call, choice.name, standings.map(it => it.name))
  }
}

// The group has each person who is available, once, and none of them is further behind.
spec fn is_furthest_behind(state: State, call: Call, name: Name, group: [Name]) -> Bool {
  (every other: Name { group.has(other) == is_available(state, other, call) })
    and is_distinct(group)
    and every other in group {
      state.team.shortfall(other, group) <= state.team.shortfall(name, group)
    }
}

pub spec fn is_distinct(names: [Name]) -> Bool {
  every i in 0..names.size, j in 0..i { names[i] != names[j] }
}
