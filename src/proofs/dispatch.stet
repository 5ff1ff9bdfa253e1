// What dispatch.stet's proofs say about its copy of the line.
part of dispatch

// The line has just the waiting calls, each with the account that it matches.
spec fn is_copy_of(line: Line, state: State) -> Bool {
  every id: LeadId {
    identical(line.get(id)?.call, state.calls.waiting.row(id))
      and if line.get(id) is some(entry) { is_matched(state, entry) }
  }
}

spec fn is_matched(state: State, entry: Entry) -> Bool {
  (entry.account is not none) == fairness.is_known(state, entry.call)
    and if entry.account is some(found) { fairness.is_match(state, entry.call, found) }
    and entry.account_holds_group
      == (entry.account is some(found)
        and (entry.call.has_been_new or not fairness.is_unattended(state, entry.call, found)))
}

// Callers who share an unmarked domain or a name are in one group.
spec fn is_grouped(marks: Marks, line: Line) -> Bool {
  every a: LeadId, b: LeadId {
    if fairness.are_directly_linked(marks, line.get(a)?.call, line.get(b)?.call) {
      line.get(a)?.group == line.get(b)?.group
    }
  }
}

spec fn are_in_one_group(line: Line, a: LeadId, b: LeadId) -> Bool {
  a != b and line.has(a) and line.get(a)?.group == line.get(b)?.group
}

// If a caller is on offer as a new company's, nobody else in their group is spoken for.
spec fn groups_are_held(state: State, line: Line) -> Bool {
  every a: LeadId, b: LeadId {
    if are_in_one_group(line, a, b) and fairness.decider(state.calls.waiting.row(a)) is not none {
      not fairness.is_spoken_for(state, b) and line.get(b)?.account_holds_group == some(false)
    }
  }
}

// The offers that aren't stale are current, and no new company is on offer twice.
spec fn the_rest_may_stand(state: State, line: Line, stale: Map<LeadId, Ending>) -> Bool {
  (every id: LeadId {
    stale.get(id) != some(:passed)
      and if stands(line, stale, id) { fairness.is_current(state, line.get(id)?.call) }
  })
    and every a: LeadId, b: LeadId {
      if are_in_one_group(line, a, b)
          and stands(line, stale, a)
          and fairness.decider(line.get(a)?.call) is not none {
        line.get(b)?.account_holds_group == some(false) and not stands(line, stale, b)
      }
    }
}

spec fn stands(line: Line, stale: Map<LeadId, Ending>, id: LeadId) -> Bool {
  line.get(id)?.call.offer is not none and not stale.has(id)
}

proof fn chain_is_one_group(marks: Marks, calls: Calls, line: Line, chain: [LeadId]) {
  require chain.size > 0 and fairness.is_chain(marks, calls, chain) and is_grouped(marks, line)
  require every id: LeadId { calls.waiting.row(id)?.enquiry == line.get(id)?.call.enquiry }
  claim line.get(chain[0])?.group == line.get(chain[chain.size - 1])?.group

  if chain.size > 1 {
    chain_is_one_group(marks, calls, line, chain[..chain.size - 1])
  }
}
