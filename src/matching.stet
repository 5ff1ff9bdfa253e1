// Matches a caller's company against the known accounts.
import ./accounts { AccountId, Accounts }
import ./calls { LeadId }
import ./company { Company, MatchKeys }
import ./leads { Leads }
import ./state { State }
import ./team { Name, Team }

pub type Clue = domain | name

// The account that a company turned out to be, and who may take its calls.
pub data Match { account: AccountId, clue: Clue, owner: Name, backup: Name? }

// ## The rule, in terms of the rows and not their indexes

spec fn account_fits(accounts: Accounts, id: AccountId, keys: MatchKeys, clue: Clue) -> Bool {
  accounts.rows.row(id) is some(account) and account.tenure is not :forgotten and match clue {
    :domain => keys.domain is not none and account.listing.domain_origin == :own(keys.domain)
    :name => account.listing.name_origin == :own(keys.name)
  }
}

spec fn lead_fits(leads: Leads, id: LeadId, keys: MatchKeys, clue: Clue) -> Bool {
  leads.rows.row(id) is some(lead) and lead.junk is none and match clue {
    :domain => keys.domain is not none and lead.enquiry.company.domain_key == keys.domain
    :name => lead.enquiry.company.name_key == keys.name
  }
}

// A manager moved the account after that domain or name was relisted.
spec fn relisting_fits(accounts: Accounts, id: AccountId, keys: MatchKeys, clue: Clue) -> Bool {
  accounts.rows.row(id) is some(account) and account.tenure is :given and match clue {
    :domain => keys.domain is not none and account.listing.relisted_domain_key() == keys.domain
    :name => account.listing.relisted_name_key() == some(keys.name)
  }
}

spec fn is_known_by(accounts: Accounts, leads: Leads, keys: MatchKeys, clue: Clue) -> Bool {
  (any id: AccountId { account_fits(accounts, id, keys, clue) })
    or (any id: LeadId { lead_fits(leads, id, keys, clue) })
    or (any id: AccountId { relisting_fits(accounts, id, keys, clue) })
}

// It's the oldest account that fits, or else the account of the earliest lead that fits, or else
// the oldest whose listing does.
spec fn points_to(
  accounts: Accounts,
  leads: Leads,
  keys: MatchKeys,
  clue: Clue,
  found: AccountId,
) -> Bool {
  if any id: AccountId { account_fits(accounts, id, keys, clue) } {
    account_fits(accounts, found, keys, clue) and every id: AccountId {
      if account_fits(accounts, id, keys, clue) { found <= id }
    }
  } else if any id: LeadId { lead_fits(leads, id, keys, clue) } {
    any first: LeadId {
      lead_fits(leads, first, keys, clue)
        and leads.rows.row(first)?.account == some(found)
        and every id: LeadId {
          if lead_fits(leads, id, keys, clue) { first <= id }
        }
    }
  } else {
    relisting_fits(accounts, found, keys, clue) and every id: AccountId {
      if relisting_fits(accounts, id, keys, clue) { found <= id }
    }
  }
}

pub spec fn is_known(accounts: Accounts, leads: Leads, keys: MatchKeys) -> Bool {
  opaque
  is_known_by(accounts, leads, keys, :domain) or is_known_by(accounts, leads, keys, :name)
}

// It's the right account, with its owner, and its backup if that's someone else, or else its
// owner's cover.
pub spec fn is_match(
  accounts: Accounts,
  leads: Leads,
  team: Team,
  keys: MatchKeys,
  found: Match,
) -> Bool {
  opaque
  (found.clue is :domain) == is_known_by(accounts, leads, keys, :domain)
    and points_to(accounts, leads, keys, found.clue, found.account)
    and accounts.rows.row(found.account) is some(account)
    and found.owner == account.owner
    and if account.backup is some(backup) and backup != account.owner {
      found.backup == some(backup)
    } else {
      found.backup == team.members.row(account.owner)?.cover
    }
}

// Only the points, the leads' charges and the record of them may differ.
pub spec fn only_points_differ(state: State, was: State) -> Bool {
  identical(state, State { ..was, team: state.team, leads: state.leads })
    and (every name: Name {
      state.team.is_working(name) == was.team.is_working(name)
        and state.team.members.row(name)?.cover == was.team.members.row(name)?.cover
    })
    and every id: LeadId {
      (lead, before) = (state.leads.rows.row(id), was.leads.rows.row(id))
      lead?.enquiry == before?.enquiry
        and lead?.account == before?.account
        and lead?.junk == before?.junk
    }
}

pub proof fn ignores_points(state: State, was: State) {
  require only_points_differ(state, was)
  claim every keys: MatchKeys {
    is_known(state.accounts, state.leads, keys) == is_known(was.accounts, was.leads, keys)
  }

  claim every keys: MatchKeys, found: Match {
    is_match(state.accounts, state.leads, state.team, keys, found)
      == is_match(was.accounts, was.leads, was.team, keys, found)
  }
}

// ## Finding the account

pub fn find(state: State, company: Company) -> Match? {
  // **Matching.** No known company is taken for a new one, and no new one for a known one.
  claim (result is not none) == is_known(state.accounts, state.leads, state.marks.keys_of(company))
  claim if result is some(found) {
    is_match(state.accounts, state.leads, state.team, state.marks.keys_of(company), found)
  }

  // **Shared domains.** A marked domain never matches an account.
  claim if company.domain_key is some(key) and state.marks.domains.has(key) {
    result?.clue != some(:domain)
  }

  find_by_keys(state, state.marks.keys_of(company))
}

// The domain comes first, since a name is more often shared or misspelled. An account is also
// known by the other domains and names that its accepted leads gave. What was relisted before a
// move counts last, so that it outranks no other account's lead.
fn find_by_keys(state: State, keys: MatchKeys) -> Match? {
  claim (result is not none) == is_known(state.accounts, state.leads, keys)
  claim if result is some(found) {
    is_match(state.accounts, state.leads, state.team, keys, found)
  }

  // The steps take one clue at a time, which keeps the proof's search short.
  if keys.domain is some(key) {
    by_domain = state.accounts.with_domain(key)
      else state.leads.account_with_domain(key)
      else state.accounts.moved_with_relisted_domain(key)
    prove (by_domain is not none) == is_known_by(state.accounts, state.leads, keys, :domain)
    prove if by_domain is some(id) { points_to(state.accounts, state.leads, keys, :domain, id) }
    if by_domain is some(id) { return describe(state, id, :domain) }
  }

  name = keys.name
  by_name = state.accounts.with_name(name)
    else state.leads.account_with_name(name)
    else state.accounts.moved_with_relisted_name(name)
  prove if by_name is some(id) { points_to(state.accounts, state.leads, keys, :name, id) }
  describe(state, try by_name, :name)
}

fn describe(state: State, id: AccountId, clue: Clue) -> Match {
  // If a manager has named anyone else to stand in for the owner, one of them is the backup.
  claim every other: Name {
    if other != result.owner
        and (state.accounts.rows.row(id)?.backup == some(other)
          or state.team.members.row(result.owner)?.cover == some(other)) {
      result.backup is some(backup) and backup != result.owner
    }
  }

  account = state.accounts.rows.get(id) else panic("an account is never removed")
  own_backup = if account.backup == some(account.owner) { none } else { account.backup }
  backup = own_backup else state.team.known_member(account.owner).cover
  Match { account: id, clue, owner: account.owner, backup }
}
