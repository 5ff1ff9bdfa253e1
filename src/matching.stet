// Matches a caller's company against the known accounts.
import ./accounts { AccountId }
import ./company { Company }
import ./state { State }
import ./team { Name }

pub type Clue = domain | name

// The account that a company turned out to be, and who may take its calls.
pub data Match { account: AccountId, clue: Clue, owner: Name, backup: Name? }

// The domain comes first, since a name is more often shared or misspelled. An account is also
// known by the other domains and names that its accepted leads gave.
pub fn find(state: State, company: Company) -> Match? {
  if company.domain_key is some(key) {
    by_domain = state.accounts.with_domain(key) else state.leads.account_with_domain(key)
    if by_domain is some(id) { return describe(state, id, :domain) }
  }

  name = company.name_key
  by_name = state.accounts.with_name(name) else state.leads.account_with_name(name)
  describe(state, try by_name, :name)
}

fn describe(state: State, id: AccountId, clue: Clue) -> Match {
  account = state.accounts.rows.get(id) else panic("an account is never removed")
  backup = account.backup else state.team.known_member(account.owner).cover
  Match { account: id, clue, owner: account.owner, backup }
}
