// Matches a caller's company against the known accounts.
import ./accounts { AccountId }
import ./company { Company }
import ./state { State }
import ./team { Name }

pub type Clue = domain | name

// The account that a company turned out to be, and who may take its calls.
pub data Match { account: AccountId, clue: Clue, owner: Name, backup: Name? }

// The domain comes first, since a name is more often shared or misspelled.
pub fn find(state: State, company: Company) -> Match? {
  if company.domain_key is some(key) and state.accounts.with_domain(key) is some(id) {
    return describe(state, id, :domain)
  }

  describe(state, try state.accounts.with_name(company.name_key), :name)
}

fn describe(state: State, id: AccountId, clue: Clue) -> Match {
  account = state.accounts.rows.get(id) else panic("an account is never removed")
  backup = account.backup else state.team.known_member(account.owner).cover
  Match { account: id, clue, owner: account.owner, backup }
}
