// The known companies, and who owns each.
import server/store
import ./company { Company, no_name_key }
import ./marks { Marks }
import ./refusal { Refusal }
import ./team { Name }

pub type AccountId = distinct Int  // They count from 1.

pub type Tenure =
  | given      // A manager chose its owner.
  | won        // Its owner was dealt its first lead.
  | forgotten  // It was won, but all of its leads were junk, so nothing matches it any more.

pub data Account { company: Company, owner: Name, backup: Name? = none, tenure: Tenure }

pub data AccountIndexes {
  domain: store.Index<Text>,
  name: store.Index<Text>,
  borrowed: store.Index<Text>,  // Both kinds of key, since only a domain's has a dot.

  // What a moved account had borrowed, and so keeps even if that lead is ruled junk.
  kept_domain: store.Index<Text>,
  kept_name: store.Index<Text>,
}

AccountIndexes is store.Indexes<AccountId, Account> {
  fn add_keys(edit self, _id: AccountId, account: Account) {
    if account.tenure is :forgotten { return }
    if account.company.domain_key is some(key) { @domain.add(key) }
    @name.add(account.company.name_key)
    if account.company.borrowed_domain_key() is some(key) {
      @borrowed.add(key)
      if account.tenure is :given { @kept_domain.add(key) }
    }

    if account.company.borrowed_name_key() is some(key) {
      @borrowed.add(key)
      if account.tenure is :given { @kept_name.add(key) }
    }
  }
}

pub type Accounts {
  pub readonly rows: store.Table<AccountId, Account, store.InMemory, AccountIndexes> =
    store.Table(),
}

pub Accounts is store.Tables

pub fn Accounts.new() -> Accounts { Accounts {} }

pub fn Accounts.get(self, id: AccountId) -> Account {
  account = @rows.get(id) else fail Refusal.no_such_account
  if account.tenure is :forgotten { fail Refusal.no_such_account }
  account
}

// Several can be made with one domain while it's marked, and then this finds the oldest.
pub fn Accounts.with_domain(self, key: Text) -> AccountId? {
  @rows.all_with_key(it => it.domain, key).limit(1).keys().first()
}

// Two companies can have one name, and then this finds the older.
pub fn Accounts.with_name(self, key: Text) -> AccountId? {
  @rows.all_with_key(it => it.name, key).limit(1).keys().first()
}

pub fn Accounts.keeping_domain(self, key: Text) -> AccountId? {
  @rows.all_with_key(it => it.kept_domain, key).limit(1).keys().first()
}

pub fn Accounts.keeping_name(self, key: Text) -> AccountId? {
  @rows.all_with_key(it => it.kept_name, key).limit(1).keys().first()
}

// Whether ACCOUNTS shows the company's domain, or if that's personal or marked, its name.
pub fn Accounts.lists(self, company: Company, marks: Marks) -> Bool {
  key = marks.apply(company).domain_key else company.name_key
  (@with_domain(key) else @with_name(key)) is not none or @rows.count_by(it => it.borrowed, key) > 0
}

pub fn Accounts.add(edit self, take account: Account) -> AccountId {
  id = AccountId(@rows.size() + 1)
  @rows.insert(id, account)
  id
}

pub fn Accounts.set_owner(edit self, id: AccountId, owner: Name) {
  @rows.put(id, Account { ..@get(id), owner, tenure: :given })
}

pub fn Accounts.set_backup(edit self, id: AccountId, backup: Name?) {
  @rows.put(id, Account { ..@get(id), backup })
}

// An account that was won keeps only the keys that its genuine leads gave, and is forgotten if it
// has no such lead. It's listed by the first one's domain or name in place of any that it loses.
pub fn Accounts.drop_junk(edit self, id: AccountId, winning_domain: Text?, genuine: [Company]) {
  var account = @rows.get(id) else panic("an account is never removed")
  if account.tenure is not :won { return }
  first = genuine.first() else return @rows.put(id, Account { ..account, tenure: :forgotten })

  // A personal domain has no key either, but it's the account's own if the winning lead gave it.
  keeps_domain = if account.company.domain_key is none {
    winning_domain == some(account.company.domain)
      and genuine.any(it => it.domain == account.company.domain)
  } else {
    genuine.any(it => it.domain_key == account.company.domain_key)
  }

  // The leads match by their own keys. Taking those over would outrank another account's leads.
  if not keeps_domain {
    account.company = Company { ..account.company, domain: first.domain, domain_key: none }
  }

  if not genuine.any(it => it.name_key == account.company.name_key) {
    account.company = Company { ..account.company, name: first.name, name_key: no_name_key }
  }

  @rows.put(id, account)
}
