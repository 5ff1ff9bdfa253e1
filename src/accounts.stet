// The known companies, and who owns each.
part old_accounts

import server/store
import ./company { Company, MatchKeys, key_of_domain }
import ./leads { Leads }
import ./listings { Listing }
import ./refusal { Refusal }
import ./team { Name }

pub type AccountId = distinct Int  // They count from 1.

pub type Tenure =
  | given      // A manager chose its owner.
  | won        // Its owner was dealt its first lead.
  | forgotten  // It was won, but all of its leads were junk, so nothing matches it any more.

pub data Account { listing: Listing, owner: Name, backup: Name? = none, tenure: Tenure }

pub data AccountIndexes {
  domain: store.Index<Text>,
  name: store.Index<Text>,

  // Each key says too whether a manager has moved the account. Until then, callers find what's
  // relisted through the lead that gave it. After a move it stays, even if that lead is ruled junk.
  relisted_domain: store.Index<(Text, Bool)>,
  relisted_name: store.Index<(Text, Bool)>,
}

AccountIndexes is store.Indexes<AccountId, Account> {
  fn add_keys(edit self, _id: AccountId, account: Account) {
    if account.tenure is :forgotten { return }
    if account.listing.own_domain_key() is some(key) { @domain.add(key) }
    if account.listing.own_name_key() is some(key) { @name.add(key) }

    is_moved = account.tenure is :given
    if account.listing.relisted_domain_key() is some(key) { @relisted_domain.add((key, is_moved)) }
    if account.listing.relisted_name_key() is some(key) { @relisted_name.add((key, is_moved)) }
  }
}

pub type Accounts {
  pub readonly rows: store.Table<AccountId, Account, store.InMemory, AccountIndexes> =
    store.Table(),
}

pub Accounts is store.Tables

pub fn Accounts.new() -> Accounts { Accounts {} }

pub fn Accounts.get(self, id: AccountId) -> Account {
  account = @rows.get(id) else fail Refusal.no_such_account
  if account.tenure is :forgotten { fail Refusal.no_such_account }
  account
}

// Several can be made with one domain while it's marked, and then this finds the oldest.
pub fn Accounts.with_domain(self, key: Text) -> AccountId? {
  @rows.all_with_key(it => it.domain, key).limit(1).keys().first()
}

// Two companies can have one name, and then this finds the older.
pub fn Accounts.with_name(self, key: Text) -> AccountId? {
  @rows.all_with_key(it => it.name, key).limit(1).keys().first()
}

pub fn Accounts.moved_with_relisted_domain(self, key: Text) -> AccountId? {
  @rows.all_with_key(it => it.relisted_domain, (key, true)).limit(1).keys().first()
}

pub fn Accounts.moved_with_relisted_name(self, key: Text) -> AccountId? {
  @rows.all_with_key(it => it.relisted_name, (key, true)).limit(1).keys().first()
}

// Whether ACCOUNTS shows the company's domain, or if that's personal or marked, its name.
pub fn Accounts.lists(self, keys: MatchKeys) -> Bool {
  if keys.domain is some(key) { @lists_domain(key) } else { @lists_name(keys.name) }
}

fn Accounts.lists_domain(self, key: Text) -> Bool {
  @with_domain(key) is not none or @rows.all_by(it => it.relisted_domain).under(key).count() > 0
}

fn Accounts.lists_name(self, key: Text) -> Bool {
  @with_name(key) is not none or @rows.all_by(it => it.relisted_name).under(key).count() > 0
}

pub fn Accounts.add(edit self, take account: Account) -> AccountId {
  id = AccountId(@rows.size() + 1)
  @rows.insert(id, account)
  id
}

pub fn Accounts.set_owner(edit self, id: AccountId, owner: Name) {
  @rows.put(id, Account { ..@get(id), owner, tenure: :given })
}

pub fn Accounts.set_backup(edit self, id: AccountId, backup: Name?) {
  @rows.put(id, Account { ..@get(id), backup })
}

// Brings a won account's listing up to date after a junk ruling, or forgets the account if it has
// no genuine lead left. `genuine` is what those leads gave, earliest first.
pub fn Accounts.drop_junk(edit self, id: AccountId, genuine: [Company]) {
  var account = @rows.get(id) else panic("an account is never removed")
  if account.tenure is not :won { return }
  if genuine.is_empty() { account.tenure = :forgotten } else { account.listing.relist(genuine) }
  @rows.put(id, account)
}
