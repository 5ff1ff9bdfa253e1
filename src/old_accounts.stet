// Reads the accounts that were saved as version 1.
part of accounts

// The company was the listing. What had been relisted had its key blanked, to none or to "".
data AccountV1 { company: Company, owner: Name, backup: Name? = none, tenure: Tenure }

pub AccountV1 is store.Row

pub Account is store.Row {
  version = 2

  fn upgrade(take old: AccountV1) -> Account {
    listed = old.company
    var listing = Listing(listed)
    if listed.domain_key is none { listing.domain_origin = :unrecorded }
    if listed.name_key == "" { listing.name_origin = :relisted }
    Account { listing, owner: old.owner, backup: old.backup, tenure: old.tenure }
  }
}

// `upgrade` can't see the leads, so an unrecorded origin waits for the first junk ruling that needs
// it. Recovering them all at the start would take room, and the relay has to start on full books.
pub fn Accounts.recover_origin(edit self, id: AccountId, leads: Leads) {
  var account = @rows.get(id) else panic("an account is never removed")
  if account.tenure is not :won or account.listing.domain_origin is not :unrecorded { return }
  own_domain = leads.winning_domain(id) else panic("a lead won the account")
  is_own = own_domain == account.listing.domain and key_of_domain(own_domain) is none
  account.listing.domain_origin = if is_own { :own(none) } else { :relisted(own_domain) }
  @rows.put(id, account)
}
