// The leads that have been accepted, and the record of how each was assigned and corrected.
import server/store
import ./accounts { AccountId }
import ./calls { EndedOffer, Enquiry, LeadId, Offer }
import ./company { Company }
import ./refusal { Refusal }
import ./scoring { Answers, Estimate, Points }
import ./team { Charge, Name }

pub data Ruling { manager: Name, at: Moment }

pub data Lead {
  enquiry: Enquiry,
  account: AccountId,
  taker: Name,
  charge: Charge?,  // Only the lead that won its company costs anything. It's as last corrected.
  junk: Ruling? = none,
}

pub fn Lead.cost(self) -> Int { @charge?.points else 0 }

// The facts as they were at the time, so that an explanation never changes.
pub data Assignment {
  called_at: Moment,
  score: Points,
  estimate: Estimate,
  ended_offers: Map<Name, EndedOffer>,
  offer: Offer,
  accepted_at: Moment,
  mark: Text? = none,  // The shared domain that the caller's was under when it was accepted.
  is_callback: Bool = false,
}

// The answers that a manager gave in place of the prospect's.
pub data Correction {
  ruling: Ruling,
  answers: Answers,
  cost: Points,        // What the lead cost from then on.
  follows_junk: Bool,  // The lead had already been ruled junk.
}

pub data LeadIndexes {
  domain: store.Index<Text>,
  name: store.Index<Text>,
  account: store.Index<AccountId>,
  won: store.Index<AccountId>,
}

LeadIndexes is store.Indexes<LeadId, Lead> {
  fn add_keys(edit self, _id: LeadId, lead: Lead) {
    if lead.charge is not none { @won.add(lead.account) }
    if lead.junk is not none { return }  // A junk lead says nothing about any company.
    @account.add(lead.account)
    if lead.enquiry.company.domain_key is some(key) { @domain.add(key) }
    @name.add(lead.enquiry.company.name_key)
  }
}

pub type Leads {
  pub readonly rows: store.Table<LeadId, Lead, store.InMemory, LeadIndexes> = store.Table(),
  pub readonly assignments: store.Table<LeadId, Assignment> = store.Table(),

  // Each lead's are numbered from 1.
  pub readonly corrections: store.Table<(LeadId, Int), Correction> = store.Table(),
}

pub Leads is store.Tables

pub fn Leads.new() -> Leads { Leads {} }

pub fn Leads.get(self, id: LeadId) -> Lead { @rows.get(id) else fail Refusal.no_such_lead }

pub fn Leads.add(edit self, id: LeadId, take lead: Lead, take assignment: Assignment) {
  @rows.insert(id, lead)
  @assignments.insert(id, assignment)
}

pub fn Leads.mark_junk(edit self, id: LeadId, ruling: Ruling) -> Lead {
  lead = @get(id)
  if lead.junk is not none { fail Refusal.already_junk }
  @rows.put(id, Lead { ..lead, junk: ruling })
  lead
}

pub fn Leads.set_charge(edit self, id: LeadId, take charge: Charge) {
  @rows.put(id, Lead { ..@get(id), charge })
}

pub fn Leads.add_correction(edit self, id: LeadId, take correction: Correction) {
  @corrections.insert((id, @corrections.count_under(id) + 1), correction)
}

// How each of an account's leads that aren't junk described their company, earliest first.
pub fn Leads.genuine_companies(self, account: AccountId) -> List<Company> {
  @rows.all_with_key(it => it.account, account).map(row => row.value().enquiry.company)
}

// The domain of the lead that won an account, even if it's junk. Only old_accounts.stet needs it.
pub fn Leads.winning_domain(self, account: AccountId) -> Text? {
  id = try @rows.all_with_key(it => it.won, account).keys().first()
  @rows.read(id, lead => lead.enquiry.company.domain)
}

// The account of the earliest lead that gave this domain.
pub fn Leads.account_with_domain(self, key: Text) -> AccountId? {
  @account_of(try @rows.all_with_key(it => it.domain, key).limit(1).keys().first())
}

pub fn Leads.account_with_name(self, key: Text) -> AccountId? {
  @account_of(try @rows.all_with_key(it => it.name, key).limit(1).keys().first())
}

fn Leads.account_of(self, id: LeadId) -> AccountId? { @rows.read(id, lead => lead.account) }
