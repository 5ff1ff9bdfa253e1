// The domains that a manager has marked as shared by unrelated companies.
import server/store
import ./company { Company, MatchKeys }

pub type Marks { pub readonly domains: store.Table<Text, ()> = store.Table() }

pub Marks is store.Tables

pub fn Marks.new() -> Marks { Marks {} }

pub fn Marks.set(edit self, domain_key: Text, is_shared: Bool) {
  claim @domains.has(domain_key) == is_shared
  claim @domains.differs_only_at(old @domains, domain_key)

  if is_shared { @domains.put(domain_key, ()) } else { @domains.remove(domain_key) }
}

// The marked domain that a company's is, or is under. A key has at most three labels, so only the
// domain just above it can be marked too, as co.uk is above acme.co.uk.
pub fn Marks.mark_on(self, company: Company) -> Text? {
  claim if result is some(mark) {
    @domains.has(mark) and company.domain_key is some(key) and key.ends_with(mark)
  }

  claim if company.domain_key is some(key) and @domains.has(key) { result == some(key) }

  key = try company.domain_key
  if @domains.has(key) { return key }
  above: Text = try key.cut('.').1
  if @domains.has(above) { above } else { none }
}

// A marked domain counts as a personal one. Accounts and leads are saved with all of their keys, so
// that they match again if the mark comes off.
pub fn Marks.keys_of(self, company: Company) -> MatchKeys {
  claim result.name == company.name_key
  claim result.domain == if @mark_on(company) is none { company.domain_key } else { none }

  MatchKeys {
    domain: if @mark_on(company) is none { company.domain_key } else { none },
    name: company.name_key,
  }
}
