// An account's listing is the domain and the name that ACCOUNTS shows for it. At first both are its
// own, as it was won or added. Once only junk leads have given one of them, that one is relisted: a
// genuine lead's takes its place.
import ./company { Company, key_of_domain, key_of_name }

pub data Listing { domain: Text, name: Text, domain_origin: DomainOrigin, name_origin: NameOrigin }

pub type DomainOrigin =
  | own(key: Text?)  // A personal domain has no key.
  | relisted(own_domain: Text)
  | unrecorded  // It's personal or relisted, and version 1 of Account didn't save what won it.

pub type NameOrigin = own(key: Text) | relisted

pub fn Listing.new(company: Company) -> Listing {
  Listing {
    domain: company.domain,
    name: company.name,
    domain_origin: :own(company.domain_key),
    name_origin: :own(company.name_key),
  }
}

pub fn Listing.own_domain_key(self) -> Text? {
  if @domain_origin is :own(key) { key } else { none }
}

pub fn Listing.own_name_key(self) -> Text? {
  if @name_origin is :own(key) { key } else { none }
}

pub fn Listing.relisted_domain_key(self) -> Text? {
  if @domain_origin is :own(_) { none } else { key_of_domain(@domain) }
}

pub fn Listing.relisted_name_key(self) -> Text? {
  if @name_origin is :own(_) { none } else { key_of_name(@name) }
}

// `genuine` is what the account's genuine leads gave, earliest first. The first of them replaces
// whatever none of them confirms as the account's own.
pub fn Listing.relist(edit self, genuine: [Company]) {
  require not genuine.is_empty()

  if not genuine.any(it => @is_domain_confirmed_by(it)) {
    @domain_origin = :relisted(@own_domain())
    @domain = genuine[0].domain
  }

  if not genuine.any(it => @own_name_key() == some(it.name_key)) {
    @name_origin = :relisted
    @name = genuine[0].name
  }
}

// Without a key of its own to go by, it has to be the very domain that won the account.
fn Listing.is_domain_confirmed_by(self, given: Company) -> Bool {
  if @domain_origin is :own(some(key)) { return given.domain_key == some(key) }
  given.domain == @domain and @domain == @own_domain()
}

fn Listing.own_domain(self) -> Text {
  match @domain_origin {
    :own(_) => @domain
    :relisted(own_domain) => own_domain
    :unrecorded => panic("a junk ruling recovers the origin before it relists")
  }
}
