// Sorts the waiting callers into groups, each of which may be one company. Two callers are linked
// if they share a domain or a name, or if both are linked to a third. The companies that it's given
// have been through `Marks.apply`, so a marked domain links nobody.
import ./company { Company }

pub type Group = distinct Int

// Only a domain's key has a dot, so domains and names can share a map.
pub type Links { groups: Map<Text, Group> = Map() }

pub fn Links.new() -> Links { Links {} }

// The company's name is in that group, and so is its domain.
pub spec fn Links.puts_in(self, company: Company, group: Group) -> Bool {
  @groups.get(company.name_key) == some(group)
    and if company.domain_key is some(key) { @groups.get(key) == some(group) }
}

pub spec fn Links.has(self, company: Company) -> Bool {
  @groups.get(company.name_key) is some(group) and @puts_in(company, group)
}

pub fn Links.add(edit self, company: Company) {
  claim @has(company) and every other: Company {
    if (old self).has(other) { @has(other) }
  }

  domain_key = company.domain_key else company.name_key
  (by_name, by_domain) = (@groups.get(company.name_key), @groups.get(domain_key))
  group = by_name else by_domain else Group(@groups.size)
  if by_domain is some(other) and other != group { @merge(other, group) }
  @groups[company.name_key] = group
  @groups[domain_key] = group
}

fn Links.merge(edit self, from: Group, into: Group) {
  claim every key: Text {
    @groups.get(key)
      == if (old @groups).get(key) == some(from) { some(into) } else { (old @groups).get(key) }
  }

  for _, edit group in @groups {
    if group == from { group = into }
  }
}

// A later `add` may change this, so add every caller first.
pub fn Links.group(self, company: Company) -> Group {
  proved require @has(company)
  claim @puts_in(company, result)

  @groups.get(company.name_key) else panic("the caller was added")
}
