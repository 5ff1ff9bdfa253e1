// Sorts the waiting callers into groups, each of which may be one company. Two callers are linked
// if they share a domain or a name, or if both are linked to a third. A marked domain isn't among
// a caller's keys, so it links nobody.
import ./company { MatchKeys }

pub type Group = distinct Int

// Only a domain's key has a dot, so domains and names can share a map.
pub type Links { groups: Map<Text, Group> = Map() }

pub fn Links.new() -> Links { Links {} }

// The company's name is in that group, and so is its domain.
pub spec fn Links.puts_in(self, keys: MatchKeys, group: Group) -> Bool {
  @groups.get(keys.name) == some(group)
    and if keys.domain is some(key) { @groups.get(key) == some(group) }
}

pub spec fn Links.has(self, keys: MatchKeys) -> Bool {
  @groups.get(keys.name) is some(group) and @puts_in(keys, group)
}

pub fn Links.add(edit self, keys: MatchKeys) {
  claim @has(keys) and every other: MatchKeys {
    if (old self).has(other) { @has(other) }
  }

  domain_key = keys.domain else keys.name
  (by_name, by_domain) = (@groups.get(keys.name), @groups.get(domain_key))
  group = by_name else by_domain else Group(@groups.size)
  if by_domain is some(other) and other != group { @merge(other, group) }
  @groups[keys.name] = group
  @groups[domain_key] = group
}

fn Links.merge(edit self, from: Group, into: Group) {
  claim every key: Text {
    @groups.get(key)
      == if (old @groups).get(key) == some(from) { some(into) } else { (old @groups).get(key) }
  }

  for _, edit group in @groups {
    if group == from { group = into }
  }
}

// A later `add` may change this, so add every caller first.
pub fn Links.group(self, keys: MatchKeys) -> Group {
  proved require @has(keys)
  claim @puts_in(keys, result)

  @groups.get(keys.name) else panic("the caller was added")
}
