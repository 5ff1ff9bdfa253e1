// The domains that a manager has marked as shared by unrelated companies.
import server/store

pub type Marks { pub readonly domains: store.Table<Text, ()> = store.Table() }

pub Marks is store.Tables

pub fn Marks.new() -> Marks { Marks {} }

pub fn Marks.set(edit self, domain_key: Text, is_shared: Bool) {
  claim @domains.has(domain_key) == is_shared
  claim @domains.differs_only_at(old @domains, domain_key)

  if is_shared { @domains.put(domain_key, ()) } else { @domains.remove(domain_key) }
}
