// The salespeople.
import server/store

pub type Name = Text where is_name(it)

fn is_name(text: Str) -> Bool {
  1 <= text.size <= 32
    and text[0] is 'a'..='z'
    and text.bytes.all(c => c is 'a'..='z' | '0'..='9' | '.' | '_' | '-')
}

pub data Member { is_on_leave: Bool = false }

pub type Team { pub readonly members: store.Table<Name, Member> = store.Table() }

pub Team is store.Tables

pub fn Team.new() -> Team { Team {} }

// Adds the names that are new, and puts anyone who is no longer listed on leave.
pub fn Team.set_roster(edit self, names: [Name]) {
  for name in names {
    if not @members.has(name) { @members.insert(name, Member {}) }
  }

  for name in @members.all().keys() {
    if not names.has(name) {
      _ = @members.update(name, member => { member.is_on_leave = true })
    }
  }
}
