// The salespeople, and the books that say who is behind.
//
// The books are kept for each pair of colleagues, and count only the leads that were dealt while
// both were working. One total for each person wouldn't do: if some of the team never collect
// their share, the others' totals drift ahead, and whoever comes back from leave or is newly hired
// would get every lead until they'd drifted as far.
import server/store
import ./refusal { Refusal }
import ./scoring { Points }

pub type Name = Text where is_name(it)

fn is_name(text: Str) -> Bool {
  1 <= text.size <= 32
    and text[0] is 'a'..='z'
    and text.bytes.all(c => c is 'a'..='z' | '0'..='9' | '.' | '_' | '-')
}

// This is far more than any team will reach. The bound lets proofs add totals up.
type Total = Int where 0 <= it <= 1 << 50

// What a lead cost the salesperson who took it, and everyone who was working at the time.
pub data Charge { points: Points, colleagues: List<Name> }

pub data Member {
  is_on_leave: Bool = false,
  cover: Name? = none,  // The backup for their accounts that have none of their own.
  points: Total = 0,  // The cost of all their leads that aren't junk.
  points_beside: Map<Name, Total> = Map(),  // How much of that came while each colleague worked.
}

pub fn Member.beside(self, colleague: Name) -> Total { @points_beside.get(colleague) else 0 }

// Adds `amount` to the total, and to the tally against each of the colleagues.
fn Member.add(edit self, amount: Int, colleagues: Set<Name>) {
  claim @points == old @points + amount and @is_on_leave == old @is_on_leave
  claim every name: Name {
    @beside(name) == (old self).beside(name) + if colleagues.has(name) { amount } else { 0 }
  }

  @points += amount
  for colleague in colleagues { @points_beside[colleague] = @beside(colleague) + amount }
}

pub type Team { pub readonly members: store.Table<Name, Member> = store.Table() }

pub Team is store.Tables

pub fn Team.new() -> Team { Team {} }

pub fn Team.member(self, name: Name) -> Member { @members.get(name) else fail Refusal.no_such_name }

// For a name that the relay itself has stored.
pub fn Team.known_member(self, name: Name) -> Member {
  @members.get(name) else panic("a member is never removed")
}

pub fn Team.is_on_leave(self, name: Name) -> Bool {
  @members.read(name, member => member.is_on_leave) else panic("a member is never removed")
}

// ## Terms for claims

pub spec fn Team.is_working(self, name: Name) -> Bool { @members.row(name)?.is_on_leave == false }

pub spec fn Team.points_of(self, name: Name) -> Int { @members.row(name)?.points else 0 }

// The points that `name` has taken while `colleague` was working.
pub spec fn Team.tally(self, name: Name, colleague: Name) -> Int {
  if @members.row(name) is some(member) { member.beside(colleague) } else { 0 }
}

// How many points fewer than `colleague` `name` has had, over the time that both were working.
pub spec fn Team.gap(self, name: Name, colleague: Name) -> Int {
  @tally(colleague, name) - @tally(name, colleague)
}

// ## The roster

// Adds the names that are new, and puts anyone who is no longer listed on leave.
pub fn Team.set_roster(edit self, names: [Name]) {
  claim every a: Name, b: Name { @gap(a, b) == (old self).gap(a, b) }

  for name in names {
    if not @members.has(name) { @members.insert(name, Member {}) }
  }

  for name in @members.all().keys() {
    if not names.has(name) { @set_leave(name, true) }
  }
}

pub fn Team.set_leave(edit self, name: Name, is_on_leave: Bool) {
  claim if succeeds { @is_working(name) == not is_on_leave }

  // Going on leave and coming back neither adds to a claim nor wipes out a debt.
  claim every a: Name, b: Name { @gap(a, b) == (old self).gap(a, b) }

  @members.put(name, Member { ..@member(name), is_on_leave })
}

pub fn Team.set_cover(edit self, name: Name, cover: Name?) {
  @members.put(name, Member { ..@member(name), cover })
}

// Everyone who isn't on leave.
pub fn Team.working(self) -> List<Name> {
  claim every name: Name { result.has(name) == @is_working(name) }

  var names = List<Name>()
  for row in @members.all() {
    if not row.value().is_on_leave { names.push(row.key()) }
  }

  names
}

// ## Charges and refunds

// Charges a salesperson for a lead, and returns what it takes to undo that.
pub fn Team.charge(edit self, taker: Name, points: Points) -> Charge {
  claim result.points == points
  claim every name: Name { result.colleagues.has(name) == (old self).is_working(name) }
  claim @has_moved(old self, taker, points, result.colleagues)

  // **Leave.** A lead that someone else takes doesn't move a person on leave against anybody.
  claim every absent: Name, other: Name {
    if absent != taker and not (old self).is_working(absent) {
      @gap(absent, other) == (old self).gap(absent, other)
    }
  }

  colleagues = @working()
  @move(taker, points, colleagues)
  Charge { points, colleagues }
}

// It goes by who was working when the lead was dealt, whoever is on leave now.
pub fn Team.refund(edit self, taker: Name, charge: Charge) {
  // **Refunds.** A refund is the exact opposite of its charge, whatever has happened in between.
  claim @has_moved(old self, taker, -charge.points, charge.colleagues)

  @move(taker, -charge.points, charge.colleagues)
}

// Makes a charge one of `points` instead, against the same colleagues, and returns it.
pub fn Team.recharge(edit self, taker: Name, charge: Charge, points: Points) -> Charge {
  claim @has_moved(old self, taker, points - charge.points, charge.colleagues)

  @move(taker, points - charge.points, charge.colleagues)
  Charge { ..charge, points }
}

// The taker's total and their tallies against the colleagues moved by `amount`, and no others did.
pub spec fn Team.has_moved(self, was: Team, taker: Name, amount: Int, colleagues: [Name]) -> Bool {
  every name: Name, other: Name {
    @points_of(name) == was.points_of(name) + (if name == taker { amount } else { 0 })
      and @tally(name, other)
        == was.tally(name, other)
          + (if name == taker and colleagues.has(other) { amount } else { 0 })
  }
}

fn Team.move(edit self, taker: Name, amount: Int, colleagues: [Name]) {
  var member = @known_member(taker)
  member.add(amount, Set.of(colleagues))
  @members.put(taker, member)
}

// ## Who is behind

// Someone's fair share of a group's points is the group's average. `shortfall` is how far they are
// behind that, times the size of the group, which keeps it a whole number.
pub data Standing { name: Name, shortfall: Int }

pub spec fn Team.shortfall(self, name: Name, group: [Name]) -> Int {
  group.sum(colleague => @gap(name, colleague))
}

pub fn Team.standings(self, group: [Name]) -> List<Standing> {
  claim result.size == group.size
  claim every i, standing in result {
    standing.name == group[i] and standing.shortfall == @shortfall(group[i], group)
  }

  rows = group.map(name => (name, @known_member(name)))
  rows.map(((name, member)) => Standing {
    name,
    shortfall: rows.sum(((other, colleague)) => colleague.beside(name) - member.beside(other)),
  })
}
