// A plain model of SPEC.md and NOTES.md, which events.tests compares the relay with. It shares no
// code with the relay, and has no indexes or running totals, so it searches its history each time.

pub const people: List<Text> = ["ann", "bob", "cy"]

// A company's domain and name, each as a number. A personal domain is none, and has a `provider`.
pub data Firm { domain: Int?, name: Int, provider: Text? = none }

pub data Account {
  firm: Firm,
  listed: Firm,  // What ACCOUNTS shows.
  owner: Text,
  backup: Text? = none,
  is_given: Bool,
  is_forgotten: Bool = false,
}

pub data Deal {
  id: Int,
  firm: Firm,
  account: Int,
  taker: Text,
  won_company: Bool,
  cost: Int,
  on_leave: Set<Text>,
  is_junk: Bool = false,
  is_open_callback: Bool,
}

pub type Role = new | owner | backup
pub data Offer { to: Text, role: Role, account: Int? }

pub data Caller {
  id: Int,
  firm: Firm,
  points: Int,
  words: Text,  // What followed CALL.
  offer: Offer? = none,
  passed: Set<Text> = Set(),
  was_always_known: Bool = true,
  is_callback: Bool = false,
}

pub fn prospect(id: Int) -> Text { "caller-{id}" }

pub data Model {
  signed_in: Set<Text> = Set(),
  ready: Set<Text> = Set(),
  on_leave: Set<Text> = Set(),
  covers: Map<Text, Text> = Map(),
  marked: Set<Int> = Set(),      // The domains that are shared.
  accounts: List<Account> = [],  // The relay's numbers for them are 1 higher.
  deals: List<Deal> = [],
  line: List<Caller> = [],
  call_count: Int = 0,
  contacts: Map<Int, Text> = Map(),
  chats: Map<Int, Text> = Map(),        // The salesperson in each.
  told: Map<Text, List<Text>> = Map(),  // Everyone's notices from the latest step.
}

pub fn Model.tell(edit self, person: Text, line: Text) {
  @told.get_or_insert(person, []).push(line)
}

// What `name` has had while `colleague` wasn't on leave.
pub fn Model.had(self, name: Text, colleague: Text) -> Int {
  @deals
    .filter(deal => deal.taker == name and not deal.is_junk and not deal.on_leave.has(colleague))
    .sum(deal => deal.cost)
}

// ## Matching

pub fn Model.is_marked(self, firm: Firm) -> Bool { firm.domain is some(it) and @marked.has(it) }

fn Model.is_personal(self, firm: Firm) -> Bool { firm.domain is none or @is_marked(firm) }

fn Model.have_one_domain(self, a: Firm, b: Firm) -> Bool {
  a.domain == b.domain and not @is_personal(a)
}

pub fn Model.account_of(self, firm: Firm) -> Int? {
  @known_by(it => @have_one_domain(it, firm)) else @known_by(it => it.name == firm.name)
}

fn Model.known_by(self, fits: fn(Firm) -> Bool) -> Int? {
  @accounts.find_where(it => not it.is_forgotten and fits(it.firm))
    else @deals
      .filter(deal => not deal.is_junk and fits(deal.firm))
      .min_by(deal => deal.id)?.account
    else @accounts.find_where(it => not it.is_forgotten and fits(it.listed))
}

// Whether a manager is refused an account for this company.
pub fn Model.has_twin(self, firm: Firm) -> Bool {
  @accounts.any(it => {
    is_same = if @is_personal(firm) {
      it.listed.name == firm.name
    } else {
      @have_one_domain(it.listed, firm)
    }

    is_same and not it.is_forgotten
  })
}

pub fn Model.backup_of(self, account: Int) -> Text? {
  owner = @accounts[account].owner
  if @accounts[account].backup is some(backup) and backup != owner { return backup }
  @covers.get(owner)
}

// The positions of the callers who are linked to this one, and then to those, and so on.
fn Model.linked_to(self, start: Int) -> List<Int> {
  var found: List<Int> = [start], searched = 0
  while searched < found.size {
    firm = @line[found[searched]].firm
    for at, other in @line {
      if other.firm.name == firm.name or @have_one_domain(other.firm, firm) {
        found.push_unique(at)
      }
    }

    searched += 1
  }

  found.filter(at => at != start)
}

// ## Offers

fn Model.is_present(self, name: Text) -> Bool { @ready.has(name) and not @on_leave.has(name) }

fn Model.offers_for_account(self, account: Int) -> List<Offer> {
  var offers: List<Offer> = [Offer { to: @accounts[account].owner, role: :owner, account }]
  if @backup_of(account) is some(to) { offers.push(Offer { to, role: :backup, account }) }
  offers
}

// Whether a known caller has an offer once the step is settled.
fn Model.is_on_offer(self, at: Int) -> Bool {
  (@line[at].offer is some(offer) and @is_present(offer.to) and @is_current(at, offer))
    or @next_offer(at) is not none
}

// Of a new company's other callers, only the first `count` in the line can hold this one back.
fn Model.is_held(self, at: Int, count: Int) -> Bool {
  @linked_to(at).any(other => {
    if @account_of(@line[other].firm) is none {
      other < count and @line[other].offer is not none
    } else {
      not @line[other].was_always_known or @is_on_offer(other)
    }
  })
}

fn Model.is_current(self, at: Int, offer: Offer) -> Bool {
  if @account_of(@line[at].firm) is some(account) { return @offers_for_account(account).has(offer) }
  offer.role is :new and not @is_held(at, count: at)
}

fn Model.next_offer(self, at: Int) -> Offer? {
  willing = people.filter(name => @is_present(name) and not @line[at].passed.has(name))
  if willing.is_empty() { return none }
  if @account_of(@line[at].firm) is some(account) {
    return @offers_for_account(account).first_where(offer => willing.has(offer.to))
  }

  free = willing.filter(name => {
    not @line.any(other => other.offer is some(offer) and offer.to == name and offer.role is :new)
  })

  if free.is_empty() or @is_held(at, count: @line.size) { return none }
  to = try free.min_by(name => free.sum(other => @had(name, other) - @had(other, name)))
  Offer { to, role: :new, account: none }
}

fn Model.withdraw(edit self, at: Int, reason: Str) {
  offer = @line[at].offer.take() else return
  if @signed_in.has(offer.to) { @tell(offer.to, "WITHDRAWN {@line[at].id} {reason}") }
}

// Brings the offers up to date after a step.
pub fn Model.settle(edit self) {
  for at in 0..@line.size {
    if @account_of(@line[at].firm) is none { @line[at].was_always_known = false }
  }

  for at in 0..@line.size {
    offer = @line[at].offer else continue
    if not @is_present(offer.to) {
      @withdraw(at, "unavailable")
    } else if not @is_current(at, offer) {
      @withdraw(at, "rerouted")
    }
  }

  for at in 0..@line.size {
    if @line[at].offer is not none { continue }
    offer = @next_offer(at) else continue
    @line[at].offer = offer
    caller = @line[at]
    kind = if caller.is_callback { "CALLBACK" } else { "OFFER" }
    @tell(offer.to, "{kind} {caller.id} {offer.role.name} {caller.points} {caller.words}")
  }
}

// ## Endings

pub fn Model.end_chat(edit self, id: Int, reason: Str) {
  _ = @chats.swap_remove(id)
  @tell(prospect(id), "BYE {reason}")
}

pub fn Model.hang_up(edit self, id: Int) {
  if @chats.swap_remove(id) is some(name) { @tell(name, "ENDED {id}") }
  if @line.find_where(caller => caller.id == id and not caller.is_callback) is some(at) {
    @withdraw(at, "hung_up")
    caller = @line.remove(at)
    if not @contacts.has(id) { return }
    place = @line.count(other => not other.is_callback or other.id < id)
    @line.insert(place, Caller { ..caller, is_callback: true, passed: Set() })
  }
}

pub fn Model.discard(edit self, at: Int) {
  @withdraw(at, "discarded")
  id = @line.remove(at).id
  _ = @contacts.swap_remove(id)
}

// Every connection ends, and nobody is told.
pub fn Model.crash(edit self) {
  for name in people { @sign_out(name) }
  for id in @line.map(caller => caller.id) { @hang_up(id) }
  @told = Map()
}

pub fn Model.sign_out(edit self, name: Text) {
  @signed_in.swap_remove(name)
  @ready.swap_remove(name)
  for id in @chats.keys() {
    if @chats.get(id) == some(name) { @end_chat(id, "dropped") }
  }
}

// ## The books

// Returns the cost.
pub fn Model.accept(edit self, at: Int, taker: Text) -> Int {
  caller = @line.remove(at)
  if not caller.is_callback {
    @chats[caller.id] = taker
    @tell(prospect(caller.id), "HELLO {taker}")
  }

  known = @account_of(caller.firm)
  if known is none {
    @accounts.push(Account {
      firm: caller.firm,
      listed: caller.firm,
      owner: taker,
      is_given: false,
    })
  }

  cost = if known is none { caller.points } else { 0 }
  account = known else (@accounts.size - 1)
  @deals.push(Deal {
    id: caller.id,
    firm: caller.firm,
    account,
    taker,
    won_company: known is none,
    cost,
    on_leave: @on_leave,
    is_open_callback: caller.is_callback,
  })

  cost
}

// Returns what the lead now costs.
pub fn Model.rescore(edit self, at: Int, score: Int) -> Int {
  if @deals[at].is_junk or not @deals[at].won_company { return 0 }
  @deals[at].cost = score
  score
}

pub fn Model.rule_junk(edit self, at: Int) {
  @deals[at].is_junk = true
  @deals[at].is_open_callback = false
  account = @deals[at].account
  if @accounts[account].is_given { return }
  genuine = @deals.filter(deal => deal.account == account and not deal.is_junk)
  firms = genuine.sorted_by(deal => deal.id).map(deal => deal.firm)
  edit won = @accounts[account]
  won.is_forgotten = firms.is_empty()
  if firms.all(firm => firm.domain != won.firm.domain) { won.firm.domain = none }
  if firms.all(firm => firm.name != won.firm.name) { won.firm.name = -1 }  // Nobody has that name.

  first = firms.first() else return
  keeps_provider = won.firm.provider is not none
    and won.listed.provider == won.firm.provider
    and firms.any(firm => firm.provider == won.firm.provider)
  won.listed = if won.firm.domain is not none or keeps_provider { won.firm } else { first }
  won.listed.name = if won.firm.name == -1 { first.name } else { won.firm.name }
}
