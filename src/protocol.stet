// Parses a line into a request. README.md lists the commands.
import ./accounts { AccountId }
import ./calls { Enquiry, LeadId }
import ./company { Company, parse_domain_key }
import ./refusal { Refusal }
import ./scoring { Answers, Count, Timing }
import ./team { Name }

// The first line of a connection.
pub type Greeting = login(token: Text) | call(Enquiry)

// What a prospect may send once they've dialed in.
pub type ProspectRequest = say(Text) | contact(Text)

pub type StaffRequest =
  | query(Query)
  | sell(SalesCommand)
  | manage(ManagerCommand)
  | read_contact(LeadId)
  | mark_done(LeadId)

pub type Query =
  | team
  | accounts(after: AccountId)
  | find(Company)
  | leads(after: LeadId)
  | why(LeadId)
  | shared_domains
  | callbacks(after: LeadId)

pub type SalesCommand =
  | set_ready(Bool)
  | accept(LeadId)
  | pass(LeadId)
  | say(id: LeadId, text: Text)
  | end(LeadId)

pub type ManagerCommand =
  | set_leave(name: Name, is_on_leave: Bool)
  | set_cover(name: Name, cover: Name?)
  | add_account(company: Company, owner: Name)
  | set_owner(id: AccountId, owner: Name)
  | set_backup(id: AccountId, backup: Name?)
  | rule_junk(LeadId)
  | rescore(id: LeadId, answers: Answers)
  | set_shared(domain_key: Text, is_shared: Bool)
  | discard(LeadId)

pub fn parse_greeting(line: [u8]) -> Greeting {
  text = printable(line)
  match text.words().list() {
    ["LOGIN", token] => :login(token)
    ["CALL", domain, employees, budget, timing, ..] => :call(Enquiry {
      company: Company.parse(domain, after_words(text, 5)),
      answers: parse_answers(employees, budget, timing),
    })
    else => fail Refusal.unknown_command
  }
}

pub fn parse_staff_request(line: [u8]) -> StaffRequest {
  text = printable(line)
  match text.words().list() {
    ["TEAM"] => :query(:team)
    ["ACCOUNTS"] => :query(:accounts(AccountId(0)))
    ["ACCOUNTS", after] => :query(:accounts(parse_account_id(after)))
    ["FIND", domain, ..] => :query(:find(Company.parse(domain, after_words(text, 2))))
    ["LEADS"] => :query(:leads(LeadId(0)))
    ["LEADS", after] => :query(:leads(parse_lead_id(after)))
    ["WHY", id] => :query(:why(parse_lead_id(id)))
    ["SHARED"] => :query(:shared_domains)
    ["CALLBACKS"] => :query(:callbacks(LeadId(0)))
    ["CALLBACKS", after] => :query(:callbacks(parse_lead_id(after)))
    ["READ", id] => :read_contact(parse_lead_id(id))
    ["DONE", id] => :mark_done(parse_lead_id(id))
    ["READY"] => :sell(:set_ready(true))
    ["AWAY"] => :sell(:set_ready(false))
    ["ACCEPT", id] => :sell(:accept(parse_lead_id(id)))
    ["PASS", id] => :sell(:pass(parse_lead_id(id)))
    ["SAY", id, _, ..] => :sell(:say(parse_lead_id(id), after_words(text, 2)))
    ["END", id] => :sell(:end(parse_lead_id(id)))
    ["LEAVE", name] => :manage(:set_leave(parse_name(name), true))
    ["RETURN", name] => :manage(:set_leave(parse_name(name), false))
    ["COVER", name, cover] => :manage(:set_cover(parse_name(name), parse_optional_name(cover)))
    ["ACCOUNT", owner, domain, ..] =>
      :manage(:add_account(Company.parse(domain, after_words(text, 3)), parse_name(owner)))
    ["JUNK", id] => :manage(:rule_junk(parse_lead_id(id)))
    ["RESCORE", id, employees, budget, timing] =>
      :manage(:rescore(parse_lead_id(id), parse_answers(employees, budget, timing)))
    ["OWNER", id, owner] => :manage(:set_owner(parse_account_id(id), parse_name(owner)))
    ["BACKUP", id, backup] =>
      :manage(:set_backup(parse_account_id(id), parse_optional_name(backup)))
    ["SHARE", domain] => :manage(:set_shared(parse_domain_key(domain), true))
    ["UNSHARE", domain] => :manage(:set_shared(parse_domain_key(domain), false))
    ["DISCARD", id] => :manage(:discard(parse_lead_id(id)))
    else => fail Refusal.unknown_command
  }
}

pub fn parse_prospect_request(line: [u8]) -> ProspectRequest {
  text = printable(line)
  match text.words().list() {
    ["SAY", _, ..] => :say(after_words(text, 1))
    ["CONTACT", _, ..] => :contact(after_words(text, 1))
    else => fail Refusal.unknown_command
  }
}

// What one client sends is shown to others, where a control character could forge a line.
fn printable(line: [u8]) -> Text {
  text = line.utf8() else fail Refusal.bad_text
  var kept = ""
  for c in text.chars {
    if is_direction_mark(c) { continue }
    if c.is_unsafe_to_print() { fail Refusal.bad_text }
    kept.push_char(c)
  }

  kept
}

// These come with pasted numbers, Hebrew and Arabic. The sender can't see them to take them out.
fn is_direction_mark(c: Char) -> Bool {
  c is '\u{61c}' | '\u{200e}' | '\u{200f}' | '\u{202a}'..='\u{202e}' | '\u{2066}'..='\u{2069}'
}

// The rest of a line, without the spaces around it.
fn after_words(text: Str, count: Int) -> Str {
  var rest = text.trim()
  for _ in 0..count { rest = (rest.cut(' ').1 else "").trim_start() }
  rest
}

fn parse_answers(employees: Str, budget: Str, timing: Str) -> Answers {
  Answers {
    employees: parse_number(employees),
    budget: parse_number(budget),
    timing: Timing.from_name(timing) else fail Refusal.bad_timing,
  }
}

fn parse_number(word: Str) -> Count { word.parse_digits(10) else fail Refusal.bad_number }

fn parse_lead_id(word: Str) -> LeadId { LeadId(parse_number(word)) }

fn parse_account_id(word: Str) -> AccountId { AccountId(parse_number(word)) }

fn parse_name(word: Str) -> Name { Name.of(word) else fail Refusal.no_such_name }

fn parse_optional_name(word: Str) -> Name? {
  if word == "-" { none } else { parse_name(word) }
}
