// The replies to the commands that only read.
import ./accounts { AccountId }
import ./callbacks
import ./calls { LeadId }
import ./desks
import ./leads { Correction, Lead }
import ./matching { Match }
import ./protocol { Query }
import ./sign_in { Staff }
import ./state { State }
import ./team { Name, Standing }

const rows_per_page = 100

pub fn run(state: State, viewer: Staff, query: Query) -> Text {
  match query {
    :team => listing(team_lines(state))
    :accounts(after) => listing(account_lines(state, after))
    :find(company) => {
      found = matching.find(state, company) else return "OK new"
      "OK known {match_text(found)}"
    }
    :leads(after) => listing(lead_lines(state, after))
    :why(id) => listing(explanation(state, id))
    :shared_domains => listing(state.marks.domains.all().keys())
    :callbacks(after) => listing(callback_lines(state, viewer, after))
  }
}

fn listing(lines: [Text]) -> Text {
  var reply = "OK {lines.size}"
  for line in lines { reply.add("\n{line}") }
  reply
}

fn team_lines(state: State) -> List<Text> {
  standings = state.team.standings(state.team.working())
  state.team.members.all().map(row => {
    (name, member) = (row.key(), row.value())
    status = desks.presence(state, name).name
    behind = behind_text(standings, name)
    "{name} {status} points={member.points} behind={behind} cover={or_dash(member.cover)}"
  })
}

// How many points someone is behind their fair share of a group's, if they're in that group.
fn behind_text(group: [Standing], name: Name) -> Text {
  standing = group.first_where(it => it.name == name) else return "-"
  (F64(standing.shortfall) / F64(group.size)).to_fixed(2)
}

fn account_lines(state: State, after: AccountId) -> List<Text> {
  var lines = List<Text>()
  for row in state.accounts.rows.all().after(after) {
    if lines.size == rows_per_page { break }
    account = row.value()
    if account.tenure is :forgotten { continue }
    people = "owner={account.owner} backup={or_dash(account.backup)}"
    lines.push("{row.key()} {people} {account.listing.domain} {account.listing.name}")
  }

  lines
}

fn lead_lines(state: State, after: LeadId) -> List<Text> {
  state.leads.rows.all().after(after).limit(rows_per_page).map(row => {
    lead = row.value()
    verdict = if lead.junk is none { "genuine" } else { "junk" }
    "{row.key()} {lead.taker} cost={lead.cost()} {verdict} {lead.enquiry.text()}"
  })
}

fn callback_lines(state: State, viewer: Staff, after: LeadId) -> List<Text> {
  callbacks.open_after(state, viewer, after, rows_per_page)
    .map(it => "{it.id} {or_dash(it.taker)} {it.called_at} {it.enquiry.text()}")
}

fn explanation(state: State, id: LeadId) -> List<Text> {
  lead = state.leads.get(id)
  assignment = state.leads.assignments.get(id) else panic("a lead is saved with its assignment")
  (offer, parts) = (assignment.offer, assignment.estimate)
  sum = "({parts.size} for size + {parts.budget} for budget) x {parts.timing} for timing"
  (reason, company, standings): (Str, Text, List<Standing>) = match offer.choice.reason {
    :owner(found) => ("owner", "known {match_text(found)}", [])
    :backup(found) => ("backup", "known {match_text(found)}", [])
    :furthest_behind(group) => ("furthest_behind", "new account={lead.account}", group)
  }

  var lines: List<Text> = ["lead {id} {lead.enquiry.text()}", "called {assignment.called_at}"]
  if assignment.is_callback { lines.push("callback") }
  lines.push("score {assignment.score} = {sum}")
  lines.push("company {company}")
  if assignment.mark is some(domain) { lines.push("shared {domain}") }
  for ended in assignment.ended_offers.entry_list().sorted_by(entry => entry.value.made_at) {
    lines.push("offered {ended.key} {ended.value.made_at} {ended.value.ending.name}")
  }

  lines.push("offered {offer.choice.name} {offer.made_at} {reason}")
  for name, status in offer.statuses {
    lines.push("team {name} {status.name} behind={behind_text(standings, name)}")
  }

  first_cost = if lead.charge is none { 0 } else { assignment.score }
  lines.push("accepted {lead.taker} {assignment.accepted_at} cost={first_cost}")
  lines.append(ruling_lines(lead, state.leads.corrections.all().under(id).values()))
  lines
}

// What managers have ruled since the lead was accepted, oldest first.
fn ruling_lines(lead: Lead, corrections: [Correction]) -> List<Text> {
  var lines = corrections.map(it => {
    "rescored {it.ruling.manager} {it.ruling.at} {it.answers.text()} cost={it.cost}"
  })

  if lead.junk is some(ruling) {
    place = corrections.count(it => not it.follows_junk)
    lines.insert(place, "junk {ruling.manager} {ruling.at} refund={lead.cost()}")
  }

  lines
}

fn match_text(found: Match) -> Text {
  people = "owner={found.owner} backup={or_dash(found.backup)}"
  "account={found.account} by={found.clue.name} {people}"
}

fn or_dash(person: Name?) -> Text {
  if person is some(name) { name } else { "-" }
}
