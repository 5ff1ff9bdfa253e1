// Decides who is offered a call.
import ./matching { Match }
import ./team { Name, Standing, Team }

// Whether a salesperson could be offered a particular call.
pub type Status =
  | available
  | on_leave
  | signed_out
  | away
  | passed  // They've turned this call down.
  | busy    // They're deciding on another new company, so their points aren't settled.

pub type Reason =
  | owner(Match)
  | backup(Match)
  | furthest_behind(standings: List<Standing>)  // Those are of everyone who was available.

pub data Choice { name: Name, reason: Reason }

// The account that the choice was made for, or none for a new company.
pub fn Choice.account(self) -> Match? {
  match @reason {
    :owner(found) | :backup(found) => found
    :furthest_behind(_) => none
  }
}

pub fn choose(team: Team, available: [Name], account: Match?) -> Choice? {
  claim if result is some(choice) { available.has(choice.name) and choice.account() == account }

  // **Known companies.** The owner gets the call, or else the backup, or else nobody.
  claim if account is some(found) {
    if available.has(found.owner) {
      result?.name == some(found.owner)
    } else if found.backup is some(backup) and available.has(backup) {
      result?.name == some(backup)
    } else {
      result is none
    }
  }

  // **New companies.** If anybody is available, one of them gets it, and none is further behind.
  claim if account is none { (result is none) == available.is_empty() }
  claim if account is none and result is some(choice) {
    every other in available {
      team.shortfall(other, available) <= team.shortfall(choice.name, available)
    }
  }

  // The reason that it gives is the true one.
  claim if result is some(choice) {
    match choice.reason {
      :owner(found) => choice.name == found.owner
      :backup(found) => found.backup == some(choice.name) and not available.has(found.owner)
      :furthest_behind(standings) => standings.map(it => it.name) == available
    }
  }

  if account is some(found) {
    if available.has(found.owner) { return Choice { name: found.owner, reason: :owner(found) } }
    backup = try found.backup
    return if available.has(backup) {
      Choice { name: backup, reason: :backup(found) }
    } else {
      none
    }
  }

  standings = team.standings(available)
  furthest = try standings.min_by(standing => -standing.shortfall)  // The first wins a tie.
  Choice { name: furthest.name, reason: :furthest_behind(standings) }
}
