fn team_of(names: [Name]) -> Team {
  var team = Team.new()
  team.set_roster(names)
  team
}

fn shortfalls(team: Team, group: [Name]) -> List<Int> {
  team.standings(group).map(standing => standing.shortfall)
}

test "with nobody on leave, a fair share is the average" {
  var team = team_of(["ann", "bob", "cy"])
  _ = team.charge("ann", 50)
  _ = team.charge("bob", 10)
  expect shortfalls(team, ["ann", "bob", "cy"]) == [3 * (20 - 50), 3 * (20 - 10), 3 * 20]
  expect shortfalls(team, ["ann", "bob"]) == [2 * (30 - 50), 2 * (30 - 10)]
  expect shortfalls(team, []).is_empty()
}

test "someone comes back from leave exactly where they were" {
  var team = team_of(["ann", "bob"])
  _ = team.charge("ann", 8)
  team.set_leave("ann", true)
  for _ in 0..20 { _ = team.charge("bob", 100) }
  team.set_leave("ann", false)
  expect shortfalls(team, ["ann", "bob"]) == [-8, 8]
}

test "a colleague who never collects their share gives no head start after leave, or to a new hire" {
  var team = team_of(["ann", "bob", "ghost"])
  team.set_leave("ann", true)
  for _ in 0..20 { _ = team.charge("bob", 100) }
  team.set_leave("ann", false)
  team.set_roster(["ann", "bob", "di", "ghost"])
  expect shortfalls(team, ["ann", "bob", "di"]) == [0, 0, 0]
  expect shortfalls(team, ["bob", "ghost"]) == [-2000, 2000]
}

test "a refund undoes its charge, though people have gone on leave and come back since" {
  var team = team_of(["ann", "bob", "cy"])
  team.set_leave("cy", true)
  junk = team.charge("ann", 40)
  team.set_leave("cy", false)
  _ = team.charge("ann", 7)
  team.set_leave("bob", true)
  team.refund("ann", junk)
  expect team.member("ann").points == 7
  expect shortfalls(team, ["ann", "bob", "cy"]) == [-14, 7, 7]
}
