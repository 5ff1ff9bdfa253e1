import ./accounts { AccountId }

// Ann has had 30 points, Bob 10, and Cy and Di 20 each.
fn chosen(available: [Name], account: Match?) -> Text {
  var team = Team.new()
  team.set_roster(["ann", "bob", "cy", "di"])
  _ = team.charge("ann", 30)
  _ = team.charge("bob", 10)
  _ = team.charge("cy", 20)
  _ = team.charge("di", 20)
  choose(team, available, account)?.name else "nobody"
}

test "a new company goes to whoever is furthest behind, and a tie to the first" {
  expect chosen(["ann", "bob", "cy", "di"], none) == "bob"
  expect chosen(["ann", "cy", "di"], none) == "cy"
  expect chosen(["ann"], none) == "ann"
  expect chosen([], none) == "nobody"
}

test "a known company goes to its owner or its backup, however far behind the others are" {
  acme = Match { account: AccountId(1), clue: :domain, owner: "ann", backup: "cy" }
  expect chosen(["ann", "bob", "cy"], acme) == "ann"
  expect chosen(["bob", "cy"], acme) == "cy"
  expect chosen(["bob", "di"], acme) == "nobody"
  expect chosen(["bob", "cy"], Match { ..acme, backup: none }) == "nobody"
}
