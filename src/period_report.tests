import ./samples { day, on, sample_policy }

test "a period has its own rows, including the lapse of someone with no event in it" {
  log = [
    on(0, :install, user: "bob"),
    on(8, :click("search")),
    on(9, :install),
    on(9, :purchase(1)),
    on(10, :purchase(2)),
    on(10, :view("video")),
  ]
  report = replay(sample_policy(), log, :since(day(10)), day(30))
  expect report.users.map(user => user.id) == ["ann"]
  expect report.claims.map(((id, ruling)) => (id, ruling.verdict)) == [("ann", :user_was_active)]
  expect report.turns == [("bob", Turn { at: day(30), stage: :dormant, credit: none })]
  expect report.purchases == [("ann", Purchase { at: day(10), amount: 2, credit: "search" })]
  expect report.totals.of("search").revenue == 2
}
