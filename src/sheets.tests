import ./samples { day, on, sample_policy }

test "the reasons that the example doesn't show" {
  log = [
    on(0, :click("search")),
    on(0, :click("video")),
    on(0, :click("video")),
    on(1, :install),
    on(0, :view("social"), user: "bob"),
    on(0, :view("search"), user: "bob"),
    on(0, :install, user: "bob"),
    on(0, :click("search"), user: "cho"),
    on(1, :session, user: "cho"),
  ]
  report = credit.replay(sample_policy(), log, day(1))
  expect claims_sheet(sample_policy(), report.users).rows.map(row => row[6]) == [
    "video has a higher priority",
    "best claim on the install or return at 1970-01-02T00:00:00Z",
    "repeats the ad that won",
    "tied with search, whose name sorts first",
    "best claim on the install or return at 1970-01-01T00:00:00Z",
    "the user already had the app",
  ]
}

test "a view that a click outlasts isn't told that it can win" {
  report = credit.replay(sample_policy(), [on(0, :click("search")), on(1, :view("video"))], day(1))
  expect claims_sheet(sample_policy(), report.users).rows.map(row => row[6]) == [
    "can win an install or return before 1970-01-08T00:00:00Z",
    "its window is open until 1970-01-04T00:00:00Z, but an ad from search is ahead",
  ]
}

test "a time past the last timestamp isn't shown as that timestamp" {
  last = time.parse("9999-12-31T23:59:59.999999Z") else panic("that's a timestamp")
  expect time_cell(last) == "9999-12-31T23:59:59.999999Z"
  expect time_cell(last + 1us) == "after the year 9999"
}

test "an id can't break a row, or run as a formula" {
  report = credit.replay(sample_policy(), [on(0, :install, user: "=1,\n2")], day(0))
  expect turns_sheet(report.users).to_table().lines().size == 2
  expect csv.rows(turns_sheet(report.users).to_csv(), ',')[1][0] == "'=1,\n2"
}
