import ./model { Row, Rules, Tick }
import ./model_generators { ragged_rows }
import ./model_replay { policy_for, replay_rows }
import ./samples { day, on, sample_policy }

test "the reasons that the example doesn't show" {
  log = [
    on(0, :click("search")),
    on(0, :click("video")),
    on(0, :click("video")),
    on(1, :install),
    on(0, :view("social"), user: "bob"),
    on(0, :view("search"), user: "bob"),
    on(0, :install, user: "bob"),
    on(0, :click("search"), user: "cho"),
    on(1, :session, user: "cho"),
  ]
  report = credit.replay(sample_policy(), log, day(1))
  expect claims_sheet(sample_policy(), report.users, :all_time).rows.map(row => row[6]) == [
    "video has a higher priority",
    "best claim on the install or return at 1970-01-02T00:00:00Z",
    "repeats the ad that won",
    "tied with search, whose name sorts first",
    "best claim on the install or return at 1970-01-01T00:00:00Z",
    "the user already had the app",
  ]
}

test "a view that a click outlasts isn't told that it can win" {
  report = credit.replay(sample_policy(), [on(0, :click("search")), on(1, :view("video"))], day(1))
  expect claims_sheet(sample_policy(), report.users, :all_time).rows.map(row => row[6]) == [
    "can win an install or return before 1970-01-08T00:00:00Z",
    "its window is open until 1970-01-04T00:00:00Z, but an ad from search is ahead",
  ]
}

test "an ad from before the period can still be ahead" {
  report = credit.replay(sample_policy(), [on(0, :click("search")), on(1, :view("video"))], day(1))
  expect claims_sheet(sample_policy(), report.users, :since(day(1))).rows.map(row => row[6])
    == ["its window is open until 1970-01-04T00:00:00Z, but an ad from search is ahead"]
  expect users_sheet(report.users, :since(day(1))).rows[0][4] == "search until 1970-01-08T00:00:00Z"
}

test "what's said of a pending ad comes true" (rules: Rules, seed: u32, tick: Tick) {
  now = rules.time_of(tick)
  rows =
    ragged_rows(rules, seed).filter(row => row.at <= now).map(row => Row { ..row, person: :ann })
  for i, cells in claims_sheet(
    policy_for(rules),
    replay_rows(rules, rows, now).users,
    :all_time,
  ).rows {
    (verdict, reason) = (cells[5], cells[6])
    if verdict != "pending" { continue }
    [end] = reason.words().filter_map(word => time.parse(word.trim_suffix(",")))
      else panic("the reason gives one time")

    last_chance = verdicts_on_install(rules, rows, end.micros() - 1)[i]
    expect last_chance is :won(_) | :beaten(_, _, _)
    expect verdicts_on_install(rules, rows, end.micros())[i] is :outside_window(_)
    if reason.contains("can win") {
      expect last_chance is :won(_)
    } else {
      expect verdicts_on_install(rules, rows, now)[i] is :beaten(_, _, winner)
        and reason.words().has(winner)
    }
  }
}

// What would become of one person's ads if their next event were an install at that time.
fn verdicts_on_install(rules: Rules, rows: [Row], at: Int) -> List<contest.Verdict> {
  report = replay_rows(rules, rows + [Row { ..rows[0], at, kind: :install }], at)
  report.users[0].journey.rulings().map(ruling => ruling.verdict)
}

test "a time past the last timestamp isn't shown as that timestamp" {
  last = time.parse("9999-12-31T23:59:59.999999Z") else panic("that's a timestamp")
  expect time_cell(last) == "9999-12-31T23:59:59.999999Z"
  expect time_cell(last + 1us) == "after the year 9999"
}

test "an id can't break a row, or run as a formula" {
  report = credit.replay(sample_policy(), [on(0, :install, user: "=1,\n2")], day(0))
  expect turns_sheet(report.users, :all_time).to_table().lines().size == 2
  expect csv.rows(turns_sheet(report.users, :all_time).to_csv(), ',')[1][0] == "'=1,\n2"
}
