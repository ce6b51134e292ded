// These tests run the real main on a simulated machine.
import csv
import server/scenarios { CommandResult, run_command, start_command, write_file }
import ./command/harness {
  example_events, example_policy, expect_report, header, table_cells, with_files,
}
import ./command/policies { campaign, feed_policy, policy_of }
import ./model { Era, Row, Rules, Tick }
import ./model_reports { ReportName, expected_rows }

fn expect_refusal(exit_code: u8, message: Str) {
  refusal = CommandResult { exit_code, stderr: "credit: {message}\n" }
  expect run_command("totals policy events") == refusal
  expect run_command("totals policy events --from 2026-03-01") == refusal
}

test "only the statement refuses a network named (none)" with scenarios {
  with_files(example_policy.replace("Findr", "(none)"), example_events, () => {
    expect run_command("{each("totals", "charges")} policy events").exit_code == 0
    expect run_command("statement policy events")
      == CommandResult { exit_code: 1, stderr: "credit: policy: a network can't be named (none)\n" }
    write_file("policy", example_policy.replace("Findr", "(all)"))
    expect run_command("statement policy events").exit_code == 0
  })
}

test "a bad term exits with 1, and is named" with scenarios {
  terms = policy_of("30d", [campaign("a", "Findr", "'revenue_share': 101")])
  with_files(terms, header + "2026-03-01,ann,install,,\n", () => {
    expect run_command("statement policy events") == CommandResult {
      exit_code: 1,
      stderr: "credit: policy: \"campaigns.*.revenue_share\": must be 0 to 100\n",
    }
  })
}

test "a purchase with only a date follows that day's first install" with scenarios {
  expect_report(
    "purchases",
    feed_policy,
    """
      2026-03-01T09:00:00Z,ann,click,feed,
      2026-03-02,ann,purchase,,10.00
      2026-03-02T10:00:00Z,ann,install,,
      2026-03-02T16:00:00Z,ann,install,,
      2026-03-03,ann,purchase,,1.00
      2026-03-01T09:00:00Z,bob,click,feed,
      2026-03-02T00:00:00Z,bob,purchase,,20.00
      2026-03-02T10:00:00Z,bob,install,,
      2026-03-01T09:00:00Z,cy,click,feed,
      2026-03-02,cy,purchase,,30.00
      2026-03-02T23:30:00-01:00,cy,install,,
      """,
    """
      As of 2026-03-03T00:30:00Z

      user  time                  amount  credit
      ann   2026-03-02T10:00:00Z   10.00  feed
      ann   2026-03-03T00:00:00Z    1.00  feed
      bob   2026-03-02T00:00:00Z   20.00  (none)
      cy    2026-03-02T00:00:00Z   30.00  (none)
      """,
  )
}

test "a repeated install or session makes no fee due, and a repeated purchase counts"
    with scenarios {
  expect_report(
    "charges",
    feed_policy,
    """
      2026-03-01T09:00:00Z,ann,click,feed,
      2026-03-02T10:00:00Z,ann,install,,
      2026-03-01T09:00:00Z,ann,click,feed,
      2026-03-02T11:00:00+01:00,ann,install,,
      2026-04-10T09:00:00Z,ann,click,feed,
      2026-04-11T09:00:00Z,ann,session,,
      2026-04-11T09:00:00Z,ann,session,,
      2026-04-20T09:00:00Z,bob,click,feed,
      2026-04-20T10:00:00Z,bob,install,,
      2026-04-20T10:00:00Z,bob,session,,
      2026-04-21T10:00:00Z,bob,purchase,,10.00
      2026-04-21T10:00:00Z,bob,purchase,,10.00
      """,
    """
      As of 2026-04-21T10:00:00Z

      time                  user  campaign  network  for       price  owed  status
      2026-04-01T10:00:00Z  ann   feed      Chatter  new        2.50  0.00  waived
      2026-04-11T09:00:00Z  ann   feed      Chatter  won back   1.00  0.00  pending
      2026-04-20T10:00:00Z  bob   feed      Chatter  new        2.50  2.50  due
      2026-04-21T10:00:00Z  bob   feed      Chatter  purchase   1.00  1.00  due
      2026-04-21T10:00:00Z  bob   feed      Chatter  purchase   1.00  1.00  due
      """,
  )
}

test "it takes another instant or another kind of use to turn a new user active" with scenarios {
  expect_report(
    "turns --csv",
    feed_policy,
    """
      2026-03-02T09:00:00Z,ann,click,feed,
      2026-03-02,ann,session,,
      2026-03-02T10:00:00Z,ann,install,,
      2026-03-02,bob,install,,
      2026-03-02,bob,install,,
      2026-03-02T10:00:00Z,cy,install,,
      2026-03-02T10:00:01Z,cy,install,,
      """,
    """
      user,time,stage,credit
      ann,2026-03-02T10:00:00Z,new,feed
      ann,2026-03-02T10:00:00Z,active,feed
      "bob","2026-03-02T00:00:00Z","new","(none)"
      "cy","2026-03-02T10:00:00Z","new","(none)"
      "cy","2026-03-02T10:00:01Z","active","(none)"
      """,
  )
}

// A policy file can't give a length of less than a second.
fn in_seconds(rules: Rules) -> Rules {
  if rules.scale is :microsecond { Rules { ..rules, scale: :second } } else { rules }
}

fn expect_agreement(rules: Rules, written: [Row], seed: u32, early: Tick, has_start: Bool) {
  rows = model.as_read(written)
  last = rows.map(row => row.at).max() else panic("there's always a row")
  now = if early == 0 { last } else { rules.time_of(20 - early) }
  as_of = model_reports.time_text(model.moment(now))
  from: Int? = if has_start { model.some_start(rules, rows, now, seed) } else { none }
  var options = if early == 0 { "policy events" } else { "policy events --at {as_of}" }
  var title = "As of {as_of}"
  if from.map(at => model_reports.time_text(model.moment(at))) is some(start) {
    options += " --from {start}"
    title = "From {start} to {as_of}"
  }

  models = model.models_of(rules, rows, now)
  with_files(model_reports.policy_file(rules), model_reports.events_file(written), () => {
    for report in ReportName.all {
      sheet = run_command("{report.name} {options} --csv")
      expect sheet.exit_code == 0
      expect csv.rows(sheet.stdout, ',')[1..]
        == expected_rows(report, rules, models, from, is_table: false)

      lines = run_command("{report.name} {options}").stdout.lines().map(table_cells)
      expect lines[0] == [title] and lines[2] == csv.rows(sheet.stdout, ',')[0]
      expect lines[3..] == expected_rows(report, rules, models, from, is_table: true)
        .map(row => row.filter(cell => not cell.is_empty()))
    }
  })
}

test "every report prints what the model says" (drawn: Rules, seed: u32, early: Tick)
    with scenarios {
  rules = in_seconds(drawn)
  expect_agreement(rules, model.ragged_rows(rules, seed), seed, early, has_start: false)
}

test "every report on a period prints what the model says" (drawn: Rules, seed: u32, early: Tick)
    with scenarios {
  rules = in_seconds(drawn)
  expect_agreement(rules, model.ragged_rows(rules, seed), seed, early, has_start: true)
}

test "every report prints what the model says, however the times are written" (
  drawn: Rules,
  seed: u32,
  early: Tick,
  has_start: Bool,
) with scenarios {
  rules = in_seconds(drawn)
  expect_agreement(
    rules,
    model.respelled(model.ragged_rows(rules, seed), seed),
    seed,
    early,
    has_start,
  )
}

test "a --from that's no later than the first event changes no row" (
  drawn: Rules,
  seed: u32,
  lead: Tick,
) with scenarios {
  rules = in_seconds(drawn)
  rows = model.ragged_rows(rules, seed)
  first = rows.map(row => row.at).min() else panic("there's always a row")
  start = model_reports.time_text(model.moment(first - lead * rules.scale.micros))
  with_files(model_reports.policy_file(rules), model_reports.events_file(rows), () => {
    for report in ReportName.all {
      command = "{report.name} policy events"
      expect run_command("{command} --from {start}").stdout.lines()[1..]
        == run_command(command).stdout.lines()[1..]
    }
  })
}

test "a no-break space after an id doesn't make a reinstall new" with scenarios {
  rows = "2026-03-01,ann,install,,\n2026-03-02,ann\u{a0},install,,\n"
  with_files(example_policy, header + rows, () => {
    expect csv.rows(run_command("turns policy events --csv").stdout, ',')[1..].map(row => row[2])
      == ["new", "active"]
  })
}

test "bad input exits with 1, and prints no report" with scenarios {
  with_files(example_policy, header + "2026-03-01,ann,click,radio,\n", () => {
    expect_refusal(1, `events: the policy has no campaign named "radio"`)
    write_file("events", header + "2026-03-01,ann,purchase,,\n")
    expect_refusal(1, "events: line 2: a purchase needs an amount")
    write_file("events", header + "2026-03-01,ann,purchase,,90000000000000000\n".repeat(2))
    expect_refusal(1, "events: the purchases add up to more than can be counted")
    write_file("events", header)
    expect_refusal(1, "events: there are none, so give a time with --at")
    expect run_command("totals policy events --at 2026-03-01").exit_code == 0
    write_file("policy", example_policy.replace("30d", "0d"))
    expect_refusal(1, "policy: the inactivity period can't be zero")
    write_file("policy", example_policy.replace("come-back", "(none)"))
    expect_refusal(1, "policy: a campaign can't be named (none)")
  })
}

test "purchases in two currencies are refused, even outside the period" with scenarios {
  file = """
    time,user,event,campaign,amount,currency
    2026-03-01,ann,purchase,,1.00,USD
    2026-03-02,bob,purchase,,1500,JPY
    """
  with_files(example_policy, file, () => {
    period = each("", " --at 2026-03-01", " --from 2026-04-01 --at 2026-04-30")
    expect run_command("{each(ReportName.all).name} policy events{period}") == CommandResult {
      exit_code: 1,
      stderr: "credit: events: line 3: the currency differs from an earlier purchase's\n",
    }
  })
}

test "a currency's case and spaces don't matter, nor do empty cells or other events"
    with scenarios {
  file = """
    time,user,event,campaign,amount,Currency
    2026-03-01,ann,click,feed,,EUR
    2026-03-02,ann,install,,,
    2026-03-03,ann,purchase,,1.00,USD
    2026-03-04,ann,purchase,,2.00, usd
    2026-03-05,bob,purchase,,4.00,
    """
  with_files(feed_policy, file, () => {
    lines = """
      As of 2026-03-05T00:00:00Z

      campaign  network  new  won back  users held  rejected ads  purchases  revenue
      feed      Chatter    1         0           1             0          2     3.00
      (none)               0         0           1             0          1     4.00
      (all)                1         0           2             0          3     7.00
      """
    expect run_command("totals policy events") == CommandResult { stdout: "{lines}\n" }
  })
}

test "ditto marks that enclose a row are refused, even outside the period" with scenarios {
  file = """
    time,user,event,campaign,amount,note
    2026-03-01,ann,purchase,,10.00,gift
    2026-03-02,ann,purchase,,10.00,"
    2026-03-03,ann,purchase,,10.00,"
    """
  with_files(example_policy, file, () => {
    period = each("", " --at 2026-03-01", " --from 2026-04-01 --at 2026-04-30")
    expect run_command("{each(ReportName.all).name} policy events{period}") == CommandResult {
      exit_code: 1,
      stderr: "credit: events: line 3: a cell has a line break in it, so check its quotes\n",
    }
  })
}

test "a wrong command line or a missing file exits with 2" with scenarios {
  with_files(example_policy, example_events, () => {
    expect run_command("totals policy x")
      == CommandResult { exit_code: 2, stderr: "credit: \"x\": no such file or folder\n" }
    expect run_command("totals policy events --at noon").exit_code == 2
    expect run_command("totals policy").exit_code == 2
    expect run_command("--help").stdout.contains("usage")
  })
}

test "a reader that goes away ends the tool with 141" with scenarios {
  with_files(example_policy, example_events, () => {
    process = start_command("totals policy events")
    process.close_output()
    expect process.wait_for_exit(1m) == 141
  })
}
