// How the rows of an events file are taken: dates, repeats, names, currencies and stray quotes.
import csv
import server/scenarios { CommandResult, run_command }
import ../model_reports { ReportName }
import ./harness { example_policy, expect_report, header, with_files }
import ./policies { feed_policy, mixed_policy }

test "a purchase with only a date follows that day's first install" with scenarios {
  expect_report(
    "purchases",
    feed_policy,
    """
      2026-03-01T09:00:00Z,ann,click,feed,
      2026-03-02,ann,purchase,,10.00
      2026-03-02T10:00:00Z,ann,install,,
      2026-03-02T16:00:00Z,ann,install,,
      2026-03-03,ann,purchase,,1.00
      2026-03-01T09:00:00Z,bob,click,feed,
      2026-03-02T00:00:00Z,bob,purchase,,20.00
      2026-03-02T10:00:00Z,bob,install,,
      2026-03-01T09:00:00Z,cy,click,feed,
      2026-03-02,cy,purchase,,30.00
      2026-03-02T23:30:00-01:00,cy,install,,
      """,
    """
      As of 2026-03-03T00:30:00Z

      user  time                  amount  credit
      ann   2026-03-02T10:00:00Z   10.00  feed
      ann   2026-03-03T00:00:00Z    1.00  feed
      bob   2026-03-02T00:00:00Z   20.00  (none)
      cy    2026-03-02T00:00:00Z   30.00  (none)
      """,
  )
}

test "a repeated install or session makes no fee due, and a repeated purchase counts"
    with scenarios {
  expect_report(
    "charges",
    feed_policy,
    """
      2026-03-01T09:00:00Z,ann,click,feed,
      2026-03-02T10:00:00Z,ann,install,,
      2026-03-01T09:00:00Z,ann,click,feed,
      2026-03-02T11:00:00+01:00,ann,install,,
      2026-04-10T09:00:00Z,ann,click,feed,
      2026-04-11T09:00:00Z,ann,session,,
      2026-04-11T09:00:00Z,ann,session,,
      2026-04-20T09:00:00Z,bob,click,feed,
      2026-04-20T10:00:00Z,bob,install,,
      2026-04-20T10:00:00Z,bob,session,,
      2026-04-21T10:00:00Z,bob,purchase,,10.00
      2026-04-21T10:00:00Z,bob,purchase,,10.00
      """,
    """
      As of 2026-04-21T10:00:00Z

      time                  user  campaign  network  for       price  owed  status
      2026-04-01T10:00:00Z  ann   feed      Chatter  new        2.50  0.00  waived
      2026-04-11T09:00:00Z  ann   feed      Chatter  won back   1.00  0.00  pending
      2026-04-20T10:00:00Z  bob   feed      Chatter  new        2.50  2.50  due
      2026-04-21T10:00:00Z  bob   feed      Chatter  purchase   1.00  1.00  due
      2026-04-21T10:00:00Z  bob   feed      Chatter  purchase   1.00  1.00  due
      """,
  )
}

test "a repeated purchase makes a win-back fee due, and doubles the share" with scenarios {
  expect_report(
    "charges --csv",
    mixed_policy,
    """
      2026-01-01,ann,install,,
      2026-03-01,ann,click,feed,
      2026-03-02,ann,purchase,,5.00
      2026-03-02,ann,purchase,,5.00
      2026-01-01,bob,install,,
      2026-03-01,bob,click,feed,
      2026-03-02,bob,purchase,,5.00
      """,
    """
      time,user,campaign,network,for,price,owed,status
      2026-03-02T00:00:00Z,ann,feed,Chatter,won back,1.00,1.00,due
      2026-03-02T00:00:00Z,ann,feed,Chatter,purchase,0.50,0.50,due
      2026-03-02T00:00:00Z,ann,feed,Chatter,purchase,0.50,0.50,due
      2026-03-02T00:00:00Z,bob,feed,Chatter,won back,1.00,0.00,pending
      2026-03-02T00:00:00Z,bob,feed,Chatter,purchase,0.50,0.50,due
      """,
  )
}

test "it takes another instant or another kind of use to turn a new user active" with scenarios {
  expect_report(
    "turns --csv",
    feed_policy,
    """
      2026-03-02T09:00:00Z,ann,click,feed,
      2026-03-02,ann,session,,
      2026-03-02T10:00:00Z,ann,install,,
      2026-03-02,bob,install,,
      2026-03-02,bob,install,,
      2026-03-02T10:00:00Z,cy,install,,
      2026-03-02T10:00:01Z,cy,install,,
      """,
    """
      user,time,stage,credit
      ann,2026-03-02T10:00:00Z,new,feed
      ann,2026-03-02T10:00:00Z,active,feed
      "bob","2026-03-02T00:00:00Z","new","(none)"
      "cy","2026-03-02T10:00:00Z","new","(none)"
      "cy","2026-03-02T10:00:01Z","active","(none)"
      """,
  )
}

test "columns can be in any order, among others whose headings repeat or break" with scenarios {
  file = """
    id,"order
    note",Amount, User ,ID,currency,Event,Time,Campaign
    1,,,ann,7,EUR,click,2026-03-01T09:00:00Z,feed
    2,"a, ""b""\",1.000, ann ,8,USD,purchase,2026-03-02,
    ,,,,,,,,
    3,,,ann,9,,install,2026-03-02T11:00:00+01:00,
    4,,2.5,NULL,9,usd,purchase,2026-03-02,
    """
  lines = """
    As of 2026-03-02T10:00:00Z

    user  time                  amount  credit
    NULL  2026-03-02T00:00:00Z    2.50  (none)
    ann   2026-03-02T10:00:00Z    1.00  feed
    """
  with_files(mixed_policy, file, () => {
    expect run_command("purchases policy events") == CommandResult { stdout: "{lines}\n" }
  })
}

test "a no-break space after an id doesn't make a reinstall new" with scenarios {
  rows = "2026-03-01,ann,install,,\n2026-03-02,ann\u{a0},install,,\n"
  with_files(example_policy, header + rows, () => {
    expect csv.rows(run_command("turns policy events --csv").stdout, ',')[1..].map(row => row[2])
      == ["new", "active"]
  })
}

test "a direction mark makes another user, and CSV can put a quote mark inside a name"
    with scenarios {
  rows = """
    2026-03-01,ann,install,,
    2026-03-01,ann\u{200e},install,,
    2026-03-01,iOS;-brand,install,,
    """
  with_files(example_policy, header + rows, () => {
    expect csv.rows(run_command("users policy events --csv").stdout, ',')[1..].map(row => row[0])
      == ["ann", "ann\u{200e}", "iOS;'-brand"]
  })
}

test "purchases in two currencies are refused, even outside the period" with scenarios {
  file = """
    time,user,event,campaign,amount,currency
    2026-03-01,ann,purchase,,1.00,USD
    2026-03-02,bob,purchase,,1500,JPY
    """
  with_files(example_policy, file, () => {
    period = each("", " --at 2026-03-01", " --from 2026-04-01 --at 2026-04-30")
    expect run_command("{each(ReportName.all).name} policy events{period}") == CommandResult {
      exit_code: 1,
      stderr: "credit: events: line 3: the currency differs from an earlier purchase's\n",
    }
  })
}

test "a refusal's line counts blank lines, and those inside a heading" with scenarios {
  file = """
    id,id,"order
    note",currency,time,user,event,campaign,amount
    1,1,,USD,2026-03-01,ann,purchase,,1.00

    2,2,,JPY,2026-03-02,bob,purchase,,1500
    """
  with_files(mixed_policy, "{file}\n", () => {
    expect run_command("totals policy events") == CommandResult {
      exit_code: 1,
      stderr: "credit: events: line 5: the currency differs from an earlier purchase's\n",
    }
  })
}

test "a currency's case and spaces don't matter, nor do empty cells or other events"
    with scenarios {
  file = """
    time,user,event,campaign,amount,Currency
    2026-03-01,ann,click,feed,,EUR
    2026-03-02,ann,install,,,
    2026-03-03,ann,purchase,,1.00,USD
    2026-03-04,ann,purchase,,2.00, usd
    2026-03-05,bob,purchase,,4.00,
    """
  with_files(feed_policy, file, () => {
    lines = """
      As of 2026-03-05T00:00:00Z

      campaign  network  new  won back  users held  rejected ads  purchases  revenue
      feed      Chatter    1         0           1             0          2     3.00
      (none)               0         0           1             0          1     4.00
      (all)                1         0           2             0          3     7.00
      """
    expect run_command("totals policy events") == CommandResult { stdout: "{lines}\n" }
  })
}

test "ditto marks that enclose a row are refused, even outside the period" with scenarios {
  file = """
    time,user,event,campaign,amount,note
    2026-03-01,ann,purchase,,10.00,gift
    2026-03-02,ann,purchase,,10.00,"
    2026-03-03,ann,purchase,,10.00,"
    """
  with_files(example_policy, file, () => {
    period = each("", " --at 2026-03-01", " --from 2026-04-01 --at 2026-04-30")
    expect run_command("{each(ReportName.all).name} policy events{period}") == CommandResult {
      exit_code: 1,
      stderr: "credit: events: line 3: a cell has a line break in it, so check its quotes\n",
    }
  })
}

test "a stray quote in a heading is refused if it encloses a row" with scenarios {
  file = """
    time,user,event,campaign,amount,"note
    2026-03-01,ann,purchase,,10.00,a screen of 6"
    2026-03-02,ann,purchase,,10.00,gift
    """
  with_files(mixed_policy, "{file}\n", () => {
    expect run_command("totals policy events") == CommandResult {
      exit_code: 1,
      stderr: "credit: events: line 1: a heading runs on into an event's row, so check its quotes\n",
    }
  })
}
