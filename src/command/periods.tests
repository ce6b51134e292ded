// How --from and --at choose what a report covers.
import csv
import time
import server/scenarios { CommandResult, run_command }
import ../model { Era, Tick }
import ../model_reports { ReportName }
import ./harness { example_policy, expect_report, header, with_files }
import ./policies { campaign, feed_policy, mixed_policy, policy_of }

const period_policy = policy_of("10d", [
  campaign("search", "Findr", "'new_fee': '2.00', 'revenue_share': 10"),
  campaign("feed", "Chatter", "'new_fee': '3.00', 'win_back_fee': '1.50'"),
  campaign("video", "Reelio", "'new_fee': '1.00'", click_window: "3d"),
])

const period_events = """
  2026-03-01,ann,click,video,
  2026-03-01T12:00:00Z,ann,view,feed,
  2026-03-02,ann,install,,
  2026-03-03,ann,purchase,,9.99
  2026-03-31T23:59:59Z,eve,view,feed,
  2026-04-01,bob,click,search,
  2026-04-01T06:00:00Z,bob,view,feed,
  2026-04-02,bob,install,,
  2026-04-03,bob,purchase,,20.00
  2026-04-18,bob,click,feed,
  2026-04-19,bob,purchase,,5.00
  2026-04-20,cy,install,,
  2026-04-21,cy,purchase,,2.50
  2026-04-22,dee,click,search,
  """

table Hour   | clock: Str {
  midnight   | "T00:00:00Z"
  just_after | "T00:00:00.000001Z"
  morning    | "T10:00:00Z"
  last       | "T23:59:59.999999Z"
  not_given  | ""
}

test "a period's totals have a row for every campaign" with scenarios {
  expect_report("totals --from 2026-04-01", period_policy, period_events, """
    From 2026-04-01T00:00:00Z to 2026-04-22T00:00:00Z

    campaign  network  new  won back  users held  rejected ads  purchases  revenue
    search    Findr      1         0           0             0          1    20.00
    feed      Chatter    0         1           1             1          1     5.00
    video     Reelio     0         0           0             0          0     0.00
    (none)               1         0           1             0          1     2.50
    (all)                2         1           2             1          3    27.50
    """)
}

test "a period's users are those with an event in it" with scenarios {
  expect_report("users --from 2026-04-01", period_policy, period_events, """
    From 2026-04-01T00:00:00Z to 2026-04-22T00:00:00Z

    user  stage          credit  can change                                     front runner
    bob   won back       feed    on return, if away until 2026-04-29T00:00:00Z
    cy    active         (none)  on return, if away until 2026-05-01T00:00:00Z
    dee   not installed  (none)  on install                                     search until 2026-04-29T00:00:00Z
    """)
}

test "a period's claims are the ads in it" with scenarios {
  expect_report("claims --from 2026-04-01", period_policy, period_events, """
    From 2026-04-01T00:00:00Z to 2026-04-22T00:00:00Z

    user  time                  ad     campaign  network  verdict   reason
    bob   2026-04-01T00:00:00Z  click  search    Findr    won       best claim on the install or return at 2026-04-02T00:00:00Z
    bob   2026-04-01T06:00:00Z  view   feed      Chatter  rejected  search has a click, which beats any view
    bob   2026-04-18T00:00:00Z  click  feed      Chatter  won       best claim on the install or return at 2026-04-19T00:00:00Z
    dee   2026-04-22T00:00:00Z  click  search    Findr    pending   can win an install or return before 2026-04-29T00:00:00Z
    """)
}

test "an ad that's rejected after its period ends is in no period's rejected ads" with scenarios {
  rows = """
    2026-03-30,ann,click,search,
    2026-04-01,ann,click,feed,
    2026-04-02,ann,install,,
    """
  with_files(period_policy, header + rows, () => {
    (period, rejected) = each(
      ("--from 2026-03-01 --at 2026-03-31", "0"),
      ("--from 2026-04-01 --at 2026-04-30", "0"),
      ("--from 2026-03-01 --at 2026-04-30", "1"),
    )
    expect csv.rows(run_command("totals policy events {period} --csv").stdout, ',')[1][5]
      == rejected
    expect run_command("claims policy events {period}").stdout.contains("feed has a later ad")
      == (rejected == "1")
  })
}

test "a period's turns" with scenarios {
  expect_report("turns --from 2026-04-01 --at 2026-04-19 --csv", period_policy, period_events, """
    user,time,stage,credit
    bob,2026-04-02T00:00:00Z,new,search
    bob,2026-04-03T00:00:00Z,active,search
    bob,2026-04-13T00:00:00Z,dormant,search
    bob,2026-04-19T00:00:00Z,won back,feed
    """)
}

test "a period's charges" with scenarios {
  expect_report("charges --from 2026-04-01 --csv", period_policy, period_events, """
    time,user,campaign,network,for,price,owed,status
    2026-04-03T00:00:00Z,bob,search,Findr,new,2.00,2.00,due
    2026-04-03T00:00:00Z,bob,search,Findr,purchase,2.00,2.00,due
    2026-04-19T00:00:00Z,bob,feed,Chatter,won back,1.50,0.00,pending
    """)
}

test "a period's charges have earlier users' lapses, and what's left of the month's cap"
    with scenarios {
  expect_report(
    "charges --from 2026-04-15",
    mixed_policy,
    """
      2026-03-01,cy,click,search,
      2026-03-16,cy,click,search,
      2026-03-17,cy,install,,
      2026-04-01,ann,click,feed,
      2026-04-02,ann,install,,
      2026-04-03,ann,purchase,,10.00
      2026-04-20,ann,purchase,,20.00
      2026-05-01,ann,purchase,,20.00
      """,
    """
      From 2026-04-15T00:00:00Z to 2026-05-01T00:00:00Z

      time                  user  campaign  network  for       price  owed  status
      2026-04-16T00:00:00Z  cy    search    Findr    new        3.00  0.00  waived
      2026-04-20T00:00:00Z  ann   feed      Chatter  purchase   2.00  0.50  capped
      2026-05-01T00:00:00Z  ann   feed      Chatter  purchase   2.00  2.00  due
      """,
  )
}

test "a statement can begin in the middle of a month" with scenarios {
  expect_report(
    "statement --from 2026-04-15",
    period_policy,
    """
      2026-04-01,ann,click,search,
      2026-04-02,ann,install,,
      2026-04-03,ann,purchase,,9.99
      2026-04-28,bob,click,search,
      2026-04-28T12:00:00Z,bob,view,feed,
      2026-04-29,bob,install,,
      2026-05-02,bob,purchase,,20.00
      """,
    """
      From 2026-04-15T00:00:00Z to 2026-05-02T00:00:00Z

      month    network  claimed  new  won back  revenue  owed
      2026-04  Chatter        1    0         0     0.00  0.00
      2026-04  Findr          1    1         0     0.00  0.00
      2026-05  Findr          0    0         0    20.00  4.00
      (all)                   2    1         0    20.00  4.00
      """,
  )
}

test "a period can be a single instant, or a single day" with scenarios {
  rows = """
    2026-03-31T23:59:59Z,ann,purchase,,1.00
    2026-04-01,bob,click,search,
    2026-04-01,bob,install,,
    2026-04-01,bob,purchase,,2.00
    2026-04-01T00:00:01Z,bob,purchase,,4.00
    """
  command = "purchases --from 2026-04-01T02:00:00+02:00"
  expect_report("{command} --at 2026-04-01T00:00:00Z", period_policy, rows, """
    From 2026-04-01T00:00:00Z to 2026-04-01T00:00:00Z

    user  time                  amount  credit
    bob   2026-04-01T00:00:00Z    2.00  search
    """)
  expect_report("{command} --at 2026-04-01", period_policy, rows, """
    From 2026-04-01T00:00:00Z to 2026-04-01T23:59:59.999999Z

    user  time                  amount  credit
    bob   2026-04-01T00:00:00Z    2.00  search
    bob   2026-04-01T00:00:01Z    4.00  search
    """)
}

test "a date in --at takes in its whole day" with scenarios {
  expect_report(
    "statement --from 2026-04-01 --at 2026-04-30",
    feed_policy,
    """
      2026-04-02T09:00:00Z,ann,click,feed,
      2026-04-02T10:00:00Z,ann,install,,
      2026-04-30T10:00:00Z,ann,purchase,,9.99
      2026-04-30T23:59:59Z,ann,purchase,,5.00
      2026-05-01,ann,purchase,,20.00
      """,
    """
      From 2026-04-01T00:00:00Z to 2026-04-30T23:59:59.999999Z

      month    network  claimed  new  won back  revenue  owed
      2026-04  Chatter        1    1         0    14.99  4.00
      (all)                   1    1         0    14.99  4.00
      """,
  )
}

test "events after --at are left out, even an ad for an unknown campaign" with scenarios {
  expect_report(
    "users --at 2026-03-01",
    mixed_policy,
    """
      2026-01-01,ann,click,feed,
      2026-01-02,ann,install,,
      2026-03-01T12:00:00Z,ann,view,video,
      2026-03-02,ann,click,radio,
      2026-03-02,bob,install,,
      """,
    """
      As of 2026-03-01T23:59:59.999999Z

      user  stage    credit  can change  front runner
      ann   dormant  feed    on return   video until 2026-03-02T12:00:00Z
      """,
  )
}

test "a period can start during the day that --at names" with scenarios {
  expect_report(
    "turns --from 2026-04-30T12:00:00Z --at 2026-04-30",
    feed_policy,
    """
      2026-03-31T15:00:00Z,ann,install,,
      2026-04-30,bob,install,,
      2026-04-30T18:00:00Z,bob,session,,
      2026-04-30T23:30:00-01:00,cy,install,,
      """,
    """
      From 2026-04-30T12:00:00Z to 2026-04-30T23:59:59.999999Z

      user  time                  stage    credit
      ann   2026-04-30T15:00:00Z  dormant  (none)
      bob   2026-04-30T18:00:00Z  active   (none)
      """,
  )
}

test "periods that are given as dates count each purchase once, in the one that has its day" (
  era: Era,
  purchases: List<(Tick, Hour, u8)>,
  cuts: [Tick; 2],
) with scenarios {
  dates = List.filled_by(16, n => "{time.date(model.moment(era.micros) + 24h * n)}")
  rows = purchases.map(((day, hour, amount)) => "{dates[day]}{hour.clock},ann,purchase,,{amount}\n")
  var starts = [0, Int(cuts[0]), Int(cuts[1]), 16].sorted()
  starts.dedup()
  with_files(example_policy, header + rows.join(""), () => {
    for i in 1..starts.size {
      (first, last) = (starts[i - 1], starts[i] - 1)
      options = "policy events --from {dates[first]} --at {dates[last]} --csv"
      made = purchases.filter(each => first <= each.0 <= last)
      listed = csv.rows(run_command("purchases {options}").stdout, ',')[1..]
      expect listed.map(row => row[2]).sorted() == made.map(each => "{each.2}.00").sorted()

      uncredited = csv.rows(run_command("totals {options}").stdout, ',')[4]
      expect uncredited[6..] == ["{made.size}", "{made.sum(each => Int(each.2))}.00"]
    }
  })
}

test "a --from that's too late, or isn't a time, exits with 2" with scenarios {
  with_files(period_policy, header + period_events, () => {
    command = "{each(ReportName.all).name} policy events"
    expect run_command("{command} --from 2026-04-23") == CommandResult {
      exit_code: 2,
      stderr: "credit: --from is later than the report's time, 2026-04-22T00:00:00Z\n",
    }

    expect run_command("{command} --from 2026-04-23 --at 2026-04-23").exit_code == 0
    for from in [
      "noon",
      "2026-04-31",
      "2026-04-01T00:00:00.000001Z --at 2026-04-01T00:00:00Z --csv",
      "2026-04-02 --at 2026-04-01",
    ] {
      refusal = run_command("{command} --from {from}")
      expect refusal.exit_code == 2 and refusal.stdout == "" and refusal.stderr.contains("--from")
    }
  })
}
