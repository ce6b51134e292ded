// What the reports on money owed print: charges and statement.
import server/scenarios { CommandResult, run_command }
import ./harness { expect_report, header, with_files }
import ./policies { campaign, policy_of }

const fee_policy = policy_of("10d", [
  campaign("a", "Findr", "'new_fee': '2', 'win_back_fee': '0.5'"),
  campaign("b", "Reelio", "'new_fee': '9.00', 'win_back_fee': '9.00'"),
])

const fee_events = """
  2026-03-30,ann,click,a,
  2026-03-31,ann,install,,
  2026-03-31T23:30:00-01:00,ann,session,,
  2026-03-01,bob,click,a,
  2026-03-02,bob,install,,
  2026-03-11,bob,click,b,
  2026-03-12,bob,view,a,
  2026-03-12,bob,install,,
  2026-03-12,bob,session,,
  2026-03-29,cho,click,a,
  2026-03-30,cho,install,,
  2026-03-04,dee,click,b,
  2026-03-05,dee,session,,
  2026-03-06,dee,install,,
  """

const rival_policy = policy_of("30d", [
  campaign("search", "Findr", "'new_fee': '3.00'"),
  campaign("feed", "Chatter", "'new_fee': '2.50', 'revenue_share': 10"),
  campaign("stories", "Chatter"),
  campaign(
    "back",
    "Reelio",
    "'win_back_fee': '1.00', 'revenue_share': 20, 'share_window': '7d', 'monthly_cap': '4.00'",
  ),
])

const rival_events = """
  2026-03-01T09:00:00Z,ann,click,search,
  2026-03-02T10:00:00Z,ann,click,stories,
  2026-03-02T18:30:00Z,ann,click,feed,
  2026-03-03T08:00:00Z,ann,view,back,
  2026-03-03T08:05:00Z,ann,install,,
  2026-03-04T12:00:00Z,ann,purchase,,4.99
  2026-04-20T19:00:00Z,ann,click,back,
  2026-04-20T19:02:00Z,ann,install,,
  2026-04-21T07:45:00Z,ann,purchase,,19.99
  2026-03-01T11:00:00Z,bob,click,search,
  2026-03-10T11:00:00Z,bob,install,,
  2026-03-11T20:00:00Z,bob,purchase,,2.50
  """

test "charges lists waived, due and pending fees" with scenarios {
  expect_report("charges --at 2026-04-02 --csv", fee_policy, fee_events, """
    time,user,campaign,network,for,price,owed,status
    2026-03-12T00:00:00Z,bob,a,Findr,new,2.00,0.00,waived
    2026-03-12T00:00:00Z,bob,a,Findr,won back,0.50,0.50,due
    2026-03-30T00:00:00Z,cho,a,Findr,new,2.00,0.00,pending
    2026-04-01T00:30:00Z,ann,a,Findr,new,2.00,2.00,due
    """)
}

test "charges lists rounded shares, inside their windows" with scenarios {
  expect_report(
    "charges --csv",
    policy_of("10d", [campaign("a", "Findr", "'revenue_share': 10, 'share_window': '5d'")]),
    """
      2026-03-01,ann,click,a,
      2026-03-03,ann,install,,
      2026-03-03,ann,purchase,,0.25
      2026-03-03,ann,purchase,,0.05
      2026-03-04,ann,purchase,,0.04
      2026-03-07T23:59:59Z,ann,purchase,,10.00
      2026-03-08,ann,purchase,,50.00
      2026-03-20,ann,click,a,
      2026-03-21,ann,purchase,,20.00
      2026-04-10,ann,purchase,,30.00
      """,
    """
      time,user,campaign,network,for,price,owed,status
      2026-03-03T00:00:00Z,ann,a,Findr,purchase,0.01,0.01,due
      2026-03-03T00:00:00Z,ann,a,Findr,purchase,0.03,0.03,due
      2026-03-07T23:59:59Z,ann,a,Findr,purchase,1.00,1.00,due
      2026-03-21T00:00:00Z,ann,a,Findr,purchase,2.00,2.00,due
      """,
  )
}

test "charges use up each campaign's cap in order" with scenarios {
  expect_report(
    "charges --csv",
    policy_of("30d", [
      campaign("a", "Findr", "'new_fee': '2.00', 'revenue_share': 50, 'monthly_cap': '5.00'"),
      campaign("b", "Findr", "'new_fee': '2.00', 'monthly_cap': '2.00'"),
    ]),
    """
      2026-03-01,cho,click,a,
      2026-03-01,cho,install,,
      2026-03-05,cho,session,,
      2026-03-02,bob,click,a,
      2026-03-02,bob,install,,
      2026-03-05,bob,purchase,,6.00
      2026-03-05,bob,purchase,,1.00
      2026-03-03,ann,click,a,
      2026-03-03,ann,install,,
      2026-03-05,ann,session,,
      2026-03-06,dee,click,b,
      2026-03-06,dee,install,,
      2026-03-07,dee,install,,
      2026-04-01,ann,purchase,,4.00
      """,
    """
      time,user,campaign,network,for,price,owed,status
      2026-03-05T00:00:00Z,ann,a,Findr,new,2.00,2.00,due
      2026-03-05T00:00:00Z,bob,a,Findr,new,2.00,2.00,due
      2026-03-05T00:00:00Z,bob,a,Findr,purchase,0.50,0.50,due
      2026-03-05T00:00:00Z,bob,a,Findr,purchase,3.00,0.50,capped
      2026-03-05T00:00:00Z,cho,a,Findr,new,2.00,0.00,capped
      2026-03-07T00:00:00Z,dee,b,Findr,new,2.00,2.00,due
      2026-04-01T00:00:00Z,ann,a,Findr,purchase,2.00,2.00,due
      """,
  )
}

test "a statement counts every network's claim, and owes only the winner" with scenarios {
  expect_report("statement", rival_policy, rival_events, """
    As of 2026-04-21T07:45:00Z

    month    network  claimed  new  won back  revenue  owed
    2026-03  Chatter        1    1         0     4.99  3.00
    2026-03  Findr          1    0         0     0.00  0.00
    2026-03  Reelio         1    0         0     0.00  0.00
    2026-03  (none)         0    1         0     2.50  0.00
    2026-04  Reelio         1    0         1    19.99  4.00
    (all)                   4    2         1    27.48  7.00
    """)
}

test "the charges behind that statement" with scenarios {
  expect_report("charges", rival_policy, rival_events, """
    As of 2026-04-21T07:45:00Z

    time                  user  campaign  network  for       price  owed  status
    2026-03-04T12:00:00Z  ann   feed      Chatter  new        2.50  2.50  due
    2026-03-04T12:00:00Z  ann   feed      Chatter  purchase   0.50  0.50  due
    2026-04-21T07:45:00Z  ann   back      Reelio   won back   1.00  1.00  due
    2026-04-21T07:45:00Z  ann   back      Reelio   purchase   4.00  3.00  capped
    """)
}

test "the totals behind that statement" with scenarios {
  expect_report("totals", rival_policy, rival_events, """
    As of 2026-04-21T07:45:00Z

    campaign  network  new  won back  users held  rejected ads  purchases  revenue
    search    Findr      0         0           0             2          0     0.00
    feed      Chatter    1         0           0             0          1     4.99
    stories   Chatter    0         0           0             1          0     0.00
    back      Reelio     0         1           1             1          1    19.99
    (none)               1         0           1             0          1     2.50
    (all)                2         1           2             4          3    27.48
    """)
}

test "a fee is owed in the month when it falls due" with scenarios {
  expect_report("statement --at 2026-06-01 --csv", fee_policy, fee_events, """
    month,network,claimed,new,won back,revenue,owed
    2026-03,Findr,4,3,1,0.00,0.50
    2026-04,Findr,0,0,0,0.00,2.00
    """)
}

test "an empty statement still has its row of sums" with scenarios {
  expect_report(
    "statement",
    fee_policy,
    "2026-03-01,ann,purchase,,0",
    """
      As of 2026-03-01T00:00:00Z

      month  network  claimed  new  won back  revenue  owed
      (all)                 0    0         0     0.00  0.00
      """,
  )
}

test "a total owed that doesn't fit stops only the reports that show it" with scenarios {
  fees = "'new_fee': '92233720368547758.07', 'win_back_fee': '0.01'"
  terms = policy_of("10d", [campaign("a", "Findr", fees), campaign("b", "Reelio")])
  with_files(terms, header + fee_events, () => {
    expect run_command("totals policy events").exit_code == 0
    expect run_command("{each("charges", "statement")} policy events") == CommandResult {
      exit_code: 1,
      stderr: "credit: the charges add up to more than can be counted\n",
    }
  })
}
