// What the reports on credit print: totals, users, claims, turns and purchases.
import server/scenarios { CommandResult, run_command }
import ./harness { example_events, example_policy, expect_report, header, table_cells, with_files }
import ./policies { mixed_policy }

// Runs the command on the files in example/.
fn expect_output(arguments: Str, lines: Str) {
  with_files(example_policy, example_events, () => {
    expect run_command(arguments) == CommandResult { stdout: "{lines}\n" }
  })
}

test "totals" with scenarios {
  expect_output(
    "totals policy events",
    """
      As of 2026-04-21T07:45:00Z

      campaign      network  new  won back  users held  rejected ads  purchases  revenue
      brand-search  Findr      0         0           0             2          0     0.00
      spring-feed   Chatter    1         0           0             1          1     4.99
      come-back     Reelio     0         1           1             2          1    19.99
      (none)                   1         0           1             0          1     2.50
      (all)                    2         1           2             5          3    27.48
      """,
  )
}

test "totals at an earlier time" with scenarios {
  expect_output(
    "totals policy events --at 2026-03-05",
    """
      As of 2026-03-05T23:59:59.999999Z

      campaign      network  new  won back  users held  rejected ads  purchases  revenue
      brand-search  Findr      0         0           0             1          0     0.00
      spring-feed   Chatter    1         0           1             0          1     4.99
      come-back     Reelio     0         0           0             1          0     0.00
      (none)                   0         0           0             0          0     0.00
      (all)                    1         0           1             2          1     4.99
      """,
  )
}

test "totals in CSV have no total row" with scenarios {
  expect_output(
    "totals policy events --csv",
    """
      campaign,network,new,won back,users held,rejected ads,purchases,revenue
      brand-search,Findr,0,0,0,2,0,0.00
      spring-feed,Chatter,1,0,0,1,1,4.99
      come-back,Reelio,0,1,1,2,1,19.99
      "(none)","","1","0","1","0","1","2.50"
      """,
  )
}

test "users" with scenarios {
  expect_output(
    "users policy events",
    """
      As of 2026-04-21T07:45:00Z

      user  stage          credit     can change                                     front runner
      ann   active         come-back  on return, if away until 2026-05-21T07:45:00Z
      bob   dormant        (none)     on return                                      spring-feed until 2026-04-26T08:00:00Z
      cho   not installed  (none)     on install
      """,
  )
}

test "claims" with scenarios {
  expect_output(
    "claims policy events",
    """
      As of 2026-04-21T07:45:00Z

      user  time                  ad     campaign      network  verdict   reason
      ann   2026-03-01T09:00:00Z  click  brand-search  Findr    rejected  spring-feed has a later ad
      ann   2026-03-02T18:30:00Z  click  spring-feed   Chatter  won       best claim on the install or return at 2026-03-03T08:05:00Z
      ann   2026-03-03T08:00:00Z  view   come-back     Reelio   rejected  spring-feed has a click, which beats any view
      ann   2026-03-20T10:00:00Z  click  come-back     Reelio   rejected  the user was already active
      ann   2026-04-20T19:00:00Z  click  come-back     Reelio   won       best claim on the install or return at 2026-04-20T19:02:00Z
      bob   2026-03-01T11:00:00Z  click  brand-search  Findr    rejected  its 7d window had closed by 2026-03-10T11:00:00Z
      bob   2026-04-19T08:00:00Z  click  spring-feed   Chatter  pending   can win an install or return before 2026-04-26T08:00:00Z
      cho   2026-04-18T14:00:00Z  view   spring-feed   Chatter  rejected  its 1d window closed with no install or return
      """,
  )
}

test "claims gives the reasons that the example doesn't show" with scenarios {
  expect_report(
    "claims",
    mixed_policy,
    """
      2026-03-01,ann,click,video,
      2026-03-01,ann,click,video,
      2026-03-02,ann,click,feed,
      2026-03-02,ann,view,search,
      2026-03-03,ann,install,,
      2026-03-04,ann,click,feed,
      2026-03-01,bob,click,search,
      2026-03-01,bob,click,feed,
      2026-03-02,bob,install,,
      2026-03-01,cy,click,feed,
      2026-03-02,cy,session,,
      2026-03-01,dee,view,feed,
      2026-03-04,dee,click,search,
      2026-03-05,dee,view,video,
      """,
    """
      As of 2026-03-05T00:00:00Z

      user  time                  ad     campaign  network  verdict   reason
      ann   2026-03-01T00:00:00Z  click  video     Reelio   won       best claim on the install or return at 2026-03-03T00:00:00Z
      ann   2026-03-01T00:00:00Z  click  video     Reelio   rejected  repeats the ad that won
      ann   2026-03-02T00:00:00Z  click  feed      Chatter  rejected  video has a higher priority
      ann   2026-03-02T00:00:00Z  view   search    Findr    rejected  its 0d window had closed by 2026-03-03T00:00:00Z
      ann   2026-03-04T00:00:00Z  click  feed      Chatter  rejected  the user was already active
      bob   2026-03-01T00:00:00Z  click  search    Findr    rejected  tied with feed, whose name sorts first
      bob   2026-03-01T00:00:00Z  click  feed      Chatter  won       best claim on the install or return at 2026-03-02T00:00:00Z
      cy    2026-03-01T00:00:00Z  click  feed      Chatter  rejected  the user already had the app
      dee   2026-03-01T00:00:00Z  view   feed      Chatter  rejected  its 1d window closed with no install or return
      dee   2026-03-04T00:00:00Z  click  search    Findr    pending   can win an install or return before 2026-03-11T00:00:00Z
      dee   2026-03-05T00:00:00Z  view   video     Reelio   pending   its window is open until 2026-03-06T00:00:00Z, but an ad from search is ahead
      """,
  )
}

test "turns" with scenarios {
  expect_output(
    "turns policy events",
    """
      As of 2026-04-21T07:45:00Z

      user  time                  stage     credit
      ann   2026-03-03T08:05:00Z  new       spring-feed
      ann   2026-03-04T12:00:00Z  active    spring-feed
      ann   2026-04-03T12:00:00Z  dormant   spring-feed
      ann   2026-04-20T19:02:00Z  won back  come-back
      ann   2026-04-21T07:45:00Z  active    come-back
      bob   2026-03-10T11:00:00Z  new       (none)
      bob   2026-03-11T20:00:00Z  active    (none)
      bob   2026-04-10T20:00:00Z  dormant   (none)
      """,
  )
}

test "purchases" with scenarios {
  expect_output(
    "purchases policy events",
    """
      As of 2026-04-21T07:45:00Z

      user  time                  amount  credit
      ann   2026-03-04T12:00:00Z    4.99  spring-feed
      ann   2026-04-21T07:45:00Z   19.99  come-back
      bob   2026-03-11T20:00:00Z    2.50  (none)
      """,
  )
}

test "a window and a period can outlast the calendar" with scenarios {
  terms = example_policy.replace("30d", "13000000d").replace("7d", "13000000d")
  rows = """
    0000-01-01,ann,click,spring-feed,
    9999-12-31T23:59:59.999999Z,ann,install,,
    0000-01-01,bob,install,,
    9999-12-31,cho,click,spring-feed,
    """
  with_files(terms, header + rows, () => {
    expect run_command("users policy events").stdout
        .lines()[3..]
        .map(line => table_cells(line).join("|"))
      == [
        "ann|new|spring-feed|on return, if away until after the year 9999",
        "bob|new|(none)|on return, if away until after the year 9999",
        "cho|not installed|(none)|on install|spring-feed until after the year 9999",
      ]
  })
}
