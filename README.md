# App install credit windows

When several ad networks claim the same customer, this program says which campaign gets the credit.
You give it a policy, with each campaign's windows, priority and prices, and a file of ad views,
clicks, installs, sessions and purchases. It replays them, and reports what each campaign earned, why
every competing claim was rejected, and what each network is owed. It's a library with a small
command.

## Running it

Build the command with `stet build`, which writes tmp/main. Then give it the name of a report, a
[policy](example/policy.json) and the [events](example/events.csv):

    $ tmp/main totals example/policy.json example/events.csv
    As of 2026-04-21T07:45:00Z

    campaign      network  new  won back  users held  rejected ads  purchases  revenue
    brand-search  Findr      0         0           0             2          0     0.00
    spring-feed   Chatter    1         0           0             1          1     4.99
    come-back     Reelio     0         1           1             2          1    19.99
    (none)                   1         0           1             0          1     2.50
    (all)                    2         1           2             5          3    27.48

The `claims` report explains those totals. Here it's as of an earlier day, when three networks had
just claimed ann:

    $ tmp/main claims example/policy.json example/events.csv --at 2026-03-04
    As of 2026-03-04T23:59:59.999999Z

    user  time                  ad     campaign      network  verdict   reason
    ann   2026-03-01T09:00:00Z  click  brand-search  Findr    rejected  spring-feed has a later ad
    ann   2026-03-02T18:30:00Z  click  spring-feed   Chatter  won       best claim on the install or return at 2026-03-03T08:05:00Z
    ann   2026-03-03T08:00:00Z  view   come-back     Reelio   rejected  spring-feed has a click, which beats any view
    bob   2026-03-01T11:00:00Z  click  brand-search  Findr    pending   can win an install or return before 2026-03-08T11:00:00Z

| Report | Has a row for |
|-|-|
| `totals` | each campaign, and one for what no campaign was credited with |
| `users` | each user: their stage, who has the credit, when it can change, and who would win it now |
| `claims` | each view and click: won, pending or rejected, and why |
| `turns` | each move through new, active, dormant and won back |
| `purchases` | each purchase, and its campaign |
| `charges` | each fee and revenue share that isn't zero: its price, what's owed, and its status |
| `statement` | each month and network, and `(none)` for what no campaign was credited with |

A report is as of the last event, or of `--at TIME`, which leaves out later events. `--from TIME`
gives it [a start](#reporting-on-one-period), and `--csv` prints it for a script.

| Exit code | Means |
|-|-|
| 1 | The policy or the events have a mistake, or a total doesn't fit in 64 bits of cents. |
| 2 | The command line is wrong, `--from` is after the report's time, or a file can't be read as text. |
| 3 | Output was lost. |
| 141 | A pipe's reader stopped early. |

## How credit is decided

A user is **new** at their first install, and **active** from their next use of the app. Installs,
sessions and purchases are uses, and ads aren't. They're **dormant** once the inactivity period has
passed since their last use. Their next use, even a reinstall, makes them **won back**, and the one
after that makes them active again. Someone whose first use isn't an install already had the app, so
they start as active with no campaign, and a later install is a reinstall.

Credit is decided when a user becomes new or is won back, and stays until they're next won back. A
purchase goes to whoever has the credit, or has just won it by that purchase.

An ad is eligible if it came before the first install or during this dormant spell, and its window
hasn't closed. So a view just after the lapse beats a click just before it. With no eligible ad, no
campaign has the credit, not even the one that had it before. Among eligible ads, a click beats a
view. Then the higher priority wins, then the later ad, and then the campaign whose name sorts first.

## What's owed

- **Fees.** A campaign that takes a user's credit charges its fee for a new user or a win-back. The
  fee is `pending` until the user's next turn, and then takes that turn's time. It's `due` if they
  turn active, and `waived` for good if they turn dormant. Nothing is owed on a pending or waived fee.
- **Shares.** A campaign charges its share of each purchase that's credited to it inside its share
  window, which opens each time it takes the credit. A share is rounded to the nearest cent, halves
  up, and is `due` at once.
- **Caps.** Charges go by time, then user, then fees before shares, with the older fee or the smaller
  share first. Due ones use up their campaign's cap for that month, in UTC, in that order. One that
  doesn't fit is `capped`, and only what's left is owed. Nothing carries over.

The statement puts each figure in the month of its own turn, purchase or charge, and leaves out rows
of all zeros. "Claimed" counts the first installs and returns at which the network had an eligible
ad, once each, whoever won.

    $ tmp/main statement example/policy.json example/events.csv
    As of 2026-04-21T07:45:00Z

    month    network  claimed  new  won back  revenue  owed
    2026-03  Chatter        1    1         0     4.99  3.00
    2026-03  Findr          1    0         0     0.00  0.00
    2026-03  Reelio         1    0         0     0.00  0.00
    2026-03  (none)         0    1         0     2.50  0.00
    2026-04  Reelio         1    0         1    19.99  4.00
    (all)                   4    2         1    27.48  7.00

## Reporting on one period

`--from TIME` works with every report. The period runs from then to the report's time, and includes
both ends. A date in `--from` is that day's start in UTC, and one in `--at` is always its last
microsecond, so all of April is `--from 2026-04-01 --at 2026-04-30`.

    $ tmp/main totals example/policy.json example/events.csv --from 2026-04-01
    From 2026-04-01T00:00:00Z to 2026-04-21T07:45:00Z

    campaign      network  new  won back  users held  rejected ads  purchases  revenue
    brand-search  Findr      0         0           0             0          0     0.00
    spring-feed   Chatter    0         0           0             1          0     0.00
    come-back     Reelio     0         1           1             0          1    19.99
    (none)                   0         0           1             0          0     0.00
    (all)                    0         1           2             1          1    19.99

Keep the earlier events in the file. They still decide who's new and who has the credit, and earlier
charges still use up their month's cap.

`claims`, `turns`, `purchases` and `charges` list the rows whose time is in the period, and `totals`
and `statement` count what happened in it. People with no event in the period, not even an ad, are
left out of `users` and of "users held". A network's claim counts at the time of the install or
return, but a rejected ad counts at the ad's own time. So an ad that's pending at a period's end and
rejected later is in neither period's rejected ads. An earlier `--from` shows its reason.

## The two files

**The policy** is JSON, with the `inactivity` period and the `campaigns`. Each campaign has a
`network`, a `click_window`, a `view_window` and, if it isn't 0, a `priority`. Lengths are written as
`30d`, `12h`, `90m` or `45s`, where `m` is minutes. A window of `0s` turns that kind of ad off. A
campaign may also have these terms, where an amount is a string such as `"2.50"`:

| Term | Is | If absent |
|-|-|-|
| `new_fee`, `win_back_fee` | an amount | zero |
| `revenue_share` | a whole percent, as a number from 0 to 100 | zero |
| `share_window` | a length | endless |
| `monthly_cap` | an amount | unlimited |

**The events** are CSV, in any order, with the columns `time`, `user`, `event`, `campaign` and
`amount`. An event is a `view` or a `click`, with a campaign, an `install`, a `session`, or a
`purchase`, with an amount. They're all held in memory, and five million take 5 to 10 seconds and
about 2 GB.

A time is RFC 3339, or a date for that day's start in UTC. But a session or a purchase with only a
date, on the UTC day of that user's earliest install in the file, takes that install's time, and so
follows it. Reports show that time. A written time of day never moves, even midnight.

A user's installs at one instant count as one install, and their sessions at one instant as one
session, however the time is written. An install and a session at one instant are two uses. Equal
purchases all count, and each repeated ad gets its own verdict.

Two mistakes get the file refused, even if they're outside the report's period:

- **Two currencies.** All amounts in both files are in one currency, and nothing is converted. If
  there's a `currency` column, the purchases have to agree in it. Case, surrounding spaces, empty
  cells and the cells of other events don't count.
- **A line break in any cell below the headings.** Two stray quotes, such as ditto marks, would
  otherwise hide the rows between them. The message gives the line where the row starts. A quoted
  cell may have commas and doubled quotes.

[NOTES.md](NOTES.md) has the finer points, and the rules that must always hold.

## Before you send a bill

The program gives no warning of these, so check your events for them.

- **A session that's logged before its install,** even by a second, costs the campaign its credit,
  since the user is taken to have had the app already.
- **An install with only a date** is at that day's start, so that day's timed ads can't win it. The
  same goes for a return by a dated session or purchase that isn't on the day of the first install.
- **A session that's logged at first launch** makes a new user's fee due, since any use after the
  install turns them active. An app that logs one will have almost no such fees waived.
- **A repeated purchase,** as when exports overlap, can make a win-back fee due, as well as doubling
  a share. Remove it by hand.
- **A time far past the other events,** mistyped or given in `--at`, waives pending fees, since their
  users have turned dormant by then.
- **A late row** can change a month that's been billed, since an event belongs to the month of its
  own time.

## The library

Add it to a Stet project with `stet add DIR apps/credit`, where DIR is this folder and `apps` is any
scope. [credit.stet](credit.stet) lists what it offers. It reads no files and no clock, and a policy
and events can be parsed, or built directly.

```stet
import apps/credit

fn print_credit(policy_json: Str, events_csv: Str, as_of: Moment) {
  report = credit.replay(credit.parse_policy(policy_json), credit.parse_events(events_csv), as_of)
  for user in report.users {
    campaign = user.journey.credit() else "no campaign"
    Console.print("{user.id}: {campaign}")
  }

  Console.print("uncredited revenue: {report.totals.of(none).revenue}")
}

fn print_debts(policy: credit.Policy, log: [credit.Event], as_of: Moment) {
  for line in credit.statement(policy, log, as_of).lines {
    if line.network is some(name) { Console.print("{line.month} {name}: {line.figures.owed}") }
  }

  capped = credit.charges(policy, log, as_of).count(charge => charge.status is :capped)
  Console.print("capped charges: {capped}")
}
```

For one period, call `replay_from`, `charges_from` or `statement_from`, which take `from` before
`as_of`, and fail with `StartTooLate` if it's later. `replay_from` returns a `PeriodReport`, with the
period's `totals`, `users`, `claims`, `turns` and `purchases`.

## What's proved, and what's only tested

`stet prove` checks the proofs, which hold for any parsed policy and events.

**Credit is proved** to follow the rules above. Everyone with an event by the report's time is
listed once, and changes stage exactly when they should. The best eligible ad wins each first
install or return, and credit moves at no other time. Reordering or repeating events changes
nobody's credit. Each purchase goes to whoever has the credit, and each ad has one verdict, whose
reason is true. The time from which credit can change is right, and so is the ad that would win it
now. The replay is refused exactly for an unlisted campaign, revenue that doesn't fit or a start
that's too late.

**The totals are proved,** for any period, to count each campaign's own purchases, turns, rejected
ads and users, and to add up to the revenue of the purchases made in it. Giving a report a start
changes nobody's turns, credit or verdicts, and only leaves out the earlier charges. A start that's
no later than the first event changes no campaign's totals.

**Bills are partly proved.** Nothing is charged for twice, or by a campaign that doesn't have its
credit, though a user's purchases at one instant are only known to have no more shares than there are
purchases. Each month, a campaign is owed the prices of its due and capped charges, or its cap if
that's less. The statement adds up to the totals and the charges. It's only tested that no charge is
left out, that each has the right price, time, status and order, that each figure is in the right row
of the statement, and that "claimed" is right.

**The rest is only tested,** by `stet test --scripts`. That includes reading the two files, what a date
means, picking out a period's rows, the order of verdicts and purchases, the count of reinstalls, and
all that's printed. It also includes that a month that's over keeps its rows, that reordering events
or repeating installs and sessions changes no total or bill, that an early `--from` changes no bill,
and when a bill is refused. All seven reports are compared with a slow model on generated files, and
run on half a million events. The library is also called from another project. The limits on a policy,
such as that a share is at most 100, are checked at run time.

The proofs know only the events that they're given, so a reinstall does count as new if that user's
earlier rows were cut from the file. They also say nothing of a call that crashes. The library's own
code is proved to have no bad index, conversion or overflow, unless a count passes 64 bits. That leaves
its four calls of `panic`, any panic in Stet's libraries or the command, and running out of memory.

The main claims are in [src/credit.stet](src/credit.stet), [src/charges.stet](src/charges.stet) and
[src/statement.stet](src/statement.stet), in terms that src/rules.stet and src/charge_rules.stet
define. [src/harms.stet](src/harms.stet) says again what must never happen, without their account of
the rules.
