# App install credit windows

A library, and a small command, that replay ad views, clicks, installs, sessions and purchases. They
say which campaign gets the credit for each app user, when that can change, what each campaign
earned, why every competing claim was rejected, and what each network is owed.

## The command

Build it with `stet build`, which writes tmp/main. Then:

    $ tmp/main totals example/policy.json example/events.csv
    As of 2026-04-21T07:45:00Z

    campaign      network  new  won back  users held  rejected ads  purchases  revenue
    brand-search  Findr      0         0           0             2          0     0.00
    spring-feed   Chatter    1         0           0             1          1     4.99
    come-back     Reelio     0         1           1             2          1    19.99
    (none)                   1         0           1             0          1     2.50
    (all)                    2         1           2             5          3    27.48

    $ tmp/main claims example/policy.json example/events.csv --at 2026-03-04
    As of 2026-03-04T23:59:59.999999Z

    user  time                  ad     campaign      network  verdict   reason
    ann   2026-03-01T09:00:00Z  click  brand-search  Findr    rejected  spring-feed has a later ad
    ann   2026-03-02T18:30:00Z  click  spring-feed   Chatter  won       best claim on the install or return at 2026-03-03T08:05:00Z
    ann   2026-03-03T08:00:00Z  view   come-back     Reelio   rejected  spring-feed has a click, which beats any view
    bob   2026-03-01T11:00:00Z  click  brand-search  Findr    pending   can win an install or return before 2026-03-08T11:00:00Z

    $ tmp/main statement example/policy.json example/events.csv
    As of 2026-04-21T07:45:00Z

    month    network  claimed  new  won back  revenue  owed
    2026-03  Chatter        1    1         0     4.99  3.00
    2026-03  Findr          1    0         0     0.00  0.00
    2026-03  Reelio         1    0         0     0.00  0.00
    2026-03  (none)         0    1         0     2.50  0.00
    2026-04  Reelio         1    0         1    19.99  4.00
    (all)                   4    2         1    27.48  7.00

| Report | Has a row for |
|-|-|
| `totals` | each campaign, and one for what no campaign was credited with |
| `users` | each user: their stage, who has the credit, when it can change, and who would win it now |
| `claims` | each view and click: won, pending or rejected, and why |
| `turns` | each move through new, active, dormant and won back |
| `purchases` | each purchase, and its campaign |
| `charges` | each fee and revenue share that isn't zero: its price, what's owed, and its status |
| `statement` | each month and network, and `(none)` for what no campaign was credited with |

A report is as of the last event, or of `--at TIME`, which leaves out later events. `--from TIME`
gives it [a start](#reporting-on-one-period), and `--csv` prints it for a script. The exit code is 1
for a mistake in the policy or the events, or a total that doesn't fit in 64 bits of cents, 2 for a
wrong command line, such as a `--from` after the report's time, or a file that can't be read as text,
3 if output was lost, and 141 if a pipe's reader stopped early.

**The policy** ([example](example/policy.json)) has the `inactivity` period and the `campaigns`. Each
has a `network`, a `click_window`, a `view_window` and, if it isn't 0, a `priority`. Lengths are
written as `30d`, `12h`, `90m` or `45s`, where `m` is minutes. A window of `0s` turns that kind of ad off. A campaign
may also have these terms, where an amount is a string such as `"2.50"`:

| Term | Is | If absent |
|-|-|-|
| `new_fee`, `win_back_fee` | an amount | zero |
| `revenue_share` | a whole percent, as a number from 0 to 100 | zero |
| `share_window` | a length | endless |
| `monthly_cap` | an amount | unlimited |

**The events** ([example](example/events.csv)) are CSV, in any order, with the columns `time`, `user`,
`event`, `campaign` and `amount`. An event is a `view` or a `click`, with a campaign, an `install`, a
`session`, or a `purchase`, with an amount. They're all held in memory: five million take 5 to 10
seconds and about 2 GB.

**Below the headings, no cell may have a line break in it,** in any column, even outside the report's
period. Two stray quotes, such as ditto marks, would otherwise hide the rows between them. The message
gives the line where the row starts. A quoted cell may have commas and doubled quotes.

**All amounts are in one currency,** in the policy and the events, and nothing is converted. If the file
has a `currency` column, two purchases with different values in it are a mistake, even outside the
report's period. Case, surrounding spaces, empty cells and the cells of other events don't count.

**A time** is RFC 3339, or a date for that day's start in UTC. But a session or a purchase with only a
date, on the UTC day of that user's earliest install in the file, takes that install's time, and so
follows it. Reports show that time. A written time of day never moves, even midnight.

**Check the times,** since either of these can cost a campaign its credit:

- **A session that's logged before its install,** even by a second. The user is taken to have had the
  app already, so the install is a reinstall.
- **An install with only a date,** or a dated session or purchase that isn't on the day of the first
  install. It's still at that day's start, so it comes before that day's timed ads, and they can't win
  that install or return.

**A late row can change a month that's been billed,** since an event belongs to the month of its own
time.

**A time far past the other events waives pending fees,** whether it's mistyped or given in `--at`,
since everyone has turned dormant by then.

**Remove repeated purchases by hand,** as when exports overlap. Equal purchases all count, and each is
a use of the app. So a repeated purchase can make a win-back fee due, as well as doubling a share. A
user's installs at one instant count as one install, and their sessions at one instant as one session,
however the time is written. So their sessions with the same date and no time count as one. An install
and a session at one instant are two uses, and each repeated ad gets its own verdict.

**A session that's logged at first launch makes a new user's fee due,** since any use after the
install turns them active. An app that logs one will have almost no fees for new users waived.

## How credit is decided

- A user is **new** at their first install, and **active** from their next use of the app. Installs,
  sessions and purchases are uses, and ads aren't.
- They're **dormant** once the inactivity period has passed since their last use. Their next use,
  even a reinstall, makes them **won back**, and the one after that makes them active again.
- Credit is decided when a user becomes new or is won back, and stays until they're next won back.
  A purchase goes to whoever has the credit, or has just won it by that purchase.
- An ad is eligible if it came before the first install or during this dormant spell, and its window
  hasn't closed. So a view just after the lapse beats a click just before it. With no eligible ad, no
  campaign has the credit, not even the one that had it before.
- Someone whose first use isn't an install already had the app. They start as active, with no
  campaign, and a later install is a reinstall.
- Among eligible ads, a click beats a view. Then the higher priority wins, then the later ad, and
  then the campaign whose name sorts first.

## What's owed

- **Fees.** A campaign that takes a user's credit charges its fee for a new user or a win-back. That's
  `pending` until the user's next turn, and then takes that turn's time. It's `due` if they turn
  active, and `waived` for good if they turn dormant. Nothing is owed on a pending or waived fee.
- **Shares.** A campaign charges its share of each purchase that's credited to it inside its share
  window, which opens each time it takes the credit. A share is rounded to the nearest cent, halves
  up, and is `due` at once.
- **Caps.** Charges go by time, then user, then fees before shares, with the older fee or the smaller
  share first. Due ones use up their campaign's cap for that month, in UTC, in that order. One that
  doesn't fit is `capped`, and only what's left is owed. Nothing carries over.
- **The statement** puts each figure in the month of its own turn, purchase or charge, and leaves out
  rows of all zeros. "Claimed" counts the first installs and returns at which the network had an
  eligible ad, once each, whoever won.

## Reporting on one period

`--from TIME` works with every report. The period runs from then to the report's time, and includes
both ends.

    $ tmp/main totals example/policy.json example/events.csv --from 2026-04-01
    From 2026-04-01T00:00:00Z to 2026-04-21T07:45:00Z

    campaign      network  new  won back  users held  rejected ads  purchases  revenue
    brand-search  Findr      0         0           0             0          0     0.00
    spring-feed   Chatter    0         0           0             1          0     0.00
    come-back     Reelio     0         1           1             0          1    19.99
    (none)                   0         0           1             0          0     0.00
    (all)                    0         1           2             1          1    19.99

- `claims`, `turns`, `purchases` and `charges` list the rows whose time is in the period.
- `totals` and `statement` count what happened in it. A rejected ad counts at the ad's time, and a
  network's claim at the time of the install or return.
- An ad that's pending at a period's end and rejected later is in neither period's rejected ads. An
  earlier `--from` shows its reason.
- People with no event in the period are left out of `users` and of "users held".

**Keep the earlier events in the file.** They still decide who's new and who has the credit, and
earlier charges still use up their month's cap.

**Dates take in whole days,** in UTC. A date in `--from` is that day's start, and one in `--at` is its
last microsecond, with or without `--from`. So all of April is `--from 2026-04-01 --at 2026-04-30`.

[NOTES.md](NOTES.md) has the finer points, and the choices that the spec left open.

## The library

Add it to a Stet project with `stet add DIR apps/credit`, where DIR is this folder and `apps` is any
scope. [credit.stet](credit.stet) lists what it offers. It reads no files and no clock, and a policy
and events can be parsed, or built directly.

```stet
import apps/credit

fn print_credit(policy_json: Str, events_csv: Str, as_of: Moment) {
  report = credit.replay(credit.parse_policy(policy_json), credit.parse_events(events_csv), as_of)
  for user in report.users {
    campaign = user.journey.credit() else "no campaign"
    Console.print("{user.id}: {campaign}")
  }

  Console.print("uncredited revenue: {report.totals.of(none).revenue}")
}

fn print_debts(policy: credit.Policy, log: [credit.Event], as_of: Moment) {
  for line in credit.statement(policy, log, as_of).lines {
    if line.network is some(name) { Console.print("{line.month} {name}: {line.figures.owed}") }
  }

  capped = credit.charges(policy, log, as_of).count(charge => charge.status is :capped)
  Console.print("capped charges: {capped}")
}
```

For one period, call `replay_from`, `charges_from` or `statement_from`, which take `from` before
`as_of`, and fail with `StartTooLate` if it's later. `replay_from` returns a `PeriodReport`, with the
period's `totals`, `users`, `claims`, `turns` and `purchases`.

## What's proved, and what's tested

**Proved,** of `replay`, for any policy, events and report time:

- **Users.** Everyone with an event by the report's time is listed once, and nobody else is.
- **Stages.** A user becomes new, active, dormant and won back exactly when the rules above say,
  with no turn added or left out. Someone whose first use isn't an install starts as active, and is
  never new. A reinstall never makes anyone new, and nobody is won back or changes campaign within
  the inactivity period after a use of the app. A repeated install or session turns nobody active.
- **Credit.** At a first install or a return, the best of all that user's eligible ads takes the
  credit, so an eligible click beats any view. It goes to no campaign only if no ad is eligible,
  and never to an ad outside its window. It changes at no other time.
- **Purchases.** Each is listed once, with its time and amount, and goes to whoever has the buyer's
  credit at that time. That's no campaign, or one in the policy whose ad the buyer had seen.
- **Verdicts.** Each of a user's views and clicks has exactly one, and that user's events bear out
  its reason. Exactly one ad has won for each time that a campaign took the credit.
- **What's next.** The front runner is the best pending ad, and there's none only if no ad is pending.
  The time from which credit can change is one inactivity period after the last use, or the year
  20237, where Stet's times end, if that's sooner.
- **Totals.** Each campaign's revenue and counts are those of its users' purchases, turns and
  verdicts. With the uncredited ones they add up to the overall totals, whose revenue is the sum of
  the purchases made by the report's time.
- **Row order.** Reordering or repeating events doesn't change who has a user's credit at any time.
- **Refusals.** It fails exactly when, by the report's time, there's an ad for a campaign that isn't
  listed or more revenue than fits in 64 bits of cents.

The claims are in [src/credit.stet](src/credit.stet), in terms that [src/rules.stet](src/rules.stet)
defines from a user's events. [src/harms.stet](src/harms.stet) says again what must never happen,
without those definitions of eligibility, rank and stages. src/proofs/ has only lemmas.

**Proved,** of the charges and the statement, whenever they aren't refused:

- **No double charges.** An install, a return or a purchase is charged for once at most, and only by
  the campaign that has its credit. A user's purchases at one instant are counted together: they
  have no more shares than there are purchases.
- **Caps.** For each whole month, a campaign is owed the prices of its `due` and `capped` charges, or
  its cap if that's less. A due charge is owed in full and a capped one isn't. Nothing is owed on a
  pending or waived one.
- **Sums.** For any period, the statement's new, won back and revenue add up to those of the totals,
  and its owed to that of the charges. Its row of sums is the sum of its rows.

That doesn't prove a bill right. It's only tested that no charge is left out, that each has the right
price, time, month and status, and that each figure is in the right row of the statement.

The claims are in [src/charges.stet](src/charges.stet), in terms that
[src/charge_rules.stet](src/charge_rules.stet) defines, and in
[src/statement.stet](src/statement.stet) and src/harms.stet.

**Proved,** of the replay behind `--from` and the library's `_from` calls:

- **Totals.** Their revenue is the sum of the purchases made in the period. Each campaign's figures
  count exactly the period's purchases, turns and ads, and the users with an event in it.
- **Credit.** Giving a report a start changes nobody's turns, credit or verdicts.
- **Charges.** A period has exactly the charges from the full list whose time is in it, unchanged.
- **An early start.** A start that's no later than the first event changes no campaign's totals, and
  every user, turn, purchase and ad falls inside its period.
- **Refusals.** The replay and the charges are refused exactly when they would be with no start, or
  when the start is after the report's time.

Picking a report's rows out of that replay is only tested. That covers what `users`, `claims`, `turns`
and `purchases` list, and how `replay_from` fills in its `PeriodReport`.

The claims are on `replay_for` in src/credit.stet and `list_for` in src/charges.stet, and at the end
of src/harms.stet.

**Where the proofs stop.** They begin at a parsed policy and events, and end at the `Report`, the
charges and the `Statement`. They know only the events that they're given, so a reinstall does count
as new if that user's earlier rows were cut from the file.

They say nothing of a call that crashes. The library's own code, parsing included, is proved to have
no bad index, conversion or overflow, unless a count passes 64 bits. That leaves its four calls of
`panic`, which say what they assume, any panic in Stet's libraries or the command, and running out of
memory.

**Also only tested:**

- Reading the two files, choosing the report's time, and all that's printed, including the wording
  of reasons and the ends of windows. All seven reports, as tables and as CSV, are compared with a
  slow model on generated files, and what's said of a pending ad is played out. Names and unused
  columns are generated too, and so are currencies and stray quotes. Other bad input, messages and
  exit codes are tested by examples.
- What a date means: that a dated session or purchase follows that day's first install, and that
  consecutive periods given as dates count each purchase once.
- That another project can add the library, and that credit.stet passes its calls on.
- The order of a user's verdicts and purchases, and the count of reinstalls. The library is compared
  with the same model, on times down to the microsecond.
- That reordering the events leaves the whole of the totals and turns the same.
- The order of the charges, and the statement's "claimed". The charges and the statement are compared
  with the model in full.
- That a month that's over keeps its rows, and that neither reordering the events nor repeating
  installs and sessions changes a charge or a row.
- That a start no later than the first event changes no charge, and no row of the statement.
- That the charges and the statement fail only if the replay does, or a total owed doesn't fit.
- Size: every report is run on half a million events, with and without `--from`.

**Checked at run time:** that no window or price is negative, that a share is from 0 to 100, that the
inactivity period isn't zero, and that no campaign's name is empty or has a space at either end.
