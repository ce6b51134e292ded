# Notes

## Open questions about the spec
- **Should every line break in a heading be refused?** Here, no, since the limit is for cells below
  the headings. But a stray quote in a heading can hide rows too, against rule 16. So a heading is
  refused if a later line of it has both a time and a kind of event between its commas. In a file with
  no other row, that goes for the headings taken together.

## Rules that must always hold
1. Each purchase is credited to exactly one campaign or to none, so the totals match revenue.
2. An eligible click beats any view.
3. Reinstalling never makes someone a new user.
4. An active user is never counted as won back, and their credit can't be taken from them.
5. No campaign gets credit for an ad outside its window.
6. Every view and click gets one verdict, and a rejected one says why.
7. The order of the rows in the events file doesn't change who gets credit.
8. An install, a return or a purchase is charged for once at most, and only by the campaign that has
   its credit. No campaign is owed more than its cap in any month.
9. Once a month is over, neither later events nor a later report time change its rows in the
   statement, and the order of the events never does.
10. For any one period, the statement's new, won back and revenue add up to those of the totals, and
    its owed adds up to that of the charges.
11. Fees, shares and caps never change who gets credit.
12. The revenue in the totals is the sum of the purchases made in the period.
13. A `--from` that's no later than the first event changes no row of any report.
14. A period given as two dates counts every purchase from the first day through the last, so
    consecutive months miss none and count none twice.
15. Repeating install or session rows, or reordering the rows, never changes who gets credit or
    what's owed.
16. No event in an accepted file is lost inside another row.

## Other rules
- A return with no eligible ad goes to no campaign, and ends the old campaign's credit.
- An ad from before the user went dormant can't win them back, even if its window is still open. So
  a view just after the lapse beats a click just before it.
- A session or a purchase with no install before it shows that the user already had the app. They're
  active and never new, no campaign has the credit, and a later install is a reinstall.
- Priorities outrank recency. With equal priorities, the last click wins.
- There are no refunds, so a negative amount is refused.
- One file may mix dates with times of day. A dated session or purchase takes the time of that day's
  first install even if the install is after `--at`, or the user had the app before it.
- CSV is for scripts. It has no byte-order mark, and ids such as 007 are written as they are.
- A table never cuts an id, so every row is as wide as the widest. CSV has no padding.
- A window is open from the ad's own instant until just before its end, so a 7d click doesn't count
  exactly 7 days later. A user is dormant at exactly the end of the inactivity period.
- A day is 24 hours. Times are kept to the microsecond and printed in UTC, and one with a time of day
  needs an offset.
- At one instant, ads come first, then installs, then sessions, then purchases.
- An ad competes for one install or return at most, even if its window is longer than the lapse.
- Of two equal ads, only one can win. Two equal purchases are two uses, so the second turns a user
  active if the first won them back.
- Amounts have at most two decimal places. A total that doesn't fit in 64 bits of cents is refused.
- Headings are matched without regard to case or spaces around them. If several columns are headed
  `currency`, each is checked by itself, and they needn't agree with each other.
- A bad row stops the run, and so does an ad for a campaign that the policy doesn't list, unless the
  ad is after the report's time. A campaign or an amount on an event that has no use for it is a bad
  row. Unknown columns are allowed, but unknown fields in the policy are refused.
- A line break is a CR or an LF. A cell with one is refused even if its row is otherwise blank. The
  policy may have one inside a campaign's name, but no ad in a file can then name that campaign.
- User ids and campaign names are compared exactly, after spaces around a cell are dropped,
  including no-break and zero-width ones. The command refuses a campaign named `(none)` or `(all)`.
- "Users held" includes dormant users. People who only saw ads are listed by `users`, and are in no
  count of users. A pending ad isn't counted as rejected.
- Of a user's pending ads, `claims` says "can win" only of the front runner. The others are told who
  is ahead, and can win only if they outlast every better ad.
- CSV reports have no `(all)` row, and put a `'` before a cell that could run as a formula.
- An events file with no rows needs `--at`.
- A campaign that takes a user's credit charges its fee, which is pending and dated at that turn. It
  takes the time of their next turn, and is due if that's active, or waived for good if it's dormant.
- A campaign charges its share of each purchase that's credited to it inside its share window, which
  opens afresh each time it takes the credit. A share is rounded to the nearest cent, halves up.
- Charges go by time, then user, then fees before shares, with the older fee or the smaller share
  first. Due ones use up their campaign's cap for that calendar month, in UTC, in that order. One that
  doesn't fit is capped, and only what's left is owed. Nothing carries over.
- A network claims an install or a return once if it had any eligible ad there, whoever won.
- `charges` and `statement` refuse a total owed that doesn't fit in 64 bits of cents, and the
  `statement` command refuses a network named `(none)`, even one that would have no row.
- A term can't be null, an amount can't have spaces around it, and a percent is written without a
  point, so 10.0 is refused.
- An event belongs to the month of its own time. One that's added to the file late, with a time in or
  before a month that's over, can change that month's rows.
- Any use of the app that turns a user active makes their fee due, even a session straight after the
  install, or a second install a microsecond later.
- Network names are compared and sorted exactly as they're written, so "Findr", "findr" and "Findr "
  each have their own rows in the statement.
- `--from` only chooses what's listed and counted. Earlier events still decide stages, credit,
  verdicts and front runners, and earlier charges still use up their month's cap.
- A lapse or a waived fee in the period is listed, even if its user has no event in the period.
- A view or a click is an event, so one in the period keeps its user in `users` and in "users held".
- A network's claim counts at the time of the install or return, even if its ad was before the period.
- An ad from before the period isn't listed or counted, even if it wins or is rejected in the period.
- An unknown campaign or a total that doesn't fit is refused even if it's before the period.
