# Notes

## Rules that must always hold
1. Each purchase is credited to exactly one campaign or to none, so the revenue in the totals is the
   sum of the purchases made in the period.
2. An eligible click beats any view.
3. Reinstalling never makes someone a new user.
4. An active user is never counted as won back, and their credit can't be taken from them.
5. No campaign gets credit for an ad outside its window.
6. Every view and click gets one verdict, and a rejected one says why.
7. Reordering the events, or repeating installs or sessions, never changes who gets credit, what's
   owed or a row of the statement.
8. An install, a return or a purchase is charged for once at most, and only by the campaign that has
   its credit. No campaign is owed more than its cap in any month.
9. Once a month is over, neither later events nor a later report time change its rows in the
   statement.
10. For any one period, the statement's new, won back and revenue add up to those of the totals, and
    its owed adds up to that of the charges.
11. Fees, shares and caps never change who gets credit.
12. A `--from` that's no later than the first event changes no row of any report.
13. A period given as two dates counts every purchase from the first day through the last, so
    consecutive months miss none and count none twice.
14. No event in an accepted file is lost inside another row.

## Other rules

### Credit
- A window is open from the ad's own instant until just before its end, so a 7d click doesn't count
  exactly 7 days later. A user is dormant at exactly the end of the inactivity period.
- At one instant, ads come first, then installs, then sessions, then purchases.
- An ad competes for one install or return at most, even if its window is longer than the lapse. Of
  two equal ads, only one can win.

### Times and amounts
- A day is 24 hours. Times are kept to the microsecond and printed in UTC, and one with a time of day
  needs an offset.
- A dated session or purchase takes the time of that day's first install even if the install is after
  `--at`, or the user had the app before it.
- Amounts have at most two decimal places, apart from zeros, so `1.000` is 1.00 and not a thousand.
  There are no refunds, so a negative amount is refused.
- A policy's term can't be null, its amounts can't have spaces around them, and a percent is written
  without a point, so 10.0 is refused. A field that the program doesn't know is refused too.

### The events file
- Headings are matched without regard to case or spaces around them. Other columns are allowed, and
  may share a heading.
- If several columns are headed `currency`, each is checked by itself, and they needn't agree with
  each other.
- A line break is a CR or an LF. A cell with one is refused even if its row is otherwise blank, so no
  ad in a file can name a campaign that has one in its name.
- A heading may have a line break, but it's refused if a later line of it has both a time and a kind
  of event between its commas. In a file with no other row, that goes for the headings taken together.
- A bad row stops the run. A campaign or an amount on an event that has no use for it is a bad row.
- An ad for a campaign that the policy doesn't list stops the run, unless it's after the report's
  time. That goes for one before the period too, and so does the refusal of a total that doesn't fit.
- A file with no rows needs `--at`.

### Names
- Names are compared and sorted exactly. `NULL` is a user, and a change of case, a direction mark on
  an id or a space after a network makes another name. Only the spaces around a cell of the events
  file are dropped, including no-break and zero-width ones.
- The command refuses a campaign named `(none)` or `(all)`. `statement` also refuses a network named
  `(none)`, even one that would have no row.

### Reports
- "Users held" includes dormant users. People who only saw ads are listed by `users`, and are in no
  count of users. A pending ad isn't counted as rejected.
- Of a user's pending ads, `claims` says "can win" only of the front runner. The others are told who
  is ahead, and can win only if they outlast every better ad.
- A lapse or a waived fee in the period is listed, even if its user has no event in the period.
- Only `charges` and `statement` refuse a total owed that doesn't fit.
- A table never cuts an id, so every row is as wide as the widest.
- CSV has no padding, byte-order mark or `(all)` row, and ids such as 007 are written as they are.
- CSV puts a `'` before anything that a spreadsheet could run as a formula. That can be at the start
  of a cell or inside a name, as in `iOS;'-brand`.
