# Notes

## Open questions about the spec
- **Who gets a user who comes back with no eligible ad?** Here, no campaign: the old credit ends at
  the return. Some attribution vendors leave it with the earlier campaign, which would raise that
  campaign's revenue.
- **Can an ad that was shown just before the user went dormant win them back?** Here, no, even if
  its window is still open when they return. It reached an active user. So a view just after the
  lapse beats a click just before it.
- **What is a session or a purchase with no install before it?** Here, proof that the user had the
  app before the events begin. They're active and never new, no campaign has the credit, and a later
  install is a reinstall. So a clock that puts the first session before the install costs a campaign
  that user.
- **Do priorities outrank recency?** Here, yes. The order is click over view, then the higher
  priority, then the later ad. With equal priorities that's plain last click.
- **Are there refunds?** The spec has none, so a negative amount is refused.
- **May one file mix dates with times of day?** Here, yes, and a date is that day's start. So an
  install with only a date comes before that day's timed click, which then gets no credit. Such a
  file could be refused instead.
- **Is `--csv` for Excel, or for scripts too?** Here, it has no byte-order mark and ids are written as
  they are, which suits scripts. Excel may garble accents, and change ids such as 007 or an 18-digit
  campaign number. A mark, and a `'` before such ids, would stop that, but scripts would see both.
- **May a table cut a very long id?** Here, no, so every row is as wide as the widest. One id of
  30,000 characters among 30,000 users makes a 900 MB table. `--csv` has no padding.

## Rules that must always hold
1. Each purchase is credited to exactly one campaign or to none, so the totals match revenue.
2. An eligible click beats any view.
3. Reinstalling never makes someone a new user.
4. An active user is never counted as won back, and their credit can't be taken from them.
5. No campaign gets credit for an ad outside its window.
6. Every view and click gets one verdict, and a rejected one says why.
7. The order of the rows in the events file doesn't change who gets credit.

## Other rules
- A window is open from the ad's own instant until just before its end, so a 7d click doesn't count
  exactly 7 days later. A user is dormant at exactly the end of the inactivity period.
- A day is 24 hours. Times are kept to the microsecond and printed in UTC, and one with a time of day
  needs an offset.
- At one instant, ads come first, then installs, then sessions and purchases.
- An ad competes for one install or return at most, even if its window is longer than the lapse.
- Rows have no ids, so two equal purchases both count. Of two equal ads, only one can win.
- Amounts are in one currency, with at most two decimal places. A total that doesn't fit in 64 bits
  of cents is refused.
- A bad row stops the run, and so does an ad for a campaign that the policy doesn't list, unless the
  ad is after the report's time. A campaign or an amount on an event that has no use for it is a bad
  row. Other columns are ignored, but unknown fields in the policy are refused.
- User ids and campaign names are compared exactly, after spaces around a cell are dropped,
  including no-break and zero-width ones. The command refuses a campaign named `(none)` or `(all)`.
- "Users held" includes dormant users. People who only saw ads are listed by `users`, and are in no
  count of users. A pending ad isn't counted as rejected.
- Of a user's pending ads, `claims` says "can win" only of the front runner. The others are told who
  is ahead, and can win only if they outlast every better ad.
- CSV reports have no `(all)` row, and put a `'` before a cell that could run as a formula.
- An events file with no rows needs `--at`.
