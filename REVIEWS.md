# Reviews

## 2027-01-08, of a349da0 (reports on one period)

**No bug found.**

### What I tried
- All seven reports, as CSV, against a separate model in Python, on 6,000 generated policies and
  files. They had many ties, mixed offsets, month ends, caps, and a `--from` and an `--at` on each
  edge or a microsecond from it. Every row agreed. Of the reasons, it compared only "can win".
- About 100 odd inputs: amounts, times, ids, headers, quotes, policies and options, a file that's cut
  short, doubled or piped in, and a full disk. None panicked.
- Five million events with `--from`: 5 to 7 seconds and 1.7 GB for each report, with the right
  revenue. Half a million for one user, at one instant, or over 50,000 campaigns: about a second.
- The library, from another project: README.md's sample, the ends of Stet's times, and 41 periods,
  whose row counts, revenue and owed were the same as the command's.

### For the owner to decide
None of these breaks a written rule, but each could hurt a user, and the program gives no warning.
I saw each with example/policy.json. Dates are in 2026.

1. **Should a date in `--at` take in its whole day?** With a 9.99 purchase at 10:00 on April 30,
   `--from 2026-04-01 --at 2026-04-30` shows revenue of 0.00. This is the open question in NOTES.md.
2. **Should a period explain the claims that were rejected in it?** A user clicks brand-search on
   March 30 and spring-feed on April 1, and installs on April 2. March's `claims` has the first click
   as pending, and April's leaves it out, though April's statement counts Findr's claim. So neither
   month says why Findr lost, and "rejected ads" is 0 in each, but 1 for the two together. The ticket
   asks for this. An earlier `--from` shows the reason.
3. **Should repeated rows count twice?** A spring-feed click and an install, with no later use, end in
   a waived fee. With those rows in the file twice, as from overlapping exports, 2.50 is due. A
   repeated purchase is charged a share twice. A session at first launch also makes the fee due,
   which the owner has already accepted.
4. **Should a purchase with only a date come before that day's install?** With a spring-feed click on
   March 1, an install at 10:00 on March 2 and a purchase of 10.00 dated `2026-03-02`, the user
   "already had the app". Nobody is new, and the revenue goes to no campaign. README.md warns of an
   early session and of an install with only a date, which also lose the credit, but not of this.
5. **Should `1.000` be refused?** It's read as 1.00, as a purchase and as a `monthly_cap`, and `1.500`
   as 1.50, since the extra places are zeros. Where a point separates thousands, that's a thousand
   times too little. `"1,000"` is refused.
6. **Should a network's name be allowed to end in a space?** `"Findr"` and `"Findr "` get two rows in
   the statement that look alike, each with part of the figures. A campaign with such a name is refused.
7. **Is it enough that NOTES.md says a late row can change a month that's been billed?** Adding one
   March click turned March's 2.50 for Chatter into 3.00 for Findr.
8. **Should a view beat a click that's still in its window?** A click an hour before the user's lapse
   is rejected, and a view an hour after it wins their return. NOTES.md has this as a rule.
