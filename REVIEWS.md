# Reviews

## 2027-01-08, of a349da0 (reports on one period)

**No bug found.**

### What I tried
- All seven reports, as CSV, against a separate model in Python, on 6,000 generated policies and
  files. They had many ties, mixed offsets, month ends, caps, and a `--from` and an `--at` on each
  edge or a microsecond from it. Every row agreed. Of the reasons, it compared only "can win".
- About 100 odd inputs: amounts, times, ids, headers, quotes, policies and options, a file that's cut
  short, doubled or piped in, and a full disk. None panicked.
- Five million events with `--from`: 5 to 7 seconds and 1.7 GB for each report, with the right
  revenue. Half a million for one user, at one instant, or over 50,000 campaigns: about a second.
- The library, from another project: README.md's sample, the ends of Stet's times, and 41 periods,
  whose row counts, revenue and owed were the same as the command's.

### For the owner to decide
None of these breaks a written rule, but each could hurt a user, and the program gives no warning.
I saw each with example/policy.json. Dates are in 2026.

1. **Should a date in `--at` take in its whole day?** With a 9.99 purchase at 10:00 on April 30,
   `--from 2026-04-01 --at 2026-04-30` shows revenue of 0.00. This is the open question in NOTES.md.
2. **Should a period explain the claims that were rejected in it?** A user clicks brand-search on
   March 30 and spring-feed on April 1, and installs on April 2. March's `claims` has the first click
   as pending, and April's leaves it out, though April's statement counts Findr's claim. So neither
   month says why Findr lost, and "rejected ads" is 0 in each, but 1 for the two together. The ticket
   asks for this. An earlier `--from` shows the reason.
3. **Should repeated rows count twice?** A spring-feed click and an install, with no later use, end in
   a waived fee. With those rows in the file twice, as from overlapping exports, 2.50 is due. A
   repeated purchase is charged a share twice. A session at first launch also makes the fee due,
   which the owner has already accepted.
4. **Should a purchase with only a date come before that day's install?** With a spring-feed click on
   March 1, an install at 10:00 on March 2 and a purchase of 10.00 dated `2026-03-02`, the user
   "already had the app". Nobody is new, and the revenue goes to no campaign. README.md warns of an
   early session and of an install with only a date, which also lose the credit, but not of this.
5. **Should `1.000` be refused?** It's read as 1.00, as a purchase and as a `monthly_cap`, and `1.500`
   as 1.50, since the extra places are zeros. Where a point separates thousands, that's a thousand
   times too little. `"1,000"` is refused.
6. **Should a network's name be allowed to end in a space?** `"Findr"` and `"Findr "` get two rows in
   the statement that look alike, each with part of the figures. A campaign with such a name is refused.
7. **Is it enough that NOTES.md says a late row can change a month that's been billed?** Adding one
   March click turned March's 2.50 for Chatter into 3.00 for Findr.
8. **Should a view beat a click that's still in its window?** A click an hour before the user's lapse
   is rejected, and a view an hour after it wins their return. NOTES.md has this as a rule.

## 2027-01-08, of 072c964 (a second look, where the first didn't)

**No bug found.**

### What I tried
- The build from before `--from` (a98a197) against this one, on 1,000 generated policies and files.
  All seven reports were the same to the byte, as tables and as CSV, and as CSV with a `--from` at
  the first event. The files had leap days, year ends, times before 1970, caps of zero and huge amounts.
- The same files billed week by week, each week from only the events up to its end. The weekly
  statements added up to the whole one, and no turn or settled charge was lost or repeated.
  Shuffling a file changed no period's rows. The 16 given cases pass too.
- About 70 odd inputs: repeated headings with byte-order marks and line breaks, the line numbers in
  their errors, repeated policy keys, other encodings, leap seconds, nanoseconds, and how odd ids and
  names are printed. Also links, a pipe that stalls, and a report fed back in. None panicked.
- Other large shapes: 300 MB with 100 unused columns, 16,384 columns, a million events with long ids
  that aren't ASCII, and one user who lapses 100,000 times. No run took 6 seconds.
- The library, with a policy and events built directly: the longest windows, an inactivity period of
  a microsecond, and the largest fee, cap and purchase together.

### For the owner to decide
As before, none of these breaks a written rule, and the program gives no warning. They use
example/policy.json unless they say otherwise. Dates are in 2026.

9. **Should a cell be allowed to run over several lines?** Take three purchases of 10.00, with an
   unused `note` column that's typed by hand as `gift`, `"` and `"`. The totals have two purchases
   and 20.00. That's valid CSV, in which the ditto marks enclose one cell, so the third row is lost
   inside a column that's ignored.
10. **Should a report warn when its time is far past the other events?** A spring-feed click on
    March 1 and an install on March 2 leave a pending fee. Add another user's session that's mistyped
    as 2062, and the first user is dormant and the fee is `waived`. `--at 2026-04-30` waives it too,
    though the file ends on March 2. CSV doesn't show the report's time.
11. **Should invisible direction marks around an id be dropped, as zero-width spaces are?** An
    install by `ann`, and a reinstall by `ann` followed by U+200E, make two new users. A table leaves
    the mark out, so `turns` shows exactly the same `ann` becoming new twice. Text that's copied from
    a Hebrew or Arabic document can have such marks.
12. **Should CSV for scripts change names?** The campaign `iOS;-brand` is written as `iOS;'-brand`,
    and `Creators,@ann` as `Creators,'@ann`. NOTES.md tells only of a `'` before a cell, which a
    base64 id such as `-aB3` gets. Either way, a script that joins on the name misses those rows.
13. **Should an inactivity period of `1m` be refused?** It's a minute, but may be meant as a month.
    With a spring-feed click, an install and a 10.00 purchase on March 1, 2 and 3, it makes the
    purchase a return that no campaign won. Chatter is owed 0.00, against 3.50 with `30d`.
14. **Should `NULL` be refused as a user, as an empty cell is?** Where an export writes it for a
    missing id, all those people are one user. One's spring-feed click and install then earn Chatter
    a fee and a share, 12.50 in all, from another's purchase of 100.00.
15. **Should a `currency` column with several values be refused?** It's ignored, so 1.00 USD and
    1500 JPY are revenue of 1501.00. NOTES.md says that there's one currency, but README.md doesn't.
