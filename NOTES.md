# Notes

## Open questions about the spec
- **Who gets a user who comes back with no eligible ad?** Here, no campaign: the old credit ends at
  the return. Some attribution vendors leave it with the earlier campaign, which would raise that
  campaign's revenue.
- **Can an ad that was shown just before the user went dormant win them back?** Here, no, even if
  its window is still open when they return. It reached an active user.
- **What is a session or a purchase with no install before it?** Here, proof that the user had the
  app before the events begin. They're active and never new, no campaign has the credit, and a later
  install is a reinstall. So a clock that puts the first session before the install costs a campaign
  that user.
- **Do priorities outrank recency?** Here, yes. The order is click over view, then the higher
  priority, then the later ad. With equal priorities that's plain last click.
- **Are there refunds?** The spec has none, so a negative amount is refused.

## Rules that must always hold
1. Each purchase is credited to exactly one campaign or to none, so the totals match revenue.
2. An eligible click beats any view.
3. Reinstalling never makes someone a new user.
4. An active user is never counted as won back, and their credit can't be taken from them.
5. No campaign gets credit for an ad outside its window.
6. Every view and click gets one verdict, and a rejected one says why.
7. The order of the rows in the events file doesn't change who gets credit.
