# Notes

## Open questions about the spec
- **Can a stream of late reports hold up a raise?** The spec says that any evidence which predates a
  vote reopens the ballot, so it does, even when the report is of unrest and the ballot is to raise
  the level. In a busy crisis, scientists then have to reach a quorum between two late reports.
  Should unrest leave the votes for a raise standing?
- **When does the quiet period run?** We take it to be the stretch of time that ends at the moment
  of the downgrade. It doesn't start with the proposal or with the last raise, so with no recent
  unrest on record, a quorum can lower the level at once.
- **Should unrest that happens after a vote cancel that vote?** It doesn't predate the vote, so here
  it only blocks the downgrade. To be safe, a blocked downgrade never carries by itself: once the
  quiet period is over, it takes one more vote in favor, which may be a repeated one.

## Rules that must always hold
1. The level never changes without a quorum of duty scientists in favor of that very level.
2. Nobody counts twice toward a quorum, and nobody votes in another's name.
3. The level is never lowered if unrest happened during the quiet period, however late it was
   reported.
4. Evidence that predates a vote on a pending ballot reopens that ballot, and the earlier votes no
   longer count.
5. A ballot that's decided never changes.
6. Evidence and votes stay on record, exactly as they were accepted.
