# Notes

## Open questions about the spec
None.

## Rules that must always hold
1. The level never changes without a quorum of duty scientists in favor of that very level.
2. Nobody counts twice toward a quorum, and nobody votes in another's name.
3. The level is never lowered if unrest happened during the quiet period, however late it was
   reported.
4. Evidence that predates a vote on a pending ballot reopens that ballot, and the earlier votes no
   longer count. Any report of unrest, whenever it happened, does the same to each pending downgrade
   that has a vote that counts, for or against. So no vote that was cast before unrest was filed
   counts toward lowering the level. Nothing else reopens a ballot, and a report adds one round at
   most.
5. A ballot that's decided never changes.
6. Evidence and votes stay on record, exactly as they were accepted.
7. No request changes the quorum, the quiet period or the list of scientists. Only a start does.
8. Only a scientist's token votes, even if an observer has the same name, and a vote is dated by the
   server's clock.
9. Each vote that counts is from its ballot's current round, and is in the record of votes. It counts
   until its scientist votes again or goes off duty, or the ballot reopens.
10. A ballot that's marked as carried had a quorum, and set the level. Otherwise a ballot ends only
    when a quorum is out of reach, another ballot carries, or its proposer withdraws it.
11. A server that can't find its observatory never shows a level. Only `FIRST_START=1` creates one,
    and it never serves, or changes an observatory that's there.

## Other rules
- Proposing a level isn't a vote for it. A proposal may skip levels, but can't be for the current one.
- A scientist may vote again while a ballot is pending, and their last vote is the one that counts.
- Votes against are no veto. A ballot is rejected only when so many are against it that the other
  scientists can't make a quorum. The same level can then be proposed again.
- A pending ballot doesn't expire.
- Late evidence reopens a raise too, even if it's of unrest. So in a busy crisis, scientists have to
  reach a quorum between two late reports.
- The quiet period is the stretch of time that ends at the downgrade. It doesn't start with the
  proposal or the last raise, so with no recent unrest, a quorum can undo a raise at once.
- A downgrade with no votes keeps its round when unrest is filed. Votes that are cast after the
  report count, even while the downgrade is blocked.
- A report reopens ballots only as it's filed. A start reopens none, so a ballot that an earlier
  version saved keeps its votes, even those from before unrest that's already on record.
- Evidence that happened at the very instant of a vote doesn't predate it. Unrest that happened
  exactly one quiet period ago no longer blocks.
- A vote for any round but the current one gets 409 `wrong_round`. A reopened ballot names the
  evidence in `reopened_by`.
- `observed_at` needs a time zone. It may be any time since the year 0, or up to five minutes ahead,
  to allow for a fast clock. A report can't be corrected or retracted.
- A description or a reason is 1 to 4,000 bytes, and not blank.
- There's no quota, since one could turn away real unrest. The record only grows, and it's in memory,
  so one token can fill it (about 40,000 of the longest reports for each 256 MB). Everyone's reports
  are then refused until the operator raises `STET_MEMORY`. Just short of that, a long report of
  unrest can be refused while a downgrade's votes still fit.
- When the store is full, writes get 507. A small reserve is kept for proposing a raise and voting on
  one, and never for a downgrade. It takes only small changes, so after a 507, try again with a
  reason of a few lines, and no `Idempotency-Key`.
- A scientist's token can't file evidence. Someone who does both jobs gets a token in each list.
- The server won't start if the quorum is more than the number of scientists, the quiet period is
  zero or over 1,000 years, a token is in both lists, or two scientists' names differ only in case,
  spacing, the width of their letters or invisible characters.
- A first start needs no free port. It's refused if `DATA_THERE=1` is set and the folder has no store,
  since that setting says that the data should be there. One that's cut short can be run again.
- A first start that finds an observatory leaves its records as they were, but opening the store
  rewrites its files. If a server has them open, the start exits with 3.
- An ordinary start that finds no store creates no folder or file.
- After a restart with new settings, pending ballots lose the votes of scientists who are no longer
  listed, and follow the new quorum and quiet period from their next vote. A lost vote doesn't
  come back if its scientist does, and evidence that predates only lost votes reopens nothing.
- After a restart with a higher quorum, a ballot that's out of reach ends at its next vote.
