# Notes

## Open questions about the spec
None.

## Rules that must always hold
1. The level never changes without a quorum of duty scientists in favor of that very level.
2. Nobody counts twice toward a quorum, and nobody votes in another's name.
3. The level is never lowered while a standing report has unrest in the quiet period, however late it
   was filed. A report stands until it's dismissed, even while it's challenged.
4. Evidence that predates a vote on a pending ballot reopens that ballot, and the earlier votes no
   longer count. Any report of unrest, whenever it happened, does the same to each pending downgrade
   that has a vote that counts, for or against. So no vote that was cast before unrest was filed
   counts toward lowering the level. Nothing else reopens a ballot, and a report adds one round at
   most.
5. A ballot or a challenge that's decided never changes.
6. Evidence and votes stay on record, exactly as they were accepted. A dismissal erases nothing.
7. No request changes the quorum, the quiet period or the list of scientists. Only a start does.
8. Only a scientist's token votes, even if an observer has the same name, and a vote is dated by the
   server's clock.
9. Each vote that counts is from the current round of its ballot or challenge, and is in the record of
   votes. It counts until its scientist votes again or goes off duty, or the next round begins.
10. A ballot that's marked as carried had a quorum, and set the level. Otherwise a ballot ends only
    when a quorum is out of reach, its proposer withdraws it, or another ballot carries. That last
    ends every downgrade, and a raise only if it's no longer above the level.
11. A server that can't find its observatory never shows a level. Only `FIRST_START=1` creates one,
    and it never serves, or changes an observatory that's there.
12. A report stops counting only when a quorum of duty scientists, each counted once, votes to dismiss
    that very report, with no unrest filed since those votes. So evidence reopens a pending challenge
    exactly when it would reopen a pending downgrade with the same votes.
13. A challenge that carries dismisses all of its reports at once, and for good. Otherwise it ends
    only when a quorum is out of reach, or its proposer withdraws it in the role that they opened it
    in.
14. A dismissal doesn't move the level, or carry, end or reopen any ballot or other challenge.
15. An observer challenges only their own reports, and a report is in one pending challenge at most.
16. A vote to raise the level is never lost because a ballot for a lower level carried first. The raise
    stays pending just as it was, with its id, its round and its votes for and against.
17. A ballot that was proposed as a raise never lowers the level, and a downgrade never raises it.
18. A report of unrest is never refused for being dated ahead.
19. No scientist can cancel another's vote for a raise by withdrawing it.
20. A start that's refused for its settings costs nobody a vote, and leaves every record as it was.

## Other rules
- Proposing a level isn't a vote for it. A proposal may skip levels, but can't be for the current one.
- A scientist may vote again while a ballot is pending, and their last vote is the one that counts.
- Votes against are no veto. A ballot is rejected only when so many are against it that the other
  scientists can't make a quorum. The same level can then be proposed again.
- A pending ballot doesn't expire.
- A withdrawal gets 409 `has_support` only if it has none of 404 `not_found`, 403 `not_the_proposer`
  and 409 `decided`. The proposer's own vote, votes against and votes that no longer count aren't
  support, and no vote keeps a pending downgrade or challenge from being withdrawn.
- `from_level` is the level that a ballot was proposed from, which for a raise may no longer hold.
- A raise that outlasts another ballot carries only with a vote in favor of its own, even if a restart
  has lowered the quorum to the votes that it has.
- A raise that the level has passed is superseded, and going down to its level takes a new proposal.
- A downgrade is superseded even if the one that carried went lower, so that it would now be a raise.
- Late evidence reopens a raise too, even if it's of unrest. So in a busy crisis, scientists have to
  reach a quorum between two late reports.
- The quiet period is the stretch of time that ends at the downgrade. It doesn't start with the
  proposal or the last raise, so with no recent unrest, a quorum can undo a raise at once.
- A downgrade with no votes keeps its round when unrest is filed. Votes that are cast after the
  report count, even while the downgrade is blocked.
- A report reopens ballots only as it's filed. A start reopens none, so a ballot that an earlier
  version saved keeps its votes, even those from before unrest that's already on record.
- Evidence that happened at the very instant of a vote doesn't predate it. Unrest that happened
  exactly one quiet period ago no longer blocks.
- A vote for any round but the current one gets 409 `wrong_round`. A reopened ballot names the
  evidence in `reopened_by`.
- `observed_at` needs a time zone, and can't be before the year 0. A report can't be edited. If it was
  dismissed by mistake, an observer files it again, and that counts like any new report.
- A description or a reason is 1 to 4,000 bytes, and not blank.
- There's no quota, since one could turn away real unrest. The record only grows, and it's in memory,
  so one token can fill it (about 40,000 of the longest reports for each 256 MB). Everyone's reports
  are then refused until the operator raises `STET_MEMORY`. Just short of that, a long report of
  unrest can be refused while a downgrade's votes still fit.
- When the store is full, writes get 507. A small reserve is kept for proposing a raise and voting on
  one, and never for a downgrade or a challenge. It takes only small changes, so after a 507, try
  again with a reason of a few lines, and no `Idempotency-Key`.
- A scientist's token can't file evidence. Someone who does both jobs gets a token in each list.
- The server won't start if the quorum is more than the number of scientists, the quiet period is
  zero or over 1,000 years, a token is in both lists, or two scientists' names differ only in case,
  spaces, the width of their letters or invisible characters. Spaces count for nothing, and i, I, ı
  and İ are one letter, but accents make two names. Names are saved and shown as they're given.
- A first start needs no free port. It's refused if `DATA_THERE=1` is set and the folder has no store,
  since that setting says that the data should be there. One that's cut short can be run again.
- A first start that finds an observatory leaves its records as they were, but opening the store
  rewrites its files. If a server has them open, the start exits with 3.
- An ordinary start that finds no store creates no folder or file.
- After a restart with new settings, pending ballots and challenges lose the votes of scientists who
  are no longer listed, and follow the new quorum and quiet period from their next vote. A lost vote
  doesn't come back if its scientist does, and evidence that predates only lost votes reopens nothing.
- After a restart with a higher quorum, a ballot or a challenge that's out of reach ends at its next
  vote.
- A challenge names 1 to 200 different reports, of unrest or not. Opening one isn't a vote. A refusal
  is the first of these that applies to any of the ids: 400, 404 `not_found`, 403 `not_your_report`,
  409 `already_dismissed` and 409 `already_challenged`.
- Votes on a challenge are counted as a ballot's are, with no wait for quiet. Nothing supersedes a
  challenge, and it doesn't expire. Once it's rejected or withdrawn, its reports can be challenged
  again.
- Anyone else who tries to withdraw a challenge gets 403 `not_the_proposer`, and so does its proposer
  with their token for the other role.
- Votes that a report cleared don't come back when it's dismissed, and a downgrade that the dismissal
  unblocks still needs one more vote in favor.
- `last_unrest` and the times that downgrades are blocked until go by the standing unrest that
  happened last. `blocked_by` and `downgrades_blocked_by` name its report, or in a tie the one that
  was filed last, and are null just when the time beside them is.
