# Notes

## Open questions about the spec
None.

## Rules that must always hold
1. The level never changes without a quorum of duty scientists in favor of that very level. A ballot
   that was proposed as a raise never lowers it, and a downgrade never raises it.
2. Nobody counts twice toward a quorum, and nobody votes in another's name. Only a scientist's token
   votes, even if an observer has the same name, and a vote is dated by the server's clock.
3. Each vote that counts is from the current round of its ballot or challenge, and is in the record of
   votes. It counts until its scientist votes again or goes off duty, or the next round begins.
4. The level is never lowered while a standing report has unrest in the quiet period, however late it
   was filed. A report stands until it's dismissed, even while it's challenged.
5. A report of unrest is never refused for being dated ahead.
6. Evidence that predates a vote on a pending ballot or challenge reopens it, and the earlier votes no
   longer count. Any report of unrest, whenever it happened, does the same to each pending downgrade
   or challenge that has a vote that counts, for or against. So no vote that was cast before unrest
   was filed counts toward lowering the level or dismissing a report. Nothing else reopens either, and
   a report adds one round at most.
7. A ballot that's marked as carried had a quorum, and set the level. It ends every pending downgrade,
   and each raise that's no longer above the level. Any other raise stays pending just as it was, with
   its id, its round and its votes for and against.
8. A report stops counting only when a quorum of duty scientists carries a challenge that names it.
   That dismisses all of the challenge's reports at once, and for good. It doesn't move the level, or
   carry, end or reopen any ballot or other challenge.
9. Apart from that, a ballot or a challenge ends only when a quorum is out of reach, or its proposer
   withdraws it in the role that they opened it in. No scientist can cancel another's vote for a raise
   by withdrawing it.
10. An observer challenges only their own reports, and a report is in one pending challenge at most.
11. A ballot or a challenge that's decided never changes. Evidence and votes stay on record, exactly
    as they were accepted, and a dismissal erases nothing.
12. No request changes the quorum, the quiet period or the list of scientists. Only a start does, and
    one that's refused for its settings costs nobody a vote, and leaves every record as it was.
13. A server that can't find its observatory never shows a level. Only `FIRST_START=1` creates one,
    and it never serves, or changes an observatory that's there.

## Other rules

### Voting on a ballot or a challenge
- Opening one isn't a vote for it, and a pending one doesn't expire.
- A scientist may vote again while it's pending, and their last vote is the one that counts. A vote
  for any round but the current one gets 409 `wrong_round`.
- Votes against are no veto. It's rejected only when so many are against it that the other scientists
  can't make a quorum. Once it's rejected or withdrawn, the same level can be proposed again, or the
  same reports challenged.
- A withdrawal gets the first of these that applies: 404 `not_found`, 403 `not_the_proposer`, 409
  `decided` and 409 `has_support`. The proposer's own vote, votes against and votes that no longer
  count aren't support, and no vote keeps a downgrade or a challenge from being withdrawn. A
  challenge's proposer gets `not_the_proposer` with their token for the other role.
- After a restart with new settings, a pending one loses the votes of scientists who are no longer
  listed. A lost vote doesn't come back if its scientist does, and evidence that predates only lost
  votes reopens nothing. A new quorum or quiet period applies from its own next vote. So it takes a
  vote in favor to carry one that now has enough, and any vote ends one that's now out of reach.

### Ballots and the quiet period
- A proposal may skip levels, but can't be for the current one. `from_level` is the level that it was
  proposed from, which for a raise may no longer hold.
- A downgrade is superseded even if the one that carried went lower, so that it would now be a raise.
- The quiet period doesn't start with the proposal or the last raise, so with no recent unrest, a
  quorum can undo a raise at once. Unrest from exactly one quiet period ago no longer blocks.
- Votes that are cast on a blocked downgrade count.
- `last_unrest` and the times that downgrades are blocked until go by the standing unrest that
  happened last. `blocked_by` and `downgrades_blocked_by` name its report, or in a tie the one that
  was filed last, and are null just when the time beside them is.

### Reports and challenges
- A description or a reason is 1 to 4,000 bytes, and not blank. `observed_at` needs a time zone, and
  can't be before the year 0.
- Evidence that happened at the very instant of a vote doesn't predate it. A ballot or a challenge
  that's reopened names the evidence in `reopened_by`.
- A challenge's reports have to be different, and needn't be of unrest. A refusal is the first of
  these that applies to any of the ids: 400, 404 `not_found`, 403 `not_your_report`, 409
  `already_dismissed` and 409 `already_challenged`. A challenge doesn't wait for quiet.
- Votes that a report cleared don't come back when it's dismissed, and a downgrade that the dismissal
  unblocks still needs one more vote in favor.
- If a report was dismissed by mistake, an observer files it again, and that counts like any new one.

### Starting
- The server won't start if the quorum is more than the number of scientists, the quiet period is
  zero or over 1,000 years, a token is in both lists, or two scientists' names differ only in case,
  spaces, the width of their letters or invisible characters. Spaces count for nothing, and i, I, ı
  and İ are one letter, but accents make two names. Names are saved and shown as they're given.
- A first start needs no free port. It's refused if `DATA_THERE=1` is set and the folder has no store,
  since that setting says that the data should be there.
- A first start that finds an observatory leaves its records as they were, but opening the store
  rewrites its files. If a server has them open, the start exits with 3.
- An ordinary start that finds no store creates no folder or file.
