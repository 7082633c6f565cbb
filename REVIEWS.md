# Reviews

## 2027-01-06, of fe05fca

Tried on the built server: odd dates, text, JSON, cursors and settings; strangers and wrong roles;
repeats with one key, at once and after a kill; 200 races of three raises; 6,000 random steps with
kills and new settings, against a separate model; data files that were removed, cut short, damaged
or replaced in use; full memory; and 120,000 pending challenges. The level never moved without a
quorum, or fell despite recent unrest that was on record and standing.

### Bug: in a full store, a raise can't get its 65th voter
- **Input:** 100 scientists, `QUORUM=60` and `STET_MEMORY=80M`. Propose `warning`, with the reason
  "Ash". File reports until the shortest gets 507, as `fill_store` in test/serve.py does. Then 5
  scientists vote against, and 60 in favor, with no `Idempotency-Key`.
- **Right answer:** the last vote carries it, as it does when there's room. NOTES.md keeps a reserve
  for voting on a raise, and asks only for a short reason and no key.
- **What it did:** that vote got 507, and so did 20 retries. The ballot stayed pending with 59 in
  favor, and the level stayed `normal`. The reserve wasn't used up, since the same scientist could
  still vote on another raise. With `QUORUM=67` and nobody against, it stops at 64 in favor.
  A restart with more memory gets past it. Only a very large observatory would meet this.

### For the owner to decide
Worst first. README.md or NOTES.md names each gap but the last two.
1. **The level can fall just after a report of unrest was refused.** At `warning`, with 120,000
   pending challenges that each had a vote, Ann voted for `normal`. Unrest then got 422 twice, and
   Bo's vote lowered the level. One scientist and one observer set that up in three minutes. The
   same followed a 507 in one of four runs under a limit on file size. NOTES.md says that nearly
   full memory allows it too, though three tries didn't show that.
2. **Slightly late reports can hold off a raise for as long as they keep coming.** Unrest from 30
   seconds ago, filed between Ann's vote and Bo's, reopened `warning` three times in a row.
3. **One token can stop everyone's reports:** about 13,000 long ones fill 80 MB. One scientist's
   20,000 repeated votes then use up the reserve, and votes on a raise get 507 until a restart.
4. **In a full store, an `Idempotency-Key` can get a vote on a raise refused,** though README.md
   advises sending one. With a key, the ninth voter and all after got 507.
5. **An old copy of the data is served without warning.** When the folder was swapped for a copy
   while in use, a raise to `warning` still carried, and a restart showed `advisory`. Writes that
   came two seconds after such a swap got 503, while `/healthz` still said `ok`.
6. **A vote for `watch` is lost when `normal` carries from `warning`,** since both were downgrades.
7. **"J. Lee" and "J.Lee" make a quorum of two,** as do "山田 太郎" and "山田太郎". NOTES.md says that
   names which differ only in spacing are refused, but a test allows such pairs on purpose.
8. **A data file that loses its last 100 bytes after a kill undoes the last change,** here from
   `warning` to `advisory`, and only the log says so. After a clean stop, the start is refused.

A real full disk couldn't be tried. On a simulated one, which refuses every write, proposing a raise
and voting on one both got 507.

## 2027-01-06, a second review, of 9100dd8

The code is the same, so the findings above still stand. Tried on the built server: failed starts
with the runtime's own settings; names in other alphabets; a scientist going off duty with votes on
130,000 challenges, or on 20,000 in a full store; repeated restarts of a full store, and raises with
the longest reasons in one; withdrawals just short of a quorum; one key in both roles, or after a
new round; evidence a microsecond either side of a vote; paging during writes; SIGTERM under load;
and a linked data folder, also with a second server. Clock changes were tried in simulation.
Both bugs are small, and take a mistake by the operator.

### Bug: one name in two cases can make a quorum, if it has a Turkish ı or İ
- **Input:** `SCIENTIST_TOKENS=Yılmaz:ann-0123456789abcdef,YILMAZ:bo-0123456789abcdef` and
  `QUORUM=2`. Propose `warning`, and vote in favor with each token.
- **Right answer:** the start exits with 2, as it does for "Yilmaz" and "YILMAZ". NOTES.md says that
  the server won't start if two names differ only in case, and "YILMAZ" is "Yılmaz" in capitals.
- **What it did:** it started, counted both votes, and set the level to `warning`. So it did for
  "ipek" and "İPEK".

### Bug: a start that's refused for a bad `STET_CORES` still drops votes
- **Input:** with Ann, Bo and Cy and `QUORUM=2`, propose `warning`, have Cy vote in favor, and stop
  the server. Start it with only Ann and Bo, and `STET_CORES=auto` (or `1.5`). It exits with 2, says
  that the value is invalid, and serves nothing. Start with the first settings, and have Ann vote in
  favor.
- **Right answer:** Cy's vote still counts, and Ann's carries the raise, as when the bad setting is
  `STET_MEMORY=lots`. README.md says that a start with a bad setting drops no vote.
- **What it did:** the ballot had no votes, though Cy's was still in its record. Ann's left it
  pending, and the level stayed `normal`.

### For the owner to decide
Worst first. Each follows from README.md or NOTES.md, except the last.
1. **A proposer can hold off a raise alone.** Cy proposed `warning`, Ann voted for it, and Cy
   withdrew it before Bo's vote, three times in a row. Ann's vote was lost each time, and her own
   proposal got 409 `already_proposed` while Cy's was pending.
2. **A clock that's over five minutes out turns real unrest away, and the level can then fall.**
   Unrest from an observer whose clock was six minutes fast got 400 `in_future`, and the next vote
   took `warning` to `normal`. The same happened to a true time with the server ten minutes slow.
3. **Nothing stops a vote after the server's clock jumps.** With it 25 hours ahead and a quiet period
   of 24, `warning` fell to `normal` just after unrest, and stayed there once the clock was put
   right. With it two minutes back, a calm report from ten seconds before a vote reopened nothing.
4. **An observer can hold off the dismissal of their own report.** Olga challenged a mistaken report
   together with a true one. Ann's challenge of just the mistaken one got 409 `already_challenged`,
   and Olga withdrew hers one vote short of a quorum.
5. **Evidence of any age reopens a raise.** A report of no unrest from 1980 cleared the votes for
   `warning`.
6. **When memory is short, clients get two errors that README.md doesn't mention.** With
   `STET_MEMORY=80M` over half used, retrying a 3,000-byte report with its key got 409
   `already_done`, though the report was saved, once. With it full, a page of 200 long reports got
   503, while the default page of 50 worked.
