# Reviews

## 2027-01-06, of fe05fca

Tried on the built server: odd dates, text, JSON, cursors and settings; strangers and wrong roles;
repeats with one key, at once and after a kill; 200 races of three raises; 6,000 random steps with
kills and new settings, against a separate model; data files that were removed, cut short, damaged
or replaced in use; full memory; and 120,000 pending challenges. The level never moved without a
quorum, or fell despite recent unrest that was on record and standing.

### Bug: in a full store, a raise can't get its 65th voter
- **Input:** 100 scientists, `QUORUM=60` and `STET_MEMORY=80M`. Propose `warning`, with the reason
  "Ash". File reports until the shortest gets 507, as `fill_store` in test/serve.py does. Then 5
  scientists vote against, and 60 in favor, with no `Idempotency-Key`.
- **Right answer:** the last vote carries it, as it does when there's room. NOTES.md keeps a reserve
  for voting on a raise, and asks only for a short reason and no key.
- **What it did:** that vote got 507, and so did 20 retries. The ballot stayed pending with 59 in
  favor, and the level stayed `normal`. The reserve wasn't used up, since the same scientist could
  still vote on another raise. With `QUORUM=67` and nobody against, it stops at 64 in favor.
  A restart with more memory gets past it. Only a very large observatory would meet this.

### For the owner to decide
Worst first. README.md or NOTES.md names each gap but the last two.
1. **The level can fall just after a report of unrest was refused.** At `warning`, with 120,000
   pending challenges that each had a vote, Ann voted for `normal`. Unrest then got 422 twice, and
   Bo's vote lowered the level. One scientist and one observer set that up in three minutes. The
   same followed a 507 in one of four runs under a limit on file size. NOTES.md says that nearly
   full memory allows it too, though three tries didn't show that.
2. **Slightly late reports can hold off a raise for as long as they keep coming.** Unrest from 30
   seconds ago, filed between Ann's vote and Bo's, reopened `warning` three times in a row.
3. **One token can stop everyone's reports:** about 13,000 long ones fill 80 MB. One scientist's
   20,000 repeated votes then use up the reserve, and votes on a raise get 507 until a restart.
4. **In a full store, an `Idempotency-Key` can get a vote on a raise refused,** though README.md
   advises sending one. With a key, the ninth voter and all after got 507.
5. **An old copy of the data is served without warning.** When the folder was swapped for a copy
   while in use, a raise to `warning` still carried, and a restart showed `advisory`. Writes that
   came two seconds after such a swap got 503, while `/healthz` still said `ok`.
6. **A vote for `watch` is lost when `normal` carries from `warning`,** since both were downgrades.
7. **"J. Lee" and "J.Lee" make a quorum of two,** as do "山田 太郎" and "山田太郎". NOTES.md says that
   names which differ only in spacing are refused, but a test allows such pairs on purpose.
8. **A data file that loses its last 100 bytes after a kill undoes the last change,** here from
   `warning` to `advisory`, and only the log says so. After a clean stop, the start is refused.

A real full disk couldn't be tried. On a simulated one, which refuses every write, proposing a raise
and voting on one both got 507.
