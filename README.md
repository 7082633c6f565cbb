# Alert Level Ballot

An HTTP service that sets a volcano's public alert level. Observers file evidence, and duty
scientists propose a level and vote on it. The levels are `normal` (where it starts), `advisory`,
`watch` and `warning`.

- **A raise** carries with the vote that makes a quorum in favor. While another scientist's vote in
  favor counts on it, its proposer can't withdraw it, and gets 409 `has_support`.
- **A downgrade** also needs the quiet period that ends at that moment to be free of unrest. Until
  then it stays pending and shows `blocked_until`. After that, one more vote in favor carries it,
  even a repeated one.
- **Late evidence** of any kind that predates a vote on a pending ballot starts a new `round`, and
  everyone has to vote again. It never alters a decided ballot.
- **Any report of unrest** also starts a new round on each pending downgrade that has a vote,
  whenever the unrest happened.
- **A report may be dated up to five minutes ahead,** to allow for a fast clock. Unrest that's dated
  further ahead is filed as having happened when it arrived, and the observer's time isn't kept. A
  report of no unrest that far ahead gets 400 `in_future`.
- **Competing proposals** run side by side, one for each level. When one carries, each raise to a
  higher level stays pending, with its votes. The rest are superseded: every downgrade, and any raise
  that the level has now passed.
- **A mistaken report can be challenged,** by a scientist or by the observer who filed it. A quorum
  in favor dismisses it for good, and it then no longer counts toward the quiet period. Evidence
  reopens a challenge just as it does a downgrade. A blocked ballot names its report in `blocked_by`.

NOTES.md has the finer rules.

## Running it

    stet build
    export OBSERVER_TOKENS=olga:olga-example-token
    export SCIENTIST_TOKENS=ann:ann-example-token,bo:bo-example-token,cy:cy-example-token
    export QUORUM=2 QUIET_PERIOD=72h
    FIRST_START=1 tmp/main   # only once: creates the observatory, and exits
    tmp/main

Those four settings are required, and are read at each start. Tokens are `name:token` pairs, and
real ones should be random, as from `openssl rand -hex 16`. `HOST` and `PORT` default to
127.0.0.1:8080, and `DATA` to the folder data/. Behind a proxy, list its public names in `HOSTS`.

**A start that finds no observatory in `DATA` serves nothing,** and exits with 2. `FIRST_START=1`
creates one at `normal` and exits without serving. Where there's one already, it changes nothing
and exits with 2. Data from an earlier version needs no such step. There's no need for
`DATA_THERE=1`, though the first start's log suggests it, and it does an ordinary start no harm.

The records are held in memory as well as on disk, so keep them under half of `STET_MEMORY`, which
defaults to the container's or the machine's.

In another terminal, report unrest and raise the level:

    as() { curl -s -H "Authorization: Bearer $1-example-token" "127.0.0.1:8080$2" --json "$3"; }
    as olga /evidence '{"description":"Ash plume","unrest":true,"observed_at":"2027-01-05T22:10:00Z"}'
    id=$(as ann /ballots '{"level":"watch","reason":"Ash and tremor"}' | cut -d '"' -f 4)
    as ann /ballots/$id/votes '{"round":1,"in_favor":true}'
    as bo /ballots/$id/votes '{"round":1,"in_favor":true}'
    curl -s 127.0.0.1:8080/level

## Routes

| Route | Who | What |
|-|-|-|
| `GET /level` | anyone | The level, and since when |
| `GET /healthz` | anyone | Whether the server is up |
| `GET /policy` | any token | The scientists, the quorum, the quiet period, the last standing unrest, and what blocks downgrades |
| `POST /evidence` | observer | Files `description`, `unrest` and `observed_at` |
| `GET /evidence`, `/evidence/:id` | any token | The evidence, with `challenged_by` and `dismissed_by` |
| `POST /ballots` | scientist | Proposes a `level`, with a `reason` |
| `GET /ballots`, `/ballots/pending`, `/ballots/:id` | any token | Ballots, with the votes that count |
| `POST /ballots/:id/votes` | scientist | Votes, with `in_favor` and the ballot's `round` |
| `GET /ballots/:id/votes` | any token | Every vote cast, including those that no longer count |
| `POST /ballots/:id/withdraw` | its proposer | Ends a pending ballot, unless it's a raise that another scientist is for |
| `POST /challenges` | scientist, or the reports' observer | Challenges `evidence`, a list of 1 to 200 report ids, with a `reason` |
| `GET /challenges`, `/challenges/pending`, `/challenges/:id` | any token | Challenges, with the votes that count |
| `POST /challenges/:id/votes` | scientist | Votes, as on a ballot |
| `GET /challenges/:id/votes` | any token | Every vote cast on it |
| `POST /challenges/:id/withdraw` | its proposer, in the same role | Ends a pending challenge |

A ballot's `status` is `pending`, `carried`, `rejected`, `superseded` or `withdrawn`, and so is a
challenge's, except that nothing supersedes one. Lists put the newest first. All but the pending
ballots come in pages: pass `?limit=` (up to 200), and a page's `next` as `?from=`. An error is
`{"error": code, "message": …}`. To retry a write safely, send an `Idempotency-Key` header.

## Limits

- Idempotency keys belong to a name, across both of its roles, so clients should draw them at
  random.
- A `from` that isn't a page's `next` gives the first page.
- Look-alike letters from different alphabets make two names.
- A report reopens all of its stale challenges in one change, which takes about a quarter of a second
  for 20,000. If some 75,000 pending challenges all have votes, a report that would reopen them gets
  422 until some are decided. Challenges with no votes cost a report nothing.
- In a full store, a raise takes up to 128 voters in a round, for and against, while the reserve
  lasts. The 129th gets 507, and so may the 65th if their name is over 96 bytes. So may a vote with an
  `Idempotency-Key`, or a proposal whose reason is over about 1,000 bytes. A restart with a higher
  `STET_MEMORY` lifts these limits.
- Once this version has served data with a ballot or a challenge in it, earlier versions won't start
  on that data, so back it up before you upgrade.

## What's proved, and what isn't

**Proved** of the stored data, for every route:
- No request changes the quorum, the quiet period or the list of scientists.
- The level changes only when a pending ballot for that level carries, with a quorum of current
  scientists in favor. Every ballot that's marked as carried had that quorum, and set the level.
- The level is never lowered while a standing report has unrest that happened in the quiet period,
  whenever it was reported. The unrest that blocks a downgrade is always from a standing report.
- A report is dismissed only when a pending challenge that names it carries, with a quorum of
  current scientists in favor. That dismisses all of the challenge's reports, and is final.
- A ballot or a challenge counts one vote for each name. Only a duty scientist who's signed in as a
  scientist, under that name, can cast it, and it's dated by the server's clock.
- Each vote that counts is from the current round, and is in the record of votes. It stays until its
  scientist votes again or goes off duty, or the next round begins.
- New evidence leaves no pending ballot or challenge with a vote that it predates, and a new report
  of unrest leaves no vote at all on a pending downgrade or challenge. So no vote that was cast
  before that report counts toward lowering the level, or dismissing anything.
- Nothing else reopens a ballot or a challenge. A report adds one round at most, which starts with no
  votes.
- A ballot is rejected only when a quorum is out of reach, superseded only when another carries,
  and withdrawn only by its proposer. So is a challenge, except that it's never superseded, and its
  proposer has to have the role that they opened it in.
- A raise is never withdrawn while another scientist's vote in favor counts on it.
- When a ballot carries, each pending raise to a higher level stays exactly as it was, so none of its
  votes is lost. No other ballot stays pending.
- A ballot that was proposed as a raise never lowers the level, and a downgrade never raises it.
- An observer challenges only their own reports, and a report is in one pending challenge at most.
- Reports, proposals and challenges name their caller, who has the right role, and the time that they
  arrived. No report is dated more than five minutes ahead.
- Decided ballots and challenges, what was proposed and the record of votes are never edited or
  removed. Nor is a report, except to mark it as dismissed.

**Proved** of the functions that do a request's work, or a start's. That a route does call its
function, and what it replies, are only tested.
- A duty scientist's vote in a pending ballot's current round is accepted and recorded. Only a
  missing quorum, or recent unrest before a downgrade, keeps a vote in favor from carrying it.
- A vote leaves its ballot pending only if a quorum is still within reach.
- Any level but the current one can be proposed unless it has a pending ballot, and a proposer can
  withdraw a pending ballot unless it's a raise with another scientist's vote in favor.
- Filing evidence records it, and doesn't move the level. An observer's report of unrest is never
  refused for being dated ahead. A report keeps its own time unless that's over five minutes ahead,
  and then unrest gets the time that it arrived.
- A vote is recorded on no other ballot, and proposing or withdrawing casts none.
- A standing report whose `challenged_by` is null can be challenged, by a scientist or its observer.
  That it's null whenever no pending challenge names the report, as after a rejection, is only tested.
- Opening a challenge casts no vote, and its proposer can withdraw it while it's pending.
- A duty scientist's vote in a pending challenge's current round is accepted and recorded, and only a
  missing quorum keeps a vote in favor from carrying it. It leaves the challenge pending only if a
  quorum is within reach, and never changes the level, a ballot or another challenge.
- The functions that vote, propose, challenge, withdraw and file evidence are each called by just
  their own route, which passes on the request's id and fields as they were parsed.
- The function that opens a full store's reserve to a ballot never does so for a downgrade. That
  nothing else opens it to a downgrade is only tested, for a vote.
- The answer that's prepared for `GET /level` has the stored level.
- Settings that are accepted have a quorum that the scientists can reach, and a quiet period above
  zero. A start saves that very quorum and quiet period.
- An ordinary start saves its settings only in a store that already has scientists, and a first start
  only in one that has none. Nothing is served until a save has succeeded, or with `FIRST_START=1`.

**Where the proofs stop:**
- They assume that the store library works, and that sign-in gives a caller's true name and role.
- They count names, and not people.
- They say nothing of a call that panics, which saves nothing.
- A valid request can still be refused by the store, as when it's full. A report of unrest that's
  refused blocks nothing and reopens nothing, so the level can still be lowered after it.
- Those about the level, dismissals, outcomes and the votes that count assume that this version wrote
  all of the data. Nothing checks the rows that are already there when the server starts. In
  particular, unrest that an earlier version filed may have left votes on a pending downgrade, and
  those still count.

**Checked at run time:** each change is also tested against the first list before it's saved. That
test trusts the stored time of the last unrest, which only the proofs tie to the reports. That no
ballot stays pending when it should be superseded is also left to the proofs.

**Only tested:**
- Which name and role a token has, and that someone without a token learns nothing of the evidence
  or the pending ballots.
- That the stored scientists are those with tokens, that two names which read the same are refused,
  and that a start with a busy port or a bad setting, even one of the runtime's, changes no record.
- That a store has scientists just when it's an observatory, even one that an earlier version saved.
  Also what a start says, its exit code, and that a first start which is cut short can be run again.
- The JSON that comes in and goes out, including which report `blocked_by` names, and which refusal a
  challenge gets when several apply.
- That the level can still be raised once reports have filled the memory, even by a raise that has
  outlasted another ballot or has 128 voters. Also that a downgrade can't then be voted on, and that
  challenges can't be opened, voted on or withdrawn. None of that is tested on a full disk.
- That ballots and challenges which an earlier version saved are read with their votes.
- What happens in races, crashes and disk faults.

The state and the whole server are also compared with a plain model (src/model.tests), on generated
steps. Those have one to four scientists under any quorum, restarts with new settings, votes for
the wrong round, reports that are late or dated ahead, and challenges that overlap.

**Trusted:** the machine's clock, the times that observers give, that the operator gives each person
just one name, and that `DATA` doesn't name some other observatory, such as an old copy.
