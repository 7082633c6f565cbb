# Alert Level Ballot

This is an HTTP service with which a volcano observatory sets its public alert level. The levels are
`normal`, where it starts, and then `advisory`, `watch` and `warning`.

Observers file reports of what they saw, when it happened and whether it signals unrest. Duty
scientists propose a level, which opens a ballot, and then vote on it. A ballot carries only with a
**quorum**, which is the number of scientists who have to be in favor. That's all that a raise needs.
A downgrade also needs a **quiet period**, which is a stretch of time with no unrest. The observatory
chooses both.

## Running it

Build the server, create an observatory with one observer and three scientists, and serve it:

    stet build
    export OBSERVER_TOKENS=olga:olga-example-token
    export SCIENTIST_TOKENS=ann:ann-example-token,bo:bo-example-token,cy:cy-example-token
    export QUORUM=2 QUIET_PERIOD=72h
    FIRST_START=1 tmp/main   # Run this only once. It creates the observatory, and exits.
    tmp/main

In another terminal, Olga reports unrest, Ann proposes `watch`, and Ann and Bo vote in favor. The
last line asks for the level, which anyone may do.

    post() { curl -s -H "Authorization: Bearer $1-example-token" "127.0.0.1:8080$2" --json "$3"; }
    field() { grep -o "\"$1\":\"[^\"]*" | cut -d '"' -f 4; }
    report='{"description":"Ash plume","unrest":true,"observed_at":"2027-01-05T22:10:00Z"}'
    post olga /evidence "$report" | field description
    id=$(post ann /ballots '{"level":"watch","reason":"Ash and tremor"}' | field id)
    post ann /ballots/$id/votes '{"round":1,"in_favor":true}' | field status
    post bo /ballots/$id/votes '{"round":1,"in_favor":true}' | field status
    curl -s 127.0.0.1:8080/level | field level

Ann's vote leaves the ballot pending, and Bo's makes the quorum, so that prints:

    Ash plume
    pending
    carried
    watch

### Settings

The four settings that the example exports are required, and are read at each start. Tokens are
`name:token` pairs, and real ones should be random, as from `openssl rand -hex 16`. Someone who does
both jobs needs a token in each list. `HOST` and `PORT` default to 127.0.0.1:8080, and `DATA` to the
folder data/. Behind a proxy, list its public names in `HOSTS`.

A start that finds no observatory in `DATA` serves nothing, and exits with 2. `FIRST_START=1` creates
one at `normal` and exits without serving. Where there's one already, it changes nothing and exits
with 2. Data from an earlier version needs no such step. There's no need for `DATA_THERE=1`, though
the first start's log suggests it, and it does an ordinary start no harm.

The records are held in memory as well as on disk, so keep them under half of `STET_MEMORY`, which
defaults to the container's or the machine's.

## How the level is decided

- **A raise carries with the vote that makes a quorum in favor.** While another scientist's vote in
  favor counts on it, its proposer can't withdraw it, and gets 409 `has_support`.
- **A downgrade also waits for quiet.** The quiet period that ends at that moment has to be free of
  unrest. Until it is, the ballot stays pending, shows `blocked_until`, and names the report in
  `blocked_by`. After that, one more vote in favor carries it, even a repeated one.
- **Late evidence reopens a ballot.** If a report of any kind happened before a vote on a pending
  ballot, the ballot starts a new `round`, and everyone has to vote again. Evidence never alters a
  decided ballot.
- **Any report of unrest reopens each pending downgrade that has a vote,** whenever the unrest
  happened.
- **A report may be dated up to five minutes ahead,** to allow for a fast clock. Unrest that's dated
  further ahead is filed as having happened when it arrived, and the observer's time isn't kept. A
  report of no unrest that far ahead gets 400 `in_future`.
- **Competing proposals run side by side,** one for each level. When one carries, each raise to a
  higher level stays pending, with its votes. Every downgrade is superseded, and so is any raise that
  the level has now passed.
- **A mistaken report can be challenged,** by a scientist or by the observer who filed it. Scientists
  vote on the challenge, and a quorum in favor dismisses the report for good. A report that hasn't
  been dismissed is **standing**, and only standing reports count against the quiet period. Evidence
  reopens a challenge just as it does a downgrade.

NOTES.md has the finer rules.

## Routes

| Route | Who | What |
|-|-|-|
| `GET /level` | anyone | The level, and since when |
| `GET /healthz` | anyone | Whether the server is up |
| `GET /policy` | any token | The scientists, the quorum, the quiet period, the last standing unrest, and what blocks downgrades |
| `POST /evidence` | observer | Files `description`, `unrest` and `observed_at` |
| `GET /evidence`, `/evidence/:id` | any token | The evidence, with `challenged_by` and `dismissed_by` |
| `POST /ballots` | scientist | Proposes a `level`, with a `reason` |
| `GET /ballots`, `/ballots/pending`, `/ballots/:id` | any token | Ballots, with the votes that count |
| `POST /ballots/:id/votes` | scientist | Votes, with `in_favor` and the ballot's `round` |
| `GET /ballots/:id/votes` | any token | Every vote cast, including those that no longer count |
| `POST /ballots/:id/withdraw` | its proposer | Ends a pending ballot, unless it's a raise that another scientist is for |
| `POST /challenges` | scientist, or the reports' observer | Challenges `evidence`, a list of 1 to 200 report ids, with a `reason` |
| `GET /challenges`, `/challenges/pending`, `/challenges/:id` | any token | Challenges, with the votes that count |
| `POST /challenges/:id/votes` | scientist | Votes, as on a ballot |
| `GET /challenges/:id/votes` | any token | Every vote cast on it |
| `POST /challenges/:id/withdraw` | its proposer, in the same role | Ends a pending challenge |

A ballot's `status` is `pending`, `carried`, `rejected`, `superseded` or `withdrawn`, and so is a
challenge's, except that nothing supersedes one. Lists put the newest first. All but the pending
ballots come in pages: pass `?limit=` (up to 200), and a page's `next` as `?from=`. An error is
`{"error": code, "message": …}`. To retry a write safely, send an `Idempotency-Key` header.

## Limits

### People can hold up a decision
- Late evidence reopens a raise too, however old it is, and even if it's of unrest. So in a busy
  crisis, scientists have to reach a quorum between two late reports.
- An observer can delay the dismissal of their own report, by challenging it and then withdrawing
  before a quorum has voted. Nobody else can challenge the report while their challenge is pending.
- Look-alike letters from different alphabets make two names, which count as two scientists.

### Memory can fill up
- There's no quota, since one could turn away real unrest. The record only grows, so one token can
  fill the memory, with about 40,000 of the longest reports for each 256 MB. Writes then get 507 until
  the operator raises `STET_MEMORY`. Just short of that, a long report of unrest can be refused while
  a downgrade's votes still fit.
- A full store keeps a small reserve for proposing a raise and voting on one, and never for a
  downgrade or a challenge. While that lasts, a raise takes up to 128 voters in a round, for and
  against. The 129th gets 507, and so may the 65th if their name is over 96 bytes. So may a vote with
  an `Idempotency-Key`, or a proposal whose reason is over about 1,000 bytes. After a 507, try again
  with no key and a short reason.
- When memory is short, a retry with an `Idempotency-Key` can get 409 `already_done` in place of its
  first answer, though its write was saved. A page of long reports can get 503, so ask for fewer.
- A report reopens all of its stale challenges in one change, which takes about a quarter of a second
  for 20,000. If some 75,000 pending challenges all have votes, a report that would reopen them gets
  422 until some are decided. Challenges with no votes cost a report nothing.

### The operator has to watch the log and the data
- `/healthz` says `ok` even while writes are refused, as when the store is full.
- If a data file is cut short after the server was killed, the next start loses the last change, even
  a raise, and only the log says so. After a clean stop, such a start is refused.
- Versions from before the layout in saved/0004 won't start on data with a ballot or a challenge in it
  once this one has served it. So back up the data before you upgrade from one of those.

### Clients have to take some care
- Idempotency keys belong to a name, across both of its roles, so clients should draw them at random.
- A `from` that isn't a page's `next` gives the first page.

## What's proved, and what's only tested

`stet prove` checks the proofs, and `stet test --scripts` runs the tests. There are two kinds of proof.
What's **proved of the data** holds for every change that's saved, whichever route makes it. What's
**proved of the code** holds for the function that does one request's work, or a start's. That a route
does call its function, and what it replies, are only tested.

### The level changes only with a quorum
- **Proved of the data:** The level changes only when a pending ballot for that level carries, with a
  quorum of current scientists in favor. Every ballot that's marked as carried had that quorum, and set
  the level. A ballot that was proposed as a raise never lowers the level, and a downgrade never raises
  it. No request changes the quorum, the quiet period or the list of scientists.
- **Proved of the code:** The answer that's prepared for `GET /level` has the stored level.

### Each scientist has one vote, and casts it themselves
- **Proved of the data:** A ballot or a challenge counts one vote for each name. Only a duty scientist
  who's signed in as a scientist, under that name, can cast it, and it's dated by the server's clock.
  Each vote that counts is from the current round, and is in the record of votes. It stays until its
  scientist votes again or goes off duty, or the next round begins.
- **Proved of the code:** A vote on one ballot is recorded on no other. Proposing, challenging and
  withdrawing cast no vote. No route but its own calls the function that votes, proposes, challenges,
  withdraws or files evidence. That route passes on the request's id and fields as they were parsed,
  apart from a date that's too far ahead.
- **Only tested:** A token has the right name and role, the stored scientists are those with tokens,
  and two names that read the same are refused.

### Unrest holds the level up, however late it's reported
- **Proved of the data:** The level is never lowered while a standing report has unrest that happened
  in the quiet period, and the unrest that blocks a downgrade is always from a standing report. New
  evidence leaves no pending ballot or challenge with a vote that it predates. A new report of unrest
  leaves no vote at all on a pending downgrade or challenge, so no vote from before it counts toward
  lowering the level or dismissing anything. Nothing else reopens a ballot or a challenge. A report
  adds one round at most, which starts with no votes.
- **Proved of the code:** Filing evidence records it, and doesn't move the level. An observer's report
  of unrest is never refused for being dated ahead. A report keeps its own time unless that's over five
  minutes ahead, and then unrest gets the time that it arrived. The function that opens a full store's
  reserve to a ballot never does so for a downgrade.
- **Only tested:** `blocked_by` names the right report. Nothing else opens the reserve to a vote on a
  downgrade.

### A quorum can act, and its votes for a raise aren't thrown away
- **Proved of the data:** A ballot is rejected only when a quorum is out of reach, superseded only when
  another carries, and withdrawn only by its proposer. A raise is never withdrawn while another
  scientist's vote in favor counts on it. When a ballot carries, each pending raise to a higher level
  stays exactly as it was, and no other ballot stays pending.
- **Proved of the code:** Any level but the current one can be proposed, unless it has a pending
  ballot. A duty scientist's vote in a pending ballot's current round is accepted and recorded. Only a
  missing quorum, or recent unrest before a downgrade, keeps a vote in favor from carrying it. A vote
  leaves its ballot pending only if a quorum is still within reach. A proposer can withdraw a pending
  ballot, unless it's a raise with another scientist's vote in favor.
- **Only tested:** The level can still be raised once reports have filled the memory, even by a raise
  that has outlasted another ballot or has 128 voters. Challenges can't then be opened, voted on or
  withdrawn. The reserve isn't tested on a full disk.

### Only a quorum dismisses a report
- **Proved of the data:** A report is dismissed only when a pending challenge that names it carries,
  with a quorum of current scientists in favor. That dismisses all of the challenge's reports, and is
  final. Otherwise a challenge ends only when a quorum is out of reach, or when its proposer withdraws
  it in the role that they opened it in. An observer challenges only their own reports, and a report
  is in one pending challenge at most.
- **Proved of the code:** A standing report whose `challenged_by` is null can be challenged, by a
  scientist or its observer, and the proposer can withdraw that challenge while it's pending. A duty
  scientist's vote in a pending challenge's current round is accepted and recorded, and only a missing
  quorum keeps a vote in favor from carrying it. The vote leaves the challenge pending only if a quorum
  is within reach, and never changes the level, a ballot or another challenge.
- **Only tested:** `challenged_by` is null whenever no pending challenge names the report, as after a
  rejection. A challenge gets the right refusal when several apply.

### The record says who did what, and stays as it was
- **Proved of the data:** Reports, proposals and challenges name their caller, who has the right role,
  and the time that they arrived. No report is dated more than five minutes ahead. Decided ballots and
  challenges, what was proposed and the record of votes are never edited or removed. Nor is a report,
  except to mark it as dismissed.
- **Only tested:** The JSON that comes in and goes out is right. Someone without a token learns nothing
  of the evidence or the pending ballots. The records stay right through races, crashes and disk
  faults. Ballots and challenges that an earlier version saved are read with their votes.

### A start serves the observatory that's there, with the settings that it was given
- **Proved of the code:** Settings that are accepted have a quorum that the scientists can reach, and a
  quiet period above zero. A start saves that very quorum and quiet period. An ordinary start saves
  them only in a store that already has scientists, and a first start only in one that has none.
  Nothing is served before a save has succeeded, and a first start serves nothing.
- **Only tested:** A store has scientists just when it's an observatory, even one that an earlier
  version saved. A start with a busy port or a bad setting, even one of the runtime's, changes no
  record. A first start that's cut short can be run again. Each start has the right message and exit
  code.

### Other checks
Before a change is saved, the server also tests it against what's proved of the data. That test trusts
the stored time of the last unrest, which only the proofs tie to the reports. That no ballot stays
pending when it should be superseded is also left to the proofs.

The state and the whole server are compared with a plain model (src/model.tests), on generated steps.
Those have one to four scientists under any quorum, restarts with new settings, votes for the wrong
round, reports that are late or dated ahead, and challenges that overlap.

### Where the proofs stop
- They assume that the store library works, and that sign-in gives a caller's true name and role.
- They count names, and not people.
- They say nothing of a call that panics, which saves nothing.
- A valid request can still be refused by the store, as when it's full. A report of unrest that's
  refused blocks nothing and reopens nothing, so the level can still be lowered after it.
- Those about the level, dismissals, outcomes and the votes that count assume that this version wrote
  all of the data. Nothing checks the rows that are already there when the server starts. In
  particular, unrest that an earlier version filed may have left votes on a pending downgrade, and
  those still count.
- The service trusts the machine's clock and the times that observers give. It also trusts that the
  operator gives each person just one name, and that `DATA` doesn't name some other observatory, such
  as an old copy.
