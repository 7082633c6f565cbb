// The routes for proposing a level, and for reading ballots.
import error
import json { Json }
import server/http { Created, Reply, Request, Response, SignedIn }
import server/verbs { Verbs }
import ./access { Scientist }
import ./ballot { Ballot, Proposal }
import ./paging { Paging }
import ./policy { Level }
import ./prose { Prose }
import ./state { database, State }

pub fn add_routes(edit router: http.Router<Text>) {
  router.write("POST /ballots", create)
  router.read("GET /ballots", list)
  router.read("GET /ballots/:id", show)
}

data BallotView {
  id: Text,
  from_level: Level,
  level: Level,
  proposer: Text,
  reason: Text,
  proposed_at: Moment,
}

BallotView is Json { writes_null = true }

fn view(id: Str, ballot: Ballot) -> BallotView {
  Proposal { from, to, proposer, reason, proposed_at } = ballot.proposal
  BallotView { id, from_level: from, level: to, proposer, reason, proposed_at }
}

fn view_by_id(state: State, id: Str) -> BallotView { view(id, error.found(state.ballots.get(id))) }

data NewBallot is Json { level: Level, reason: Prose }

fn create(scientist: Scientist, request: Request, new: NewBallot) -> Response {
  database.write(request, scientist.caller, (state, tx) => {
    id = tx.new_id()
    state.propose(id, tx.user_id, new.level, new.reason, tx.now) catch refusal {
      fail refusal.to_error()
    }

    Created(view_by_id(state, id)).respond()
  })
}

data BallotPage { ballots: List<BallotView>, next: Text? }
BallotPage is Json { writes_null = true }

fn list(_: SignedIn<Text>, request: Request, paging: Paging) -> BallotPage {
  database.read(request, state => {
    newest_first = state.ballots.all().reversed()
    page = newest_first.page(paging.from, paging.limit, (id, ballot) => view(id, ballot))
    BallotPage { ballots: page.items, next: page.next }
  })
}

fn show(_: SignedIn<Text>, id: Str) -> BallotView { view_by_id(database.state(), id) }
