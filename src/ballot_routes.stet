// The routes for proposing a level, voting on it and reading ballots.
import error
import json { Json }
import server/http { Created, Reply, Request, Response, SignedIn }
import server/verbs { Verbs }
import ./access { Scientist }
import ./ballot_view { BallotView, view }
import ./paging { Paging }
import ./policy { Level }
import ./prose { Prose }
import ./reserve
import ./state { database, State }
import ./voting { NewVote, VotePage, page_of_votes }

pub fn add_routes(edit router: http.Router<Text>) {
  router.write("POST /ballots", create)
  router.write("POST /ballots/:id/votes", vote)
  router.write("POST /ballots/:id/withdraw", withdraw)
  router.read("GET /ballots", list)
  router.read("GET /ballots/pending", list_pending)
  router.read("GET /ballots/:id", show)
  router.read("GET /ballots/:id/votes", list_votes)
}

fn view_by_id(state: State, id: Str, now: Moment) -> BallotView {
  view(state, id, error.found(state.ballots.get(id)), now)
}

data NewBallot is Json { level: Level, reason: Prose }

fn create(scientist: Scientist, request: Request, new: NewBallot) -> Response {
  claim before State.open_ballot(_, _, _, to, reason, _) {
    to == new.level and reason == new.reason
  }

  database.write(request, scientist.caller, (state, tx) => {
    id = tx.new_id()
    proposer = access.scientist_of(tx)
    state.open_ballot(id, proposer, new.level, new.reason, tx.now) catch refusal {
      fail refusal.to_error()
    }

    reserve.allow_if_raise(state, edit tx, id)
    Created(view_by_id(state, id, tx.now)).respond()
  })
}

fn vote(scientist: Scientist, request: Request, id: Str, new: NewVote) -> Response {
  claim before State.vote_on_ballot(_, ballot_id, _, cast) {
    ballot_id == id and cast.round == new.round and cast.is_in_favor == new.in_favor
  }

  database.write(request, scientist.caller, (state, tx) => {
    cast = new.cast_in(tx)
    state.vote_on_ballot(id, tx.new_id(), cast) catch refusal { fail refusal.to_error() }
    reserve.allow_if_raise(state, edit tx, id)
    http.json_of(200, view_by_id(state, id, tx.now))
  })
}

fn withdraw(scientist: Scientist, request: Request, id: Str) -> Response {
  claim before State.withdraw_ballot(_, ballot_id, _, _) { ballot_id == id }

  database.write(request, scientist.caller, (state, tx) => {
    name = access.scientist_of(tx)
    state.withdraw_ballot(id, name, tx.now) catch refusal { fail refusal.to_error() }
    http.json_of(200, view_by_id(state, id, tx.now))
  })
}

data BallotPage { ballots: List<BallotView>, next: Text? }
BallotPage is Json { writes_null = true }

fn list(_: SignedIn<Text>, request: Request, paging: Paging) -> BallotPage {
  now = Clock.now()
  database.read(request, state => {
    newest_first = state.ballots.all().reversed()
    page =
      newest_first.page(paging.from, paging.limit, (id, ballot) => view(state, id, ballot, now))
    BallotPage { ballots: page.items, next: page.next }
  })
}

data PendingBallots is Json { ballots: List<BallotView> }

// There's at most one for each level, so this needs no pages.
fn list_pending(_: SignedIn<Text>) -> PendingBallots {
  (state, now) = (database.state(), Clock.now())
  PendingBallots {
    ballots: state.pending_ballots().reversed().map(id => view_by_id(state, id, now)),
  }
}

fn show(_: SignedIn<Text>, id: Str) -> BallotView { view_by_id(database.state(), id, Clock.now()) }

fn list_votes(_: SignedIn<Text>, request: Request, id: Str, paging: Paging) -> VotePage {
  database.read(request, state => {
    if not state.ballots.has(id) { fail error.not_found() }
    page_of_votes(state.votes, id, paging)
  })
}
