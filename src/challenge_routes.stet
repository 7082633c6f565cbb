// The routes for challenging reports, voting on that and reading challenges.
import error
import json { Json }
import server/http { Created, Reply, Request, Response, SignedIn }
import server/verbs { Verbs }
import ./access { Scientist }
import ./challenge { Objection, ReportIds }
import ./challenge_view { ChallengeView, view }
import ./paging { Paging }
import ./prose { Prose }
import ./state { database, State }
import ./voting { NewVote, VotePage, page_of_votes }

pub fn add_routes(edit router: http.Router<Text>) {
  router.write("POST /challenges", create)
  router.write("POST /challenges/:id/votes", vote)
  router.write("POST /challenges/:id/withdraw", withdraw)
  router.read("GET /challenges", list)
  router.read("GET /challenges/pending", list_pending)
  router.read("GET /challenges/:id", show)
  router.read("GET /challenges/:id/votes", list_votes)
}

fn view_by_id(state: State, id: Str) -> ChallengeView {
  view(state, id, error.found(state.challenges.get(id)))
}

data NewChallenge is Json { evidence: ReportIds, reason: Prose }

fn create(caller: SignedIn<Text>, request: Request, new: NewChallenge) -> Response {
  claim before State.open_challenge(_, _, objection, reason) {
    objection.evidence == new.evidence and reason == new.reason
  }

  database.write(request, caller, (state, tx) => {
    id = tx.new_id()
    objection = Objection {
      evidence: new.evidence,
      proposer: tx.user_id,
      role: access.role_of(tx),
      proposed_at: tx.now,
    }

    state.open_challenge(id, objection, new.reason) catch refusal {
      fail refusal.to_error(about: "report")
    }

    Created(view_by_id(state, id)).respond()
  })
}

fn vote(scientist: Scientist, request: Request, id: Str, new: NewVote) -> Response {
  claim before State.vote_on_challenge(_, challenge_id, _, cast) {
    challenge_id == id and cast.round == new.round and cast.is_in_favor == new.in_favor
  }

  database.write(request, scientist.caller, (state, tx) => {
    cast = new.cast_in(tx)
    state.vote_on_challenge(id, tx.new_id(), cast) catch refusal {
      fail refusal.to_error(about: "challenge")
    }

    http.json_of(200, view_by_id(state, id))
  })
}

fn withdraw(caller: SignedIn<Text>, request: Request, id: Str) -> Response {
  claim before State.withdraw_challenge(_, challenge_id, _, _, _) { challenge_id == id }

  database.write(request, caller, (state, tx) => {
    state.withdraw_challenge(id, tx.user_id, access.role_of(tx), tx.now) catch refusal {
      fail refusal.to_error(about: "challenge")
    }

    http.json_of(200, view_by_id(state, id))
  })
}

data ChallengePage { challenges: List<ChallengeView>, next: Text? }
ChallengePage is Json { writes_null = true }

fn list(_: SignedIn<Text>, request: Request, paging: Paging) -> ChallengePage {
  database.read(request, state => {
    newest_first = state.challenges.all().reversed()
    page = newest_first.page(paging.from, paging.limit, (id, row) => view(state, id, row))
    ChallengePage { challenges: page.items, next: page.next }
  })
}

fn list_pending(_: SignedIn<Text>, request: Request, paging: Paging) -> ChallengePage {
  database.read(request, state => {
    newest_first = state.challenges.all_with_key(it => it.status, "pending").reversed()
    page = newest_first.page(paging.from, paging.limit, (id, row) => view(state, id, row))
    ChallengePage { challenges: page.items, next: page.next }
  })
}

fn show(_: SignedIn<Text>, id: Str) -> ChallengeView { view_by_id(database.state(), id) }

fn list_votes(_: SignedIn<Text>, request: Request, id: Str, paging: Paging) -> VotePage {
  database.read(request, state => {
    if not state.challenges.has(id) { fail error.not_found() }
    page_of_votes(state.challenge_votes, id, paging)
  })
}
