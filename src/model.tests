// Compares the state with a model that's written from the spec's words, and calls none of the code.
// The model keeps plain histories, and works out counts, rounds and quiet from them each time.
import ./ballot { Vote }
import ./policy { Level, Policy }
import ./state { Evidence, State }

const quorum = 2
const quiet_hours = 3
const names: List<Text> = ["ann", "bo", "cy"]

// Few and small, so that steps often meet, and times often tie.
type Who = Int where 0 <= it < 3
type Hours = Int where 0 <= it <= 4
type Rank = Int where 0 <= it < 4

// A ballot is named by its level, and is the latest one for that level.
type Step =
  | pass(Hours)
  | report(ago: Hours, is_unrest: Bool)
  | propose(Who, Rank)
  | vote(Who, Rank, is_in_favor: Bool)
  | campaign(Rank)  // Ann proposes it, and she and Bo vote for it.
  | withdraw(Who, Rank)

data PlainBallot {
  rank: Int,
  proposer: Int,
  status: Text = "pending",
  rounds: List<List<(Int, Bool, Int)>> = [[]],  // Each vote's scientist, side and hour.
}

data Model { hour: Int = 0, rank: Int = 0, unrest: List<Int> = [], ballots: List<PlainBallot> = [] }

fn PlainBallot.count(self, side: Bool) -> Int {
  votes = @rounds[@rounds.size - 1]
  [0, 1, 2].count(who => votes.last_where(vote => vote.0 == who) is some(last) and last.1 == side)
}

fn Model.latest(self, rank: Int) -> Int? { @ballots.find_last_where(ballot => ballot.rank == rank) }

fn Model.pending(self, rank: Int) -> Int? {
  @ballots.find_where(ballot => ballot.rank == rank and ballot.status == "pending")
}

fn Model.vote(edit self, who: Int, rank: Int, is_in_favor: Bool) {
  at = @pending(rank) else return
  round = @ballots[at].rounds.size - 1
  @ballots[at].rounds[round].push((who, is_in_favor, @hour))
  is_quiet = @unrest.all(hour => hour <= @hour - quiet_hours)
  if is_in_favor and @ballots[at].count(true) >= quorum and (rank > @rank or is_quiet) {
    for edit ballot in @ballots {
      if ballot.status == "pending" { ballot.status = "superseded" }
    }

    @ballots[at].status = "carried"
    @rank = rank
  } else if @ballots[at].count(false) > names.size - quorum {
    @ballots[at].status = "rejected"
  }
}

fn Model.apply(edit self, step: Step) {
  match step {
    :pass(hours) => @hour += hours
    :report(ago, is_unrest) => {
      happened = @hour - ago
      if is_unrest { @unrest.push(happened) }
      for edit ballot in @ballots {
        is_late = ballot.rounds[ballot.rounds.size - 1].any(vote => happened < vote.2)
        if ballot.status == "pending" and is_late { ballot.rounds.push([]) }
      }
    }
    :propose(who, rank) => if rank != @rank and @pending(rank) is none {
      @ballots.push(PlainBallot { rank, proposer: who })
    }
    :vote(who, rank, is_in_favor) => @vote(who, rank, is_in_favor)
    :withdraw(who, rank) => if @pending(rank) is some(at) and @ballots[at].proposer == who {
      @ballots[at].status = "withdrawn"
    }
    :campaign(_) => panic("a campaign is split into its steps")
  }
}

// Takes a step on the real state. The model says only what time it is and which ballot is meant.
fn apply(edit state: State, model: Model, step: Step) {
  now = Moment.epoch() + 1h * model.hour
  match step {
    :pass(_) | :campaign(_) => {}
    :report(ago, is_unrest) => state.file_evidence("{state.evidence.size()}", Evidence {
      observer: "olga",
      description: "ash",
      is_unrest,
      observed_at: now - 1h * ago,
      reported_at: now,
    })
    :propose(who, rank) =>
      state.propose("{model.ballots.size}", names[who], Level.all[rank], "ash", now)
    :vote(who, rank, is_in_favor) => {
      at = model.latest(rank) else return
      vote = Vote {
        scientist: names[who],
        round: model.ballots[at].rounds.size,
        is_in_favor,
        cast_at: now,
      }

      state.vote("{at}", "{state.votes.size()}", vote)
    }
    :withdraw(who, rank) => state.withdraw("{model.latest(rank) else return}", names[who], now)
  }
}

fn split(step: Step) -> List<Step> {
  :campaign(rank) = step else return [step]
  [:propose(0, rank), :vote(0, rank, true), :vote(1, rank, true)]
}

test "the level and every ballot agree with a plain model" (steps: List<Step>) {
  var state = State(), model = Model {}
  state.adopt(Policy { quorum, quiet_period: 1h * quiet_hours, scientists: Set.of(names) })
  for step in steps.flat_map(step => split(step)) {
    // A step that the model ignores is refused, and the comparison shows if any other is.
    apply(edit state, model, step) catch _ {}
    model.apply(step)

    expect Int(state.level) == model.rank and state.ballots.size() == model.ballots.size
    for at, plain in model.ballots {
      real = state.ballots.get("{at}") else panic("ballot {at} is missing")
      expect (real.decision?.outcome.name else "pending") == plain.status
      expect real.round == plain.rounds.size
      expect real.in_favor() == plain.count(true) and real.against() == plain.count(false)
    }
  }
}
