// A model that's written from the words of the spec and NOTES.md, and calls none of the code. It
// keeps plain histories, and works out counts and quiet from them each time.

pub const names: List<Text> = ["ann", "bo", "cy", "di"]
pub const levels: List<Text> = ["normal", "advisory", "watch", "warning"]

// Few and small, so that steps often meet, and times often tie.
pub type Who = Int where 0 <= it < 4
pub type Rank = Int where 0 <= it < 4
pub type Minutes = Int where 0 <= it <= 4
pub type Lead = Int where -4 <= it <= 5  // How many minutes ahead a report is dated.
pub type Slip = Int where -2 <= it <= 1  // How far a vote's round is from the current one.
pub type Group = Int where 1 <= it < 16  // A bit for each name.
pub type OneToFour = Int where 1 <= it <= 4

pub fn members(group: Group) -> List<Who> {
  everyone: List<Who> = [0, 1, 2, 3]
  everyone.filter(who => ((group >> who) & 1) == 1)
}

// The server refuses to start with a larger quorum.
pub data Settings { on_duty: Group, quorum: OneToFour, quiet_minutes: OneToFour }
  where quorum <= members(on_duty).size

pub fn Settings.has(self, who: Who) -> Bool { members(@on_duty).has(who) }

// A ballot is named by its level, and is the latest one for that level.
pub type Step =
  | pass(Minutes)
  | restart(Settings)
  | report(Lead, is_unrest: Bool)
  | propose(Who, Rank)
  | vote(Who, Rank, is_in_favor: Bool, Slip)
  | withdraw(Who, Rank)

// Single steps would seldom get a ballot far, so in a campaign a group proposes a level and votes.
pub type Move = single(Step) | campaign(Group, Rank, is_in_favor: Bool) | unanimous(Rank)

pub fn Move.steps(self) -> List<Step> {
  match self {
    :single(step) => [step]
    :campaign(group, rank, side) => campaign(group, rank, side)
    :unanimous(rank) => campaign(15, rank, true)
  }
}

fn campaign(group: Group, rank: Rank, side: Bool) -> List<Step> {
  members(group).flat_map(who => [Step.propose(who, rank), :vote(who, rank, side, 0)])
}

pub data PlainVote {
  who: Who,
  round: Int,
  is_in_favor: Bool,
  minute: Int,
  has_lapsed: Bool = false,
}

pub data PlainBallot {
  rank: Rank,
  proposer: Who,
  status: Text = "pending",
  round: Int = 1,
  record: List<PlainVote> = [],
}

// Each scientist's last vote in this round, unless they've been off duty since.
fn PlainBallot.counted(self) -> List<PlainVote> {
  members(15).filter_map(who => {
    vote = try @record.last_where(each => each.who == who)
    if vote.round == @round and not vote.has_lapsed { vote } else { none }
  })
}

fn PlainBallot.count(self, side: Bool) -> Int { @counted().count(vote => vote.is_in_favor == side) }

// What's compared of each ballot.
pub data Summary { status: Text, round: Int, voters: List<(Text, Bool)>, votes_on_record: Int }

pub fn PlainBallot.summary(self) -> Summary {
  Summary {
    status: @status,
    round: @round,
    voters: @counted().map(vote => (names[vote.who], vote.is_in_favor)),
    votes_on_record: @record.size,
  }
}

pub data Model {
  settings: Settings,
  minute: Int = 0,
  rank: Rank = 0,
  unrest: List<Int> = [],
  ballots: List<PlainBallot> = [],
}

pub fn Model.latest(self, rank: Rank) -> Int? {
  @ballots.find_last_where(ballot => ballot.rank == rank)
}

fn Model.pending(self, rank: Rank) -> Int? {
  @ballots.find_where(ballot => ballot.rank == rank and ballot.status == "pending")
}

pub fn Model.is_quiet(self) -> Bool {
  @unrest.all(minute => minute <= @minute - @settings.quiet_minutes)
}

// Returns whether the step is accepted.
pub fn Model.apply(edit self, step: Step) -> Bool {
  match step {
    :pass(minutes) => @minute += minutes
    :restart(settings) => @restart(settings)
    :report(lead, is_unrest) => @report(@minute + lead, is_unrest)
    :propose(who, rank) => {
      if not @settings.has(who) or rank == @rank or @pending(rank) is not none { return false }
      @ballots.push(PlainBallot { rank, proposer: who })
    }
    :vote(who, rank, is_in_favor, slip) => {
      at = @pending(rank) else return false
      if not @settings.has(who) or slip != 0 { return false }
      @vote(at, PlainVote { who, round: @ballots[at].round, is_in_favor, minute: @minute })
    }
    :withdraw(who, rank) => {
      at = @pending(rank) else return false
      if not @settings.has(who) or @ballots[at].proposer != who { return false }
      @ballots[at].status = "withdrawn"
    }
  }

  true
}

fn Model.restart(edit self, settings: Settings) {
  @settings = settings
  for edit ballot in @ballots {
    for edit vote in ballot.record {
      if ballot.status == "pending" and not settings.has(vote.who) { vote.has_lapsed = true }
    }
  }
}

fn Model.report(edit self, happened: Int, is_unrest: Bool) {
  if is_unrest { @unrest.push(happened) }
  for edit ballot in @ballots {
    is_late = ballot.counted().any(vote => happened < vote.minute)
    is_overtaken = is_unrest and ballot.rank < @rank and not ballot.counted().is_empty()
    if ballot.status == "pending" and (is_late or is_overtaken) { ballot.round += 1 }
  }
}

fn Model.vote(edit self, at: Int, vote: PlainVote) {
  @ballots[at].record.push(vote)
  (rank, quorum) = (@ballots[at].rank, @settings.quorum)
  if vote.is_in_favor and @ballots[at].count(true) >= quorum and (rank > @rank or @is_quiet()) {
    for edit ballot in @ballots {
      if ballot.status == "pending" { ballot.status = "superseded" }
    }

    @ballots[at].status = "carried"
    @rank = rank
  } else if @ballots[at].count(false) > members(@settings.on_duty).size - quorum {
    @ballots[at].status = "rejected"
  }
}
