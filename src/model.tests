// A model that's written from the words of the spec, README.md and NOTES.md, and calls none of the
// code. It keeps plain histories, and works out counts and quiet from them each time.

pub const names: List<Text> = ["ann", "bo", "cy", "di"]
pub const levels: List<Text> = ["normal", "advisory", "watch", "warning"]

// Few and small, so that steps often meet, and times often tie.
pub type Who = Int where 0 <= it < 4
pub type Rank = Int where 0 <= it < 4
pub type Minutes = Int where 0 <= it <= 4
pub type Lead = Int where -4 <= it <= 7  // How many minutes ahead a report is dated.
pub type Slip = Int where -2 <= it <= 1  // How far a vote's round is from the current one.
pub type Group = Int where 1 <= it < 16  // A bit for each name.
pub type OneToFour = Int where 1 <= it <= 4

pub fn members(group: Group) -> List<Who> {
  everyone: List<Who> = [0, 1, 2, 3]
  everyone.filter(who => ((group >> who) & 1) == 1)
}

// The server refuses to start with a larger quorum.
pub data Settings { on_duty: Group, quorum: OneToFour, quiet_minutes: OneToFour }
  where quorum <= members(on_duty).size

pub fn Settings.has(self, who: Who) -> Bool { members(@on_duty).has(who) }

// Olga files every report. `namesake` is an observer who has the first scientist's name.
pub type Caller = olga | namesake | scientist(Who)

pub fn Caller.name(self) -> Text {
  match self {
    :olga => "olga"
    :namesake => names[0]
    :scientist(who) => names[who]
  }
}

pub type Back = Int where 0 <= it < 3  // How many challenges were opened after this one.

// A ballot is named by its level, and is the latest one for that level. A challenge picks from the
// last four reports.
pub type Step =
  | pass(Minutes)
  | restart(Settings)
  | report(Lead, is_unrest: Bool)
  | propose(Who, Rank)
  | vote(Who, Rank, is_in_favor: Bool, Slip)
  | withdraw(Who, Rank)
  | challenge(Caller, reports: Group)
  | vote_on_challenge(Who, Back, is_in_favor: Bool, Slip)
  | withdraw_challenge(Caller, Back)

// Single steps would seldom get a ballot far, so in a campaign a group proposes a level and votes.
// In a doubt, unrest is filed, and a group votes on a new challenge.
pub type Move =
  | single(Step)
  | campaign(Group, Rank, is_in_favor: Bool)
  | unanimous(Rank)
  | doubt(Lead, reports: Group, voters: Group, is_in_favor: Bool)

pub fn Move.steps(self) -> List<Step> {
  match self {
    :single(step) => [step]
    :campaign(group, rank, side) => campaign(group, rank, side)
    :unanimous(rank) => campaign(15, rank, true)
    :doubt(lead, reports, voters, side) => [Step.report(lead, true), :challenge(:olga, reports)]
      + members(voters).map(who => Step.vote_on_challenge(who, 0, side, 0))
  }
}

fn campaign(group: Group, rank: Rank, side: Bool) -> List<Step> {
  members(group).flat_map(who => [Step.propose(who, rank), :vote(who, rank, side, 0)])
}

pub data PlainVote {
  who: Who,
  round: Int,
  is_in_favor: Bool,
  minute: Int,
  has_lapsed: Bool = false,
}

pub data PlainPoll { status: Text = "pending", round: Int = 1, record: List<PlainVote> = [] }
pub data PlainBallot { rank: Rank, is_raise: Bool, proposer: Who, poll: PlainPoll = PlainPoll {} }
pub data PlainChallenge { reports: List<Int>, proposer: Caller, poll: PlainPoll = PlainPoll {} }
pub data PlainReport { minute: Int, is_unrest: Bool }

// Each scientist's last vote in this round, unless they've been off duty since.
fn PlainPoll.counted(self) -> List<PlainVote> {
  members(15).filter_map(who => {
    vote = try @record.last_where(each => each.who == who)
    if vote.round == @round and not vote.has_lapsed { vote } else { none }
  })
}

fn PlainPoll.count(self, side: Bool) -> Int { @counted().count(vote => vote.is_in_favor == side) }

fn PlainPoll.lapse(edit self, settings: Settings) {
  for edit vote in @record {
    if @status == "pending" and not settings.has(vote.who) { vote.has_lapsed = true }
  }
}

fn PlainPoll.hear(edit self, happened: Int, voids_any_vote: Bool) {
  is_late = @counted().any(vote => happened < vote.minute)
  is_overtaken = voids_any_vote and not @counted().is_empty()
  if @status == "pending" and (is_late or is_overtaken) { @round += 1 }
}

// What's compared of each ballot and challenge.
pub data Summary { status: Text, round: Int, voters: List<(Text, Bool)>, votes_on_record: Int }

pub fn PlainPoll.summary(self) -> Summary {
  Summary {
    status: @status,
    round: @round,
    voters: @counted().map(vote => (names[vote.who], vote.is_in_favor)),
    votes_on_record: @record.size,
  }
}

pub data Model {
  settings: Settings,
  minute: Int = 0,
  rank: Rank = 0,
  reports: List<PlainReport> = [],
  ballots: List<PlainBallot> = [],
  challenges: List<PlainChallenge> = [],
}

pub fn Model.latest(self, rank: Rank) -> Int? {
  @ballots.find_last_where(ballot => ballot.rank == rank)
}

fn Model.pending(self, rank: Rank) -> Int? {
  @ballots.find_where(ballot => ballot.rank == rank and ballot.poll.status == "pending")
}

pub fn Model.picked_reports(self, reports: Group) -> List<Int> {
  members(reports).map(back => @reports.size - 1 - back).filter(at => at >= 0)
}

pub fn Model.picked_challenge(self, back: Back) -> Int? {
  if back < @challenges.size { @challenges.size - 1 - back } else { none }
}

// Finds a challenge to this report that has this status.
pub fn Model.challenge_to(self, report: Int, status: Str) -> Int? {
  @challenges.find_where(each => each.reports.has(report) and each.poll.status == status)
}

pub fn Model.last_standing_unrest(self) -> Int? {
  var last: Int? = none
  for at, report in @reports {
    if not report.is_unrest or @challenge_to(at, "carried") is not none { continue }
    if last is not some(best) or report.minute >= @reports[best].minute { last = at }
  }

  last
}

pub fn Model.is_quiet(self) -> Bool {
  for at, report in @reports {
    is_recent = report.minute > @minute - @settings.quiet_minutes
    if report.is_unrest and is_recent and @challenge_to(at, "carried") is none { return false }
  }

  true
}

pub fn Model.blocked_by(self) -> Int? {
  if @is_quiet() { none } else { @last_standing_unrest() }
}

pub fn Model.has_token(self, caller: Caller) -> Bool {
  caller is not :scientist(who) or @settings.has(who)
}

// Returns whether the step is accepted.
pub fn Model.apply(edit self, step: Step) -> Bool {
  match step {
    :pass(minutes) => @minute += minutes
    :restart(settings) => @restart(settings)
    :report(lead, is_unrest) => {
      if lead > 5 and not is_unrest { return false }
      @report(if lead > 5 { @minute } else { @minute + lead }, is_unrest)
    }
    :propose(who, rank) => {
      if not @settings.has(who) or rank == @rank or @pending(rank) is not none { return false }
      @ballots.push(PlainBallot { rank, is_raise: rank > @rank, proposer: who })
    }
    :vote(who, rank, is_in_favor, slip) => {
      at = @pending(rank) else return false
      if not @settings.has(who) or slip != 0 { return false }
      @vote(at, PlainVote { who, round: @ballots[at].poll.round, is_in_favor, minute: @minute })
    }
    :withdraw(who, rank) => {
      at = @pending(rank) else return false
      if not @settings.has(who) or @ballots[at].proposer != who { return false }
      has_support = @ballots[at].poll.counted().any(vote => vote.who != who and vote.is_in_favor)
      if @ballots[at].is_raise and has_support { return false }
      @ballots[at].poll.status = "withdrawn"
    }
    :challenge(proposer, picked) => {
      reports = @picked_reports(picked)
      is_taken = reports.any(
        at => (@challenge_to(at, "pending") else @challenge_to(at, "carried")) is not none
      )
      if reports.is_empty() or not @has_token(proposer) or proposer == :namesake or is_taken {
        return false
      }

      @challenges.push(PlainChallenge { reports, proposer })
    }
    :vote_on_challenge(who, back, is_in_favor, slip) => {
      at = @picked_challenge(back) else return false
      edit poll = @challenges[at].poll
      if poll.status != "pending" or not @settings.has(who) or slip != 0 { return false }
      poll.record.push(PlainVote { who, round: poll.round, is_in_favor, minute: @minute })
      if is_in_favor and poll.count(true) >= @settings.quorum {
        poll.status = "carried"
      } else if poll.count(false) > members(@settings.on_duty).size - @settings.quorum {
        poll.status = "rejected"
      }
    }
    :withdraw_challenge(caller, back) => {
      at = @picked_challenge(back) else return false
      PlainChallenge { proposer, poll, .. } = @challenges[at]
      if poll.status != "pending" or not @has_token(caller) or caller != proposer { return false }
      @challenges[at].poll.status = "withdrawn"
    }
  }

  true
}

fn Model.restart(edit self, settings: Settings) {
  @settings = settings
  for edit ballot in @ballots { ballot.poll.lapse(settings) }
  for edit challenge in @challenges { challenge.poll.lapse(settings) }
}

fn Model.report(edit self, happened: Int, is_unrest: Bool) {
  @reports.push(PlainReport { minute: happened, is_unrest })
  for edit ballot in @ballots {
    ballot.poll.hear(happened, is_unrest and ballot.rank < @rank)
  }

  for edit challenge in @challenges { challenge.poll.hear(happened, is_unrest) }
}

fn Model.vote(edit self, at: Int, vote: PlainVote) {
  @ballots[at].poll.record.push(vote)
  (rank, quorum) = (@ballots[at].rank, @settings.quorum)
  if vote.is_in_favor
      and @ballots[at].poll.count(true) >= quorum
      and (rank > @rank or @is_quiet()) {
    for edit ballot in @ballots {
      stays_open = ballot.is_raise and ballot.rank > rank
      if ballot.poll.status == "pending" and not stays_open { ballot.poll.status = "superseded" }
    }

    @ballots[at].poll.status = "carried"
    @rank = rank
  } else if @ballots[at].poll.count(false) > members(@settings.on_duty).size - quorum {
    @ballots[at].poll.status = "rejected"
  }
}
