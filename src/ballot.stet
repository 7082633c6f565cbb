// A ballot is a motion to change the level.
import ./motion { Motion, Proposed }
import ./policy { Level }
import ./prose { Prose }

pub data Proposal { from: Level, to: Level, proposer: Text, reason: Prose, proposed_at: Moment }

pub type Ballot = Motion<Proposal>

pub fn Proposal.is_downgrade(self) -> Bool {
  claim result == (Int(@to) < Int(@from))

  @to.is_below(@from)
}

// Whether it stays open when another ballot sets this level. A raise that the level has passed
// doesn't, since it would then lower the level with no quiet period.
pub fn Proposal.outlasts_move_to(self, level: Level) -> Bool {
  not @is_downgrade() and level.is_below(@to)
}

pub Proposal is Proposed {
  fn eases_alert(self) -> Bool { @is_downgrade() }
}
