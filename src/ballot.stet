// A ballot is a motion to change the level.
import ./motion { Motion, Proposed }
import ./policy { Level }
import ./prose { Prose }

pub data Proposal { from: Level, to: Level, proposer: Text, reason: Prose, proposed_at: Moment }

pub type Ballot = Motion<Proposal>

pub fn Proposal.is_downgrade(self) -> Bool {
  claim result == (Int(@to) < Int(@from))

  @to.is_below(@from)
}

pub Proposal is Proposed {
  fn eases_alert(self) -> Bool { @is_downgrade() }
}
