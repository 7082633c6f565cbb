// One ballot, from its proposal to its decision.
import ./policy { Level }
import ./prose { Prose }

pub data Proposal { from: Level, to: Level, proposer: Text, reason: Prose, proposed_at: Moment }

pub data Ballot { proposal: Proposal }
