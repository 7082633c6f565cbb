// A challenge is a motion to dismiss some reports.
import ./access { Role }
import ./motion { Motion, Proposed }

pub type ReportIds = List<Text>
  where 1 <= it.size <= 200 and Set.of(it).size == it.size, "must be 1 to 200 different ids"

// An observer may have a scientist's name, so it takes the role too to say who the proposer is.
pub data Objection { evidence: ReportIds, proposer: Text, role: Role, proposed_at: Moment }

pub type Challenge = Motion<Objection>

// New unrest may bear out a doubted report, so it reopens a challenge as it does a downgrade.
pub Objection is Proposed {
  fn eases_alert(self) -> Bool { true }
}
