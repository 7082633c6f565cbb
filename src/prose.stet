// What a person writes in a report or a proposal.
pub type Prose = Text
  where not it.is_blank() and it.size <= 4_000, "must be 1 to 4,000 bytes, and not blank"
