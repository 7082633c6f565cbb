// Why a well-formed request can't be done. A case's name is the error code that the client gets.
import error

pub table Refusal    | status: u16 {
  not_an_observer    | 403
  not_a_scientist    | 403
  not_the_proposer   | 403
  not_your_report    | 403
  not_found          | 404
  same_level         | 409
  already_proposed   | 409
  already_dismissed  | 409
  already_challenged | 409
  decided            | 409
  wrong_round        | 409
  has_support        | 409
}

table message(refusal: Refusal, about: Literal) -> error.Sentence {
  :not_an_observer    | _ => "Only an observer may do that."
  :not_a_scientist    | _ => "Only a duty scientist may do that."
  :not_the_proposer   | _ => "Only its proposer may withdraw a {about}."
  :not_your_report    | _ => "An observer may challenge only their own reports."
  :not_found          | _ => "There is no such {about}."
  :same_level         | _ => "The alert is already at that level."
  :already_proposed   | _ => "A ballot for that level is pending. Vote on that one."
  :already_dismissed  | _ => "One of the reports has been dismissed."
  :already_challenged | _ => "One of the reports is in a pending challenge."
  :decided            | _ => "The {about} has been decided."
  :wrong_round        | _ => "The {about} is in another round. Read it and its evidence, and vote again."
  :has_support        | _ => "Another scientist is in favor of this raise, so it can't be withdrawn."
}

pub fn Refusal.to_error(self, about: Literal = "ballot") -> error.Error {
  error.new(@status, message(self, about), code: "{self}")
}
