// Why a well-formed request can't be done. A case's name is the error code that the client gets.
import error

pub table Refusal  | status: u16 | message: Literal {
  not_an_observer  | 403         | "Only an observer may do that."
  not_a_scientist  | 403         | "Only a duty scientist may do that."
  not_the_proposer | 403         | "Only its proposer may withdraw a ballot."
  not_found        | 404         | "There is no such ballot."
  same_level       | 409         | "The alert is already at that level."
  already_proposed | 409         | "A ballot for that level is pending. Vote on that one."
  decided          | 409         | "The ballot has been decided."
  wrong_round      | 409         | "The ballot is in another round. Read it and its evidence, and vote again."
}

pub fn Refusal.to_error(self) -> error.Error { error.new(@status, "{@message}", code: "{self}") }
