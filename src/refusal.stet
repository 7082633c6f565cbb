// Why a well-formed request can't be done. A case's name is the error code that the client gets.
import error

pub type Refusal = same_level | already_proposed

pub fn Refusal.to_error(self) -> error.Error {
  match self {
    :same_level => error.conflict("The alert is already at that level.", code: "{self}")
    :already_proposed =>
      error.conflict("A ballot for that level is pending. Vote on that one.", code: "{self}")
  }
}
