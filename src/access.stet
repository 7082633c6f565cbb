// Who is calling, and what their role lets them do.
import settings
import server/auth
import server/config
import server/http { SignedIn }
import server/saved_state { Operator, Tx }
import server/verbs
import ./refusal { Refusal }

// These are labels and not ranks: a scientist's token can't do an observer's job.
pub const observer_role = 1
pub const scientist_role = 2

// The store's rules tell callers apart by these, and a change with no caller has the role 0.
claim observer_role != scientist_role and observer_role != 0 and scientist_role != 0

pub type Role = observer | scientist

pub const operator_name = "(operator)"

// Makes a change the operator's, as the one that adopts the settings has to be.
pub fn act_as_operator(edit tx: Tx, operator: Operator) {
  require tx.caller_id == ""

  tx.act_for(operator, operator_name)
}

// Each token stands for a name, and a name is one person however many tokens they have.
pub type Roster { observers: config.Tokens, scientists: config.Tokens }

pub fn read_roster() -> Roster {
  observers = config.tokens_from_env("OBSERVER_TOKENS")
  scientists = config.tokens_from_env("SCIENTIST_TOKENS")
  if observers.overlaps(scientists) {
    fail settings.invalid("OBSERVER_TOKENS", "has a token that's also in SCIENTIST_TOKENS")
  }

  Roster { observers, scientists }
}

pub fn Roster.scientist_names(self) -> List<Text> { @scientists.names() }

pub fn Roster.sign_in(self, request: http.SignInRequest) -> auth.SignIn<Text> {
  if auth.verify_token(request.bearer(), @scientists) is some(proof) {
    return auth.by_proof(proof, scientist_role)
  }

  auth.by_proof(auth.verify_token(request.bearer(), @observers), observer_role)
}

pub check Observer { pub caller: SignedIn<Text> }

pub Observer is verbs.Caller<Text> {
  checks = ["observer"]
  fn admit(take by: SignedIn<Text>, _given: (), edit _tx: verbs.NoDatabase) -> Observer {
    if by.role != observer_role { fail Refusal.not_an_observer.to_error() }

    Observer { caller: by }
  }
}

pub check Scientist { pub caller: SignedIn<Text> }

pub Scientist is verbs.Caller<Text> {
  checks = ["scientist"]
  fn admit(take by: SignedIn<Text>, _given: (), edit _tx: verbs.NoDatabase) -> Scientist {
    if by.role != scientist_role { fail Refusal.not_a_scientist.to_error() }

    Scientist { caller: by }
  }
}

// These return who is making a change. They test the role again, since a proof of the store's rules
// can't see what `admit` has done.
pub fn observer_of(tx: Tx) -> Text {
  claim if tx.role == observer_role { succeeds and result == tx.user_id } else { fails }

  if tx.role != observer_role { fail Refusal.not_an_observer.to_error() }
  tx.user_id
}

pub fn scientist_of(tx: Tx) -> Text {
  claim if tx.role == scientist_role { succeeds and result == tx.user_id } else { fails }

  if tx.role != scientist_role { fail Refusal.not_a_scientist.to_error() }
  tx.user_id
}

pub fn role_of(tx: Tx) -> Role {
  if tx.role == observer_role { return :observer }
  if tx.role != scientist_role { panic("every token has one of the two roles") }
  :scientist
}
