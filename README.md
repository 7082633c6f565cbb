# Alert Level Ballot

An HTTP service where volcano observers file evidence and duty scientists vote on the alert level.
