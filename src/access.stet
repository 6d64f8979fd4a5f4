// Every test of the caller's role is here.
import error
import ./roles { Action }

// In a change, pass `tx.role`, so that a proof of the rules knows of the test.
pub fn permit(rank: Int, action: Action) {
  if not roles.rank_may(rank, action) {
    fail error.forbidden("your role may not do this", code: "not_allowed")
  }
}
