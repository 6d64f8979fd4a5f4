// How the forest's routes test the caller's role. accounts.stet leaves the admin's to the library,
// and state/rules.stet tests the role again on every change.
import error
import server/http
import server/private_rows { Private }
import ./records { Reason }
import ./roles { Action, Role }

// In a change, pass `tx.role`, so that a proof of the rules knows of the test.
pub fn permit(rank: Int, action: Action) {
  if not roles.rank_may(rank, action) {
    fail error.forbidden("your role may not do this", code: "not_allowed")
  }
}

// The owner of every reason. Only `reason_shown_to` can read as them, by a claim in main.stet.
const department = "department"

pub fn hide_reason(take reason: Reason) -> Private<Reason> { Private(department, reason) }

pub fn reason_shown_to(caller: http.SignedIn<Text>, hidden: Private<Reason>) -> Text? {
  claim if result is not none {
    [Role.council.rank, Role.ecologist.rank, Role.forester.rank].has(caller.role)
  }

  claim if caller.role == Role.contractor.rank { result is none }

  if not roles.rank_may(caller.role, :see_reasons) { return none }
  hidden.read(private_rows.read_as(department)) else panic("`hide_reason` makes every reason")
}
