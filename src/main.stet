// A service that limits how much of each watershed may be open ground at once. NOTES.md lists the
// rules that must always hold, and this is what enforces each:
// 1. Work fits every cap, and avoids the protected areas: `State.rules` holds every route to
//    `Forest.allows`, on a map that `Drainage.is_sound` describes. harm.stet says the same of the
//    caps from a stream's side.
// 2. Crews can act on `approved`: `Holds.on`, and `Entry.is_true_of` in disturbances.stet.
// 3. A cell is at most fully cleared: `projection.open_parts_per_cell`, and `survey.patches`.
// 4. The room and the first year are right: `Forest.judge`.
// 5. Fires and past work are recorded, from 1800 on: `save_fire` and `record` in recording.stet,
//    and `State.rules`.
// 6. Contractors aren't shown reasons: `access.reason_shown_to`, the claim below, and privacy.stet.
// 7. Who changes what: `roles.may`, which the routes and `State.rules` both ask.
// 8. No table in fractions is accepted: `Tables.check_in_percents`, and `State.rules`.
// 9. Every plan can be found and withdrawn: `disturbances.page_of_entries`, disturbances.tests and
//    `recording.save_withdrawal`.
// 10. A revision is whole, and puts nothing on hold: `revisions.decide`, `State.rules` and
//     `harm.no_revision_does_harm`.
// 11. Suggested changes are accepted: `replan.a_suggestion_comes_true`.
// 12. A search only leaves rows out: `listed` and `page_of_areas` in protection.stet.
// 13. Only a later admin shuts one out: `roles.next_admin_rank`, and `members.as_staff` in
//     accounts.stet.
// 14. No stream leaves a capped basin by accident: `ecology.save_map`, and the claim below.
// 15. No cut backup is used: the commands in README.md, which test/backup.py runs.

import cores
import settings
import system
import server/auth
import server/config
import server/http
import server/members
import server/private_rows
import server/saved_state
import ./access
import ./accounts
import ./basins
import ./disturbances
import ./ecology
import ./forest
import ./harm
import ./privacy
import ./proposals
import ./protection
import ./recording
import ./replan
import ./revisions
import ./roles { Role }
import ./state { database, State }
import ./survey

// No other code can look inside a stored reason.
claim never uses private_rows.read_as except [access.reason_shown_to]

// Every projection goes through the one function that has to leave out what has regrown.
claim never uses survey.patches except [forest.Forest.land]

// Every new map goes through the one function that compares it with the last.
claim never uses State.set_drainage except [ecology.save_map]

fn add_routes(edit router: http.Router<Text>) {
  accounts.add_routes(edit router)

  // A request here may list every cell of the largest grid, each with a history of its own.
  router.with(http.Options { max_body: 32 << 20, cpu: 30s, memory: 1 << 30 }, group => {
    ecology.add_routes(edit group)
    basins.add_routes(edit group)
    disturbances.add_routes(edit group)
    proposals.add_routes(edit group)
    protection.add_routes(edit group)
    recording.add_routes(edit group)
    replan.add_routes(edit group)
    revisions.add_routes(edit group)
  })

  router.health("/healthz", () => true)
}

fn sign_in(request: http.SignInRequest) -> auth.SignIn<Text> {
  members.identify_caller(request, database.members())
}

fn main() {
  system.private_file_modes()  // so that this machine's other users can't read what it saves
  host = settings.host("HOST") else "127.0.0.1"
  port = settings.port("PORT") else 8080
  http_config = http.Config { max_body: 65_536, staff_role: Role.admin.rank, logged_params: ["id"] }

  // Check the settings first, since opening the data may upgrade it, and that can't be undone.
  http_config.validate(host)

  // A revision is one change, which writes the cells of every plan that it names.
  store_options = saved_state.Options { max_change_bytes: system.no_limit }
  with saved_state.Store = database.open(store_options) {
    accounts.add_admin_from_settings()
    cores.each(config.core_count(port), _ => {
      http.serve(
        host,
        port,
        http_config,
        sign_in,
        http.coded_errors,
        add_routes,
        store: database.upkeep(),
      )
    })
  }
}
