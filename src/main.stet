// A service that brings agronomists' field visits due as crops accumulate warmth. NOTES.md lists
// the rules that must always hold, and README.md says what checks each.

import cores
import settings
import system
import server/auth
import server/config
import server/http
import server/members
import server/private_rows
import server/saved_state
import ./access
import ./accounts
import ./announcing
import ./assignments
import ./calendars
import ./fields
import ./ledger
import ./observations
import ./plans
import ./privacy
import ./promise
import ./role { Role }
import ./state { database }
import ./stations
import ./sweep
import ./varieties
import ./visits

// A route can only look inside a stored field by saying who is asking.
claim never uses private_rows.read_as except [access.read_field, sweep.run, state.State.rules]

// A stored field's windows are only moved by the functions that apply pending weather first.
claim never uses promise.Promise.announce except [
  announcing.catch_up,
  announcing.revise,
  fields.create,
]

claim never uses promise.Promise.withdraw_other_windows except [announcing.save_observation]

fn add_routes(edit router: http.Router<Text>) {
  accounts.add_routes(edit router)
  varieties.add_routes(edit router)
  stations.add_routes(edit router)
  fields.add_routes(edit router)
  assignments.add_routes(edit router)
  ledger.add_routes(edit router)
  observations.add_routes(edit router)
  visits.add_routes(edit router)
  calendars.add_routes(edit router)
  plans.add_routes(edit router)
  router.background(() => sweep.run())
  router.health("/healthz", () => true)
}

fn sign_in(request: http.SignInRequest) -> auth.SignIn<Text> {
  members.identify_caller(request, database.members())
}

pub fn main() {
  system.private_file_modes()  // so that this machine's other users can't read what it saves
  host = settings.host("HOST") else "127.0.0.1"
  port = settings.port("PORT") else 8080
  http_config = http.Config {
    max_body: 65_536,
    staff_role: Role.office.rank,
    logged_params: ["id", "code"],
  }

  // Check the settings first, since opening the data may upgrade it, and that can't be undone.
  http_config.validate(host)
  with saved_state.Store = database.open() {
    members.add_admin_from_env("ADMIN_NAME", "ADMIN_PASSWORD", database, role: Role.admin.rank)
    cores.each(config.core_count(port), _ => {
      http.serve(
        host,
        port,
        http_config,
        sign_in,
        http.coded_errors,
        add_routes,
        store: database.upkeep(),
      )
    })
  }
}
