// A service that clears a television investigation claim by claim. NOTES.md has the rules that must
// always hold, state.stet has the data, and access.stet says who may do what.

import cores
import settings
import system
import server/auth
import server/config
import server/http
import server/members
import server/private_rows
import server/saved_state
import ./access
import ./claim_view
import ./claims
import ./directory
import ./investigations
import ./logins
import ./mark_privacy
import ./may_air_list
import ./passes
import ./privacy
import ./retractions
import ./right_of_reply
import ./script
import ./sign_offs
import ./source_accounts
import ./sources
import ./staff
import ./upgrade
import ./state { database, manager_level }

// No route can read a source's stored name except through the function that tests who's asking.
claim never uses private_rows.read_as except [access.source_name]
claim never uses access.source_name except [directory.Directory.new]

// privacy.stet proves that the first three replies keep names hidden, so give a new reply a proof
// there. The last looks only for a name that's on the record, and the others only decide whether
// to refuse a write.
claim never uses directory.Directory.new except [
  claim_view.claim_view,
  script.script_view,
  sources.source_list,
  directory.Naming.permit,
  directory.Naming.permit_confidential,
  sign_offs.refuse_namesakes,
  sources.refuse_duplicate,
  sources.sentences_naming,
]

fn add_routes(edit router: http.Router<Text>) {
  logins.add_routes(edit router)
  staff.add_routes(edit router)
  investigations.add_routes(edit router)
  sources.add_routes(edit router)
  script.add_routes(edit router)
  claims.add_routes(edit router)
  claim_view.add_routes(edit router)
  source_accounts.add_routes(edit router)
  right_of_reply.add_routes(edit router)
  sign_offs.add_routes(edit router)
  may_air_list.add_routes(edit router)
  passes.add_routes(edit router)
  retractions.add_routes(edit router)
  router.health("/healthz", () => true)
}

fn sign_in(request: http.SignInRequest) -> auth.SignIn<Text> {
  members.identify_caller(request, database.members())
}

// HOSTS lists the names that the server answers to, and DATA is the folder for its data.
pub fn main() {
  system.private_file_modes()  // so that this machine's other users can't read what it saves
  host = settings.host("HOST") else "127.0.0.1"
  port = settings.port("PORT") else 8080

  http_config = http.Config { max_body: 65_536, staff_role: manager_level, logged_params: ["id"] }

  // Check the settings first, since opening the data may upgrade it, and that can't be undone.
  http_config.validate(host)
  with saved_state.Store = database.open() {
    upgrade.run()
    members.add_admin_from_env("MANAGER_NAME", "MANAGER_PASSWORD", database)
    cores.each(config.core_count(port), _ => {
      http.serve(
        host,
        port,
        http_config,
        sign_in,
        http.coded_errors,
        add_routes,
        store: database.upkeep(),
      )
    })
  }
}
