// A paid task service, which puts together packs of offline work that fit a small phone.
// NOTES.md lists the rules that must always hold.

import cores
import settings
import system
import server/auth
import server/config
import server/http
import server/members
import server/saved_state
import ./accounts
import ./answers
import ./deadlines
import ./earnings
import ./files
import ./incoming
import ./job_changes
import ./job_posting
import ./job_views
import ./operators
import ./packs
import ./policy
import ./state { database, operator_role }
import ./task { Startup }
import ./transfers

fn add_routes(edit router: http.Router<Text>) {
  accounts.add_routes(edit router)
  transfers.add_routes(edit router)
  files.add_routes(edit router)
  job_views.add_routes(edit router)
  job_posting.add_routes(edit router)
  job_changes.add_routes(edit router)
  packs.add_routes(edit router)
  answers.add_routes(edit router)
  deadlines.add_routes(edit router)
  earnings.add_routes(edit router)
  router.health("/healthz", () => true)
}

fn sign_in(request: http.SignInRequest) -> auth.SignIn<Text> {
  members.identify_caller(request, database.members())
}

fn main() {
  system.private_file_modes()  // so that this machine's other users can't read what it saves
  host = settings.host("HOST") else "127.0.0.1"
  port = settings.port("PORT") else 8080
  in_force = policy.from_settings()
  http_config = http.Config { max_body: 65_536, staff_role: operator_role }
  store_options = saved_state.Options { files: files.store_limits(in_force) }

  // Check the settings first, since opening the data may upgrade it, and that can't be undone.
  http_config.validate(host)
  with saved_state.Store = database.open(store_options),
      settings.Given = settings.give(in_force),
      settings.Given = settings.give(Startup { at: Clock.now() }) {  // once the data is loaded
    operators.appoint_from_settings()
    incoming.remove_leftovers()
    cores.each(config.core_count(port), _ => {
      http.serve(
        host,
        port,
        http_config,
        sign_in,
        http.coded_errors,
        add_routes,
        store: database.upkeep(),
      )
    })
  }
}
