// A server that estimates the trade that a new convenience store would draw from its neighbors, and
// gives their owners a formal say. NOTES.md lists the rules that must always hold.

import cores
import settings
import system
import server/auth
import server/config
import server/http
import server/members
import server/saved_state
import ./access { Role }
import ./accounts
import ./case_routes
import ./estimate
import ./limits
import ./map_routes
import ./privacy
import ./site_routes
import ./state { database }

// Other writers wait for a write, and dividing a city's spending takes seconds, so only a read does
// it.
claim before estimate.estimate_of(_, _) inside saved_state.Database.read, saved_state.read { true }

fn add_routes(edit router: http.Router<Text>) {
  accounts.add_routes(edit router)
  map_routes.add_routes(edit router)
  site_routes.add_routes(edit router)
  case_routes.add_routes(edit router)
  router.health("/healthz", () => true)
}

fn sign_in(request: http.SignInRequest) -> auth.SignIn<Text> {
  members.identify_caller(request, database.members())
}

// HOSTS lists the names that the server answers to, and DATA is the folder for its data.
fn main() {
  system.private_file_modes()  // so that this machine's other users can't read what it saves
  host = settings.host("HOST") else "127.0.0.1"
  port = settings.port("PORT") else 8080
  http_config = http.Config {
    max_body: 65_536,
    logged_params: ["id"],
    staff_role: Role.headquarters.rank,
  }

  // Check the settings first, since opening the data may upgrade it, and that can't be undone.
  http_config.validate(host)
  with saved_state.Store = database.open(limits.store_options) {
    members.add_admin_from_env("ADMIN_NAME", "ADMIN_PASSWORD", database, Role.administrator.rank)
    cores.each(config.core_count(port), _ => {
      http.serve(
        host,
        port,
        http_config,
        sign_in,
        http.coded_errors,
        add_routes,
        store: database.upkeep(),
      )
    })
  }
}
