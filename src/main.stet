// Boxes Around the Apples: a queue in which labelers outline apples, and reviewers settle what they
// disagree about. NOTES.md lists the rules that must always hold, and README.md what checks each.

import cores
import settings
import system
import server/auth
import server/config
import server/http
import server/members
import server/saved_state
import server/saved_state_disk
import ./access { Role }
import ./accounts
import ./correcting
import ./labeling
import ./matcher
import ./mistakes
import ./order
import ./pictures
import ./privacy
import ./rejecting
import ./reviewing
import ./state { database }

fn add_routes(edit router: http.Router<Text>) {
  accounts.add_routes(edit router)
  pictures.add_routes(edit router)
  labeling.add_routes(edit router)
  matcher.add_routes(edit router)
  reviewing.add_routes(edit router)
  mistakes.add_routes(edit router)
  rejecting.add_routes(edit router)
  correcting.add_routes(edit router)
  router.health("/healthz", () => true)
}

fn sign_in(request: http.SignInRequest) -> auth.SignIn<Text> {
  members.identify_caller(request, database.members())
}

fn main() {
  system.private_file_modes()  // so that this machine's other users can't read what it saves
  host = settings.host("HOST") else "127.0.0.1"
  port = settings.port("PORT") else 8080
  http_config = http.Config {
    max_body: 65_536,
    staff_role: Role.manager.rank,
    logged_params: ["id"],
  }

  // Check the settings first, since opening the data may upgrade it, and that can't be undone.
  http_config.validate(host)
  with saved_state.Store = saved_state_disk.open(database) {
    members.add_admin_from_env("MANAGER_NAME", "MANAGER_PASSWORD", database, Role.manager.rank)
    cores.each(config.core_count(port), _ => {
      http.serve(
        host,
        port,
        http_config,
        sign_in,
        http.coded_errors,
        add_routes,
        store: database.upkeep(),
      )
    })
  }
}
