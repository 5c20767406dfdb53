// A store of advertisement bundles, which holds those that share unusual files with a condemned
// one. NOTES.md lists the rules that must always hold, and README.md says what checks each.

import cores
import settings
import system
import server/auth
import server/config
import server/http
import server/members
import server/saved_state
import server/slots
import ./accounts
import ./advertising
import ./browsing
import ./copies
import ./open_files
import ./previewing
import ./privacy
import ./queue
import ./reviewing
import ./roles
import ./serving
import ./state { database }
import ./upgrade

fn add_routes(edit router: http.Router<Text>) {
  accounts.add_routes(edit router)
  advertising.add_routes(edit router)
  browsing.add_routes(edit router)
  copies.add_routes(edit router)
  previewing.add_routes(edit router)
  queue.add_routes(edit router)
  reviewing.add_routes(edit router)
  serving.add_routes(edit router)
  router.health("/healthz", () => true)
}

fn sign_in(request: http.SignInRequest) -> auth.SignIn<Text> {
  members.identify_caller(request, database.members())
}

// HOSTS lists the names that the server answers to, and DATA is the folder for its data.
pub fn main() {
  system.private_file_modes()  // so that this machine's other users can't read what it saves
  host = settings.host("HOST") else "127.0.0.1"
  port = settings.port("PORT") else 8080

  http_config = http.Config {
    max_body: 65_536,
    max_connections: open_files.max_connections(open_files.limit()),
    staff_role: roles.reviewer,
    logged_params: ["id", "digest"],  // The log shows these for each write.
  }

  // Check the settings first, since opening the data may upgrade it, and that can't be undone.
  http_config.validate(host)
  with saved_state.Store = database.open(), slots.Slots = slots.SlotTable.new() {
    upgrade.tally_old_verdicts()
    accounts.add_admin_from_env()

    // Up to four cores serve requests. They share what's provided above, and each has its own
    // copy of anything that's created inside this call.
    cores.each(config.core_count(port), _ => {
      http.serve(
        host,
        port,
        http_config,
        sign_in,
        http.coded_errors,
        add_routes,
        store: database.upkeep(),
      )
    })
  }
}
