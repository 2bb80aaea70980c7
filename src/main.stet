// Custom Sea Time Counters: an HTTP service that totals crew members' days aboard by an agency's
// own definitions. NOTES.md lists the rules that must always hold.

import cores
import settings
import system
import server/auth
import server/config
import server/http
import server/members
import server/private_rows
import server/saved_state
import ./access { Role }
import ./accounts
import ./confirmations
import ./counters
import ./entries
import ./fields
import ./query
import ./search
import ./state { database }
import ./totals
import ./vessels

// A stored entry is only read for someone who may see it, to check the rules, or to index it.
claim never uses private_rows.read_as except [access.Viewer.open, state.State.rules]
claim never uses private_rows.Private.read_for_index except [state.EntryIndexes.add_keys]

// Only an admin who lowers another goes past the library's check of who may edit an account.
claim never uses members.allowed_by_app except [access.permission_to_give]

fn add_routes(edit router: http.Router<Text>) {
  accounts.add_routes(edit router)
  fields.add_routes(edit router)
  vessels.add_routes(edit router)
  counters.add_routes(edit router)
  entries.add_routes(edit router)
  confirmations.add_routes(edit router)
  totals.add_routes(edit router)
  search.add_routes(edit router)
  router.health("/healthz", () => true)
}

fn sign_in(request: http.SignInRequest) -> auth.SignIn<Text> {
  members.identify_caller(request, database.members())
}

fn main() {
  system.private_file_modes()  // so that this machine's other users can't read what it saves
  host = settings.host("HOST") else "127.0.0.1"
  port = settings.port("PORT") else 8080
  http_config = http.Config {
    max_body: 65_536,
    staff_role: Role.staff.level,
    logged_params: ["id", "key", "crew", "date"],
  }

  // Check the settings first, since opening the data may upgrade it, and that can't be undone.
  http_config.validate(host)
  with saved_state.Store = database.open() {
    members.add_admin_from_env("ADMIN_NAME", "ADMIN_PASSWORD", database, role: Role.admin.level)
    cores.each(config.core_count(port), _ => {
      http.serve(
        host,
        port,
        http_config,
        sign_in,
        http.coded_errors,
        add_routes,
        store: database.upkeep(),
        order: query.NoneOnWrites {},
      )
    })
  }
}
