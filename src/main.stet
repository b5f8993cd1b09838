// Preorders for short runs of reproduction pinball parts. Any number of copies can share the
// database. NOTES.md lists the rules that must always hold, and README.md says what's proved.

import cores
import keys
import settings
import system
import server/config
import server/db { Db, Tx }
import server/http
import ./access { Role }
import ./accounts
import ./database
import ./report
import ./batches
import ./canceling
import ./closing
import ./handover
import ./payments
import ./pledges
import ./runs
import ./shipping
import ./starting

fn add_routes(edit router: http.Router<Text>) {
  accounts.add_routes(edit router)
  runs.add_routes(edit router)
  pledges.add_routes(edit router)
  payments.add_routes(edit router)
  starting.add_routes(edit router)
  canceling.add_routes(edit router)
  closing.add_routes(edit router)
  batches.add_routes(edit router)
  shipping.add_routes(edit router)
  handover.add_routes(edit router)
  report.add_routes(edit router)
  router.health("/healthz", () => true)
}

// HOSTS lists the names that the server answers to, and DATABASE_URL names the database.
fn main() {
  system.private_file_modes()  // so that this machine's other users can't read what it saves
  host = settings.host("HOST") else "127.0.0.1"
  port = settings.port("PORT") else 8080
  admin_token = Keys.get("ADMIN_TOKEN") else fail config.invalid("ADMIN_TOKEN", "it isn't set")
  if not keys.has_min_size(admin_token, 16) {
    fail config.invalid("ADMIN_TOKEN", "it's under 16 bytes, so it could be guessed")
  }

  http_config = http.Config { max_body: 65_536, staff_role: Int(Role.restorer) }

  // Check the settings first, since a migration can't be undone.
  http_config.validate(host)

  // A run's writes take turns by its lock (`access.Locked`). Serializable transactions won't do,
  // since Postgres takes a large one to conflict with the writes to every other run.
  var opened = db.open_from_settings(db.all_read_committed())
  opened.migrate<database.Migrations>()

  // Up to four cores serve requests. They share what's created above, and the database's
  // connections. Each has its own copy of anything that's created inside this call.
  cores.each(config.core_count(port), _ => {
    with Db = opened {
      http.serve(
        host,
        port,
        http_config,
        request => access.sign_in(request, admin_token),
        http.json_errors,
        add_routes,
      )
    }
  })
}
