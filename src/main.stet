// A dairy cooperative's service, which matches farm collections to tanker intakes and lab results,
// and gives each farm a monthly statement. Any number of copies can share the database. NOTES.md
// lists the rules that must always hold, and README.md says what's proved and what's tested.

import cores
import keys
import settings
import system
import server/config
import server/db { Db }
import server/http
import ./access
import ./accounts
import ./charges
import ./collections
import ./database
import ./farms
import ./issuing
import ./lab
import ./loads
import ./matching
import ./meters
import ./months
import ./payments
import ./statements
import ./tankers

fn add_routes(edit router: http.Router<access.Bearer>) {
  farms.add_routes(edit router)
  accounts.add_routes(edit router)
  tankers.add_routes(edit router)
  loads.add_routes(edit router)
  collections.add_routes(edit router)
  lab.add_routes(edit router)
  matching.add_routes(edit router)
  months.add_routes(edit router)
  charges.add_routes(edit router)
  statements.add_routes(edit router)
  payments.add_routes(edit router)
  meters.add_routes(edit router)
  router.background(issuing.run)
  router.health("/healthz", () => true)
}

// HOSTS lists the names that the server answers to, and DATABASE_URL names the database.
pub fn main() {
  system.private_file_modes()  // so that this machine's other users can't read what it saves
  host = settings.host("HOST") else "127.0.0.1"
  port = settings.port("PORT") else 8080
  admin_token = Keys.get("ADMIN_TOKEN") else fail config.invalid("ADMIN_TOKEN", "it isn't set")
  if not keys.has_min_size(admin_token, 16) {
    fail config.invalid("ADMIN_TOKEN", "it's under 16 bytes, so it could be guessed")
  }

  http_config = http.Config { max_body: 65_536 }

  // Check the settings first, since a migration can't be undone.
  http_config.validate(host)

  // Requests behave as if they ran one at a time, across all copies of the server. So what a
  // handler has checked is still true when it commits, unless it's about statements (issuing.stet).
  var opened = db.open_from_settings(db.all_serializable())
  opened.migrate<database.Migrations>()

  // The job that issues statements has a few connections of its own, at another level.
  var read_committed = db.open_from_settings(db.all_read_committed())
  read_committed.set_max_connections(4)
  for_issuing = settings.give(read_committed)

  // Up to four cores serve requests. They share what's created above, and the database's
  // connections. Each has its own copy of anything that's created inside this call
  // (`stet doc SERVICE.cores`).
  cores.each(config.core_count(port), _ => {
    with Db = opened, settings.Given = for_issuing {
      http.serve(
        host,
        port,
        http_config,
        request => access.sign_in(request, admin_token),
        http.json_errors,
        add_routes,
      )
    }
  })
}
