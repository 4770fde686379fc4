// Derives the coins inside parking pay stations, and plans their refills. NOTES.md has the rules
// that must always hold. Any number of copies can share the database.

import cores
import keys
import settings
import system
import server/config
import server/db { Db }
import server/http
import ./access { Role }
import ./accounts
import ./audits
import ./database
import ./packing
import ./planning
import ./stations
import ./uploads
import ./visits

fn add_routes(edit router: http.Router<Text>) {
  stations.add_routes(edit router)
  accounts.add_routes(edit router)
  audits.add_routes(edit router)
  planning.add_routes(edit router)

  // These add up every payment since a visit, however many there are. With a time limit of their
  // own, the CPU limit only bounds each stretch between two waits, and not the total.
  router.with(http.Options { time_limit: 30s }, group => {
    uploads.add_routes(edit group)
    visits.add_routes(edit group)
    packing.add_routes(edit group)
  })

  router.health("/healthz", () => true)
}

// HOSTS lists the names that the server answers to, and DATABASE_URL names the database.
fn main() {
  system.private_file_modes()  // so that this machine's other users can't read what it saves
  host = settings.host("HOST") else "127.0.0.1"
  port = settings.port("PORT") else 8080
  admin_token = Keys.get("ADMIN_TOKEN") else fail config.invalid("ADMIN_TOKEN", "it isn't set")
  if not keys.has_min_size(admin_token, 16) {
    fail config.invalid("ADMIN_TOKEN", "it's under 16 bytes, so it could be guessed")
  }

  // A call that waits for a station's lock holds one of the database's 16 connections, so one
  // account may only have half that many calls open.
  http_config = http.Config { max_body: 65_536, staff_role: Int(Role.manager), calls_per_tenant: 8 }

  // Check the settings first, since a migration can't be undone.
  http_config.validate(host)

  // Writes to one station take turns under its lock (see access.stet), so none has to run again.
  var opened = db.open_from_settings(db.all_read_committed())
  opened.migrate<database.Migrations>()

  // Up to four cores serve requests. They share what's created above, and the database's
  // connections. Each has its own copy of anything that's created inside this call
  // (`stet doc SERVICE.cores`).
  cores.each(config.core_count(port), _ => {
    with Db = opened {
      http.serve(
        host,
        port,
        http_config,
        request => access.sign_in(request, admin_token),
        http.json_errors,
        add_routes,
      )
    }
  })
}
