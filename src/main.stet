// A publishing service that can pull a story or a picture from everywhere that it appears. Any
// number of copies can share the database. NOTES.md lists the rules that must always hold.

import cores
import keys
import settings
import system
import server/config
import server/db { Db, Tx }
import server/http
import ./access { Role }
import ./accounts
import ./database
import ./long_requests
import ./newsletters
import ./page_routes
import ./pictures
import ./pulls
import ./readers
import ./slot_edits
import ./stopgaps
import ./stories
import ./withdrawals

fn add_routes(edit router: http.Router<Text>) {
  accounts.add_routes(edit router)
  pictures.add_routes(edit router)
  stories.add_routes(edit router)
  router.with(long_requests.limits, group => {
    withdrawals.add_routes(edit group)
    pulls.add_routes(edit group)
  })

  page_routes.add_routes(edit router)
  slot_edits.add_routes(edit router)
  stopgaps.add_routes(edit router)
  readers.add_routes(edit router)
  newsletters.add_routes(edit router)
  router.health("/healthz", () => true)
}

// HOSTS lists the names that the server answers to, and DATABASE_URL names the database.
fn main() {
  system.private_file_modes()  // so that this machine's other users can't read what it saves
  host = settings.host("HOST") else "127.0.0.1"
  port = settings.port("PORT") else 8080
  admin_token = Keys.get("ADMIN_TOKEN") else fail config.invalid("ADMIN_TOKEN", "it isn't set")
  if not keys.has_min_size(admin_token, 16) {
    fail config.invalid("ADMIN_TOKEN", "it's under 16 bytes, so it could be guessed")
  }

  http_config = http.Config {
    max_body: 65_536,
    staff_role: Int(Role.admin),
    response_headers: [("cache-control", "no-store")],  // A cached page would outlast a withdrawal.
  }

  // Check the settings first, since a migration can't be undone.
  http_config.validate(host)

  // Editors' changes take turns by a lock (see access.Editor). Other writes check nothing that can
  // stop being true, since stories and pictures are never deleted.
  var opened = db.open_from_settings(db.all_read_committed())
  opened.migrate<database.Migrations>()

  // Up to four cores serve requests. They share what's created above, and the database's
  // connections.
  cores.each(config.core_count(port), _ => {
    with Db = opened {
      http.serve(
        host,
        port,
        http_config,
        request => access.sign_in(request, admin_token),
        http.json_errors,
        add_routes,
      )
    }
  })
}
