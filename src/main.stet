// Telescope Time Shares charges each night's minutes to programs and partner institutions. Any
// number of copies can share the database. NOTES.md lists the rules that must always hold, and
// README.md says what checks each of them.

import cores
import keys
import settings
import system
import server/config
import server/db { Db, Tx }
import server/http
import ./access { Bearer, Role }
import ./accounts
import ./almanac
import ./books
import ./closings
import ./database
import ./gaps
import ./locks
import ./logbook
import ./nights
import ./partners
import ./programs
import ./refusals
import ./semesters
import ./standings

// Whatever settles nights has taken its locks first, in the same transaction.
claim before books.settle(_, _) inside db.change {
  locks.lock_nights_and_recheck_token returned _ or locks.lock_time_for_almanac returned _
}

fn add_routes(edit router: http.Router<Bearer>) {
  accounts.add_routes(edit router)
  partners.add_routes(edit router)
  semesters.add_routes(edit router)
  programs.add_routes(edit router)
  almanac.add_routes(edit router)
  logbook.add_routes(edit router)
  nights.add_routes(edit router)
  standings.add_routes(edit router)
  gaps.add_routes(edit router)
  closings.add_routes(edit router)
  router.health("/healthz", () => true)
}

// HOSTS lists the names that the server answers to, and DATABASE_URL names the database.
fn main() {
  system.private_file_modes()  // so that this machine's other users can't read what it saves
  host = settings.host("HOST") else "127.0.0.1"
  port = settings.port("PORT") else 8080
  admin_token = Keys.get("ADMIN_TOKEN") else fail config.invalid("ADMIN_TOKEN", "it isn't set")
  if not keys.has_min_size(admin_token, 16) {
    fail config.invalid("ADMIN_TOKEN", "it's under 16 bytes, so it could be guessed")
  }

  http_config = http.Config { max_body: 65_536 }

  // Check the settings first, since a migration can't be undone.
  http_config.validate(host)

  // A change has to lock what it relies on, as locks.stet describes.
  var opened = db.open_from_settings(db.all_read_committed())
  opened.migrate<database.Migrations>()

  // Up to four cores serve requests. They share what's created above, and the database's
  // connections. Each has its own copy of anything that's created inside this call.
  cores.each(config.core_count(port), _ => {
    with Db = opened {
      http.serve(
        host,
        port,
        http_config,
        request => access.sign_in(request, admin_token),
        refusals.respond,
        add_routes,
      )
    }
  })
}
