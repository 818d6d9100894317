// Old Pumps Coming Back: matches the worn parts that dealers return to their deposits, and
// forecasts rebuilds. Any number of copies can share the database. NOTES.md lists the rules that
// must always hold, and README.md says what checks each of them.

import cores
import keys
import settings
import system
import tasks
import tzdata
import zone { Zone }
import server/config
import server/db { Db, Tx }
import server/http
import ./access
import ./accounts
import ./arrivals
import ./catalog
import ./database
import ./deposits
import ./forecasts
import ./inspections
import ./inventory
import ./purchases
import ./returns
import ./workshop

fn add_routes(edit router: http.Router<Text>) {
  accounts.add_routes(edit router)
  catalog.add_routes(edit router)
  deposits.add_routes(edit router)
  inventory.add_routes(edit router)
  returns.add_routes(edit router)
  arrivals.add_routes(edit router)
  inspections.add_routes(edit router)
  workshop.add_routes(edit router)
  purchases.add_routes(edit router)
  forecasts.add_routes(edit router)
  router.health("/healthz", reaches_database)
}

// A database that has gone silent would otherwise keep a monitor waiting.
fn reaches_database() -> Bool {
  _ = tasks.limit_waits(3s, () => db.one<Int>("select 1")) catch _ { return false }
  true
}

// HOSTS lists the names that the server answers to, and DATABASE_URL names the database.
fn main() {
  system.private_file_modes()  // so that this machine's other users can't read what it saves
  host = settings.host("HOST") else "127.0.0.1"
  port = settings.port("PORT") else 8080
  admin_token = Keys.get("ADMIN_TOKEN") else fail config.invalid("ADMIN_TOKEN", "it isn't set")
  if not keys.has_min_size(admin_token, 16) {
    fail config.invalid("ADMIN_TOKEN", "it's under 16 bytes, so it could be guessed")
  }

  depot_zone = settings.parsed("TIME_ZONE", tzdata.load, "an IANA name such as Europe/Berlin")
    else Zone.new_utc()
  http_config = http.Config { max_body: 65_536, staff_role: access.lowest_staff_rank }

  // Check the settings first, since a migration can't be undone.
  http_config.validate(host)

  // A pallet of one dealer's cores is booked in all at once. With locks those writes take turns,
  // where serializable ones would conflict. See `settling.Lock`.
  var opened = db.open_from_settings(db.all_read_committed())
  opened.migrate<database.Migrations>()

  // Up to four cores serve requests. They share what's created above, and the database's
  // connections. Each has its own copy of anything that's created inside this call
  // (`stet doc SERVICE.cores`).
  cores.each(config.core_count(port), _ => {
    with Db = opened, settings.Given = settings.give(depot_zone) {
      http.serve(
        host,
        port,
        http_config,
        request => access.sign_in(request, admin_token),
        http.json_errors,
        add_routes,
      )
    }
  })
}
