// An HTTP service that plans how a butcher divides each carcass. NOTES.md lists the rules that must
// always hold, and README.md says what checks each. Any number of copies can share the database.

import cores
import keys
import settings
import system
import server/config
import server/db { Db, Tx }
import server/http
import ./access { Role }
import ./accounts
import ./calendar
import ./cooler
import ./cuts
import ./database
import ./jobs
import ./orders
import ./patterns
import ./planning

// No route cuts, sells or hands over meat that's past its date. That's judged by the lot as the
// same transaction read it, and by the date on the shop's calendar.
claim before cooler.save_withdrawal(_, _, lot, _, purpose, today) inside db.change {
  last cooler.lock_lot returned lot
    and last calendar.today returned today
    and (purpose is :write_off or today <= lot.use_by)
}

// There's no other way to take meat out. The other two only add a lot, or undo a canceled job.
claim never uses access.withdrawals_for except [cooler.save_withdrawal, cooler.put_back]

claim never uses access.lots_for except [
  cooler.lock_lot,
  cooler.save_withdrawal,
  cooler.add,
  cooler.put_back,
]

// Besides those, only an owner's correction changes a lot.
claim never uses access.lot_dates_for except [cooler.correct_date]

fn add_routes(edit router: http.Router<Text>) {
  accounts.add_routes(edit router)
  cuts.add_routes(edit router)
  cooler.add_routes(edit router)
  patterns.add_routes(edit router)
  jobs.add_routes(edit router)
  orders.add_routes(edit router)
  planning.add_routes(edit router)
  router.health("/healthz", () => true)
}

// HOSTS lists the names that the server answers to, and DATABASE_URL names the database.
fn main() {
  system.private_file_modes()  // so that this machine's other users can't read what it saves
  host = settings.host("HOST") else "127.0.0.1"
  port = settings.port("PORT") else 8080
  admin_token = Keys.get("ADMIN_TOKEN") else fail config.invalid("ADMIN_TOKEN", "it isn't set")
  if not keys.has_min_size(admin_token, 16) {
    fail config.invalid("ADMIN_TOKEN", "it's under 16 bytes, so it could be guessed")
  }

  shop_zone = calendar.zone_from_settings()
  http_config = http.Config { max_body: 65_536, staff_role: Int(Role.owner) }

  // Check the settings first, since a migration can't be undone.
  http_config.validate(host)

  // Transactions behave as if they ran one at a time, across all copies of the server. So what a
  // handler has checked is still true when it commits.
  var opened = db.open_from_settings(db.all_serializable())
  opened.migrate<database.Migrations>()

  // Up to four cores serve requests. They share what's created above, and the database's
  // connections. Each has its own copy of anything that's created inside this call.
  cores.each(config.core_count(port), _ => {
    with Db = opened, settings.Given = settings.give(shop_zone) {
      http.serve(
        host,
        port,
        http_config,
        request => access.sign_in(request, admin_token),
        http.json_errors,
        add_routes,
      )
    }
  })
}
