// Water Ahead of the Runners: projects each drink station's stock, and plans the van moves that
// send leftovers forward. core/ makes the decisions, on plain values. api/ has the routes and their
// SQL, access.stet says who may write what, and database.stet has the tables.

import cores
import keys
import settings
import system
import server/config
import server/db { Db, Tx }
import server/http
import ./access { Role }
import ./api/accounts
import ./api/deliveries
import ./api/depots
import ./api/forecasts
import ./api/ledger
import ./api/moves
import ./api/plans
import ./api/races
import ./api/reports
import ./api/roads
import ./api/stations
import ./api/timing
import ./api/vans
import ./database

fn add_routes(edit router: http.Router<Text>) {
  accounts.add_routes(edit router)
  races.add_routes(edit router)
  stations.add_routes(edit router)
  depots.add_routes(edit router)
  deliveries.add_routes(edit router)
  ledger.add_routes(edit router)
  timing.add_routes(edit router)
  reports.add_routes(edit router)
  roads.add_routes(edit router)
  vans.add_routes(edit router)

  // These project the whole race, which takes more than the usual limit when it's at its quotas.
  router.with(http.Options { cpu: 10s }, group => {
    forecasts.add_routes(edit group)
    moves.add_routes(edit group)
    plans.add_routes(edit group)
  })

  router.health("/healthz", () => true)
}

// HOSTS lists the names that the server answers to, and DATABASE_URL names the database.
fn main() {
  system.private_file_modes()  // so that this machine's other users can't read what it saves
  host = settings.host("HOST") else "127.0.0.1"
  port = settings.port("PORT") else 8080
  admin_token = Keys.get("ADMIN_TOKEN") else fail config.invalid("ADMIN_TOKEN", "it isn't set")
  if not keys.has_min_size(admin_token, 16) {
    fail config.invalid("ADMIN_TOKEN", "it's under 16 bytes, so it could be guessed")
  }

  http_config = http.Config { max_body: 65_536, staff_role: Int(Role.chief) }

  // Check the settings first, since a migration can't be undone.
  http_config.validate(host)

  // Transactions behave as if they ran one at a time, across all copies of the server. So what a
  // handler has checked is still true when it commits.
  var opened = db.open_from_settings(db.all_serializable())

  // An order or a load projects the race between two statements, and may wait for its core while
  // others do. At the quotas, that can take longer than the usual 3 s.
  opened.idle_transaction_timeout = 20s

  // Each order and load reads what the others write, so of those sent together one gets through
  // and the rest run again. One can lose more than the usual 16 times, well within its time limit.
  opened.max_attempts = 200
  opened.migrate<database.Migrations>()

  // Up to four cores serve requests. They share what's created above, and the database's
  // connections. Each has its own copy of anything that's created inside this call.
  cores.each(config.core_count(port), _ => {
    with Db = opened {
      http.serve(
        host,
        port,
        http_config,
        request => access.sign_in(request, admin_token),
        http.json_errors,
        add_routes,
      )
    }
  })
}
