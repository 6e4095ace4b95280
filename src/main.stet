// A shipowner's voyage accounts, as an HTTP service on Postgres. Any number of copies can share the
// database. NOTES.md has the rules that must always hold, and AGENTS.md maps the code.

import cores
import keys
import settings
import system
import server/config
import server/db { Db, Tx }
import server/http
import ./access { Role }
import ./accounts
import ./database
import ./ships
import ./regroupings
import ./periods
import ./voyages
import ./entries
import ./cargoes
import ./calls
import ./delays
import ./records

// Only an approval regroups calls.
claim never uses regroupings.save_approval except [regroupings.approve]
claim never uses records.save_calls except [regroupings.save_approval]

// Nothing else writes to the calls. A function that's added here mustn't change a call's voyage.
claim never uses access.LockedShip.calls except [
  calls.add_call,
  calls.correct_call,
  calls.void_call,
  delays.save_delay,
  records.save_calls,
]

claim never uses delays.save_delay except [delays.delay_calls]

fn add_routes(edit router: http.Router<Text>) {
  accounts.add_routes(edit router)
  ships.add_routes(edit router)
  calls.add_routes(edit router)
  delays.add_routes(edit router)
  entries.add_routes(edit router)
  cargoes.add_routes(edit router)

  // These work out a ship's whole ledger, which takes more than the usual 250 ms near the quotas.
  router.with(http.Options { cpu: 10s }, group => {
    voyages.add_routes(edit group)
    periods.add_routes(edit group)
    regroupings.add_routes(edit group)
  })

  router.health("/healthz", () => true)
}

// HOSTS lists the names that the server answers to, and DATABASE_URL names the database.
fn main() {
  system.private_file_modes()  // so that this machine's other users can't read what it saves
  host = settings.host("HOST") else "127.0.0.1"
  port = settings.port("PORT") else 8080
  admin_token = Keys.get("ADMIN_TOKEN") else fail config.invalid("ADMIN_TOKEN", "it isn't set")
  if not keys.has_min_size(admin_token, 16) {
    fail config.invalid("ADMIN_TOKEN", "it's under 16 bytes, so it could be guessed")
  }

  http_config = http.Config { max_body: 65_536, staff_role: Int(Role.admin) }

  // Check the settings first, since a migration can't be undone.
  http_config.validate(host)

  // Every write to a ship's books first locks the ship (access.stet), so they take turns.
  var opened = db.open_from_settings(db.all_read_committed())
  opened.migrate<database.Migrations>()

  // Up to four cores serve requests. They share what's created above, and the database's
  // connections. Each has its own copy of anything that's created inside this call
  // (`stet doc SERVICE.cores`).
  cores.each(config.core_count(port), _ => {
    with Db = opened {
      http.serve(
        host,
        port,
        http_config,
        request => access.sign_in(request, admin_token),
        http.json_errors,
        add_routes,
      )
    }
  })
}
