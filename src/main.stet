// A counter service that learns which parts belong to the same repair. Any number of copies can
// share the database. database.stet has the tables, and access.stet says who may do what.
//
// Loading: catalog.stet, receipts.stet and returns.stet save the store's data. In the same
// transaction, exchanges.stet finds replacements and learning.stet regroups the sales, both by the
// rules in jobs.stet. job_rows.stet saves the jobs, pairs.stet updates their counts, and
// purchases.stet keeps what each customer bought.
//
// Answering: links.stet reads the counts, along with the mutes that mutes.stet saves, and
// ranking.stet judges them by the rules in ranking_spec.stet. reminders.stet suggests types for the
// basket in baskets.stet, and offers.stet lists the parts of each, from those that fitting.stet
// finds. reports.stet shows the jobs, and what was forgotten in them.
//
// recount.stet checks the counts in the background, and upgrade.stet relearns an earlier release's
// history at startup.

import cores
import keys
import semaphore
import settings
import system
import server/config
import server/db { Db, Tx }
import server/http
import ./access { Role }
import ./accounts
import ./catalog
import ./database
import ./mutes
import ./receipts
import ./recount
import ./reminders
import ./reports
import ./returns
import ./upgrade

// A load also reads the receipts around each one that it changes, so it may need much more memory
// than its body suggests. Only one runs at a time.
const load_limits = http.Options { max_body: 1 << 20, time_limit: 10m, cpu: 2s, memory: 1 << 30 }

fn add_routes(edit router: http.Router<access.Bearer>) {
  accounts.add_routes(edit router)
  reminders.add_routes(edit router)
  reports.add_routes(edit router)
  router.with(load_limits, loads => {
    catalog.add_routes(edit loads)
    receipts.add_routes(edit loads)
    returns.add_routes(edit loads)
    mutes.add_routes(edit loads)
  })

  router.background(recount.run_daily)
  router.health("/healthz", () => true)
}

// HOSTS lists the names that the server answers to, and DATABASE_URL names the database.
pub fn main() {
  system.private_file_modes()  // so that this machine's other users can't read what it saves
  host = settings.host("HOST") else "127.0.0.1"
  port = settings.port("PORT") else 8080
  admin_token = Keys.get("ADMIN_TOKEN") else fail config.invalid("ADMIN_TOKEN", "it isn't set")
  if not keys.has_min_size(admin_token, 16) {
    fail config.invalid("ADMIN_TOKEN", "it's under 16 bytes, so it could be guessed")
  }

  http_config = http.Config { max_body: 65_536, staff_role: Int(Role.admin) }

  // Check the settings first, since a migration can't be undone.
  http_config.validate(host)

  // Loads all write the same few rows, so they take turns by a lock (`access.Turn`) instead of
  // conflicting and running again.
  var opened = db.open_from_settings(db.all_read_committed())
  opened.migrate<database.Migrations>()
  with Db = opened { upgrade.relearn_outdated() }

  // Up to four cores serve requests. They share what's created above, and the database's
  // connections. Each has its own copy of anything that's created inside this call
  // (`stet doc SERVICE.cores`).
  with access.LoadQueue = semaphore.Semaphore.new(1),
      access.ReportQueue = semaphore.Semaphore.new(access.max_reports_at_once) {
    cores.each(config.core_count(port), _ => {
      with Db = opened {
        http.serve(
          host,
          port,
          http_config,
          request => access.sign_in(request, admin_token),
          http.json_errors,
          add_routes,
        )
      }
    })
  }
}
