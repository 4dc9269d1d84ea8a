// Keeps bond trades with their amendments, and a ledger of the interest accrued on each. Any number
// of copies can share the database. NOTES.md lists the rules that must always hold.

import cores
import settings
import system
import server/config
import server/db { Db }
import server/http
import server/session
import server/session_sql
import ./access { PersonName, Role }
import ./accounts
import ./admins
import ./affected
import ./audit
import ./bonds
import ./booking_keys
import ./calendar_lock
import ./calendar_queue
import ./calendars
import ./corrections
import ./database
import ./ledger
import ./trades

// Apart from the library's accounts and keys, only these functions write to the database. So no
// route can change a trade without `History.keep_rules`.
claim never uses Db.write except [
  ledger.update,
  bonds.add_bond,
  bonds.delete_bond,
  calendars.add_calendar,
  calendars.add_year,
  calendars.replace_year,
  calendars.delete_calendar,
]

// A trade is only edited for a caller whom `Booker` let in, during the same transaction.
claim before ledger.update inside db.change { access.Booker.admit returned _ }

// A year is only replaced under its calendar's lock, once no trade was found that those dates
// affect.
claim before calendars.replace_year(_, code, year, dates, _) inside db.change {
  any affected.first_trade(_, checked, checked_year, holidays) returned none {
    checked == code and checked_year == year and holidays.by_year.get(year) == dates
  }
}

claim before affected.first_trade(_, code, _, _) inside db.change {
  any calendar_lock.take_alone(_, locked) returned _ { locked == code }
}

fn add_routes(edit router: http.Router<Text>) {
  accounts.add_routes(edit router)
  booking_keys.add_routes(edit router)
  calendars.add_routes(edit router)
  corrections.add_routes(edit router)
  bonds.add_routes(edit router)
  router.with(access.people_and_keys, group => trades.add_routes(edit group))
  audit.add_routes(edit router)
  router.health("/healthz", () => true)
}

// HOSTS lists the names that the server answers to, and DATABASE_URL names the database.
fn main() {
  system.private_file_modes()
  host = settings.host("HOST") else "127.0.0.1"
  port = settings.port("PORT") else 8080
  http_config = http.Config { max_body: 65_536, staff_role: Int(Role.admin) }

  // Check the settings first, since a migration can't be undone.
  http_config.validate(host)
  _ = settings.parsed("ADMIN_NAME", name => PersonName.of(name), "a name with no colon")

  var opened = db.open_from_settings(db.all_read_committed())
  opened.migrate<database.Migrations>()
  with Db = opened { admins.add_from_settings() }

  // The cores share each calendar's queue, as they do the connections.
  with calendar_queue.Waiting = calendar_queue.Queues {} {
    cores.each(config.core_count(port), _ => {
      with Db = opened, session.Sessions = session_sql.in_db() {
        http.serve(host, port, http_config, access.sign_in, http.json_errors, add_routes)
      }
    })
  }
}
