// Follows newsprint from the mill's delivery to the printed copy. Any number of copies of this
// server can share the database. NOTES.md lists the rules that must always hold.

import cores
import keys
import settings
import system
import server/config
import server/db { Db }
import server/http
import ./access { Role }
import ./accounts
import ./claims
import ./conversion
import ./credits
import ./database
import ./deliveries
import ./editions
import ./inspections
import ./letters
import ./mill_report
import ./mountings
import ./orders
import ./planning
import ./plants
import ./reels
import ./scheduling
import ./terms

// Whatever the route, grams are saved as transit damage only in a request that reported that cause.
claim before reels.add_entries(_, _, rows) inside http.run_route {
  if rows.any(row => row.entry.kind is :transit_damage and row.entry.grams > 0) {
    any http.has_read<inspections.DamageReport>(_, _, found) returned _ { found.cause is :transit }
  }
}

claim never uses access.entries_for except [reels.add_entries]

// Whatever the route, money is worked out or an order's price shown only for a caller in
// purchasing.
claim before terms.value_of(_, _) inside http.run_route { access.sees_money returned true }

claim before orders.Order.view(_, shows_price) inside http.run_route {
  if shows_price { access.sees_money returned true }
}

// Whatever the route, a letter, a credit note or a drop is read only for a caller in purchasing.
claim before access.letters(_) inside http.run_route { access.sees_money returned true }
claim before access.letter_lines(_) inside http.run_route { access.sees_money returned true }
claim before access.credit_notes(_) inside http.run_route { access.sees_money returned true }
claim before access.credit_lines(_) inside http.run_route { access.sees_money returned true }
claim before access.dropped_claims(_) inside http.run_route { access.sees_money returned true }

claim before access.Buyer.wait_for_mill(_, _, _) inside http.run_route {
  access.sees_money returned true
}

// The longest that a change may spend planning a plant's editions again.
const planning_limit = 20s

// The longest that a request may spend working out claims.
const claims_limit = 20s

fn add_routes(edit router: http.Router<Text>) {
  accounts.add_routes(edit router)
  plants.add_routes(edit router)
  conversion.add_routes(edit router)
  orders.add_routes(edit router)
  reels.add_routes(edit router)

  // These may work out every claim that a mill has ever had.
  router.with(http.Options { cpu: claims_limit }, group => {
    claims.add_routes(edit group)
    letters.add_routes(edit group)
    credits.add_routes(edit group)
    mill_report.add_routes(edit group)
  })

  // These show a plant's plan or make it again, and a very large one mustn't keep a record out.
  router.with(http.Options { cpu: planning_limit }, group => {
    deliveries.add_routes(edit group)
    inspections.add_routes(edit group)
    editions.add_routes(edit group)
    scheduling.add_routes(edit group)
    planning.add_routes(edit group)
    mountings.add_routes(edit group)
  })

  router.health("/healthz", () => true)
}

// HOSTS lists the names that the server answers to, and DATABASE_URL names the database.
fn main() {
  system.private_file_modes()  // so that this machine's other users can't read what it saves
  host = settings.host("HOST") else "127.0.0.1"
  port = settings.port("PORT") else 8080
  admin_token = Keys.get("ADMIN_TOKEN") else fail config.invalid("ADMIN_TOKEN", "it isn't set")
  if not keys.has_min_size(admin_token, 16) {
    fail config.invalid("ADMIN_TOKEN", "it's under 16 bytes, so it could be guessed")
  }

  http_config = http.Config { max_body: 65_536, staff_role: Int(Role.admin) }

  // Check the settings first, since a migration can't be undone.
  http_config.validate(host)

  // Most of a plant's changes touch the same rows, so they take turns by its lock (access.Turn),
  // where serializable transactions would keep starting again.
  var opened = db.open_from_settings(db.all_read_committed())

  // A transaction is idle while it plans, and by default Postgres would end it after 3 s.
  opened.idle_transaction_timeout = planning_limit
  opened.migrate<database.Migrations>()

  // Up to four cores serve requests. They share what's created above, and the database's
  // connections. Each has its own copy of anything that's created inside this call
  // (`stet doc SERVICE.cores`).
  cores.each(config.core_count(port), _ => {
    with Db = opened {
      http.serve(
        host,
        port,
        http_config,
        request => access.sign_in(request, admin_token),
        http.json_errors,
        add_routes,
      )
    }
  })
}
