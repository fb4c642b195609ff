// Minutes Out of the Cold adds up the time that chilled goods spend warm, and refuses the trips
// that they can no longer tolerate. Any number of copies can share the database. NOTES.md lists the
// rules that must always hold, and README.md says what checks each of them.

import cores
import keys
import settings
import system
import server/config
import server/db { Db, Tx }
import server/http
import ./access { Role }
import ./accounts
import ./consignments
import ./custody
import ./database
import ./dispatch
import ./handoffs
import ./legs
import ./place_routes
import ./repacking
import ./report_routes
import ./reports
import ./stow_routes
import ./stows
import ./times
import ./trips

// Whatever a route saves is dated no earlier than the clock that its transaction read, unless it's
// bad news, or a delivery of goods that have been cold since. So no route can give used minutes
// back (no_refunds.stet).
claim before custody.add_stay(_, _, _, _, stay, filed) inside db.change {
  (any times.read_clock(_) returned clock { clock <= filed })
    and (stay.since == filed or (stay.since < filed and stay.place is none))
}

claim before stows.file(_, _, _, stow, filed) inside db.change {
  (any times.read_clock(_) returned clock { clock <= filed })
    and (stow.since == filed or (stow.since < filed and stow.inside is none))
}

claim before custody.end(_, _, portion, state, ends) inside db.change {
  (any times.read_clock(_) returned clock { clock <= portion.now })
    and (ends == portion.now
      or (state == :delivered and any reports.excerpt(_, _) returned excerpt {
        custody.was_cold_since(portion, ends, excerpt)
      }))
}

claim before reports.file(_, _, _, report, filed) inside db.change {
  (any times.read_clock(_) returned clock { clock <= filed }) and match report.event {
    :cooler_running | :packs_loaded(_) => report.since == filed
    :failure => report.since <= filed
    :outage(until) => report.since < until <= filed
  }
}

// No report can be withdrawn, so none reaches back more than 365 days.
claim before reports.file(_, _, _, report, _) inside db.change {
  any times.read_clock(_) returned clock { report.since >= clock - 365 * 86_400 }
}

fn add_routes(edit router: http.Router<Text>) {
  accounts.add_routes(edit router)
  place_routes.add_routes(edit router)
  report_routes.add_routes(edit router)
  stow_routes.add_routes(edit router)
  consignments.add_routes(edit router)
  handoffs.add_routes(edit router)
  repacking.add_routes(edit router)
  legs.add_routes(edit router)
  trips.add_routes(edit router)
  dispatch.add_routes(edit router)
  router.health("/healthz", () => true)
}

// HOSTS lists the names that the server answers to, and DATABASE_URL names the database.
fn main() {
  system.private_file_modes()  // so that this machine's other users can't read what it saves
  host = settings.host("HOST") else "127.0.0.1"
  port = settings.port("PORT") else 8080
  admin_token = Keys.get("ADMIN_TOKEN") else fail config.invalid("ADMIN_TOKEN", "it isn't set")
  if not keys.has_min_size(admin_token, 16) {
    fail config.invalid("ADMIN_TOKEN", "it's under 16 bytes, so it could be guessed")
  }

  http_config = http.Config { max_body: 65_536, staff_role: Int(Role.admin) }

  // Check the settings first, since a migration can't be undone.
  http_config.validate(host)

  // Transactions behave as if they ran one at a time, across all copies of the server. So what a
  // handler has checked is still true when it commits.
  var opened = db.open_from_settings(db.all_serializable())
  opened.migrate<database.Migrations>()

  // Up to four cores serve requests. They share what's created above, and the database's
  // connections. Each has its own copy of anything that's created inside this call.
  cores.each(config.core_count(port), _ => {
    with Db = opened {
      http.serve(
        host,
        port,
        http_config,
        request => access.sign_in(request, admin_token),
        http.json_errors,
        add_routes,
      )
    }
  })
}
