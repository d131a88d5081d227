// Follows scarce parts as they move between prototypes, and plans the swaps that make chosen units
// work. Any number of copies can share the database. NOTES.md lists the rules that must hold.

import cores
import keys
import settings
import system
import server/config
import server/db { Db, Tx }
import server/http
import ./access { Login, Role }
import ./accounts
import ./calendar
import ./catalog
import ./database
import ./history
import ./jobs
import ./parts
import ./plans
import ./reservations
import ./stored
import ./units

// Whichever route saves a part has read it in the same transaction, and has counted any removal.
claim before parts.save(_, _, _, saved, _, _) inside db.change {
  any stored.find_part(_, _, _, _) returned found {
    found is some(was)
      and was.serial == saved.serial
      and (was.place is not :unit(_) or saved.place == was.place or saved.unplugs > was.unplugs)
  }
}

// A handler takes the date once, so that all it does is about one day, even if midnight passes.
claim before calendar.today() inside history.list_entries,
    jobs.change_date,
    jobs.do_step,
    jobs.list_jobs,
    jobs.propose_job,
    jobs.show_job,
    parts.add_move,
    parts.add_part,
    parts.list_parts,
    parts.show_part,
    parts.update_part,
    plans.show_plan,
    reservations.reserve,
    reservations.list_reservations,
    units.list_units,
    units.show_unit {
  not calendar.today called
}

fn add_routes(edit router: http.Router<Login>) {
  accounts.add_routes(edit router)
  catalog.add_routes(edit router)
  units.add_routes(edit router)
  parts.add_routes(edit router)
  history.add_routes(edit router)
  reservations.add_routes(edit router)
  plans.add_routes(edit router)
  jobs.add_routes(edit router)
  router.health("/healthz", () => true)
}

// HOSTS lists the names that the server answers to, and DATABASE_URL names the database.
fn main() {
  system.private_file_modes()  // so that this machine's other users can't read what it saves
  host = settings.host("HOST") else "127.0.0.1"
  port = settings.port("PORT") else 8080
  workshop_zone = calendar.zone_from_settings()
  admin_token = Keys.get("ADMIN_TOKEN") else fail config.invalid("ADMIN_TOKEN", "it isn't set")
  if not keys.has_min_size(admin_token, 16) {
    fail config.invalid("ADMIN_TOKEN", "it's under 16 bytes, so it could be guessed")
  }

  http_config = http.Config { max_body: 65_536, staff_role: Int(Role.lead) }

  // Check the settings first, since a migration can't be undone.
  http_config.validate(host)

  // Transactions behave as if they ran one at a time, across all copies of the server. So what a
  // handler has checked is still true when it commits.
  var opened = db.open_from_settings(db.all_serializable())
  opened.migrate<database.Migrations>()

  cores.each(config.core_count(port), _ => {
    with Db = opened, settings.Given = settings.give(workshop_zone) {
      http.serve(
        host,
        port,
        http_config,
        request => access.sign_in(request, admin_token),
        http.json_errors,
        add_routes,
      )
    }
  })
}
