// Flood Paths Aboard: a survey service that finds how high water must rise to spread through a
// vessel, and which repair helps most. Any number of copies can share the database. NOTES.md lists
// the rules that must always hold.

import cores
import keys
import settings
import system
import server/config
import server/db { Db }
import server/http
import server/tables
import ./access { Bearer, Role }
import ./accounts
import ./database
import ./compartments
import ./conditions
import ./copies
import ./openings
import ./reports
import ./repairs
import ./vessels
import ./water

// An opening's condition is only set to what an inspection of it allows, or as a repair of it is
// verified. That holds for doors too, where the database can't tell the two apart.
claim before conditions.set_condition(_, _, id, condition) inside db.change {
  (any conditions.condition_found(_, _, inspected, _) returned found {
    inspected == id and condition == found
  })
    or any conditions.decide(_, _, _, decision) returned repair {
      decision is :verified and repair.opening_id == id and condition is :watertight
    }
}

// No opening is saved as found open unless the same transaction has rejected its waiting repair.
claim before conditions.set_condition(_, _, id, condition) inside db.change {
  condition is not :open or conditions.reject_waiting(opening_id: id) returned _
}

// Only these two handlers set it.
claim never uses conditions.set_condition except [conditions.inspect, conditions.verify]

// Only these get the openings to write.
claim never uses access.Surveyor.openings except [
  openings.add,
  openings.correct,
  openings.remove,
  conditions.set_condition,
  copies.add_openings,
]

// Only these get the compartments to write, so no other route can skip the check of a name.
claim never uses access.Surveyor.compartments except [
  compartments.add,
  compartments.correct,
  compartments.remove,
  copies.add_compartments,
]

// Copies are only added by the handler that checks for a survey that's already begun.
claim never uses copies.add_compartments except [copies.copy_survey]
claim never uses copies.add_openings except [copies.copy_survey]

// Only these get the water height to write.
claim never uses access.Surveyor.water except [water.set, water.clear]

// A new way to write a vessel's rows would get around those rules, so it has to be listed here.
claim never uses tables.OfTenant.writable except [
  access.add_vessel,
  access.Owner.parties,
  access.Surveyor.compartments,
  access.Surveyor.openings,
  access.Surveyor.water,
  access.Surveyor.repairs,
  access.Boatyard.add_repair,
]

fn add_routes(edit router: http.Router<Bearer>) {
  accounts.add_routes(edit router)
  vessels.add_routes(edit router)
  compartments.add_routes(edit router)
  openings.add_routes(edit router)
  copies.add_routes(edit router)
  water.add_routes(edit router)
  reports.add_routes(edit router)
  repairs.add_routes(edit router)
  conditions.add_routes(edit router)
  router.health("/healthz", () => true)
}

// HOSTS lists the names that the server answers to, and DATABASE_URL names the database.
fn main() {
  system.private_file_modes()  // so that this machine's other users can't read what it saves
  host = settings.host("HOST") else "127.0.0.1"
  port = settings.port("PORT") else 8080
  admin_token = Keys.get("ADMIN_TOKEN") else fail config.invalid("ADMIN_TOKEN", "it isn't set")
  if not keys.has_min_size(admin_token, 16) {
    fail config.invalid("ADMIN_TOKEN", "it's under 16 bytes, so it could be guessed")
  }

  http_config = http.Config { max_body: 65_536, staff_role: Int(Role.admin) }

  // Check the settings first, since a migration can't be undone.
  http_config.validate(host)

  // A write to a vessel locks it as its caller is admitted, in access.stet. So those writes take
  // turns across all copies of the server, and what one has checked is still true when it commits.
  var opened = db.open_from_settings(db.all_read_committed())
  opened.migrate<database.Migrations>()

  // Up to four cores serve requests. They share what's created above, and the database's
  // connections. Each has its own copy of anything that's created inside this call.
  cores.each(config.core_count(port), _ => {
    with Db = opened {
      http.serve(
        host,
        port,
        http_config,
        request => access.sign_in(request, admin_token),
        http.json_errors,
        add_routes,
      )
    }
  })
}
