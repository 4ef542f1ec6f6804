import server/access_test { Customer }
import server/scenarios { anonymous }
import server/test_db
import server/two_worlds
import ./main { with_server }
import ./testing/people { add_person, admin }
import ./testing/ships { add_ship }

with main

// A vessel with some of everything, for the tests that make up their own requests.
pub fn set_up_customer(name: Str) -> Customer {
  ship = add_ship(name)
  spare = add_person("{name} spare", "surveyor")
  ship.engage(spare)
  engine = ship.add_compartment("{name} engine room", "{name} engine")
  hold = ship.add_compartment("{name} hold")
  _ = ship.add_compartment("{name} void")

  // It's in the plan at whatever water height the test makes up.
  door = ship.add_opening("door", hold, engine, -1_000_000)
  _ = ship.inspect(door, "open")
  _ = ship.correct_opening(door, json.object().put("name", "{name} door").finish())
  _ = ship.set_water(1_500)
  _ = ship.findings(hold)
  _ = ship.owner.client.get("{ship.url}/ranking?leak={hold}")
  _ = ship.plan("leak={hold}")
  hole = ship.add_opening("hole", hold, engine, 500)
  _ = ship.reject(ship.add_repair(hole))
  _ = ship.report_repair(hole)
  _ = ship.add_sister("{name} sister").copy_from(ship.id())
  (owner, surveyor, yard) = (ship.owner.client, ship.surveyor.client, ship.yard.client)
  Customer {
    people: [owner, surveyor, yard],
    never_changes: [
      ([surveyor, yard], "select * from party"),
      ([owner, yard], "select * from compartment"),
      ([owner, yard], "select * from opening"),
      ([owner, yard], "select * from water_height"),
      ([owner], "select * from repair"),
      ([yard], "select * from repair where status <> 'reported'"),
    ],
    leavers: [(spare.client, owner.new_request("DELETE", "{ship.url}/parties/{spare.id}", ""))],
  }
}

// This finds each route by itself, and fails if it lets one vessel's people see or change another's
// data, or lets a role change what it mustn't.
test "each route keeps vessels apart, and each role to its job" {
  set_time_limit(10m)
  access_test.run(with_server, set_up_customer, read_rows: test_db.rows, [
    // Any owner may look up and engage any surveyor or boatyard.
    :shared("/directory"),
    :shared_input("PUT /vessels/:vessel/parties/:account", "account"),
    :untested("/accounts/*"),  // Only an admin can call these.
  ])
}

// Ids come from counters that all vessels share, so both worlds add the same number of rows.
test "nothing that an outsider is sent depends on what a vessel's survey says" {
  set_time_limit(5m)
  two_worlds.run(with_server, worlds => {
    (ship, other) = (add_ship("Tui"), add_ship("Kea"))
    dismissed = add_person("kim", "surveyor")
    ship.engage(dismissed)
    ship.dismiss(dismissed)

    (hold, engine) = (ship.add_compartment("Hold"), ship.add_compartment("Engine room", "Engine"))
    (peak, aft) = (other.add_compartment("Forepeak"), other.add_compartment("Aft", "Rudder"))
    _ = other.report_repair(other.add_opening("hole", peak, aft, 700))
    _ = worlds.secretly_either(
      owner: ship.owner.client,
      outsiders: [
        other.owner.client,
        other.surveyor.client,
        other.yard.client,
        dismissed.client,
        admin(),
        anonymous(),
      ],
      () => {
        _ = ship.add_compartment("Store", "Radio")
        _ = ship.set_water(1_500)
        ship.verify(ship.add_repair(ship.add_opening("hole", hold, engine, 400)))
      },
      () => {
        void = ship.add_compartment("Void")
        ship.report_repair(ship.add_opening("door", hold, void, 900))
      },
    )

    worlds.also_get([
      "{ship.url}/findings?leak={hold}",
      "{other.url}/findings?leak={hold}",
      "{other.url}/findings?leak={peak}",
      "{other.url}/ranking?leak={hold}",
      "{ship.url}/plan?leak={hold}&water_mm=1500",
      "{other.url}/plan?leak={hold}&water_mm=1500",
      "{other.url}/plan?leak={peak}&water_mm=1500",
      "{other.url}/repairs?status=verified",
    ])
  })
}
