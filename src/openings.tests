import ./main { with_server }
import ./testing/fleet { Launch }
import ./testing/replies { expect_unknown_name, outcome }
import ./testing/scenes { is_accepted, race }
import ./testing/ships { add_ship }

with main

test "an opening joins two of its vessel's compartments, at a whole number of millimeters" {
  with_server(() => {
    (ship, other) = (add_ship("Tui"), add_ship("Kea"))
    (hold, engine) = (ship.add_compartment("Hold"), ship.add_compartment("Engine room"))
    expect ship.record_opening("hole", hold, hold, 100).status() == 400
    expect ship.record_opening("hole", hold, other.add_compartment("Hold"), 100).status() == 400
    expect ship.record_opening("hole", hold, engine, 1_000_001).status() == 400

    id = ship.add_opening("hole", hold, engine, -40)
    expect ship.correct_opening(id, `{"height_mm":12.5}`).status() == 400
    expect ship.correct_opening(id, `{"condition":"watertight"}`).status() == 400
    expect ship.correct_opening(id, `{"height_mm":125}`).status() == 200
    expect ship.yard.client.get("{ship.url}/openings").int_at("items.0.height_mm") == 125

    expect ship.remove_compartment(engine).status() == 409
    expect ship.remove_opening(id).status() == 204
    expect ship.remove_compartment(engine).status() == 204
  })
}

test "only an opening's name and height can be corrected" {
  with_server(() => {
    Launch { ship, hole, .. } = fleet.add_launch()
    before = ship.openings().body
    expect_unknown_name(ship.correct_opening(hole, `{"kind":"door"}`), "kind")
    moved = ship.correct_opening(hole, `{"height_mm":1200,"compartment_b":2}`)
    expect_unknown_name(moved, "compartment_b")
    expect ship.correct_opening(hole, `{"height_mm":null}`).status() == 400
    expect ship.correct_opening(hole, `{}`).status() == 200
    expect ship.openings().body == before
  })
}

test "a surveyor can't choose a new opening's condition, or any id" {
  with_server(() => {
    ship = fleet.add_launch().ship
    (surveyor, before) = (ship.surveyor.client, ship.records())
    start = `{"name":"Gap","kind":"hole","compartment_a":1,"compartment_b":2,"height_mm":400,`
    url = "{ship.url}/openings"
    expect_unknown_name(surveyor.post(url, start + `"condition":"watertight"}`), "condition")
    expect_unknown_name(surveyor.post(url, start + `"id":9}`), "id")
    expect_unknown_name(surveyor.post("{ship.url}/compartments", `{"id":9,"name":"Void"}`), "id")
    expect ship.records() == before
  })
}

test "an opening and the removal of its compartment can't both succeed" {
  with_server(() => {
    ship = add_ship("Tui")
    (hold, engine) = (ship.add_compartment("Hold"), ship.add_compartment("Engine room"))
    other = ship.with_another_surveyor()
    outcomes = race(
      () => ship.record_opening("hole", hold, engine, 90),
      () => other.remove_compartment(hold),
    )
    expect outcomes == ["201", "409 has_openings"] or outcomes == ["400 bad_compartments", "204"]
  })
}

test "a retry doesn't record an opening twice, even if a reply is lost" {
  with_server(() => {
    ship = add_ship("Tui")
    (hold, engine) = (ship.add_compartment("Hold"), ship.add_compartment("Engine room"))
    keyed = ship.with_one_key()
    _ = simulate(only: [:lost_reply], () => keyed.record_opening("hole", hold, engine, 90))
    expect keyed.record_opening("hole", hold, engine, 90).status() == 201
    expect ship.openings().int_at("items.size") == 1
  })
}

test "an opening can be removed with its repairs, unless one was verified" {
  with_server(() => {
    Launch { ship, hole, door, .. } = fleet.add_launch()
    _ = ship.verify(ship.add_repair(hole))
    expect outcome(ship.remove_opening(hole)) == "409 has_verified_repair"
    expect ship.inspect(hole, "open").status() == 200
    expect outcome(ship.remove_opening(hole)) == "409 has_verified_repair"
    expect not is_accepted(["delete from opening where id = {hole}"])

    _ = ship.reject(ship.add_repair(door))
    _ = ship.report_repair(door)
    expect ship.repair_statuses() == ["verified", "rejected", "reported"]
    expect ship.remove_opening(door).status() == 204
    expect ship.repair_statuses() == ["verified"]
  })
}
