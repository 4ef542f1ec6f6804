import tasks
import server/scenarios
import server/test_db
import ./main { with_server }
import ./testing/fleet { Launch, Skiff }
import ./testing/replies { outcome }
import ./testing/scenes { is_accepted, race }
import ./testing/ships { add_ship }

with main

// ## Inspections

test "an inspection decides a door's condition, and can't close a hole" {
  with_server(() => {
    ship = add_ship("Tui")
    (hold, engine) = (ship.add_compartment("Hold"), ship.add_compartment("Engine room"))
    door = ship.record_opening("door", hold, engine, 300)
    expect door.text_at("condition") == "uninspected"

    passed = ship.inspect(door.int_at("id"), "watertight")
    expect passed.text_at("condition") == "watertight"
    expect passed.int_at("inspected_by") == ship.surveyor.id
    expect ship.inspect(door.int_at("id"), "open").text_at("condition") == "open"
    expect ship.inspect(ship.add_opening("hole", hold, engine, 90), "watertight").status() == 409
  })
}

test "a door counts as open until a surveyor finds it watertight" {
  with_server(() => {
    Skiff { ship, hold, opening: door, .. } = fleet.add_skiff("door")
    expect ship.engine_floods_at(hold) == "400"
    _ = ship.inspect(door, "watertight")
    expect ship.engine_floods_at(hold) == "null"
    _ = ship.inspect(door, "open")
    expect ship.engine_floods_at(hold) == "400"
  })
}

// The other inspection either comes first and is overruled, or comes second and is refused.
test "a repaired hole that's found open stays open, whatever another surveyor finds at once" {
  with_server(() => {
    Skiff { ship, hold, opening: hole, .. } = fleet.add_skiff("hole")
    expect ship.verify(ship.add_repair(hole)).status() == 200
    other = ship.with_another_surveyor()

    finder = each(0, 1)
    statuses = simulate(only: [], () => tasks.map_index(2, i => if i == finder {
      ship.inspect(hole, "open").status()
    } else {
      other.inspect(hole, "watertight").status()
    }))

    expect statuses[finder] == 200 and statuses[1 - finder] is 200 | 409
    expect ship.engine_floods_at(hold) == "400"
  })
}

// ## Verifying or rejecting a repair

test "a repair changes the findings only once a surveyor verifies it" {
  with_server(() => {
    Skiff { ship, hold, opening, .. } = fleet.add_skiff(each("hole", "door"))
    first = ship.add_repair(opening)
    expect ship.engine_floods_at(hold) == "400"
    expect ship.report_repair(opening).status() == 409
    expect ship.yard.client.post("{ship.url}/repairs/{first}/verify", "").status() == 403
    expect ship.owner.client.post("{ship.url}/repairs/{first}/verify", "").status() == 403

    expect ship.reject(first).text_at("rejected_because") == "It weeps"
    expect ship.verify(first).status() == 409
    second = ship.add_repair(opening)
    waiting = ship.surveyor.client.get("{ship.url}/repairs?status=reported")
    expect waiting.int_at("items.size") == 1 and waiting.int_at("items.0.id") == second
    expect ship.engine_floods_at(hold) == "400"

    expect ship.verify(second).int_at("decided_by") == ship.surveyor.id
    expect ship.engine_floods_at(hold) == "null"
    expect ship.report_repair(opening).status() == 409
  })
}

test "a verification is its opening's latest inspection, and a correction doesn't undo it" {
  with_server(() => {
    Launch { ship, hold, hole, .. } = fleet.add_launch()
    other = ship.with_another_surveyor()
    expect ship.inspect(hole, "open").status() == 200
    repair = ship.add_repair(hole)

    scenarios.set_peer("sql", :slow(20ms))  // so that the clock moves during a transaction
    verified = other.verify(repair)
    expect ship.openings().int_at("items.0.inspected_by") == other.surveyor.id
    expect ship.openings().text_at("items.0.inspected_at") == verified.text_at("decided_at")

    corrected = ship.correct_opening(hole, `{"name":"Cable gland","height_mm":450}`)
    expect corrected.body == ship.openings().json_at("items.0")
    expect ship.survey().has("Cable gland: watertight hole, Hold to Engine room, at 450")
    expect corrected.int_at("inspected_by") == other.surveyor.id
    expect corrected.text_at("inspected_at") == verified.text_at("decided_at")
    expect test_db.rows("select 1 from repair, opening where decided_at = inspected_at").size == 1
    expect ship.engine_floods_at(hold) == "1500" and ship.jobs_for(hold) == []
  })
}

test "a repair that fails later needs a new one" {
  with_server(() => {
    Skiff { ship, hold, opening: hole, .. } = fleet.add_skiff("hole")
    repair = ship.add_repair(hole)
    expect ship.verify(repair).status() == 200
    expect ship.inspect(hole, "watertight").status() == 200
    expect ship.inspect(hole, "open").status() == 200
    expect ship.verify(repair).status() == 409 and ship.inspect(hole, "watertight").status() == 409
    expect ship.engine_floods_at(hold) == "400"

    expect ship.verify(ship.add_repair(hole)).status() == 200
    expect ship.engine_floods_at(hold) == "null"
  })
}

test "after a repair has failed, reporting and rejecting the next leaves the opening as it was" {
  with_server(() => {
    Skiff { ship, hold, opening, .. } = fleet.add_skiff(each("hole", "door"))
    expect ship.verify(ship.add_repair(opening)).status() == 200
    expect ship.inspect(opening, "open").status() == 200
    failed = ship.openings().json_at("items")

    second = ship.add_repair(opening)
    expect ship.engine_floods_at(hold) == "400"
    expect ship.reject(second).status() == 200
    expect ship.engine_floods_at(hold) == "400"
    expect ship.openings().json_at("items") == failed
  })
}

test "rejecting a door's repair doesn't undo an inspection that found it watertight" {
  with_server(() => {
    Skiff { ship, hold, opening: door, .. } = fleet.add_skiff("door")
    repair = ship.add_repair(door)
    expect ship.inspect(door, "watertight").status() == 200
    expect ship.reject(repair).status() == 200
    expect ship.engine_floods_at(hold) == "null"
  })
}

test "when a repair is verified and rejected at once, one wins and the findings follow it" {
  with_server(() => {
    Skiff { ship, hold, opening: hole, .. } = fleet.add_skiff("hole")
    (repair, other) = (ship.add_repair(hole), ship.with_another_surveyor())
    outcomes = race(() => ship.verify(repair), () => other.reject(repair))
    expect outcomes.sorted() == ["200", "409 already_decided"]
    expect ship.engine_floods_at(hold) == if outcomes[0] == "200" { "null" } else { "400" }
  })
}

test "a crash during a verification leaves the repair and the findings in step" {
  set_time_limit(5m)
  with_server(() => {
    Skiff { ship, hold, opening: hole, .. } = fleet.add_skiff("hole")
    repair = ship.add_repair(hole)
    reply = simulate(() => ship.verify(repair))
    is_verified = ship.repairs().text_at("items.0.status") == "verified"
    expect is_verified or reply.end is not :status(200)
    expect ship.engine_floods_at(hold) == if is_verified { "null" } else { "400" }
  })
}

// ## Finding an opening open while its repair waits

test "finding an opening open rejects its waiting repair, so that the yard can report another" {
  with_server(() => {
    Launch { ship, hold, hole, .. } = fleet.add_launch()
    repair = ship.add_repair(hole)
    inspected = ship.inspect(hole, "open")
    expect inspected.status() == 200 and ship.repair_statuses() == ["rejected"]

    listed = ship.repairs()
    expect listed.text_at("items.0.rejected_because") == "Found open at inspection"
    expect listed.int_at("items.0.decided_by") == inspected.int_at("inspected_by")
    expect listed.text_at("items.0.decided_at") == inspected.text_at("inspected_at")
    expect outcome(ship.verify(repair)) == "409 already_decided"
    expect ship.engine_floods_at(hold) == "400" and ship.jobs_for(hold) == ["repair Cable hole"]

    second = ship.report_repair(hole)
    expect second.status() == 201 and ship.verify(second.int_at("id")).status() == 200
    expect ship.engine_floods_at(hold) == "1500"
  })
}

test "an inspection only rejects its own opening's repair, and only if it finds it open" {
  with_server(() => {
    Launch { ship, hold, hole, door, .. } = fleet.add_launch()
    _ = ship.set_water(1_800)
    for opening in [hole, door] { _ = ship.report_repair(opening) }
    expect ship.inspect(door, "watertight").status() == 200
    expect ship.repair_statuses() == ["reported", "reported"]
    expect ship.inspect(door, "open").status() == 200
    expect ship.repair_statuses() == ["reported", "rejected"]
    expect ship.jobs_for(hold) == ["verify Cable hole", "repair Aft door"]
  })
}

test "a repeat of a failed inspection doesn't reject a later repair" {
  with_server(() => {
    Launch { ship, hold, hole, .. } = fleet.add_launch()
    keyed = ship.with_one_key()
    _ = ship.add_repair(hole)
    first = keyed.inspect(hole, "open")
    later = ship.add_repair(hole)

    repeat = keyed.inspect(hole, "open")
    expect first.status() == 200 and repeat.status() == 200 and repeat.body == first.body
    expect ship.repair_statuses() == ["rejected", "reported"]
    expect outcome(keyed.inspect(hole, "watertight")) == "409 key_reused"
    expect ship.verify(later).status() == 200 and ship.engine_floods_at(hold) == "1500"
  })
}

test "a hole that's found open as its repair is verified ends open" {
  with_server(() => {
    Launch { ship, hold, hole, .. } = fleet.add_launch()
    (repair, other) = (ship.add_repair(hole), ship.with_another_surveyor())
    outcomes = race(() => ship.verify(repair), () => other.inspect(hole, "open"))
    ended = outcomes + ship.repair_statuses()
    expect ended == ["200", "200", "verified"]
      or ended == ["409 already_decided", "200", "rejected"]
    expect ship.openings().text_at("items.0.condition") == "open"
    expect ship.engine_floods_at(hold) == "400"
  })
}

test "a repair that's reported as its hole is found open is rejected, or else can be verified" {
  with_server(() => {
    Launch { ship, hole, .. } = fleet.add_launch()
    outcomes = race(() => ship.report_repair(hole), () => ship.inspect(hole, "open"))
    expect outcomes == ["201", "200"]
    is_waiting = ship.repair_statuses() == ["reported"]
    dated_later = test_db.rows("select 1 from repair, opening where reported_at > inspected_at")
    expect dated_later.size == if is_waiting { 1 } else { 0 }
    expect outcome(ship.verify(1)) == if is_waiting { "200" } else { "409 already_decided" }
  })
}

test "a crash during a failed inspection saves both it and the rejection, or neither" {
  set_time_limit(5m)
  with_server(() => {
    Skiff { ship, opening: door, .. } = fleet.add_skiff("door")
    _ = ship.report_repair(door)
    reply = simulate(() => ship.inspect(door, "open"))
    is_saved = ship.openings().text_at("items.0.condition") == "open"
    expect is_saved or reply.end is not :status(200)
    expect ship.repair_statuses() == [if is_saved { "rejected" } else { "reported" }]
  })
}

test "a stored repair that outlasted a failed inspection still waits, but can't seal its opening" {
  with_server(() => {
    Launch { ship, hold, hole, .. } = fleet.add_launch()
    repair = ship.add_repair(hole)
    scenarios.wait(1s)
    expect is_accepted([
      "update opening set inspected_by = {ship.surveyor.id}, inspected_at = now() where id = {hole}",
    ])

    expect outcome(ship.verify(repair)) == "409 found_open_since"
    expect ship.repair_statuses() == ["reported"]
    expect ship.engine_floods_at(hold) == "400" and ship.jobs_for(hold) == ["verify Cable hole"]

    reply = if each(false, true) { ship.reject(repair) } else { ship.inspect(hole, "open") }
    expect reply.status() == 200 and ship.repair_statuses() == ["rejected"]
  })
}
