import json
import tasks
import server/access_test { Customer }
import server/request_search
import server/scenarios { anonymous }
import server/test_db
import server/two_worlds
import ./testing/fleet { Launch, Sisters }
import ./testing/people { add_person, admin }
import ./testing/played { Turn }
import ./testing/replies { expect_unknown_name, outcome }
import ./testing/scenes { Route, is_accepted, race, signed_in_routes }
import ./testing/ships { Ship, add_ship }

with main

// ## Copies

test "a sister gets the survey in order, under new ids, with the same findings and ranking" {
  with_server(() => {
    Sisters { tui, kea } = fleet.add_sisters()
    reply = kea.copy_from(tui.id())
    expect reply.status() == 200 and reply.body == `{"compartments":4,"openings":3}`
    expect kea.survey() == [
      "Hold: empty",
      "Engine room: Engine",
      "Lazarette: Steering gear",
      "Void: empty",
      "Cable hole: open hole, Hold to Engine room, at 400",
      "Aft door: uninspected door, Hold to Engine room, at 1500",
      "Shaft gland: open hole, Engine room to Lazarette, at 450",
    ]

    ids = kea.ids()
    expect tui.ids().all((name, id) => ids[name] != id)
    expect kea.flooding() == ["Engine room 400", "Lazarette 450", "Void null"]
    findings = kea.findings(ids["Hold"])
    for at, (opening, into) in [("Cable hole", "Engine room"), ("Shaft gland", "Lazarette")] {
      expect findings.int_at("compartments.1.path.{at}.opening_id") == ids[opening]
      expect findings.int_at("compartments.1.path.{at}.into_compartment_id") == ids[into]
    }

    expect replies.gains(kea.ranking("leak={ids["Hold"]}"))
      == ["Shaft gland 1 0", "Cable hole 0 2150", "Aft door 0 0"]
  })
}

test "after a copy, work on either vessel changes nothing in the other" {
  with_server(() => {
    Sisters { tui, kea } = fleet.add_sisters()
    expect kea.copy_from(tui.id()).status() == 200
    expect kea.correct_opening(kea.ids()["Cable hole"], `{"height_mm":600}`).status() == 200
    expect kea.flooding() == ["Engine room 600", "Lazarette 600", "Void null"]
    expect tui.flooding() == ["Engine room 400", "Lazarette 450", "Void null"]

    expect tui.remove_opening(tui.ids()["Shaft gland"]).status() == 204
    expect tui.flooding() == ["Engine room 400", "Lazarette null", "Void null"]
    expect kea.flooding() == ["Engine room 600", "Lazarette 600", "Void null"]
  })
}

test "a copy leaves out repairs, parties and the water height, and leaves the first vessel alone" {
  with_server(() => {
    Sisters { tui, kea } = fleet.add_sisters()
    expect tui.set_water(1_800).status() == 200
    (water, yard) = (kea.set_water(1_000), add_person("second yard", "boatyard"))
    tui.engage(yard)
    expect Ship { ..copy tui, yard }.report_repair(tui.ids()["Cable hole"]).status() == 201

    before = tui.records()
    expect kea.copy_from(tui.id()).status() == 200
    expect tui.records() == before
    expect kea.owner.client.get("/vessels").text_at("items.1.name") == "Kea"
    expect kea.repairs().int_at("items.size") == 0
    expect kea.water().body == water.body and water.int_at("height_mm") == 1_000
    expect yard.client.get("{kea.url}/openings").status() == 404
    expect kea.jobs_for(kea.ids()["Hold"]) == ["repair Cable hole"]
    expect tui.jobs_for(tui.ids()["Hold"]) == ["verify Cable hole", "inspect Aft door"]
  })
}

test "the first vessel's inspections and verified repairs seal nothing in its sister" {
  with_server(() => {
    Sisters { tui, kea } = fleet.add_sisters()
    (ids, as_recorded) = (tui.ids(), tui.survey())
    expect tui.verify(tui.add_repair(ids["Cable hole"])).status() == 200
    expect tui.inspect(ids["Aft door"], each("watertight", "open")).status() == 200
    expect tui.inspect(ids["Shaft gland"], "open").status() == 200

    before = tui.records()
    expect kea.copy_from(tui.id()).status() == 200
    expect kea.survey() == as_recorded and tui.records() == before
    listed = kea.openings().body
    expect listed.count(`"inspected_by":null,"inspected_at":null`) == 3
    expect kea.flooding() == ["Engine room 400", "Lazarette 450", "Void null"]

    expect kea.verify(kea.add_repair(kea.ids()["Cable hole"])).status() == 200
    expect kea.flooding() == ["Engine room 1500", "Lazarette 1500", "Void null"]
  })
}

test "only the sister's surveyor copies to it, and from another vessel, which may be empty" {
  with_server(() => {
    Sisters { tui, kea } = fleet.add_sisters()
    (url, stranger) = ("{kea.url}/copy", add_person("kim", "surveyor"))
    for body in [`{"from":1}`, `{}`] {
      expect kea.owner.client.post(url, body).status() == 403
      expect kea.yard.client.post(url, body).status() == 403
      expect stranger.client.post(url, body).status() == 404
    }

    for body in ["", `{}`, `{"from":null}`, `{"from":1.5}`, `{"from":"1"}`] {
      expect kea.surveyor.client.post(url, body).status() == 400
    }

    expect kea.copy_from(kea.id()).status() == 400
    for id in [99, 0, -1, Int.max_value()] { expect kea.copy_from(id).status() == 404 }
    expect kea.compartment_names() == []

    expect kea.copy_from(tui.add_sister("Weka").id()).body == `{"compartments":0,"openings":0}`
    expect kea.copy_from(tui.id()).status() == 200
    expect kea.compartment_names() == ["Hold", "Engine room", "Lazarette", "Void"]
  })
}

test "a vessel that the surveyor isn't engaged for can't be copied, or told from a missing one" {
  with_server(() => {
    (tui, kea) = (fleet.add_sisters().tui, add_ship("Another owner's"))
    missing = kea.copy_from(99)
    if each("never engaged", "dismissed") == "dismissed" {
      tui.engage(kea.surveyor)
      tui.dismiss(kea.surveyor)
    }

    hidden = kea.copy_from(tui.id())
    expect hidden.status() == 404 and hidden.body == missing.body
    expect kea.compartment_names() == []

    tui.engage(kea.surveyor)
    expect kea.copy_from(tui.id()).status() == 200
  })
}

test "a copy isn't made on top of a survey, and a repeat of one gets the same reply" {
  with_server(() => {
    Sisters { tui, kea } = fleet.add_sisters()
    peak = kea.add_compartment("Forepeak")
    expect outcome(kea.copy_from(tui.id())) == "409 survey_exists"
    expect outcome(kea.copy_from(tui.add_sister("Weka").id())) == "409 survey_exists"
    expect kea.copy_from(kea.id()).status() == 400 and kea.copy_from(99).status() == 404
    expect kea.compartment_names() == ["Forepeak"]
    expect kea.remove_compartment(peak).status() == 204

    keyed = kea.with_one_key()
    (first, repeat) = (keyed.copy_from(tui.id()), keyed.copy_from(tui.id()))
    expect first.status() == 200 and repeat.status() == 200 and repeat.body == first.body
    expect outcome(kea.copy_from(tui.id())) == "409 survey_exists"
    expect kea.survey() == tui.survey()
  })
}

test "stored twins aren't copied until one has been renamed" {
  with_stored_twins(tui => {
    kea = tui.add_sister("Kea")
    void = kea.add_compartment("Void")
    expect outcome(kea.copy_from(tui.id())) == "409 survey_exists"
    expect kea.remove_compartment(void).status() == 204

    since = scenarios.checkpoint()
    refused = kea.copy_from(tui.id())
    expect outcome(refused) == "409 name_taken" and not since.was_logged("Hold")
    expect refused.text_at("error")
      == `compartment 4 can't be copied, since compartment 2 is already named "Hold"`
    expect kea.compartment_names() == []

    expect tui.rename_compartment(4, " Aft  hold").status() == 200
    expect kea.copy_from(tui.id()).status() == 200
    expect kea.compartment_names() == ["Forepeak", "Hold", "Engine room", " Aft  hold"]
  })
}

test "of two surveyors who copy to one sister at once, one is refused" {
  with_server(() => {
    Sisters { tui, kea } = fleet.add_sisters()
    other = kea.with_another_surveyor()
    tui.engage(other.surveyor)
    outcomes = race(() => kea.copy_from(tui.id()), () => other.copy_from(tui.id()))
    expect outcomes.sorted() == ["200", "409 survey_exists"]
    expect kea.survey() == tui.survey()
  })
}

test "a copy doesn't land on a compartment that's recorded at the same time" {
  with_server(() => {
    Sisters { tui, kea } = fleet.add_sisters()
    other = kea.with_another_surveyor()
    outcomes = race(() => kea.copy_from(tui.id()), () => other.record_compartment("hold"))
    if outcomes[0] == "200" {
      expect outcomes[1] == "409 name_taken" and kea.survey() == tui.survey()
    } else {
      expect outcomes == ["409 survey_exists", "201"] and kea.survey() == ["hold: empty"]
    }
  })
}

test "two vessels can be copied to each other at once" {
  with_server(() => {
    tui = add_ship("Tui")
    kea = tui.add_sister("Kea").with_another_surveyor()
    tui.engage(kea.surveyor)
    expect race(() => tui.copy_from(kea.id()), () => kea.copy_from(tui.id())) == ["200", "200"]
  })
}

// The database is slow, so that as the delay grows, `work` falls between each two statements.
fn copy_during(kea: Ship, tui: Ship, delay: Duration, work: concurrent fn()) -> Int {
  scenarios.set_peer("sql", :slow(20ms))
  (status, _) = tasks.all(
    () => {
      scenarios.wait(300ms)
      kea.copy_from(tui.id()).status()
    },
    () => {
      scenarios.wait(delay)
      work()
    },
  )

  scenarios.set_peer("sql", :ok)
  status
}

test "a copy is of one moment, even if the first vessel changes meanwhile" {
  set_time_limit(5m)
  with_server(() => {
    tui = fleet.add_sisters().tui
    var had_change = Set<Bool>()
    for step in 0..40 {
      (kea, before) = (tui.add_sister("Kea"), tui.survey())
      status = copy_during(kea, tui, 20ms * step, () => {
        expect is_accepted([
          "update compartment set name = name || '+'",
          "update opening set height_mm = height_mm + 1",
        ])
      })

      copied = kea.survey()
      expect status == 200 and (copied == before or copied == tui.survey())
      had_change.add(copied != before)
    }

    expect had_change.size == 2
  })
}

test "a surveyor who's dismissed from the first vessel meanwhile copies all of it, or gets 404" {
  set_time_limit(5m)
  with_server(() => {
    tui = fleet.add_sisters().tui
    var statuses = Set<Int>()
    for step in 0..40 {
      kea = tui.add_sister("Kea")
      tui.engage(tui.surveyor)
      status = copy_during(kea, tui, 20ms * step, () => { tui.dismiss(tui.surveyor) })

      expect kea.survey() == if status == 200 { tui.survey() } else { [] }
      statuses.add(status)
    }

    expect statuses == Set.of([200, 404])
  })
}

test "a crash during a copy leaves all of it or none, and the first vessel as it was" {
  set_time_limit(5m)
  with_server(() => {
    Sisters { tui, kea } = fleet.add_sisters()
    before = tui.records()
    reply = simulate(() => kea.copy_from(tui.id()))
    copied = kea.survey()
    expect copied == tui.survey() or (copied.is_empty() and reply.end is not :status(200))
    expect tui.records() == before
  })
}

// ## What a route doesn't take

test "a verification with a body is refused, and seals nothing" {
  with_server(() => {
    Launch { ship, hold, hole, .. } = fleet.add_launch()
    url = "{ship.url}/repairs/{ship.add_repair(hole)}/verify"
    for body in [`{"height_mm":600}`, `{"because":"still leaks"}`, "nonsense"] {
      expect ship.surveyor.client.post(url, body).status() == 400
    }

    expect ship.repair_statuses() == ["reported"]
    expect ship.engine_floods_at(hold) == "400" and ship.jobs_for(hold) == ["verify Cable hole"]
    expect ship.owner.client.post(url, `{"height_mm":600}`).status() == 403

    expect ship.surveyor.client.post(url, `{}`).status() == 200
    expect ship.engine_floods_at(hold) == "1500" and ship.jobs_for(hold) == []
  })
}

test "a body stops a surveyor from being engaged, and the water height from being cleared" {
  with_server(() => {
    (ship, kim) = (fleet.add_launch().ship, add_person("kim", "surveyor"))
    (party, water) = ("{ship.url}/parties/{kim.id}", "{ship.url}/water")
    expect ship.owner.client.put(party, `{"read_only":true}`).status() == 400
    expect kim.client.get(water).status() == 404
    expect ship.surveyor.client.call("DELETE", water, `{"height_mm":5}`).status() == 400
    expect ship.water().int_at("height_mm") == 1_000
    expect ship.owner.client.put(party, "").status() == 204 and ship.clear_water().status() == 204
  })
}

test "a query's unknown name is refused, and only the plan takes a water height" {
  with_server(() => {
    Launch { ship, hold, hole, .. } = fleet.add_launch()
    stranger = add_person("kim", "surveyor")
    slips: List<(Text, Text)> = [
      ("plan?water=1800", "water"),
      ("findings?leak={hold}&water_mm=1800", "water_mm"),
      ("findings?leek={hold}", "leek"),
      ("ranking?leek={hold}", "leek"),
      ("repairs?state=verified", "state"),
    ]

    for (path, name) in slips {
      expect_unknown_name(ship.owner.client.get("{ship.url}/{path}"), name)
      expect stranger.client.get("{ship.url}/{path}").status() == 404
    }

    expect replies.jobs(ship.plan("leak={hold}&water_mm=1800"))
      == ["repair Cable hole", "inspect Aft door"]
    page = ship.owner.client.get("{ship.url}/openings?limit=1")
    expect page.int_at("items.size") == 1 and page.text_at("items.0.name") == "Cable hole"
    expect anonymous().call("GET", "/healthz?x=1", each("", "nonsense")).status() == 200

    url = "{ship.url}/repairs/{ship.add_repair(hole)}/verify?height_mm=600"
    expect_unknown_name(ship.surveyor.client.post(url, ""), "height_mm")
    expect ship.repair_statuses() == ["reported"]
  })
}

// Someone who may call the route.
fn Route.caller(self, ship: Ship) -> scenarios.TestClient {
  if @path.starts_with("/accounts") { return admin() }
  if @method == "GET" or @path == "/vessels" or @path.contains("/parties") {
    return ship.owner.client
  }

  if @path.ends_with("/repairs") { ship.yard.client } else { ship.surveyor.client }
}

fn stored_rows() -> Text {
  rows = test_db.rows("""
    select it::text from account it union all select it::text from vessel it
    union all select it::text from party it union all select it::text from compartment it
    union all select it::text from opening it union all select it::text from repair it
    union all select it::text from water_height it order by 1
    """)
  "{rows}"
}

test "every route refuses a body that it doesn't take, and saves nothing" {
  with_server(() => {
    Launch { ship, hole, .. } = fleet.add_launch()
    _ = ship.report_repair(hole)
    before = stored_rows()
    for body in [`{"extra":1}`, `{"extra":null}`, "nonsense", "[]", "null", "0", " ", `{}{}`] {
      let_in = signed_in_routes().filter(route => {
        query = if route.path.ends_with("/findings") { "?leak=1" } else { "" }
        route.caller(ship).call(route.method, route.path + query, body).status() != 400
      })

      expect let_in.map(route => "{route.method} {route.path}") == []
    }

    expect stored_rows() == before
  })
}

fn Route.query_names(self) -> List<Str> {
  if @method != "GET" { return [] }

  match @path.cut_last('/').1 else "" {
    "accounts" | "directory" | "vessels" | "parties" | "compartments" | "openings" => [
      "after", "limit",
    ]
    "repairs" => ["after", "limit", "status"]
    "findings" | "ranking" => ["leak"]
    "plan" => ["leak", "water_mm"]
    else => []
  }
}

test "every route refuses exactly the query names that it doesn't take, and saves nothing" {
  with_server(() => {
    Launch { ship, hole, .. } = fleet.add_launch()
    _ = ship.report_repair(hole)
    before = stored_rows()
    for route in signed_in_routes() {
      for name in ["after", "limit", "status", "leak", "water_mm", "Limit", "paging", "id"] {
        reply = route.caller(ship).call(route.method, "{route.path}?{name}=1", "")
        if route.query_names().has(name) {
          expect not reply.contains("unknown_name")
        } else {
          expect_unknown_name(reply, name)
        }
      }
    }

    expect stored_rows() == before
  })
}

test "whoever may not call a route is told so first, whatever else they send" {
  with_server(() => {
    ship = fleet.add_launch().ship
    callers = [ship.owner, ship.surveyor, ship.yard, add_person("kim", "surveyor")]
    for route in signed_in_routes() {
      for client in callers.map(it => it.client) + [admin(), anonymous()] {
        if client.name == route.caller(ship).name { continue }

        (method, path, body) = (route.method, route.path, `{"name":"Kea"}`)
        plain =
          client.call(method, path, if (method, path) is ("POST", "/vessels") { body } else { "" })
        if plain.status() is 401 | 403 | 404 {
          expect client.call(method, "{path}?extra=1", body).status() == plain.status()
        }
      }
    }
  })
}

// ## Against a model

type Turns = List<Turn> where 12 <= it.size <= 30

test "after any run of survey work, the findings, ranking and plan are the model's" (turns: Turns) {
  set_time_limit(5m)
  with_server(() => played.play(turns))
}

// ## Who may do what

fn set_up_customer(name: Str) -> Customer {
  ship = add_ship(name)
  spare = add_person("{name} spare", "surveyor")
  ship.engage(spare)
  engine = ship.add_compartment("{name} engine room", "{name} engine")
  hold = ship.add_compartment("{name} hold")
  _ = ship.add_compartment("{name} void")

  // It's in the plan at whatever water height the test makes up.
  door = ship.add_opening("door", hold, engine, -1_000_000)
  _ = ship.inspect(door, "open")
  _ = ship.correct_opening(door, json.object().put("name", "{name} door").finish())
  _ = ship.set_water(1_500)
  _ = ship.findings(hold)
  _ = ship.owner.client.get("{ship.url}/ranking?leak={hold}")
  _ = ship.plan("leak={hold}")
  hole = ship.add_opening("hole", hold, engine, 500)
  _ = ship.reject(ship.add_repair(hole))
  _ = ship.report_repair(hole)
  _ = ship.add_sister("{name} sister").copy_from(ship.id())
  (owner, surveyor, yard) = (ship.owner.client, ship.surveyor.client, ship.yard.client)
  Customer {
    people: [owner, surveyor, yard],
    never_changes: [
      ([surveyor, yard], "select * from party"),
      ([owner, yard], "select * from compartment"),
      ([owner, yard], "select * from opening"),
      ([owner, yard], "select * from water_height"),
      ([owner], "select * from repair"),
      ([yard], "select * from repair where status <> 'reported'"),
    ],
    leavers: [(spare.client, owner.new_request("DELETE", "{ship.url}/parties/{spare.id}", ""))],
  }
}

// This finds each route by itself, and fails if it lets one vessel's people see or change another's
// data, or lets a role change what it mustn't.
test "each route keeps vessels apart, and each role to its job" {
  set_time_limit(10m)
  access_test.run(with_server, set_up_customer, read_rows: test_db.rows, [
    // Any owner may look up and engage any surveyor or boatyard.
    :shared("/directory"),
    :shared_input("PUT /vessels/:vessel/parties/:account", "account"),
    :untested("/accounts/*"),  // Only an admin can call these.
  ])
}

// Ids come from counters that all vessels share, so both worlds add the same number of rows.
test "nothing that an outsider is sent depends on what a vessel's survey says" {
  set_time_limit(5m)
  two_worlds.run(with_server, worlds => {
    (ship, other) = (add_ship("Tui"), add_ship("Kea"))
    dismissed = add_person("kim", "surveyor")
    ship.engage(dismissed)
    ship.dismiss(dismissed)

    (hold, engine) = (ship.add_compartment("Hold"), ship.add_compartment("Engine room", "Engine"))
    (peak, aft) = (other.add_compartment("Forepeak"), other.add_compartment("Aft", "Rudder"))
    _ = other.report_repair(other.add_opening("hole", peak, aft, 700))
    _ = worlds.secretly_either(
      owner: ship.owner.client,
      outsiders: [
        other.owner.client,
        other.surveyor.client,
        other.yard.client,
        dismissed.client,
        admin(),
        anonymous(),
      ],
      () => {
        _ = ship.add_compartment("Store", "Radio")
        _ = ship.set_water(1_500)
        ship.verify(ship.add_repair(ship.add_opening("hole", hold, engine, 400)))
      },
      () => {
        void = ship.add_compartment("Void")
        ship.report_repair(ship.add_opening("door", hold, void, 900))
      },
    )

    worlds.also_get([
      "{ship.url}/findings?leak={hold}",
      "{other.url}/findings?leak={hold}",
      "{other.url}/findings?leak={peak}",
      "{other.url}/ranking?leak={hold}",
      "{ship.url}/plan?leak={hold}&water_mm=1500",
      "{other.url}/plan?leak={hold}&water_mm=1500",
      "{other.url}/plan?leak={peak}&water_mm=1500",
      "{other.url}/repairs?status=verified",
    ])
  })
}

test "no run of requests breaks one of the database's rules, or gets a 500" (
  seed: request_search.Seed,
) {
  set_time_limit(10m)
  admin_only: List<Str> = ["POST /accounts", "POST /accounts/:id/token"]
  request_search.run(with_server, seed, set_up_customer, except: admin_only, requests: 400)
}
