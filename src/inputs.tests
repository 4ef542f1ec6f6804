import server/scenarios { anonymous }
import server/test_db
import ./main { with_server }
import ./testing/fleet { Launch }
import ./testing/people { add_person, admin }
import ./testing/replies { expect_unknown_name }
import ./testing/scenes { Route, signed_in_routes }
import ./testing/ships { Ship }

with main

test "a verification with a body is refused, and seals nothing" {
  with_server(() => {
    Launch { ship, hold, hole, .. } = fleet.add_launch()
    url = "{ship.url}/repairs/{ship.add_repair(hole)}/verify"
    for body in [`{"height_mm":600}`, `{"because":"still leaks"}`, "nonsense"] {
      expect ship.surveyor.client.post(url, body).status() == 400
    }

    expect ship.repair_statuses() == ["reported"]
    expect ship.engine_floods_at(hold) == "400" and ship.jobs_for(hold) == ["verify Cable hole"]
    expect ship.owner.client.post(url, `{"height_mm":600}`).status() == 403

    expect ship.surveyor.client.post(url, `{}`).status() == 200
    expect ship.engine_floods_at(hold) == "1500" and ship.jobs_for(hold) == []
  })
}

test "a body stops a surveyor from being engaged, and the water height from being cleared" {
  with_server(() => {
    (ship, kim) = (fleet.add_launch().ship, add_person("kim", "surveyor"))
    (party, water) = ("{ship.url}/parties/{kim.id}", "{ship.url}/water")
    expect ship.owner.client.put(party, `{"read_only":true}`).status() == 400
    expect kim.client.get(water).status() == 404
    expect ship.surveyor.client.call("DELETE", water, `{"height_mm":5}`).status() == 400
    expect ship.water().int_at("height_mm") == 1_000
    expect ship.owner.client.put(party, "").status() == 204 and ship.clear_water().status() == 204
  })
}

test "a query's unknown name is refused, and only the plan takes a water height" {
  with_server(() => {
    Launch { ship, hold, hole, .. } = fleet.add_launch()
    stranger = add_person("kim", "surveyor")
    slips: List<(Text, Text)> = [
      ("plan?water=1800", "water"),
      ("findings?leak={hold}&water_mm=1800", "water_mm"),
      ("findings?leek={hold}", "leek"),
      ("ranking?leek={hold}", "leek"),
      ("repairs?state=verified", "state"),
    ]

    for (path, name) in slips {
      expect_unknown_name(ship.owner.client.get("{ship.url}/{path}"), name)
      expect stranger.client.get("{ship.url}/{path}").status() == 404
    }

    expect replies.jobs(ship.plan("leak={hold}&water_mm=1800"))
      == ["repair Cable hole", "inspect Aft door"]
    page = ship.owner.client.get("{ship.url}/openings?limit=1")
    expect page.int_at("items.size") == 1 and page.text_at("items.0.name") == "Cable hole"
    expect anonymous().call("GET", "/healthz?x=1", each("", "nonsense")).status() == 200

    url = "{ship.url}/repairs/{ship.add_repair(hole)}/verify?height_mm=600"
    expect_unknown_name(ship.surveyor.client.post(url, ""), "height_mm")
    expect ship.repair_statuses() == ["reported"]
  })
}

// ## Every route

// Someone who may call the route.
fn Route.caller(self, ship: Ship) -> scenarios.TestClient {
  if @path.starts_with("/accounts") { return admin() }
  if @method == "GET" or @path == "/vessels" or @path.contains("/parties") {
    return ship.owner.client
  }

  if @path.ends_with("/repairs") { ship.yard.client } else { ship.surveyor.client }
}

fn stored_rows() -> Text {
  rows = test_db.rows("""
    select it::text from account it union all select it::text from vessel it
    union all select it::text from party it union all select it::text from compartment it
    union all select it::text from opening it union all select it::text from repair it
    union all select it::text from water_height it order by 1
    """)
  "{rows}"
}

test "every route refuses a body that it doesn't take, and saves nothing" {
  with_server(() => {
    Launch { ship, hole, .. } = fleet.add_launch()
    _ = ship.report_repair(hole)
    before = stored_rows()
    for body in [`{"extra":1}`, `{"extra":null}`, "nonsense", "[]", "null", "0", " ", `{}{}`] {
      let_in = signed_in_routes().filter(route => {
        query = if route.path.ends_with("/findings") { "?leak=1" } else { "" }
        route.caller(ship).call(route.method, route.path + query, body).status() != 400
      })

      expect let_in.map(route => "{route.method} {route.path}") == []
    }

    expect stored_rows() == before
  })
}

fn Route.query_names(self) -> List<Str> {
  if @method != "GET" { return [] }

  match @path.cut_last('/').1 else "" {
    "accounts" | "directory" | "vessels" | "parties" | "compartments" | "openings" => [
      "after", "limit",
    ]
    "repairs" => ["after", "limit", "status"]
    "findings" | "ranking" => ["leak"]
    "plan" => ["leak", "water_mm"]
    else => []
  }
}

test "every route refuses exactly the query names that it doesn't take, and saves nothing" {
  with_server(() => {
    Launch { ship, hole, .. } = fleet.add_launch()
    _ = ship.report_repair(hole)
    before = stored_rows()
    for route in signed_in_routes() {
      for name in ["after", "limit", "status", "leak", "water_mm", "Limit", "paging", "id"] {
        reply = route.caller(ship).call(route.method, "{route.path}?{name}=1", "")
        if route.query_names().has(name) {
          expect not reply.contains("unknown_name")
        } else {
          expect_unknown_name(reply, name)
        }
      }
    }

    expect stored_rows() == before
  })
}

test "whoever may not call a route is told so first, whatever else they send" {
  with_server(() => {
    ship = fleet.add_launch().ship
    callers = [ship.owner, ship.surveyor, ship.yard, add_person("kim", "surveyor")]
    for route in signed_in_routes() {
      for client in callers.map(it => it.client) + [admin(), anonymous()] {
        if client.name == route.caller(ship).name { continue }

        (method, path, body) = (route.method, route.path, `{"name":"Kea"}`)
        plain =
          client.call(method, path, if (method, path) is ("POST", "/vessels") { body } else { "" })
        if plain.status() is 401 | 403 | 404 {
          expect client.call(method, "{path}?extra=1", body).status() == plain.status()
        }
      }
    }
  })
}
