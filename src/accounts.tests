import tasks
import server/scenarios { anonymous }
import server/test_db
import ./main { with_server, with_upgraded_server }
import ./testing/fleet { Skiff }
import ./testing/people { Person, add_person, admin }
import ./testing/scenes { Route, signed_in_routes }
import ./testing/ships { add_ship }

with main

test "only an admin adds accounts, and a new token ends the last one" {
  with_server(() => {
    sam = add_person("sam", each("owner", "boatyard", "surveyor"))
    body = `{"name":"Me","role":"surveyor"}`
    expect anonymous().post("/accounts", body).status() == 401
    expect sam.client.post("/accounts", body).status() == 403
    expect sam.client.post("/accounts/{sam.id}/token", "").status() == 403
    expect admin().post("/accounts/{sam.id}/token", "").status() == 201
    expect sam.client.post("/accounts", body).status() == 401
  })
}

test "only an admin lists the accounts, and sees no token" {
  with_server(() => {
    kim = add_person("kim", "owner")
    expect admin().get("/accounts").json_at("items.1") == `{"id":2,"name":"kim","role":"owner"}`
    expect kim.client.get("/accounts").status() == 403
  })
}

test "an account needs a name and a known role" {
  with_server(() => {
    expect admin().post("/accounts", `{"name":" ","role":"owner"}`).status() == 400
    expect admin().post("/accounts", `{"name":"a\u0000b","role":"owner"}`).status() == 400
    expect admin().post("/accounts", `{"name":"Kim","role":"captain"}`).status() == 400
    expect admin().post("/accounts/99/token", "").status() == 404
  })
}

// ## Replacing a token

test "the first admin's token is a setting, so a request can't replace it" {
  with_server(() => {
    expect admin().post("/accounts/1/token", "").status() == 409
    expect admin().get("/accounts").status() == 200
  })
}

const first_admin_token: Sql =
  "update account set token_hash = sha256('issued by an earlier build') where id = 1"

test "upgrading ends a token that was stored for the first admin" {
  with_upgraded_server(before: "first_admin_has_no_stored_token", rows: first_admin_token, () => {
    expect people.with_token("kim", "issued by an earlier build").get("/accounts").status() == 401
    expect admin().get("/accounts").status() == 200
  })
}

// The first admin, or one of the accounts that follow, which have a role each.
type AccountPick = Int where 0 <= it <= 4
type AccountPicks = List<AccountPick> where 1 <= it.size <= 8

test "after any replacements, each account has exactly one token that works" (picks: AccountPicks) {
  set_time_limit(5m)
  with_server(() => {
    var latest: List<Person> = [Person { id: 1, client: admin() }], replaced = List<Person>()
    for role in Role.all { latest.push(add_person("new {role.name}", role.name)) }
    for pick in picks {
      id = latest[pick].id
      reply = admin().post("/accounts/{id}/token", "")
      if reply.status() == 409 and id == 1 { continue }

      client = people.with_token("holder {id}", reply.text_at("token"))
      replaced.push(replace(edit latest[pick], Person { id, client }))
    }

    for person in latest { expect person.client.get("/vessels").status() == 200 }
    for person in replaced { expect person.client.get("/vessels").status() == 401 }
  })
}

// Starts a request, and replaces its sender's token while its body is still on the way.
fn send_as_token_is_replaced(sender: Person, method: Str, path: Str) -> Int {
  statuses = tasks.map_index(2, i => {
    if i == 0 {
      return sender.client.with_slow_body(2s).call(method, path, `{   }`).status()
    }

    scenarios.wait(1s)
    admin().post("/accounts/{sender.id}/token", "").status()
  })

  expect statuses[1] == 201
  statuses[0]
}

test "a surveyor's replaced token can't finish verifying a repair" {
  with_server(() => {
    Skiff { ship, hold, opening: hole, .. } = fleet.add_skiff("hole")
    path = "{ship.url}/repairs/{ship.add_repair(hole)}/verify"
    expect send_as_token_is_replaced(ship.surveyor, "POST", path) == 401
    expect ship.engine_floods_at(hold) == "400"
  })
}

test "an admin's replaced token can't finish issuing itself a new one" {
  with_server(() => {
    kim = add_person("kim", "admin")
    expect send_as_token_is_replaced(kim, "POST", "/accounts/{kim.id}/token") == 401
  })
}

// This finds each route by itself, so it covers new ones too.
test "no route serves a token that was replaced while its request was on the way" {
  with_server(() => {
    Skiff { ship, .. } = fleet.add_skiff("hole")
    kim = add_person("kim", "admin")
    var let_in = List<Text>()
    for Route { method, path } in signed_in_routes() {
      id = if path.starts_with("/accounts") { kim.id } else { ship.surveyor.id }
      status = send_as_token_is_replaced(people.sign_in("thief", id), method, path)
      if status != 401 { let_in.push("{method} {path}") }
    }

    expect let_in == []
  })
}

fn count_names() -> Int {
  test_db.rows("""
    select name from account union all select name from vessel
    union all select name from compartment
    """).size
}

// The database is slow, so that the replacement falls between each two of the write's statements.
test "nothing is saved under a token once its replacement has been answered" {
  set_time_limit(5m)
  with_server(() => {
    ship = add_ship("Tui")
    (id, path, fields) = each(
      (ship.owner.id, "/vessels", ""),
      (ship.surveyor.id, "/vessels/1/compartments", ""),
      (add_person("kim", "admin").id, "/accounts", `,"role":"admin"`),
    )

    scenarios.set_peer("sql", :slow(20ms))
    var statuses = Set<Int>()
    for delay in 0..30 {
      thief = people.sign_in("thief", id).client
      [status, saved_by_then] = tasks.map_index(2, i => if i == 0 {
        scenarios.wait(10ms * delay)
        thief.post(path, "\{\"name\":\"{delay}\"{fields}}").status()
      } else {
        scenarios.wait(200ms)
        expect admin().post("/accounts/{id}/token", "").status() == 201
        count_names()
      }) else panic("there are two tasks")

      expect count_names() == saved_by_then
      statuses.add(status)
    }

    expect statuses == Set.of([201, 401])
  })
}
