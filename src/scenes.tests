// What the server's tests share. They run the real server beside an empty database, on a simulated
// network and clock.
import json { Json }
import keys { FakeKeys }
import tasks
import server/scenarios { Reply, TestClient, as_user }

const admin_token: Str = "the admin's token for tests"

// The test database accepts any client, so its password is empty.
pub fn server_keys() -> FakeKeys {
  FakeKeys.with_keys([("DATABASE_URL", "".bytes), ("ADMIN_TOKEN", admin_token.bytes)])
}

pub fn with_token(name: Str, token: Str) -> TestClient {
  as_user(name).with_header("authorization", "Bearer {token}")
}

pub fn admin() -> TestClient { with_token("admin", admin_token) }

pub data Person { id: Int, client: TestClient }

pub fn add_person(name: Str, role: Str) -> Person {
  body = json.object().put("name", name).put("role", role).finish()
  sign_in(name, admin().post("/accounts", body).int_at("id"))
}

pub fn sign_in(name: Str, id: Int) -> Person {
  token = admin().post("/accounts/{id}/token", "").text_at("token")
  Person { id, client: with_token(name, token) }
}

// A reply's status, and the code of a refusal, as in "201" or "409 over_quota".
pub fn outcome(reply: Reply) -> Text {
  if reply.status() < 400 { "{reply.status()}" } else { "{reply.status()} {reply.text_at("code")}" }
}

pub fn expect_name_taken(reply: Reply, by: Int, name: Str) {
  expect outcome(reply) == "409 name_taken"
  expect reply.text_at("error") == "compartment {by} is already named \"{name}\""
}

// Sends two requests at once, and returns their outcomes. The database is slow, so unless they take
// turns, both read before either commits. The test runs once for each of a few head starts.
pub fn race(one: concurrent fn() -> Reply, other: concurrent fn() -> Reply) -> List<Text> {
  // A request would miss the race if it alone had to open a connection, or prepare its statements.
  // So begin with a pool of connections that are all open and all new.
  scenarios.kill()
  scenarios.start([])
  scenarios.set_peer("sql", :slow(20ms))
  _ = tasks.map_index(4, _ => admin().get("/accounts"))

  delays = [30ms, each(0ms, 25ms, 35ms, 60ms)]
  outcomes = tasks.map_index(2, i => {
    scenarios.wait(delays[i])
    outcome(if i == 0 { one() } else { other() })
  })

  scenarios.set_peer("sql", :ok)
  outcomes
}

// A vessel, with one party in each role. `url` is the start of its routes' paths.
pub data Ship { url: Text, owner: Person, surveyor: Person, yard: Person }

pub fn add_ship(name: Str) -> Ship {
  owner = add_person("{name} owner", "owner")
  id = owner.client.post("/vessels", json.object().put("name", name).finish()).int_at("id")
  ship = Ship {
    url: "/vessels/{id}",
    owner,
    surveyor: add_person("{name} surveyor", "surveyor"),
    yard: add_person("{name} yard", "boatyard"),
  }

  ship.engage(ship.surveyor)
  ship.engage(ship.yard)
  ship
}

pub fn Ship.id(self) -> Int {
  @url.trim_prefix("/vessels/").to_int() else panic("a vessel's path ends with its id")
}

// Another vessel with the same parties.
pub fn Ship.add_sister(self, name: Str) -> Ship {
  id = @owner.client.post("/vessels", json.object().put("name", name).finish()).int_at("id")
  sister = Ship { ..copy self, url: "/vessels/{id}" }
  sister.engage(@surveyor)
  sister.engage(@yard)
  sister
}

pub fn Ship.engage(self, person: Person) {
  expect @owner.client.put("{@url}/parties/{person.id}", "").status() == 204
}

// The same vessel, with a second surveyor doing the work. One account's writes take turns anyway,
// so it takes two to test the vessel's lock.
pub fn Ship.with_another_surveyor(self) -> Ship {
  surveyor = add_person("kim", "surveyor")
  @engage(surveyor)
  Ship { ..copy self, surveyor }
}

pub fn Ship.record_compartment(self, name: Str, machinery: Str? = none) -> Reply {
  body = json.object().put("name", name).put("essential_machinery", machinery).finish()
  @surveyor.client.post("{@url}/compartments", body)
}

pub fn Ship.add_compartment(self, name: Str, machinery: Str? = none) -> Int {
  @record_compartment(name, machinery).int_at("id")
}

pub fn Ship.correct_compartment(self, id: Int, body: Str) -> Reply {
  @surveyor.client.patch("{@url}/compartments/{id}", body)
}

pub fn Ship.rename_compartment(self, id: Int, name: Str) -> Reply {
  @correct_compartment(id, json.object().put("name", name).finish())
}

pub fn Ship.remove_compartment(self, id: Int) -> Reply {
  @surveyor.client.delete("{@url}/compartments/{id}")
}

data Named is Json { name: Text }

pub fn Ship.compartment_names(self) -> List<Text> {
  listed = @owner.client.get("{@url}/compartments").json_at("items")
  json.decode<List<Named>>(listed).map(it => it.name)
}

pub fn Ship.record_opening(
  self,
  kind: Str,
  a: Int,
  b: Int,
  height_mm: Int,
  name: Text? = none,
) -> Reply {
  body = json.object()
    .put("name", name else "{kind} at {height_mm}")
    .put("kind", kind)
    .put("compartment_a", a)
    .put("compartment_b", b)
    .put("height_mm", height_mm)
    .finish()
  @surveyor.client.post("{@url}/openings", body)
}

pub fn Ship.add_opening(self, kind: Str, a: Int, b: Int, height_mm: Int) -> Int {
  @record_opening(kind, a, b, height_mm).int_at("id")
}

pub fn Ship.inspect(self, opening: Int, found: Str) -> Reply {
  body = json.object().put("found", found).finish()
  @surveyor.client.post("{@url}/openings/{opening}/inspection", body)
}

pub fn Ship.copy_from(self, vessel: Int) -> Reply {
  @surveyor.client.post("{@url}/copy", json.object().put("from", vessel).finish())
}

pub fn Ship.findings(self, leak: Int) -> Reply { @owner.client.get("{@url}/findings?leak={leak}") }

pub fn Ship.report_repair(self, opening: Int) -> Reply {
  body = json.object().put("opening_id", opening).put("description", "Welded a plate").finish()
  @yard.client.post("{@url}/repairs", body)
}

pub fn Ship.verify(self, repair: Int) -> Reply {
  @surveyor.client.post("{@url}/repairs/{repair}/verify", "")
}

pub fn Ship.reject(self, repair: Int) -> Reply {
  @surveyor.client.post("{@url}/repairs/{repair}/reject", `{"because":"It weeps"}`)
}

pub fn Ship.repairs(self) -> Reply { @owner.client.get("{@url}/repairs") }

data Reported is Json { status: Text }

pub fn Ship.repair_statuses(self) -> List<Text> {
  json.decode<List<Reported>>(@repairs().json_at("items")).map(it => it.status)
}

pub fn Ship.set_water(self, height_mm: Int) -> Reply {
  @surveyor.client.put("{@url}/water", json.object().put("height_mm", height_mm).finish())
}

pub fn Ship.clear_water(self) -> Reply { @surveyor.client.delete("{@url}/water") }

pub fn Ship.water(self) -> Reply { @owner.client.get("{@url}/water") }

pub fn Ship.ranking(self, query: Str = "") -> Reply { @owner.client.get("{@url}/ranking?{query}") }

pub fn Ship.plan(self, query: Str = "") -> Reply { @owner.client.get("{@url}/plan?{query}") }
