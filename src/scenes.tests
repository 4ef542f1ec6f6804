// What the server's tests share. They run the real server beside an empty database, on a simulated
// network and clock.
import json
import keys { FakeKeys }
import server/scenarios { Reply, TestClient, as_user }

const admin_token: Str = "the admin's token for tests"

// The test database accepts any client, so its password is empty.
pub fn server_keys() -> FakeKeys {
  FakeKeys.with_keys([("DATABASE_URL", "".bytes), ("ADMIN_TOKEN", admin_token.bytes)])
}

pub fn with_token(name: Str, token: Str) -> TestClient {
  as_user(name).with_header("authorization", "Bearer {token}")
}

pub fn admin() -> TestClient { with_token("admin", admin_token) }

pub data Person { id: Int, client: TestClient }

pub fn add_person(name: Str, role: Str) -> Person {
  body = json.object().put("name", name).put("role", role).finish()
  sign_in(name, admin().post("/accounts", body).int_at("id"))
}

pub fn sign_in(name: Str, id: Int) -> Person {
  token = admin().post("/accounts/{id}/token", "").text_at("token")
  Person { id, client: with_token(name, token) }
}

// A vessel, with one party in each role. `url` is the start of its routes' paths.
pub data Ship { url: Text, owner: Person, surveyor: Person, yard: Person }

pub fn add_ship(name: Str) -> Ship {
  owner = add_person("{name} owner", "owner")
  id = owner.client.post("/vessels", json.object().put("name", name).finish()).int_at("id")
  ship = Ship {
    url: "/vessels/{id}",
    owner,
    surveyor: add_person("{name} surveyor", "surveyor"),
    yard: add_person("{name} yard", "boatyard"),
  }

  ship.engage(ship.surveyor)
  ship.engage(ship.yard)
  ship
}

pub fn Ship.engage(self, person: Person) {
  expect @owner.client.put("{@url}/parties/{person.id}", "").status() == 204
}

pub fn Ship.add_compartment(self, name: Str, machinery: Str? = none) -> Int {
  body = json.object().put("name", name).put("essential_machinery", machinery).finish()
  @surveyor.client.post("{@url}/compartments", body).int_at("id")
}

pub fn Ship.record_opening(self, kind: Str, a: Int, b: Int, height_mm: Int) -> Reply {
  body = json.object()
    .put("name", "{kind} at {height_mm}")
    .put("kind", kind)
    .put("compartment_a", a)
    .put("compartment_b", b)
    .put("height_mm", height_mm)
    .finish()
  @surveyor.client.post("{@url}/openings", body)
}

pub fn Ship.add_opening(self, kind: Str, a: Int, b: Int, height_mm: Int) -> Int {
  @record_opening(kind, a, b, height_mm).int_at("id")
}

pub fn Ship.inspect(self, opening: Int, found: Str) -> Reply {
  body = json.object().put("found", found).finish()
  @surveyor.client.post("{@url}/openings/{opening}/inspection", body)
}

pub fn Ship.findings(self, leak: Int) -> Reply { @owner.client.get("{@url}/findings?leak={leak}") }

pub fn Ship.report_repair(self, opening: Int) -> Reply {
  body = json.object().put("opening_id", opening).put("description", "Welded a plate").finish()
  @yard.client.post("{@url}/repairs", body)
}

pub fn Ship.verify(self, repair: Int) -> Reply {
  @surveyor.client.post("{@url}/repairs/{repair}/verify", "")
}

pub fn Ship.reject(self, repair: Int) -> Reply {
  @surveyor.client.post("{@url}/repairs/{repair}/reject", `{"because":"It weeps"}`)
}
