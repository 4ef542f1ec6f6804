// The requests that tests make about a vessel. Each is sent by the party whose job it is.
// A method that begins with `add_` has to succeed, and returns what it added, or its id.
import json { Json }
import server/scenarios { Reply }
import ./people { Person, add_person }
import ./replies

// A vessel, with one party in each role. `url` is the start of its routes' paths.
pub data Ship { url: Text, owner: Person, surveyor: Person, yard: Person }

pub fn add_ship(name: Str) -> Ship {
  owner = add_person("{name} owner", "owner")
  id = owner.client.post("/vessels", json.object().put("name", name).finish()).int_at("id")
  ship = Ship {
    url: "/vessels/{id}",
    owner,
    surveyor: add_person("{name} surveyor", "surveyor"),
    yard: add_person("{name} yard", "boatyard"),
  }

  ship.engage(ship.surveyor)
  ship.engage(ship.yard)
  ship
}

pub fn Ship.id(self) -> Int {
  @url.trim_prefix("/vessels/").to_int() else panic("a vessel's path ends with its id")
}

// Another vessel with the same parties.
pub fn Ship.add_sister(self, name: Str) -> Ship {
  id = @owner.client.post("/vessels", json.object().put("name", name).finish()).int_at("id")
  sister = Ship { ..copy self, url: "/vessels/{id}" }
  sister.engage(@surveyor)
  sister.engage(@yard)
  sister
}

pub fn Ship.engage(self, person: Person) {
  expect @owner.client.put("{@url}/parties/{person.id}", "").status() == 204
}

pub fn Ship.dismiss(self, person: Person) {
  expect @owner.client.delete("{@url}/parties/{person.id}").status() == 204
}

// The same vessel, whose surveyor sends every request under one `Idempotency-Key`.
pub fn Ship.with_one_key(self) -> Ship { Ship { ..copy self, surveyor: @surveyor.with_one_key() } }

// The same vessel, with a second surveyor doing the work. One account's writes take turns anyway,
// so it takes two to test the vessel's lock.
pub fn Ship.with_another_surveyor(self) -> Ship {
  surveyor = add_person("kim", "surveyor")
  @engage(surveyor)
  Ship { ..copy self, surveyor }
}

// ## The survey

pub fn Ship.record_compartment(self, name: Str, machinery: Str? = none) -> Reply {
  body = json.object().put("name", name).put("essential_machinery", machinery).finish()
  @surveyor.client.post("{@url}/compartments", body)
}

pub fn Ship.add_compartment(self, name: Str, machinery: Str? = none) -> Int {
  @record_compartment(name, machinery).int_at("id")
}

pub fn Ship.correct_compartment(self, id: Int, body: Str) -> Reply {
  @surveyor.client.patch("{@url}/compartments/{id}", body)
}

pub fn Ship.rename_compartment(self, id: Int, name: Str) -> Reply {
  @correct_compartment(id, json.object().put("name", name).finish())
}

pub fn Ship.remove_compartment(self, id: Int) -> Reply {
  @surveyor.client.delete("{@url}/compartments/{id}")
}

pub fn Ship.record_opening(
  self,
  kind: Str,
  a: Int,
  b: Int,
  height_mm: Int,
  name: Text? = none,
) -> Reply {
  body = json.object()
    .put("name", name else "{kind} at {height_mm}")
    .put("kind", kind)
    .put("compartment_a", a)
    .put("compartment_b", b)
    .put("height_mm", height_mm)
    .finish()
  @surveyor.client.post("{@url}/openings", body)
}

pub fn Ship.add_opening(
  self,
  kind: Str,
  a: Int,
  b: Int,
  height_mm: Int,
  name: Text? = none,
) -> Int {
  reply = @record_opening(kind, a, b, height_mm, name)
  expect reply.status() == 201
  reply.int_at("id")
}

pub fn Ship.correct_opening(self, id: Int, body: Str) -> Reply {
  @surveyor.client.patch("{@url}/openings/{id}", body)
}

pub fn Ship.remove_opening(self, id: Int) -> Reply {
  @surveyor.client.delete("{@url}/openings/{id}")
}

pub fn Ship.openings(self) -> Reply { @owner.client.get("{@url}/openings") }

pub fn Ship.inspect(self, opening: Int, found: Str) -> Reply {
  body = json.object().put("found", found).finish()
  @surveyor.client.post("{@url}/openings/{opening}/inspection", body)
}

pub fn Ship.copy_from(self, vessel: Int) -> Reply {
  @surveyor.client.post("{@url}/copy", json.object().put("from", vessel).finish())
}

// ## Repairs

pub fn Ship.report_repair(self, opening: Int, description: Str = "Welded a plate") -> Reply {
  body = json.object().put("opening_id", opening).put("description", description).finish()
  @yard.client.post("{@url}/repairs", body)
}

pub fn Ship.add_repair(self, opening: Int) -> Int { @report_repair(opening).int_at("id") }

pub fn Ship.verify(self, repair: Int) -> Reply {
  @surveyor.client.post("{@url}/repairs/{repair}/verify", "")
}

pub fn Ship.reject(self, repair: Int, because: Str = "It weeps") -> Reply {
  body = json.object().put("because", because).finish()
  @surveyor.client.post("{@url}/repairs/{repair}/reject", body)
}

pub fn Ship.repairs(self) -> Reply { @owner.client.get("{@url}/repairs") }

// ## The water height

pub fn Ship.set_water(self, height_mm: Int) -> Reply {
  @surveyor.client.put("{@url}/water", json.object().put("height_mm", height_mm).finish())
}

pub fn Ship.clear_water(self) -> Reply { @surveyor.client.delete("{@url}/water") }

pub fn Ship.water(self) -> Reply { @owner.client.get("{@url}/water") }

// ## The reports

pub fn Ship.findings(self, leak: Int) -> Reply { @owner.client.get("{@url}/findings?leak={leak}") }

// Each compartment's name and flood height, for a leak in the Hold.
pub fn Ship.flooding(self) -> List<Text> { replies.flood_heights(@findings(@ids()["Hold"])) }

// This is for a vessel whose only other compartment is its engine room. It's "null" if that's dry.
pub fn Ship.engine_floods_at(self, leak: Int) -> Text {
  @findings(leak).json_at("compartments.0.flood_height_mm")
}

pub fn Ship.ranking(self, query: Str = "") -> Reply { @owner.client.get("{@url}/ranking?{query}") }

pub fn Ship.plan(self, query: Str = "") -> Reply { @owner.client.get("{@url}/plan?{query}") }

pub fn Ship.jobs_for(self, leak: Int) -> List<Text> { replies.jobs(@plan("leak={leak}")) }

// ## Lists

// The first page of one of the vessel's lists, such as "openings".
pub fn Ship.list<T: Json + Owned>(self, path: Str) -> List<T> {
  json.decode<List<T>>(@owner.client.get("{@url}/{path}").json_at("items"))
}

data Named is Json { id: Int, name: Text }

pub fn Ship.compartment_names(self) -> List<Text> {
  @list<Named>("compartments").map(it => it.name)
}

pub fn Ship.ids_in(self, path: Str) -> List<Int> { @list<Named>(path).map(it => it.id) }

// Each compartment's and opening's id, by its name.
pub fn Ship.ids(self) -> Map<Text, Int> {
  Map.of(@list<Named>("compartments") + @list<Named>("openings"), it => (it.name, it.id))
}

data Reported is Json { status: Text }

pub fn Ship.repair_statuses(self) -> List<Text> { @list<Reported>("repairs").map(it => it.status) }

data Room is Json { id: Int, name: Text, essential_machinery: Text? }

data Gap is Json {
  name: Text,
  kind: Text,
  compartment_a: Int,
  compartment_b: Int,
  height_mm: Int,
  condition: Text,
}

// The survey in order, with names in place of ids.
pub fn Ship.survey(self) -> List<Text> {
  var names = Map<Int, Text>(), lines = List<Text>()
  for it in @list<Room>("compartments") {
    names[it.id] = it.name
    lines.push("{it.name}: {it.essential_machinery else "empty"}")
  }

  for it in @list<Gap>("openings") {
    ends = "{names[it.compartment_a]} to {names[it.compartment_b]}"
    lines.push("{it.name}: {it.condition} {it.kind}, {ends}, at {it.height_mm}")
  }

  lines
}

// What the vessel's surveyors and boatyards have saved, as its owner is shown it.
pub fn Ship.work_done(self) -> List<Text> {
  ["compartments", "openings", "repairs", "water"].map(path => {
    @owner.client.get("{@url}/{path}").body
  })
}

// That work, and who its parties are.
pub fn Ship.records(self) -> List<Text> {
  @work_done() + [@owner.client.get("{@url}/parties").body]
}
