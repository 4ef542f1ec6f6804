// Two vessels with the same owner, surveyor and boatyard. Tui has been surveyed, and Kea is empty.
import json { Json }
import ./scenes { Ship }
import ./trawler

pub data Sisters { tui: Ship, kea: Ship }

pub fn add() -> Sisters {
  tui = scenes.add_ship("Tui")
  (hold, engine) = (tui.add_compartment("Hold"), tui.add_compartment("Engine room", "Engine"))
  lazarette = tui.add_compartment("Lazarette", "Steering gear")
  _ = tui.add_compartment("Void")
  for (name, kind, a, b, height_mm) in [
    ("Cable hole", "hole", hold, engine, 400),
    ("Aft door", "door", hold, engine, 1_500),
    ("Shaft gland", "hole", engine, lazarette, 450),
  ] {
    expect tui.record_opening(kind, a, b, height_mm, name).status() == 201
  }

  kea = tui.add_sister("Kea")
  Sisters { tui, kea }
}

data Listed is Json { id: Int, name: Text }

fn list<T: Json + Owned>(ship: Ship, path: Str) -> List<T> {
  json.decode<List<T>>(ship.owner.client.get("{ship.url}/{path}").json_at("items"))
}

pub fn ids_in(ship: Ship, path: Str) -> List<Int> { list<Listed>(ship, path).map(it => it.id) }

// Each compartment's and opening's id, by its name.
pub fn ids(ship: Ship) -> Map<Text, Int> {
  Map.of(
    list<Listed>(ship, "compartments") + list<Listed>(ship, "openings"),
    it => (it.name, it.id),
  )
}

data Room is Json { id: Int, name: Text, essential_machinery: Text? }

data Gap is Json {
  name: Text,
  kind: Text,
  compartment_a: Int,
  compartment_b: Int,
  height_mm: Int,
  condition: Text,
}

// The survey in order, with names in place of ids.
pub fn survey(ship: Ship) -> List<Text> {
  var names = Map<Int, Text>(), lines = List<Text>()
  for it in list<Room>(ship, "compartments") {
    names[it.id] = it.name
    lines.push("{it.name}: {it.essential_machinery else "empty"}")
  }

  for it in list<Gap>(ship, "openings") {
    ends = "{names[it.compartment_a]} to {names[it.compartment_b]}"
    lines.push("{it.name}: {it.condition} {it.kind}, {ends}, at {it.height_mm}")
  }

  lines
}

// All that's stored about a vessel, as its owner is shown it.
pub fn records(ship: Ship) -> List<Text> {
  ["parties", "compartments", "openings", "repairs", "water"].map(path => {
    ship.owner.client.get("{ship.url}/{path}").body
  })
}

// Each compartment's name and flood height, for a leak in the Hold.
pub fn flooding(ship: Ship) -> List<Text> {
  findings = ship.findings(ids(ship)["Hold"])
  trawler.lines(findings, "compartments", it => {
    "{findings.text_at("{it}.name")} {findings.json_at("{it}.flood_height_mm")}"
  })
}
