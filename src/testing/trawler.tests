// A trawler whose engine room has four ways in from the hold, so that no one repair protects it.
import json
import ./ships { Ship }

// `ids` has each compartment's and opening's id, by its name.
pub data Trawler { ship: Ship, ids: Map<Text, Int> }

pub fn add() -> Trawler {
  ship = ships.add_ship("Trawler")
  var ids = Map<Text, Int>()
  for name in ["Forepeak", "Accommodation", "Hold"] { ids[name] = ship.add_compartment(name) }
  for name in ["Engine room", "Lazarette", "Wheelhouse"] {
    ids[name] = ship.add_compartment(name, "Machinery")
  }

  for (name, a, b, height_mm) in [
    ("Limber hole", "Forepeak", "Accommodation", 150),
    ("Forward door", "Accommodation", "Hold", 900),
    ("Pipe gap", "Hold", "Engine room", 300),
    ("Port cable", "Hold", "Engine room", 300),
    ("Starboard cable", "Hold", "Engine room", 320),
    ("Engine door", "Hold", "Engine room", 1_400),
    ("Shaft gland", "Engine room", "Lazarette", 450),
    ("Hydraulic line", "Engine room", "Lazarette", 1_700),
    ("Trunk", "Accommodation", "Wheelhouse", 5_200),
  ] {
    body = json.object()
      .put("name", name)
      .put("kind", if name.ends_with("door") { "door" } else { "hole" })
      .put("compartment_a", ids[a])
      .put("compartment_b", ids[b])
      .put("height_mm", height_mm)
      .finish()
    ids[name] = ship.surveyor.client.post("{ship.url}/openings", body).int_at("id")
  }

  Trawler { ship, ids }
}
