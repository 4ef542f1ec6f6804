// The surveyed vessels that tests begin with.
import ./ships { Ship }

// One opening, at 400 mm, joins its Hold to its Engine room. It has no water height.
pub data Skiff { ship: Ship, hold: Int, engine: Int, opening: Int }

pub fn add_skiff(kind: Str, opening_name: Text? = none) -> Skiff {
  ship = ships.add_ship("Tui")
  (hold, engine) = (ship.add_compartment("Hold"), ship.add_compartment("Engine room", "Engine"))
  opening = ship.add_opening(kind, hold, engine, 400, opening_name)
  Skiff { ship, hold, engine, opening }
}

// A cable hole at 400 mm and a door at 1,500 mm join those two rooms, and the water is at 1,000 mm.
pub data Launch { ship: Ship, hold: Int, engine: Int, hole: Int, door: Int }

pub fn add_launch() -> Launch {
  Skiff { ship, hold, engine, opening: hole } = add_skiff("hole", "Cable hole")
  door = ship.add_opening("door", hold, engine, 1_500, "Aft door")
  expect ship.set_water(1_000).status() == 200
  Launch { ship, hold, engine, hole, door }
}

// Two vessels with the same parties. Tui is the launch with two more compartments, and Kea is
// empty.
pub data Sisters { tui: Ship, kea: Ship }

pub fn add_sisters() -> Sisters {
  Launch { ship: tui, engine, .. } = add_launch()
  lazarette = tui.add_compartment("Lazarette", "Steering gear")
  _ = tui.add_compartment("Void")
  _ = tui.add_opening("hole", engine, lazarette, 450, "Shaft gland")
  kea = tui.add_sister("Kea")
  Sisters { tui, kea }
}

// Its engine room has four ways in from the hold, so that no one repair protects it.
// `ids` has each compartment's and opening's id, by its name.
pub data Trawler { ship: Ship, ids: Map<Text, Int> }

pub fn add_trawler() -> Trawler {
  ship = ships.add_ship("Trawler")
  var ids = Map<Text, Int>()
  for name in ["Forepeak", "Accommodation", "Hold"] { ids[name] = ship.add_compartment(name) }
  for name in ["Engine room", "Lazarette", "Wheelhouse"] {
    ids[name] = ship.add_compartment(name, "Machinery")
  }

  for (name, a, b, height_mm) in [
    ("Limber hole", "Forepeak", "Accommodation", 150),
    ("Forward door", "Accommodation", "Hold", 900),
    ("Pipe gap", "Hold", "Engine room", 300),
    ("Port cable", "Hold", "Engine room", 300),
    ("Starboard cable", "Hold", "Engine room", 320),
    ("Engine door", "Hold", "Engine room", 1_400),
    ("Shaft gland", "Engine room", "Lazarette", 450),
    ("Hydraulic line", "Engine room", "Lazarette", 1_700),
    ("Trunk", "Accommodation", "Wheelhouse", 5_200),
  ] {
    kind = if name.ends_with("door") { "door" } else { "hole" }
    ids[name] = ship.add_opening(kind, ids[a], ids[b], height_mm, name)
  }

  Trawler { ship, ids }
}
