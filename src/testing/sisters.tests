// Two vessels with the same owner, surveyor and boatyard. Tui has been surveyed, and Kea is empty.
import ./ships { Ship }

pub data Sisters { tui: Ship, kea: Ship }

pub fn add() -> Sisters {
  tui = ships.add_ship("Tui")
  (hold, engine) = (tui.add_compartment("Hold"), tui.add_compartment("Engine room", "Engine"))
  lazarette = tui.add_compartment("Lazarette", "Steering gear")
  _ = tui.add_compartment("Void")
  for (name, kind, a, b, height_mm) in [
    ("Cable hole", "hole", hold, engine, 400),
    ("Aft door", "door", hold, engine, 1_500),
    ("Shaft gland", "hole", engine, lazarette, 450),
  ] {
    expect tui.record_opening(kind, a, b, height_mm, name).status() == 201
  }

  kea = tui.add_sister("Kea")
  Sisters { tui, kea }
}
