import server/scenarios
import ./main { with_server, with_stored_twins }
import ./testing/fleet { Launch }
import ./testing/naming
import ./testing/replies { expect_name_taken, outcome }
import ./testing/scenes { is_accepted, race }
import ./testing/ships { add_ship }

with main

test "a name is taken in its own vessel, whatever its case or the space at its ends" {
  with_server(() => {
    ship = add_ship("Tui")
    hold = ship.add_compartment("Hold")
    for name in ["Hold ", "Hold", "hold", "HOLD", " Hold"] {
      expect_name_taken(ship.record_compartment(name), hold, "Hold")
    }

    expect ship.compartment_names() == ["Hold"]
    expect add_ship("Kea").record_compartment("hold").status() == 201
  })
}

test "a name is kept as typed, and taken with any white space between its words" {
  with_server(() => {
    ship = add_ship("Tui")
    hold = ship.add_compartment(" Fish  hold")
    expect ship.compartment_names() == [" Fish  hold"]
    for name in ["Fish hold", "Fish\thold", "Fish\u{a0}hold"] {
      expect_name_taken(ship.record_compartment(name), hold, " Fish  hold")
    }

    expect ship.record_compartment("Fishhold").status() == 201
    expect ship.record_compartment("Fish hold 2").status() == 201
  })
}

test "a name's accent counts, but not how it was typed" {
  with_server(() => {
    ship = add_ship("Tui")
    galley = ship.add_compartment("W\u{101}hi kai")
    for name in ["Wa\u{304}hi kai", "W\u{100}HI KAI"] {
      expect_name_taken(ship.record_compartment(name), galley, "W\u{101}hi kai")
    }

    expect ship.record_compartment("Wahi kai").status() == 201
  })
}

test "case follows Unicode's default rules, in every language" {
  with_server(() => {
    ship = fleet.add_launch().ship
    street = ship.record_compartment("Straße")
    expect street.status() == 201
    for name in ["STRASSE", "Strasse"] {
      expect_name_taken(ship.record_compartment(name), street.int_at("id"), "Straße")
    }

    for name in ["Işık", "IŞIK"] { expect ship.record_compartment(name).status() == 201 }
  })
}

test "a name of only zero-width characters is blank, but one of soft hyphens isn't" {
  with_server(() => {
    ship = fleet.add_launch().ship
    for name in ["\u{200b}", "\u{200c}", "\u{200d}", "\u{2060}", "\u{feff}", " \u{2060}\u{a0}"] {
      expect ship.record_compartment(name).status() == 400
    }

    expect ship.record_compartment("\u{ad}").status() == 201
    expect outcome(ship.record_compartment("\u{ad}\u{ad}")) == "409 name_taken"
  })
}

test "an invisible character doesn't make a name different, and is kept as typed" {
  with_server(() => {
    Launch { ship, hold, engine, .. } = fleet.add_launch()
    for name in ["Hold\u{200b}", "\u{feff}hold", "Ho\u{ad}ld"] {
      expect_name_taken(ship.record_compartment(name), hold, "Hold")
      expect_name_taken(ship.rename_compartment(engine, name), hold, "Hold")
    }

    expect_name_taken(ship.record_compartment("Engine \u{200b} room"), engine, "Engine room")
    peak = ship.add_compartment("Fore\u{200b}peak")
    expect ship.compartment_names() == ["Hold", "Engine room", "Fore\u{200b}peak"]
    expect_name_taken(ship.record_compartment("Forepeak"), peak, "Fore\u{200b}peak")
    expect ship.record_compartment("Fore peak").status() == 201
    expect ship.record_compartment("H\u{43e}ld").status() == 201  // That's a Cyrillic o.
  })
}

test "stored names that differ by an invisible character are twins like any others" {
  with_server(() => {
    Launch { ship, hold, engine, .. } = fleet.add_launch()
    (twin, name) = (3, "Hold\u{200b}")
    expect is_accepted(["insert into compartment (vessel_id, name) values (1, {name})"])
    _ = ship.add_opening("hole", twin, engine, 100)
    expect ship.flooding() == ["Engine room 400", "{name} 400"]
    for id in [hold, twin] {
      expect ship.correct_compartment(id, `{"essential_machinery":"Pump"}`).status() == 200
    }

    kea = ship.add_sister("Kea")
    expect outcome(kea.copy_from(ship.id())) == "409 name_taken"
    expect ship.rename_compartment(twin, "Aft hold").status() == 200
    expect kea.copy_from(ship.id()).status() == 200
  })
}

test "a refusal quotes the other name as it was typed, and keeps it out of the log" {
  with_server(() => {
    ship = add_ship("Tui")
    name = each(`Hold "{id}" \ {name}`, "Hold\n\u{1b}\u{202e}", "Hold" + "\u{1f6a2}".repeat(196))
    (hold, since) = (ship.add_compartment(name), scenarios.checkpoint())
    expect_name_taken(ship.record_compartment(name), hold, name)
    expect not since.was_logged("Hold")
  })
}

test "a compartment can take another spelling of its own name, but not of another's" {
  with_server(() => {
    ship = add_ship("Tui")
    (hold, void) = (ship.add_compartment("Hold"), ship.add_compartment("Void"))
    refused = ship.correct_compartment(void, `{"name":"hold ","essential_machinery":"Pump"}`)
    expect_name_taken(refused, hold, "Hold")
    expect ship.owner.client.get("{ship.url}/compartments").json_at("items.1")
      == `{"id":2,"name":"Void","essential_machinery":null}`

    expect ship.rename_compartment(hold, "HOLD").status() == 200
    expect ship.compartment_names() == ["HOLD", "Void"]
    expect ship.remove_compartment(hold).status() == 204
    expect ship.rename_compartment(void, "hold ").status() == 200
  })
}

test "of two surveyors who give compartments the same name at once, one is refused" {
  with_server(() => {
    ship = add_ship("Tui")
    other = ship.with_another_surveyor()
    if each("record", "rename") == "record" {
      outcomes =
        race(() => ship.record_compartment("Void"), () => other.record_compartment("void "))
      expect outcomes.sorted() == ["201", "409 name_taken"]
    } else {
      (fore, aft) = (ship.add_compartment("Fore"), ship.add_compartment("Aft"))
      outcomes = race(
        () => ship.rename_compartment(fore, "Void"),
        () => other.rename_compartment(aft, "void "),
      )
      expect outcomes.sorted() == ["200", "409 name_taken"]
    }

    expect ship.compartment_names().count(name => name == "Void" or name == "void ") == 1
  })
}

test "stored twins keep their names, findings and ranking" {
  with_stored_twins(ship => {
    expect ship.compartment_names() == ["Forepeak", "Hold", "Engine room", "Hold "]
    expect ship.findings(1).json_at("compartments")
      == [
        `[{"compartment_id":2,"name":"Hold","essential_machinery":null,`,
        `"flood_height_mm":200,"floods":null,"path":null},`,
        `{"compartment_id":3,"name":"Engine room","essential_machinery":"Engine",`,
        `"flood_height_mm":null,"floods":null,"path":null},`,
        `{"compartment_id":4,"name":"Hold ","essential_machinery":null,`,
        `"flood_height_mm":null,"floods":null,"path":null}]`,
      ].join("")
    expect ship.owner.client.get("{ship.url}/ranking").json_at("repairs")
      == [
        `[{"opening_id":2,"name":"Aft","height_mm":300,"gain":{"threats_removed":1,"rise_mm":0}},`,
        `{"opening_id":1,"name":"Fore","height_mm":200,"gain":{"threats_removed":0,"rise_mm":0}}]`,
      ].join("")
  })
}

test "a stored twin can be corrected, but any new name has to be free" {
  with_stored_twins(ship => {
    (hold, twin) = (2, 4)
    body = each(`{"essential_machinery":"Pump"}`, `{"name":"Hold ","essential_machinery":"Pump"}`)
    expect ship.correct_compartment(twin, body).text_at("essential_machinery") == "Pump"

    expect_name_taken(ship.record_compartment("hold"), hold, "Hold")
    expect_name_taken(ship.rename_compartment(twin, "HOLD"), hold, "Hold")
    expect_name_taken(ship.rename_compartment(hold, "HOLD"), twin, "Hold ")
    expect ship.rename_compartment(twin, "Aft hold").status() == 200
    expect_name_taken(ship.record_compartment("hold"), hold, "Hold")
  })
}

type NamingSteps = List<naming.Step> where 12 <= it.size <= 30

test "in any run of work, a name is refused exactly if it's another room's" (steps: NamingSteps) {
  set_time_limit(5m)
  with_server(() => {
    ship = add_ship("Tui")
    expect is_accepted([
      "insert into compartment (vessel_id, name) values (1, 'Hold'), (1, 'Hold ')",
    ])
    naming.play(ship, steps)
  })
}
