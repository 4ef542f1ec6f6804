import server/test_db
import ./main { with_server }
import ./testing/fleet
import ./testing/replies { expect_name_taken }
import ./testing/scenes { is_accepted, race }
import ./testing/ships { add_ship }

with main

test "a surveyor records, corrects and removes compartments" {
  with_server(() => {
    ship = add_ship("Tui")
    (surveyor, list) = (ship.surveyor.client, "{ship.url}/compartments")
    id = ship.add_compartment("Engine room", "Main engine")
    expect surveyor.post(list, `{"name":"Engine room"}`).status() == 409
    expect ship.owner.client.post(list, `{"name":"Hold"}`).status() == 403

    renamed = surveyor.patch("{list}/{id}", `{"name":"Aft hold"}`)
    expect renamed.text_at("essential_machinery") == "Main engine"
    expect surveyor.patch("{list}/{id}", `{"essential_machinery":null}`).status() == 200
    expect ship.owner.client.get(list).json_at("items.0")
      == `{"id":1,"name":"Aft hold","essential_machinery":null}`

    expect surveyor.delete("{list}/{id}").status() == 204
    expect surveyor.delete("{list}/{id}").status() == 404
  })
}

test "a compartment's name has up to 200 characters, however many bytes they take" {
  with_server(() => {
    ship = fleet.add_launch().ship
    expect ship.record_compartment("\u{101}".repeat(201)).status() == 400
    expect ship.record_compartment("\u{101}".repeat(200)).status() == 201
  })
}

fn fill_with_999_compartments() {
  expect is_accepted([
    "insert into compartment (vessel_id, name) select 1, 'Tank ' || generate_series(1, 999)",
  ])
}

test "a full vessel still says that a name is taken" {
  with_server(() => {
    ship = add_ship("Tui")
    fill_with_999_compartments()
    last = ship.add_compartment("Hold")
    expect_name_taken(ship.record_compartment("hold"), last, "Hold")
  })
}

test "of two surveyors who record a vessel's last compartment at once, one is refused" {
  with_server(() => {
    ship = add_ship("Tui")
    other = ship.with_another_surveyor()
    fill_with_999_compartments()
    outcomes = race(
      () => ship.record_compartment("Port tank"),
      () => other.record_compartment("Starboard tank"),
    )
    expect outcomes.sorted() == ["201", "409 over_quota"]
    expect test_db.rows("select id from compartment").size == 1_000
  })
}
