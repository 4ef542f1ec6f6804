import server/scenarios
import ./main { with_server, with_stored_twins }
import ./testing/people { add_person }
import ./testing/replies
import ./testing/scenes { race }
import ./testing/ships { add_ship }

with main

test "only a surveyor sets and clears the water height, and only its vessel's parties see it" {
  with_server(() => {
    ship = add_ship("Tui")
    url = "{ship.url}/water"
    other = ship.owner.client.post("/vessels", `{"name":"Kea"}`).int_at("id")
    for person in [ship.owner, ship.yard] {
      expect person.client.put(url, `{"height_mm":1500}`).status() == 403
    }

    expect ship.water().body == replies.no_water
    set = ship.set_water(1_500)
    expect set.status() == 200 and set.int_at("height_mm") == 1_500
    expect set.int_at("set_by") == ship.surveyor.id
    expect ship.owner.client.get("/vessels/{other}/water").body == replies.no_water
    expect add_person("kim", "surveyor").client.get(url).status() == 404

    for person in [ship.owner, ship.yard] { expect person.client.delete(url).status() == 403 }
    expect ship.yard.client.get(url).body == set.body
    expect ship.clear_water().status() == 204 and ship.clear_water().status() == 204
    expect ship.water().body == replies.no_water
  })
}

test "the water height is a whole number in an opening's range, and outlasts a restart" {
  with_server(() => {
    ship = add_ship("Tui")
    for height in [-1_000_000, 1_000_000, 1_500] {
      expect ship.set_water(height).int_at("height_mm") == height
    }

    expect ship.set_water(1_000_001).status() == 400 and ship.set_water(-1_000_001).status() == 400
    for body in [`{"height_mm":1.5}`, `{"height_mm":null}`, `{}`] {
      expect ship.surveyor.client.put("{ship.url}/water", body).status() == 400
    }

    expect ship.water().int_at("height_mm") == 1_500
    scenarios.kill()
    scenarios.start([])
    expect ship.water().int_at("height_mm") == 1_500
  })
}

test "replacing or clearing a water height replaces all of it, in that vessel alone" {
  with_server(() => {
    (ship, neighbor) = (add_ship("Tui"), add_ship("Kea"))
    (first, untouched) = (ship.set_water(1_500), neighbor.set_water(700))
    scenarios.wait(1m)

    other = ship.with_another_surveyor()
    second = other.set_water(900)
    expect second.int_at("height_mm") == 900 and second.int_at("set_by") == other.surveyor.id
    expect second.text_at("set_at") > first.text_at("set_at")
    expect ship.water().body == second.body
    expect ship.clear_water().status() == 204
    expect neighbor.water().body == untouched.body
  })
}

test "when two surveyors set the first water height at once, one's stands under their own id" {
  with_server(() => {
    ship = add_ship("Tui")
    other = ship.with_another_surveyor()
    expect race(() => ship.set_water(900), () => other.set_water(1_500)) == ["200", "200"]
    water = ship.water()
    expect [(900, ship.surveyor.id), (1_500, other.surveyor.id)].has(
      (water.int_at("height_mm"), water.int_at("set_by"))
    )
  })
}

test "a stored vessel has no water height until one is set" {
  with_stored_twins(ship => {
    expect ship.water().body == replies.no_water
    expect ship.set_water(250).status() == 200
  })
}
