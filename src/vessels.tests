import tasks
import server/test_db
import ./main { with_server, with_server_holding }
import ./testing/fleet { Launch }
import ./testing/people { add_person }
import ./testing/replies { expect_unknown_name, outcome }
import ./testing/ships { add_ship }

with main

test "only an owner registers a vessel, and only its parties see it" {
  with_server(() => {
    (ship, stranger) = (add_ship("Tui"), add_person("kim", each("owner", "surveyor", "admin")))
    expect ship.surveyor.client.post("/vessels", `{"name":"Mine"}`).status() == 403
    expect ship.yard.client.get("/vessels").text_at("items.0.name") == "Tui"
    expect ship.yard.client.get("{ship.url}/parties").int_at("items.size") == 3
    expect stranger.client.get("/vessels").int_at("items.size") == 0
    expect stranger.client.get("{ship.url}/parties").status() == 404
    expect stranger.client.put("{ship.url}/parties/{stranger.id}", "").status() == 404
  })
}

test "POST /vessels checks an owner's query first, and anyone else's body" {
  with_server(() => {
    ship = fleet.add_launch().ship
    (url, good) = ("/vessels?x=1", `{"name":"Kea"}`)
    for body in [good, "nonsense"] {
      expect_unknown_name(ship.owner.client.post(url, body), "x")
      expect people.with_token("kim", "a token that nobody has").post(url, body).status() == 401
    }

    expect ship.surveyor.client.post(url, good).status() == 403
    garbled = ship.surveyor.client.post(url, "nonsense")
    expect garbled.status() == 400 and garbled.text_at("error").starts_with("must be JSON")
    expect test_db.rows("select id from vessel").size == 1
  })
}

test "POST /vessels refuses a reused key before it checks the role, the query or the body" {
  with_server(() => {
    ship = add_ship("Tui").with_one_key()
    owner = ship.owner.with_one_key()
    expect owner.client.post("/vessels", `{"name":"Kea"}`).status() == 201
    _ = ship.add_compartment("Hold")
    for person in [owner, ship.surveyor] {
      for body in [`{"name":"Weka"}`, "nonsense"] {
        expect outcome(person.client.post("/vessels?x=1", body)) == "409 key_reused"
      }
    }
  })
}

test "the owner engages and dismisses surveyors and boatyards, and nobody else" {
  with_server(() => {
    (ship, other_owner) = (add_ship("Tui"), add_person("kim", "owner"))
    (owner, parties) = (ship.owner.client, "{ship.url}/parties")
    expect owner.get("/directory").int_at("items.size") == 2
    expect owner.put("{parties}/{other_owner.id}", "").status() == 404
    expect owner.delete("{parties}/{ship.owner.id}").status() == 404
    expect ship.yard.client.delete("{parties}/{ship.surveyor.id}").status() == 403

    ship.engage(ship.yard)  // A second time changes nothing.
    expect owner.delete("{parties}/{ship.yard.id}").status() == 204
    expect ship.yard.client.get(parties).status() == 404
  })
}

test "a dismissed party's work stays, and another surveyor can finish it" {
  with_server(() => {
    Launch { ship, hold, hole, door, .. } = fleet.add_launch()
    repair = ship.add_repair(hole)
    expect ship.inspect(door, "watertight").status() == 200

    before = ship.work_done()
    ship.dismiss(ship.yard)
    ship.dismiss(ship.surveyor)
    expect ship.work_done() == before
    expect ship.jobs_for(hold) == ["verify Cable hole"]
    expect ship.verify(repair).status() == 404

    verified = ship.with_another_surveyor().verify(repair)
    expect verified.status() == 200 and verified.int_at("reported_by") == ship.yard.id
    expect ship.engine_floods_at(hold) == "null"
  })
}

const owner_with_999_vessels: Sql = """
  insert into account (name, role) values ('fleet', 'owner');
  insert into vessel (name) select 'Barge' from generate_series(1, 999);
  insert into party select id, 2 from vessel
  """

test "of two requests for an owner's last vessel, one is refused" {
  with_server_holding(owner_with_999_vessels, () => {
    owner = people.sign_in("fleet", 2).client
    statuses = tasks.map_index(2, _ => owner.post("/vessels", `{"name":"Last"}`).status())
    expect statuses.sorted() == [201, 409]
  })
}
