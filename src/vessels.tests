import tasks
import ./main { with_server, with_server_holding }
import ./testing/people { add_person }
import ./testing/ships { add_ship }

with main

test "only an owner registers a vessel, and only its parties see it" {
  with_server(() => {
    (ship, stranger) = (add_ship("Tui"), add_person("kim", each("owner", "surveyor", "admin")))
    expect ship.surveyor.client.post("/vessels", `{"name":"Mine"}`).status() == 403
    expect ship.yard.client.get("/vessels").text_at("items.0.name") == "Tui"
    expect ship.yard.client.get("{ship.url}/parties").int_at("items.size") == 3
    expect stranger.client.get("/vessels").int_at("items.size") == 0
    expect stranger.client.get("{ship.url}/parties").status() == 404
    expect stranger.client.put("{ship.url}/parties/{stranger.id}", "").status() == 404
  })
}

test "the owner engages and dismisses surveyors and boatyards, and nobody else" {
  with_server(() => {
    (ship, other_owner) = (add_ship("Tui"), add_person("kim", "owner"))
    (owner, parties) = (ship.owner.client, "{ship.url}/parties")
    expect owner.get("/directory").int_at("items.size") == 2
    expect owner.put("{parties}/{other_owner.id}", "").status() == 404
    expect owner.delete("{parties}/{ship.owner.id}").status() == 404
    expect ship.yard.client.delete("{parties}/{ship.surveyor.id}").status() == 403

    ship.engage(ship.yard)  // A second time changes nothing.
    expect owner.delete("{parties}/{ship.yard.id}").status() == 204
    expect ship.yard.client.get(parties).status() == 404
  })
}

const owner_with_999_vessels: Sql = """
  insert into account (name, role) values ('fleet', 'owner');
  insert into vessel (name) select 'Barge' from generate_series(1, 999);
  insert into party select id, 2 from vessel
  """

test "of two requests for an owner's last vessel, one is refused" {
  with_server_holding(owner_with_999_vessels, () => {
    owner = people.sign_in("fleet", 2).client
    statuses = tasks.map_index(2, _ => owner.post("/vessels", `{"name":"Last"}`).status())
    expect statuses.sorted() == [201, 409]
  })
}
