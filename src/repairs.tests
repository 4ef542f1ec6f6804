import ./main { with_server }
import ./testing/fleet { Launch }

with main

test "the repairs of one status can be listed a page at a time" {
  with_server(() => {
    Launch { ship, hole, door, .. } = fleet.add_launch()
    ids = [hole, door].map(opening => ship.add_repair(opening))
    _ = ship.reject(ids[1])
    last = ship.add_repair(door)

    url = "{ship.url}/repairs?status=reported&limit=1"
    first = ship.owner.client.get(url)
    expect first.int_at("items.size") == 1 and first.int_at("items.0.id") == ids[0]
    expect ship.owner.client.get("{url}&after={first.text_at("next")}").int_at("items.0.id") == last
  })
}
