import ./main { with_server }
import ./testing/fleet { Launch }

with main

test "the repairs of one status can be listed a page at a time" {
  with_server(() => {
    Launch { ship, hole, door, .. } = fleet.add_launch()
    ids = [hole, door].map(opening => ship.add_repair(opening))
    _ = ship.reject(ids[1])
    last = ship.add_repair(door)

    url = "{ship.url}/repairs?status=reported&limit=1"
    first = ship.owner.client.get(url)
    expect first.int_at("items.size") == 1 and first.int_at("items.0.id") == ids[0]
    expect ship.owner.client.get("{url}&after={first.text_at("next")}").int_at("items.0.id") == last
  })
}

test "a repair's texts can't be blank, and are kept whole up to 4,000 characters" {
  with_server(() => {
    Launch { ship, hole, .. } = fleet.add_launch()
    longest = "\u{101}".repeat(4_000)
    unfit: List<Text> = [" ", longest + "\u{101}"]
    for description in unfit {
      refused = ship.report_repair(hole, description)
      expect refused.status() == 400 and refused.text_at("field") == "description"
    }

    reported = ship.report_repair(hole, longest)
    expect reported.status() == 201
    for because in unfit {
      expect ship.reject(reported.int_at("id"), because).status() == 400
    }

    expect ship.reject(reported.int_at("id"), longest).status() == 200
    expect ship.repairs().text_at("items.0.description") == longest
    expect ship.repairs().text_at("items.0.rejected_because") == longest
  })
}
