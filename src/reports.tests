import ./main { with_server }
import ./testing/fleet { Launch, Skiff, Trawler }
import ./testing/people { add_person }
import ./testing/replies { outcome }
import ./testing/ships { add_ship }

with main

// ## The findings

test "an owner gets each compartment's flood height, and the path to essential machinery" {
  with_server(() => {
    ship = add_ship("Tui")
    (peak, store) = (ship.add_compartment("Forepeak"), ship.add_compartment("Store", "Radio"))
    (engine, hold) = (ship.add_compartment("Engine room", "Engine"), ship.add_compartment("Hold"))
    _ = ship.add_opening("hole", peak, engine, 1_400)
    _ = ship.add_opening("hole", hold, peak, 650)
    _ = ship.add_opening("hole", hold, engine, 200)
    expect ship.findings(peak).json_at("compartments")
      == [
        `[{"compartment_id":3,"name":"Engine room","essential_machinery":"Engine",`,
        `"flood_height_mm":650,"floods":null,`,
        `"path":[{"opening_id":2,"height_mm":650,"into_compartment_id":4},`,
        `{"opening_id":3,"height_mm":200,"into_compartment_id":3}]},`,
        `{"compartment_id":4,"name":"Hold","essential_machinery":null,`,
        `"flood_height_mm":650,"floods":null,"path":null},`,
        `{"compartment_id":2,"name":"Store","essential_machinery":"Radio",`,
        `"flood_height_mm":null,"floods":null,"path":null}]`,
      ].join("")
    expect ship.findings(hold).int_at("compartments.0.flood_height_mm") == 200
    expect ship.findings(store).json_at("compartments.0.flood_height_mm") == "null"
    expect ship.findings(add_ship("Kea").add_compartment("Hold")).status() == 404
  })
}

test "a compartment floods if its flood height is at or below the water height" {
  with_server(() => {
    Trawler { ship, ids } = fleet.add_trawler()
    before = ship.findings(ids["Hold"])
    expect before.json_at("water_mm") == "null"
    expect replies.floods(before) == [
      "Engine room null", "Lazarette null", "Forepeak null", "Accommodation null",
      "Wheelhouse null",
    ]

    _ = ship.set_water(900)
    at_900 = ship.findings(ids["Hold"])
    expect at_900.int_at("water_mm") == 900
    expect replies.floods(at_900) == [
      "Engine room true", "Lazarette true", "Forepeak true", "Accommodation true",
      "Wheelhouse false",
    ]
    expect at_900.int_at("compartments.4.flood_height_mm") == 5_200
    expect at_900.int_at("compartments.4.path.size") == 2
    expect at_900.json_at("compartments.4.path") == before.json_at("compartments.4.path")

    _ = ship.set_water(899)
    expect replies.floods(ship.findings(ids["Hold"])) == [
      "Engine room true",
      "Lazarette true",
      "Forepeak false",
      "Accommodation false",
      "Wheelhouse false",
    ]
  })
}

// ## The ranking

test "the ranking's rise is what the findings show once that repair is verified" {
  with_server(() => {
    Skiff { ship, hold, engine, opening: hole } = fleet.add_skiff("hole")
    door = ship.add_opening("door", hold, engine, 1_500)
    (owner, url) = (ship.owner.client, "{ship.url}/ranking")
    before = owner.get("{url}?leak={hold}").json_at("repairs")
    expect before
      == [
        `[{"opening_id":1,"name":"hole at 400","height_mm":400,`,
        `"gain":{"threats_removed":0,"rise_mm":1100}},`,
        `{"opening_id":2,"name":"door at 1500","height_mm":1500,`,
        `"gain":{"threats_removed":0,"rise_mm":0}}]`,
      ].join("")

    repair = ship.add_repair(hole)
    expect owner.get("{url}?leak={hold}").json_at("repairs") == before
    _ = ship.verify(repair)
    expect ship.engine_floods_at(hold) == "1500"

    after = owner.get(url)
    expect after.int_at("repairs.size") == 1 and after.int_at("repairs.0.opening_id") == door
    expect after.int_at("repairs.0.gain.threats_removed") == 1
    expect owner.get("{url}?leak=99").status() == 404 and owner.get("{url}?leak=").status() == 400
  })
}

test "the ranking only counts threats at or below the water height" {
  with_server(() => {
    Trawler { ship, ids } = fleet.add_trawler()
    in_hold = "leak={ids["Hold"]}"
    unlimited = ship.ranking(in_hold)
    expect unlimited.json_at("water_mm") == "null"
    expect replies.gains(unlimited)[..3] == ["Forward door 1 0", "Trunk 1 0", "Shaft gland 0 1250"]

    no_gain: List<Text> = [
      "Limber hole 0 0",
      "Pipe gap 0 0",
      "Port cable 0 0",
      "Starboard cable 0 0",
      "Forward door 0 0",
      "Engine door 0 0",
      "Hydraulic line 0 0",
      "Trunk 0 0",
    ]

    for (water_mm, best) in [(1_700, "Shaft gland 0 1250"), (1_500, "Shaft gland 1 0")] {
      _ = ship.set_water(water_mm)
      ranking = ship.ranking(in_hold)
      expect ranking.int_at("water_mm") == water_mm
      expect replies.gains(ranking)[0] == best and replies.gains(ranking)[1..] == no_gain
    }

    anywhere = replies.gains(ship.ranking())
    expect anywhere[..3] == ["Shaft gland 5 0", "Forward door 4 0", "Limber hole 2 0"]
    expect anywhere.size == 9 and anywhere[3..].all(line => line.ends_with(" 0 0"))
  })
}

// ## The plan

test "a plan needs a water height, and one that's only tried isn't saved" {
  with_server(() => {
    Trawler { ship, .. } = fleet.add_trawler()
    expect outcome(ship.plan()) == "409 no_water_height"
    expect ship.plan("water_mm=1500").status() == 200
    expect ship.water().body == replies.no_water

    _ = ship.set_water(1_500)
    expect ship.plan("water_mm=-1000000").int_at("water_mm") == -1_000_000
    for person in [ship.owner, ship.surveyor, ship.yard] {
      expect person.client.get("{ship.url}/plan").int_at("water_mm") == 1_500
    }

    expect add_person("kim", "surveyor").client.get("{ship.url}/plan").status() == 404
    _ = ship.clear_water()
    expect outcome(ship.plan()) == "409 no_water_height"
  })
}

test "a plan refuses a bad height, and a bad leak as the ranking does" {
  with_server(() => {
    Skiff { ship, .. } = fleet.add_skiff("hole")
    if each(false, true) { _ = ship.set_water(1_500) }
    for height in ["", "1.5", "high", "1000001", "-1000001", "99999999999999999999"] {
      expect ship.plan("water_mm={height}").status() == 400
    }

    elsewhere = add_ship("Kea").add_compartment("Hold")
    for (leak, status) in [("", 400), ("aft", 400), ("99", 404), ("{elsewhere}", 404)] {
      refusal = ship.plan("leak={leak}")
      expect refusal.status() == status and refusal.body == ship.ranking("leak={leak}").body
    }
  })
}

test "a plan gives each job's opening, and what still floods" {
  with_server(() => {
    Skiff { ship, hold, .. } = fleet.add_skiff("door")
    _ = ship.add_opening("hole", ship.add_compartment("Void"), hold, 100)
    jobs = [
      `"jobs":[{"opening_id":1,"name":"door at 400","compartment_a":1,"compartment_b":2,`,
      `"height_mm":400,"job":"inspect"}]`,
    ].join("")
    expect ship.plan("leak={hold}&water_mm=400").body
      == `{"leak":1,"water_mm":400,`
        + jobs
        + `,"still_floods":[{"compartment_id":3,"name":"Void"}]}`
    expect ship.plan("water_mm=400").body
      == `{"leak":null,"water_mm":400,` + jobs + `,"still_floods":null}`
  })
}

const engine_room_holes: List<Text> = [
  "repair Pipe gap",
  "repair Port cable",
  "repair Starboard cable",
]

test "the plan seals every way into the engine room that's under water" {
  with_server(() => {
    Trawler { ship, ids } = fleet.add_trawler()
    _ = ship.set_water(1_500)
    in_hold = "leak={ids["Hold"]}"
    forward: List<Text> = ["Forepeak", "Accommodation"]
    cases: List<(Int, List<Text>, List<Text>)> = [
      (1_500, engine_room_holes + ["inspect Engine door"], forward),
      (1_400, engine_room_holes + ["inspect Engine door"], forward),
      (1_399, engine_room_holes, forward),
      (299, [], []),
      (5_200, engine_room_holes + ["inspect Forward door", "inspect Engine door"], []),
    ]

    for (water_mm, jobs, still_floods) in cases {
      plan = ship.plan("{in_hold}&water_mm={water_mm}")
      expect replies.jobs(plan) == jobs and replies.still_floods(plan) == still_floods
      expect plan.int_at("water_mm") == water_mm
    }

    expect ship.plan(in_hold).body == ship.plan("{in_hold}&water_mm=1500").body
  })
}

test "the plan follows the work, until the machinery stays dry" {
  with_server(() => {
    Trawler { ship, ids } = fleet.add_trawler()
    _ = ship.set_water(1_500)
    (hold, in_hold) = (ids["Hold"], "leak={ids["Hold"]}")
    (findings, ranking) = (ship.findings(hold), ship.ranking(in_hold))

    repair = ship.add_repair(ids["Pipe gap"])
    expect replies.jobs(ship.plan(in_hold))[0] == "verify Pipe gap"
    expect ship.findings(hold).body == findings.body and ship.ranking(in_hold).body == ranking.body
    _ = ship.reject(repair)
    _ = ship.inspect(ids["Engine door"], "open")
    expect replies.jobs(ship.plan(in_hold)) == engine_room_holes + ["repair Engine door"]

    names = ["Pipe gap", "Port cable", "Starboard cable", "Engine door"]
    repairs = names.map(name => ship.add_repair(ids[name]))
    for at, id in repairs {
      expect ship.verify(id).status() == 200
      left: List<Text> = names[at + 1..].map(name => "verify {name}")
      expect replies.jobs(ship.plan(in_hold)) == left
    }

    expect replies.floods(ship.findings(hold)) == [
      "Forepeak true", "Accommodation true", "Wheelhouse false", "Engine room false",
      "Lazarette false",
    ]
  })
}

test "the plan covers the leak that's named, or else a leak anywhere" {
  with_server(() => {
    Trawler { ship, ids } = fleet.add_trawler()
    _ = ship.set_water(1_500)
    anywhere = ship.plan()
    expect replies.jobs(anywhere)
      == engine_room_holes + ["repair Shaft gland", "inspect Engine door"]
    expect anywhere.json_at("still_floods") == "null"

    aft = ship.plan("leak={ids["Engine room"]}")
    expect replies.jobs(aft) == ["repair Shaft gland"]
    expect replies.still_floods(aft) == ["Forepeak", "Accommodation", "Hold"]

    forward = ship.plan("leak={ids["Forepeak"]}")
    expect replies.jobs(forward) == ["inspect Forward door"]
    expect replies.still_floods(forward) == ["Accommodation"]
  })
}

test "the plan moves to repairs that are waiting, once they're enough" {
  with_server(() => {
    ship = add_ship("Tui")
    (a, b, c) = (ship.add_compartment("A"), ship.add_compartment("B"), ship.add_compartment("C"))
    d = ship.add_compartment("D", "Engine")
    (first, second) = (ship.add_opening("hole", a, b, 100), ship.add_opening("hole", a, b, 100))
    (middle, last) = (ship.add_opening("hole", b, c, 100), ship.add_opening("hole", c, d, 100))
    _ = ship.set_water(500)

    before = ship.plan("leak={a}")
    expect replies.job_ids(before) == [("repair", middle)] and replies.still_floods(before) == ["B"]
    _ = ship.report_repair(first)
    expect ship.plan("leak={a}").body == before.body

    _ = ship.report_repair(second)
    near = ship.plan("leak={a}")
    expect replies.job_ids(near) == [("verify", first), ("verify", second)]
    expect replies.still_floods(near).is_empty()

    _ = ship.report_repair(last)
    far = ship.plan("leak={a}")
    expect replies.job_ids(far) == [("verify", last)] and replies.still_floods(far) == ["B", "C"]
  })
}

// ## Ties

test "of two equal holes the path keeps to one, neither gains alone, and the plan has both" {
  with_server(() => {
    Launch { ship, hold, engine, hole, .. } = fleet.add_launch()
    _ = ship.add_opening("hole", engine, hold, 400, "Pipe gap")
    before = ship.findings(hold)
    expect replies.flood_heights(before) == ["Engine room 400"]
    expect before.int_at("compartments.0.path.size") == 1
    expect before.int_at("compartments.0.path.0.opening_id") == hole

    expect ship.correct_opening(hole, `{"name":"Wire hole"}`).status() == 200
    expect ship.findings(hold).body == before.body
    expect replies.gains(ship.ranking("leak={hold}"))
      == ["Wire hole 0 0", "Pipe gap 0 0", "Aft door 0 0"]
    expect ship.jobs_for(hold) == ["repair Wire hole", "repair Pipe gap"]
  })
}
