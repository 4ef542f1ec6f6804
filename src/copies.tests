import tasks
import server/scenarios
import ./main { with_server, with_stored_twins }
import ./testing/fleet { Sisters }
import ./testing/people { add_person }
import ./testing/replies { outcome }
import ./testing/scenes { is_accepted, race }
import ./testing/ships { Ship, add_ship }

with main

// ## What is copied

test "a sister gets the survey in order, under new ids, with the same findings and ranking" {
  with_server(() => {
    Sisters { tui, kea } = fleet.add_sisters()
    reply = kea.copy_from(tui.id())
    expect reply.status() == 200 and reply.body == `{"compartments":4,"openings":3}`
    expect kea.survey() == [
      "Hold: empty",
      "Engine room: Engine",
      "Lazarette: Steering gear",
      "Void: empty",
      "Cable hole: open hole, Hold to Engine room, at 400",
      "Aft door: uninspected door, Hold to Engine room, at 1500",
      "Shaft gland: open hole, Engine room to Lazarette, at 450",
    ]

    ids = kea.ids()
    expect tui.ids().all((name, id) => ids[name] != id)
    expect kea.flooding() == ["Engine room 400", "Lazarette 450", "Void null"]
    findings = kea.findings(ids["Hold"])
    for at, (opening, into) in [("Cable hole", "Engine room"), ("Shaft gland", "Lazarette")] {
      expect findings.int_at("compartments.1.path.{at}.opening_id") == ids[opening]
      expect findings.int_at("compartments.1.path.{at}.into_compartment_id") == ids[into]
    }

    expect replies.gains(kea.ranking("leak={ids["Hold"]}"))
      == ["Shaft gland 1 0", "Cable hole 0 2150", "Aft door 0 0"]
  })
}

test "after a copy, work on either vessel changes nothing in the other" {
  with_server(() => {
    Sisters { tui, kea } = fleet.add_sisters()
    expect kea.copy_from(tui.id()).status() == 200
    expect kea.correct_opening(kea.ids()["Cable hole"], `{"height_mm":600}`).status() == 200
    expect kea.flooding() == ["Engine room 600", "Lazarette 600", "Void null"]
    expect tui.flooding() == ["Engine room 400", "Lazarette 450", "Void null"]

    expect tui.remove_opening(tui.ids()["Shaft gland"]).status() == 204
    expect tui.flooding() == ["Engine room 400", "Lazarette null", "Void null"]
    expect kea.flooding() == ["Engine room 600", "Lazarette 600", "Void null"]
  })
}

test "a copy leaves out repairs, parties and the water height, and leaves the first vessel alone" {
  with_server(() => {
    Sisters { tui, kea } = fleet.add_sisters()
    expect tui.set_water(1_800).status() == 200
    (water, yard) = (kea.set_water(1_000), add_person("second yard", "boatyard"))
    tui.engage(yard)
    expect Ship { ..copy tui, yard }.report_repair(tui.ids()["Cable hole"]).status() == 201

    before = tui.records()
    expect kea.copy_from(tui.id()).status() == 200
    expect tui.records() == before
    expect kea.owner.client.get("/vessels").text_at("items.1.name") == "Kea"
    expect kea.repairs().int_at("items.size") == 0
    expect kea.water().body == water.body and water.int_at("height_mm") == 1_000
    expect yard.client.get("{kea.url}/openings").status() == 404
    expect kea.jobs_for(kea.ids()["Hold"]) == ["repair Cable hole"]
    expect tui.jobs_for(tui.ids()["Hold"]) == ["verify Cable hole", "inspect Aft door"]
  })
}

test "the first vessel's inspections and verified repairs seal nothing in its sister" {
  with_server(() => {
    Sisters { tui, kea } = fleet.add_sisters()
    (ids, as_recorded) = (tui.ids(), tui.survey())
    expect tui.verify(tui.add_repair(ids["Cable hole"])).status() == 200
    expect tui.inspect(ids["Aft door"], each("watertight", "open")).status() == 200
    expect tui.inspect(ids["Shaft gland"], "open").status() == 200

    before = tui.records()
    expect kea.copy_from(tui.id()).status() == 200
    expect kea.survey() == as_recorded and tui.records() == before
    listed = kea.openings().body
    expect listed.count(`"inspected_by":null,"inspected_at":null`) == 3
    expect kea.flooding() == ["Engine room 400", "Lazarette 450", "Void null"]

    expect kea.verify(kea.add_repair(kea.ids()["Cable hole"])).status() == 200
    expect kea.flooding() == ["Engine room 1500", "Lazarette 1500", "Void null"]
  })
}

// ## Refusals

test "only the sister's surveyor copies to it, and from another vessel, which may be empty" {
  with_server(() => {
    Sisters { tui, kea } = fleet.add_sisters()
    (url, stranger) = ("{kea.url}/copy", add_person("kim", "surveyor"))
    for body in [`{"from":1}`, `{}`] {
      expect kea.owner.client.post(url, body).status() == 403
      expect kea.yard.client.post(url, body).status() == 403
      expect stranger.client.post(url, body).status() == 404
    }

    for body in ["", `{}`, `{"from":null}`, `{"from":1.5}`, `{"from":"1"}`] {
      expect kea.surveyor.client.post(url, body).status() == 400
    }

    expect kea.copy_from(kea.id()).status() == 400
    for id in [99, 0, -1, Int.max_value()] { expect kea.copy_from(id).status() == 404 }
    expect kea.compartment_names() == []

    expect kea.copy_from(tui.add_sister("Weka").id()).body == `{"compartments":0,"openings":0}`
    expect kea.copy_from(tui.id()).status() == 200
    expect kea.compartment_names() == ["Hold", "Engine room", "Lazarette", "Void"]
  })
}

test "a vessel that the surveyor isn't engaged for can't be copied, or told from a missing one" {
  with_server(() => {
    (tui, kea) = (fleet.add_sisters().tui, add_ship("Another owner's"))
    missing = kea.copy_from(99)
    if each("never engaged", "dismissed") == "dismissed" {
      tui.engage(kea.surveyor)
      tui.dismiss(kea.surveyor)
    }

    hidden = kea.copy_from(tui.id())
    expect hidden.status() == 404 and hidden.body == missing.body
    expect kea.compartment_names() == []

    tui.engage(kea.surveyor)
    expect kea.copy_from(tui.id()).status() == 200
  })
}

test "a copy isn't made on top of a survey, and a repeat of one gets the same reply" {
  with_server(() => {
    Sisters { tui, kea } = fleet.add_sisters()
    peak = kea.add_compartment("Forepeak")
    expect outcome(kea.copy_from(tui.id())) == "409 survey_exists"
    expect outcome(kea.copy_from(tui.add_sister("Weka").id())) == "409 survey_exists"
    expect kea.copy_from(kea.id()).status() == 400 and kea.copy_from(99).status() == 404
    expect kea.compartment_names() == ["Forepeak"]
    expect kea.remove_compartment(peak).status() == 204

    keyed = kea.with_one_key()
    (first, repeat) = (keyed.copy_from(tui.id()), keyed.copy_from(tui.id()))
    expect first.status() == 200 and repeat.status() == 200 and repeat.body == first.body
    expect outcome(kea.copy_from(tui.id())) == "409 survey_exists"
    expect kea.survey() == tui.survey()
  })
}

test "stored twins aren't copied until one has been renamed" {
  with_stored_twins(tui => {
    kea = tui.add_sister("Kea")
    void = kea.add_compartment("Void")
    expect outcome(kea.copy_from(tui.id())) == "409 survey_exists"
    expect kea.remove_compartment(void).status() == 204

    since = scenarios.checkpoint()
    refused = kea.copy_from(tui.id())
    expect outcome(refused) == "409 name_taken" and not since.was_logged("Hold")
    expect refused.text_at("error")
      == `compartment 4 can't be copied, since compartment 2 is already named "Hold"`
    expect kea.compartment_names() == []

    expect tui.rename_compartment(4, " Aft  hold").status() == 200
    expect kea.copy_from(tui.id()).status() == 200
    expect kea.compartment_names() == ["Forepeak", "Hold", "Engine room", " Aft  hold"]
  })
}

// ## Races and crashes

test "of two surveyors who copy to one sister at once, one is refused" {
  with_server(() => {
    Sisters { tui, kea } = fleet.add_sisters()
    other = kea.with_another_surveyor()
    tui.engage(other.surveyor)
    outcomes = race(() => kea.copy_from(tui.id()), () => other.copy_from(tui.id()))
    expect outcomes.sorted() == ["200", "409 survey_exists"]
    expect kea.survey() == tui.survey()
  })
}

test "a copy doesn't land on a compartment that's recorded at the same time" {
  with_server(() => {
    Sisters { tui, kea } = fleet.add_sisters()
    other = kea.with_another_surveyor()
    outcomes = race(() => kea.copy_from(tui.id()), () => other.record_compartment("hold"))
    if outcomes[0] == "200" {
      expect outcomes[1] == "409 name_taken" and kea.survey() == tui.survey()
    } else {
      expect outcomes == ["409 survey_exists", "201"] and kea.survey() == ["hold: empty"]
    }
  })
}

test "two vessels can be copied to each other at once" {
  with_server(() => {
    tui = add_ship("Tui")
    kea = tui.add_sister("Kea").with_another_surveyor()
    tui.engage(kea.surveyor)
    expect race(() => tui.copy_from(kea.id()), () => kea.copy_from(tui.id())) == ["200", "200"]
  })
}

// The database is slow, so that as the delay grows, `work` falls between each two statements.
fn copy_during(kea: Ship, tui: Ship, delay: Duration, work: concurrent fn()) -> Int {
  scenarios.set_peer("sql", :slow(20ms))
  (status, _) = tasks.all(
    () => {
      scenarios.wait(300ms)
      kea.copy_from(tui.id()).status()
    },
    () => {
      scenarios.wait(delay)
      work()
    },
  )

  scenarios.set_peer("sql", :ok)
  status
}

test "a copy is of one moment, even if the first vessel changes meanwhile" {
  set_time_limit(5m)
  with_server(() => {
    tui = fleet.add_sisters().tui
    var had_change = Set<Bool>()
    for step in 0..40 {
      (kea, before) = (tui.add_sister("Kea"), tui.survey())
      status = copy_during(kea, tui, 20ms * step, () => {
        expect is_accepted([
          "update compartment set name = name || '+'",
          "update opening set height_mm = height_mm + 1",
        ])
      })

      copied = kea.survey()
      expect status == 200 and (copied == before or copied == tui.survey())
      had_change.add(copied != before)
    }

    expect had_change.size == 2
  })
}

test "a surveyor who's dismissed from the first vessel meanwhile copies all of it, or gets 404" {
  set_time_limit(5m)
  with_server(() => {
    tui = fleet.add_sisters().tui
    var statuses = Set<Int>()
    for step in 0..40 {
      kea = tui.add_sister("Kea")
      tui.engage(tui.surveyor)
      status = copy_during(kea, tui, 20ms * step, () => { tui.dismiss(tui.surveyor) })

      expect kea.survey() == if status == 200 { tui.survey() } else { [] }
      statuses.add(status)
    }

    expect statuses == Set.of([200, 404])
  })
}

test "a crash during a copy leaves all of it or none, and the first vessel as it was" {
  set_time_limit(5m)
  with_server(() => {
    Sisters { tui, kea } = fleet.add_sisters()
    before = tui.records()
    reply = simulate(() => kea.copy_from(tui.id()))
    copied = kea.survey()
    expect copied == tui.survey() or (copied.is_empty() and reply.end is not :status(200))
    expect tui.records() == before
  })
}
