// Plays a run of survey work on the server and on plain lists, and compares them after each action.
// The lists follow SPEC.md and NOTES.md, and call nothing of the code's.
import json { Json }
import ./model
import ./replies { outcome }
import ./ships { Ship }
import ../survey { Condition, Kind, Opening, Verdict }

// With so few of each, actions keep coming back to the same opening, and heights often tie.
const room_count = 4
type Room = Int where 0 <= it < room_count
type Level = Int where -1 <= it <= 3

// Counts back from the latest opening or repair, and wraps around.
type Pick = Int where 0 <= it <= 3

pub type Action =
  | record(kind: Kind, a: Room, b: Room, level: Level)
  | inspect(opening: Pick, found: Verdict)
  | correct(opening: Pick, level: Level)
  | remove(opening: Pick)
  | report(opening: Pick)
  | verify(repair: Pick)
  | reject(repair: Pick)
  | report_and_decide(opening: Pick, is_sound: Bool)
  | report_inspect_and_verify(opening: Pick, found: Verdict)
  | move_machinery(room: Room)
  | set_water(level: Level)
  | clear_water

pub data Turn { action: Action, leak: Room }

type Status = reported | verified | rejected
data Repair { id: Int, opening_id: Int, status: Status }

data Played {
  ship: Ship,
  rooms: List<Int>,
  essential: Set<Int>,
  openings: List<Opening> = [],
  doors: Set<Int> = Set(),
  repairs: List<Repair> = [],
  disproved: Set<Int> = Set(),  // the repairs whose opening was found open after their report
  water_mm: Int? = none,
}

pub fn play(turns: [Turn]) {
  // A neighbor's rows mustn't get into the findings. They also keep ids apart from positions.
  neighbor = ships.add_ship("Kea")
  (hold, engine) = (neighbor.add_compartment("Hold"), neighbor.add_compartment("Aft", "Engine"))
  _ = neighbor.report_repair(neighbor.add_opening("hole", hold, engine, -500))
  _ = neighbor.set_water(-500)

  ship = ships.add_ship("Tui")
  rooms = List.filled_by(room_count, room => {
    ship.add_compartment("Room {room}", if room >= 2 { "Pump" } else { none })
  })

  var played = Played { ship, rooms, essential: Set.of(rooms[2..]) }
  for action in [Action.record(:hole, 0, 1, 1), :record(:door, 2, 1, 2), :record(:hole, 2, 3, 0)] {
    played.act(action)
  }

  played.take_turns(turns)
  for leak in rooms { played.expect_findings(leak) }
  played.expect_ranking(none)
  played.expect_plan(none, none)
  for leak in rooms { played.expect_plan(leak, 200) }

  // Whatever state the survey has reached, work goes on in a copy of it.
  before = ship.records()
  var sister = played.copy_to_sister()
  sister.expect_conditions()
  sister.take_turns(turns.first_items(4))
  expect ship.records() == before
}

fn Played.take_turns(edit self, turns: [Turn]) {
  for turn in turns {
    @act(turn.action)
    @expect_conditions()
    expect @ship.repair_statuses() == @repairs.map(it => "{it.status.name}")
    @expect_findings(@rooms[turn.leak])
    @expect_ranking(@rooms[turn.leak])
    @expect_plan(@rooms[turn.leak], none)
  }
}

// Only the new ids are taken from the server.
fn Played.copy_to_sister(self) -> Played {
  ship = @ship.add_sister("Weka")
  reply = ship.copy_from(@ship.id())
  expect reply.int_at("compartments") == @rooms.size and reply.int_at("openings") == @openings.size

  (rooms, ids) = (ship.ids_in("compartments"), ship.ids_in("openings"))
  new_room = Map.of_pairs(List.filled_by(room_count, at => (@rooms[at], rooms[at])))
  var sister = Played { ship, rooms, essential: Set.of(@essential.map(id => new_room[id])) }
  for at, it in @openings {
    (a, b, is_door) = (new_room[it.compartment_a], new_room[it.compartment_b], @doors.has(it.id))
    sister.openings.push(
      model.opening(ids[at], a, b, it.height_mm, if is_door { :uninspected } else { :open })
    )
    if is_door { sister.doors.add(ids[at]) }
  }

  sister
}

// ## The actions

fn position(size: Int, pick: Pick) -> Size? {
  if size == 0 { none } else { size - 1 - pick % size }
}

fn Played.act(edit self, action: Action) {
  match action {
    :record(kind, a, b, level) => @record(kind, @rooms[a], @rooms[b], level * 100)
    :inspect(pick, found) => @inspect(position(@openings.size, pick) else return, found)
    :correct(pick, level) => @correct(position(@openings.size, pick) else return, level * 100)
    :remove(pick) => @remove(position(@openings.size, pick) else return)
    :report(pick) => @report(position(@openings.size, pick) else return)
    :verify(pick) => @decide(position(@repairs.size, pick) else return, true)
    :reject(pick) => @decide(position(@repairs.size, pick) else return, false)
    :report_and_decide(pick, is_sound) => {
      @report(position(@openings.size, pick) else return)
      @decide(position(@repairs.size, 0) else return, is_sound)
    }
    :report_inspect_and_verify(pick, found) => {
      at = position(@openings.size, pick) else return
      @report(at)
      @inspect(at, found)
      @decide(position(@repairs.size, 0) else return, true)
    }
    :move_machinery(room) => @move_machinery(@rooms[room])
    :set_water(level) => {
      expect @ship.set_water(level * 100).status() == 200
      @water_mm = level * 100
    }
    :clear_water => {
      expect @ship.clear_water().status() == 204
      @water_mm = none
    }
  }
}

fn Played.record(edit self, kind: Kind, a: Int, b: Int, height_mm: Int) {
  reply = @ship.record_opening(kind.name, a, b, height_mm)
  expect outcome(reply) == if a == b { "400 bad_compartments" } else { "201" }
  if a == b { return }

  id = reply.int_at("id")
  @openings.push(
    model.opening(id, a, b, height_mm, if kind is :door { :uninspected } else { :open })
  )
  if kind is :door { @doors.add(id) }
}

fn Played.inspect(edit self, at: Size, found: Verdict) {
  id = @openings[at].id
  needs_repair = found is :watertight and not @doors.has(id) and @openings[at].condition is :open
  reply = @ship.inspect(id, found.name)
  expect outcome(reply) == if needs_repair { "409 needs_repair" } else { "200" }
  if not needs_repair {
    @openings[at].condition = if found is :open { :open } else { :watertight }
  }

  for edit repair in @repairs {
    if found is :watertight or repair.opening_id != id { continue }
    @disproved.add(repair.id)
    if repair.status is :reported { repair.status = :rejected }
  }
}

fn Played.correct(edit self, at: Size, height_mm: Int) {
  body = json.object().put("height_mm", height_mm).finish()
  expect @ship.correct_opening(@openings[at].id, body).status() == 200
  @openings[at].height_mm = height_mm
}

fn Played.has_repair(self, opening_id: Int, status: Status) -> Bool {
  @repairs.any(repair => repair.opening_id == opening_id and repair.status == status)
}

fn Played.remove(edit self, at: Size) {
  id = @openings[at].id
  is_kept = @has_repair(id, :verified)
  reply = @ship.remove_opening(id)
  expect outcome(reply) == if is_kept { "409 has_verified_repair" } else { "204" }
  if is_kept { return }

  _ = @openings.remove(at)
  @repairs.retain(repair => repair.opening_id != id)
}

fn Played.report(edit self, at: Size) {
  opening_id = @openings[at].id
  reply = @ship.report_repair(opening_id)
  if @openings[at].condition is :watertight {
    expect outcome(reply) == "409 already_watertight"
  } else if @has_repair(opening_id, :reported) {
    expect outcome(reply) == "409 already_reported"
  } else {
    expect reply.status() == 201
    @repairs.push(Repair { id: reply.int_at("id"), opening_id, status: :reported })
  }
}

fn Played.decide(edit self, at: Size, is_sound: Bool) {
  repair = @repairs[at]
  reply = if is_sound { @ship.verify(repair.id) } else { @ship.reject(repair.id) }
  if is_sound and reply.status() == 200 { expect not @disproved.has(repair.id) }
  expect outcome(reply) == if repair.status is :reported { "200" } else { "409 already_decided" }
  if repair.status is not :reported { return }

  @repairs[at].status = if is_sound { :verified } else { :rejected }
  for edit opening in @openings {
    if is_sound and opening.id == repair.opening_id { opening.condition = :watertight }
  }
}

// Takes the machinery out of a compartment that has some, and otherwise puts some in.
fn Played.move_machinery(edit self, id: Int) {
  had_some = @essential.has(id)
  body = if had_some { `{"essential_machinery":null}` } else { `{"essential_machinery":"Pump"}` }
  expect @ship.correct_compartment(id, body).status() == 200
  if had_some { _ = @essential.swap_remove(id) } else { @essential.add(id) }
}

// ## What the owner is shown

data Listed is Json { id: Int, height_mm: Int, condition: Condition }

fn Played.expect_conditions(self) {
  expect @ship.list<Listed>("openings")
    == @openings.map(it => Listed { id: it.id, height_mm: it.height_mm, condition: it.condition })
}

data Crossing is Json { opening_id: Int, height_mm: Int, into_compartment_id: Int }

data Shown is Json {
  compartment_id: Int,
  flood_height_mm: Int?,
  floods: Bool?,
  path: List<Crossing>?,
}

fn Played.expect_findings(self, leak: Int) {
  var expected =
    @rooms.filter(id => id != leak).map(id => (id, model.height_to_reach(@openings, leak, id)))
  expected.sort_by(((id, height)) => (height else Int.max_value(), id))

  shown = json.decode<List<Shown>>(@ship.findings(leak).json_at("compartments"))
  expect shown.map(it => (it.compartment_id, it.flood_height_mm)) == expected
  for it in shown {
    expect it.floods
      == @water_mm.map(water => model.wet_at(@openings, leak, water).has(it.compartment_id))
    has_path = @essential.has(it.compartment_id) and it.flood_height_mm is not none
    expect (it.path is not none) == has_path
    path = it.path else continue
    expect @follow(leak, path) == it.compartment_id
    expect path.map(step => step.height_mm).max() == it.flood_height_mm
  }
}

// Returns the compartment that a path ends in.
fn Played.follow(self, leak: Int, path: [Crossing]) -> Int {
  var from = leak
  for step in path {
    ends = [from, step.into_compartment_id].sorted()
    expect @openings.any(it => {
      it.id == step.opening_id
        and it.height_mm == step.height_mm
        and it.condition is not :watertight
        and [it.compartment_a, it.compartment_b].sorted() == ends
    })

    from = step.into_compartment_id
  }

  from
}

data Gained is Json { threats_removed: Int, rise_mm: Int }
data Ranked is Json { opening_id: Int, height_mm: Int, gain: Gained }

fn Played.expect_ranking(self, leak: Int?) {
  leaks = @rooms.filter(id => leak is none or leak == id)
  var expected = @openings.filter(it => it.condition is not :watertight).map(it => {
    (threats_removed, rise_mm) =
      model.gain_from_sealing(@openings, it.id, leaks, @essential, @water_mm)
    Ranked { opening_id: it.id, height_mm: it.height_mm, gain: Gained { threats_removed, rise_mm } }
  })

  expected.sort_by(it => (-it.gain.threats_removed, -it.gain.rise_mm, it.height_mm, it.opening_id))

  query = if leak is some(id) { "?leak={id}" } else { "" }
  shown = @ship.owner.client.get("{@ship.url}/ranking{query}").json_at("repairs")
  expect json.decode<List<Ranked>>(shown) == expected
}

data Planned is Json { opening_id: Int, job: Text }
data Wet is Json { compartment_id: Int }

fn Played.expect_plan(self, leak: Int?, tried_mm: Int?) {
  var query = List<Text>()
  if leak is some(id) { query.push("leak={id}") }
  if tried_mm is some(height) { query.push("water_mm={height}") }
  reply = @ship.plan(query.join("&"))
  water_mm = tried_mm else @water_mm else {
    expect outcome(reply) == "409 no_water_height"
    return
  }

  waiting = Set.of(@repairs.filter(it => it.status is :reported).map(it => it.opening_id))
  leaks = @rooms.filter(id => leak is none or leak == id)
  best = model.best_plan(@openings, waiting, leaks, @essential, water_mm)
  jobs = json.decode<List<Planned>>(reply.json_at("jobs"))
  expect jobs.map(it => (it.opening_id, it.job)) == best.jobs
  if leak is none { return }

  expect json.decode<List<Wet>>(reply.json_at("still_floods")).map(it => it.compartment_id)
    == best.wet
}
