// A surveyor records the openings between compartments. Inspecting them is in conditions.stet.
import error
import json { Json }
import sql { Row }
import server/db { Page, Tx }
import server/http { Created }
import server/row
import server/row_ids { Id }
import server/verbs { Verbs }
import ./access { Bearer, Openings, Party, Surveyor }
import ./inputs { NoBody, NoQuery, Only }
import ./limits { Name, Paging }
import ./survey { Condition, Height, Kind }

pub fn add_routes(edit router: http.Router<Bearer>) {
  router.query("GET /vessels/:vessel/openings", list)
  router.change("POST /vessels/:vessel/openings", add)
  router.change("PATCH /vessels/:vessel/openings/:id", correct)
  router.change("DELETE /vessels/:vessel/openings/:id", remove)
}

pub data Recorded is Row {
  id: Id<Openings>,
  name: Name,
  kind: Kind,
  compartment_a: Int,
  compartment_b: Int,
  height_mm: Height,
  condition: Condition,
  inspected_by: Int?,
  inspected_at: Moment?,
}

pub Recorded is Json { writes_null = true }

fn list(party: Party, edit tx: Tx, _: Only<Paging>, paging: Paging, _: NoBody) -> Page<Recorded> {
  tx.page<Recorded>(party.openings(), "id", paging.page())
}

// What a surveyor records about an opening, which is also all that a copy keeps of it.
pub data NewOpening is Json, Row {
  name: Name,
  kind: Kind,
  compartment_a: Int,
  compartment_b: Int,
  height_mm: Height,
}

// The row that an opening starts with, whether it was recorded or copied.
pub type NewRow { pub readonly opening: NewOpening, pub readonly condition: Condition }
pub NewRow is Row

pub fn NewRow.new(take opening: NewOpening) -> NewRow {
  NewRow { condition: opening.kind.first_condition(), opening }
}

fn add(surveyor: Surveyor, edit tx: Tx, _: NoQuery, new: NewOpening) -> Created<Recorded> {
  ends = tx.all<Int>("""
    select id from {surveyor.party.compartments()}
    where id in ({new.compartment_a}, {new.compartment_b})
    """)
  if ends.size != 2 {
    fail error.bad_request(
      "an opening joins two different compartments of this vessel",
      code: "bad_compartments",
    )
  }

  count = row.required(tx.one<Int>("select count(*) from {surveyor.openings()}"))
  limits.check_quota(count + 1, limits.max_openings)

  // `tx.insert` would take the row whole, but it would need a second statement to get the id.
  NewRow { opening, condition } = NewRow(new)
  Created(row.required(tx.execute_one<Recorded>("""
    insert into {surveyor.openings()}
      (name, kind, compartment_a, compartment_b, height_mm, condition)
    values ({opening.name}, {opening.kind}, {opening.compartment_a}, {opening.compartment_b},
      {opening.height_mm}, {condition})
    returning *
    """)))
}

data Correction is Json { name: Name, height_mm: Height }

fn correct(
  surveyor: Surveyor,
  edit tx: Tx,
  id: Int,
  _: NoQuery,
  patch: http.Patch<Correction>,
) -> Recorded {
  // A correction leaves the condition alone.
  claim before Tx.save<Openings, sql.OneOwner, Recorded>(_, _, was, now) {
    now.condition == was.condition
  }

  before = error.found(tx.find<Recorded>(surveyor.openings(), id))
  correction = patch.applied_to(Correction { name: before.name, height_mm: before.height_mm })
  after = Recorded { ..copy before, name: correction.name, height_mm: correction.height_mm }
  tx.save(surveyor.openings(), before, after)
  after
}

// This is for an opening that was recorded by mistake. Its repairs go with it.
fn remove(surveyor: Surveyor, edit tx: Tx, id: Int, _: NoQuery, _: NoBody) {
  verified = tx.one<Int>("""
    select id from {surveyor.party.repairs()}
    where opening_id = {id} and status = 'verified' limit 1
    """)
  if verified is not none {
    fail error.conflict(
      "an opening with a verified repair stays on record",
      code: "has_verified_repair",
    )
  }

  tx.must_change("delete from {surveyor.openings()} where id = {id}")
}
