// A surveyor records the openings between compartments. Inspecting them is in conditions.stet.
import error
import json { Json }
import sql { Row }
import server/db { Page, Tx }
import server/http { Created }
import server/row
import server/row_ids { Id }
import server/verbs { Verbs }
import ./access { Bearer, Openings, Party, Surveyor }
import ./inputs { NoBody, NoQuery, Only }
import ./limits { Name, Paging }
import ./survey { Condition, Height, Kind }

pub fn add_routes(edit router: http.Router<Bearer>) {
  router.query("GET /vessels/:vessel/openings", list)
  router.change("POST /vessels/:vessel/openings", add)
  router.change("PATCH /vessels/:vessel/openings/:id", correct)
  router.change("DELETE /vessels/:vessel/openings/:id", remove)
}

pub data Recorded is Row {
  id: Id<Openings>,
  name: Name,
  kind: Kind,
  compartment_a: Int,
  compartment_b: Int,
  height_mm: Height,
  condition: Condition,
  inspected_by: Int?,
  inspected_at: Moment?,
}

pub Recorded is Json { writes_null = true }

fn list(party: Party, edit tx: Tx, _: Only<Paging>, paging: Paging, _: NoBody) -> Page<Recorded> {
  tx.page<Recorded>(party.openings(), "id", paging.page())
}

pub data NewOpening is Json {
  name: Name,
  kind: Kind,
  compartment_a: Int,
  compartment_b: Int,
  height_mm: Height,
}

fn add(surveyor: Surveyor, edit tx: Tx, _: NoQuery, new: NewOpening) -> Created<Recorded> {
  ends = tx.all<Int>("""
    select id from {surveyor.party.compartments()}
    where id in ({new.compartment_a}, {new.compartment_b})
    """)
  if ends.size != 2 {
    fail error.bad_request(
      "an opening joins two different compartments of this vessel",
      code: "bad_compartments",
    )
  }

  count = row.required(tx.one<Int>("select count(*) from {surveyor.openings()}"))
  limits.check_quota(count + 1, limits.max_openings)
  Created(row.required(tx.execute_one<Recorded>("""
    insert into {surveyor.openings()}
      (name, kind, compartment_a, compartment_b, height_mm, condition)
    values ({new.name}, {new.kind}, {new.compartment_a}, {new.compartment_b}, {new.height_mm},
      {new.kind.first_condition()})
    returning *
    """)))
}

data Correction is Json { name: Name, height_mm: Height }

fn correct(
  surveyor: Surveyor,
  edit tx: Tx,
  id: Int,
  _: NoQuery,
  patch: http.Patch<Correction>,
) -> Recorded {
  // A correction leaves the condition alone.
  claim before Tx.save<Openings, sql.OneOwner, Recorded>(_, _, was, now) {
    now.condition == was.condition
  }

  before = error.found(tx.find<Recorded>(surveyor.openings(), id))
  correction = patch.applied_to(Correction { name: before.name, height_mm: before.height_mm })
  after = Recorded { ..copy before, name: correction.name, height_mm: correction.height_mm }
  tx.save(surveyor.openings(), before, after)
  after
}

// This is for an opening that was recorded by mistake. Its repairs go with it.
fn remove(surveyor: Surveyor, edit tx: Tx, id: Int, _: NoQuery, _: NoBody) {
  verified = tx.one<Int>("""
    select id from {surveyor.party.repairs()}
    where opening_id = {id} and status = 'verified' limit 1
    """)
  if verified is not none {
    fail error.conflict(
      "an opening with a verified repair stays on record",
      code: "has_verified_repair",
    )
  }

  tx.must_change("delete from {surveyor.openings()} where id = {id}")
}

// ## Copies

// An opening of another vessel, as it was recorded. What was found or repaired there since says
// nothing of this vessel.
pub type Original = NewOpening

data Copied is Row {
  name: Name,
  kind: Kind,
  compartment_a: Int,
  compartment_b: Int,
  height_mm: Height,
  condition: Condition,
}

// `new_ids` has the id of each compartment's copy, by its original's.
pub fn add_copies(edit tx: Tx, surveyor: Surveyor, originals: [Original], new_ids: Map<Int, Int>) {
  // Nobody has inspected or repaired a copy, so none keeps water out.
  claim before Tx.insert_all<Openings, sql.OneOwner, Copied>(_, _, copies, _) {
    every it in copies { it.condition is not :watertight }
  }

  // Each opening is copied once, in order, and joins the copies of its compartments.
  claim before Tx.insert_all<Openings, sql.OneOwner, Copied>(_, _, copies, _) {
    copies.size == originals.size and every at in 0..copies.size {
      copies[at].name == originals[at].name
        and copies[at].kind == originals[at].kind
        and copies[at].height_mm == originals[at].height_mm
        and new_ids.get(originals[at].compartment_a) == copies[at].compartment_a
        and new_ids.get(originals[at].compartment_b) == copies[at].compartment_b
    }
  }

  claim if succeeds {
    Tx.insert_all<Openings, sql.OneOwner, Copied>.calls.size == 1
  }

  _ = tx.insert_all(surveyor.openings(), originals.map(it => copy_of(it, new_ids)))
}

fn copy_of(original: Original, new_ids: Map<Int, Int>) -> Copied {
  Copied {
    name: original.name,
    kind: original.kind,
    compartment_a: new_ids[original.compartment_a],
    compartment_b: new_ids[original.compartment_b],
    height_mm: original.height_mm,
    condition: original.kind.first_condition(),
  }
}
