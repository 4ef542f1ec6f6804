// A surveyor records a vessel's compartments, and which of them hold essential machinery.
import error
import json { Json }
import sql { Row }
import server/db { Page, Tx }
import server/http { Created }
import server/row
import server/row_ids { Id }
import server/verbs { Verbs }
import ./access { Bearer, Compartments, Party, Surveyor }
import ./inputs { NoBody, NoQuery, Only }
import ./limits { Name, Paging }
import ./names
import ./refusals

pub fn add_routes(edit router: http.Router<Bearer>) {
  router.query("GET /vessels/:vessel/compartments", list)
  router.with_errors(refusals.quote_taken_name, group => {
    group.change("POST /vessels/:vessel/compartments", add)
    group.change("PATCH /vessels/:vessel/compartments/:id", correct)
  })

  router.change("DELETE /vessels/:vessel/compartments/:id", remove)
}

data Recorded is Row { id: Id<Compartments>, name: Name, essential_machinery: Name? }
Recorded is Json { writes_null = true }

pub data Details is Json, Row { name: Name, essential_machinery: Name? }

fn list(party: Party, edit tx: Tx, _: Only<Paging>, paging: Paging, _: NoBody) -> Page<Recorded> {
  tx.page<Recorded>(party.compartments(), "id", paging.page())
}

fn add(surveyor: Surveyor, edit tx: Tx, _: NoQuery, new: Details) -> Created<Recorded> {
  // A compartment is only recorded if its name was checked against all the others.
  claim if succeeds { names.check_is_free(name: new.name, own_id: none) returned _ }

  names.check_is_free(edit tx, surveyor, new.name, none)
  count = row.required(tx.one<Int>("select count(*) from {surveyor.compartments()}"))
  limits.check_quota(count + 1, limits.max_compartments)
  Created(row.required(tx.execute_one<Recorded>("""
    insert into {surveyor.compartments()} (name, essential_machinery)
    values ({new.name}, {new.essential_machinery}) returning *
    """)))
}

fn correct(
  surveyor: Surveyor,
  edit tx: Tx,
  id: Int,
  _: NoQuery,
  patch: http.Patch<Details>,
) -> Recorded {
  // The name that's saved is exactly the one that was read, or was checked against the others.
  claim before Tx.save<Compartments, sql.OneOwner, Recorded>(_, _, was, now) {
    now.name == was.name or names.check_is_free(name: now.name, own_id: id) returned _
  }

  before = error.found(tx.find<Recorded>(surveyor.compartments(), id))
  details =
    patch.applied_to(Details { name: before.name, essential_machinery: before.essential_machinery })

  // A stored twin may keep its name.
  if details.name != before.name { names.check_is_free(edit tx, surveyor, details.name, id) }

  after = Recorded {
    id: before.id,
    name: details.name,
    essential_machinery: details.essential_machinery,
  }

  tx.save(surveyor.compartments(), before, after)
  after
}

fn remove(surveyor: Surveyor, edit tx: Tx, id: Int, _: NoQuery, _: NoBody) {
  opening = tx.one<Int>("""
    select id from {surveyor.party.openings()} where {id} in (compartment_a, compartment_b) limit 1
    """)
  if opening is not none {
    fail error.conflict("that compartment still has openings", code: "has_openings")
  }

  tx.must_change("delete from {surveyor.compartments()} where id = {id}")
}
