// A surveyor records a vessel's compartments, and which of them hold essential machinery.
import error
import json { Json }
import sql { Row }
import server/db { Page, Tx }
import server/http { Created }
import server/row
import server/row_ids { Id }
import server/verbs { Verbs }
import ./access { Bearer, Compartments, Party, Surveyor }
import ./limits { Name, Paging }

pub fn add_routes(edit router: http.Router<Bearer>) {
  router.query("GET /vessels/:vessel/compartments", list)
  router.change("POST /vessels/:vessel/compartments", add)
  router.change("PATCH /vessels/:vessel/compartments/:id", correct)
  router.change("DELETE /vessels/:vessel/compartments/:id", remove)
}

data Recorded is Row { id: Id<Compartments>, name: Name, essential_machinery: Name? }
Recorded is Json { writes_null = true }

data Details is Json { name: Name, essential_machinery: Name? }

fn list(party: Party, edit tx: Tx, paging: Paging) -> Page<Recorded> {
  tx.page<Recorded>(party.compartments(), "id", paging.page())
}

// A name that's taken gets 409, from the unique key.
fn add(surveyor: Surveyor, edit tx: Tx, new: Details) -> Created<Recorded> {
  count = row.required(tx.one<Int>("select count(*) from {surveyor.compartments()}"))
  limits.check_quota(count + 1, limits.max_compartments)
  Created(row.required(tx.execute_one<Recorded>("""
    insert into {surveyor.compartments()} (name, essential_machinery)
    values ({new.name}, {new.essential_machinery}) returning *
    """)))
}

fn correct(surveyor: Surveyor, edit tx: Tx, id: Int, patch: http.Patch<Details>) -> Recorded {
  before = error.found(tx.find<Recorded>(surveyor.compartments(), id))
  details =
    patch.applied_to(Details { name: before.name, essential_machinery: before.essential_machinery })
  after = Recorded {
    id: before.id,
    name: details.name,
    essential_machinery: details.essential_machinery,
  }

  tx.save(surveyor.compartments(), before, after)
  after
}

fn remove(surveyor: Surveyor, edit tx: Tx, id: Int) {
  opening = tx.one<Int>("""
    select id from {surveyor.party.openings()} where {id} in (compartment_a, compartment_b) limit 1
    """)
  if opening is not none {
    fail error.conflict("that compartment still has openings", code: "has_openings")
  }

  tx.must_change("delete from {surveyor.compartments()} where id = {id}")
}
