// A boatyard reports a repair. The findings never read this table, so a repair only counts once
// `conditions.verify` has marked its opening watertight.
import error
import format
import json { Json }
import sql { Row }
import server/db { Page, Tx }
import server/http { Created }
import server/row
import server/row_ids { Id }
import server/verbs { Verbs }
import ./access { Bearer, Boatyard, Party, Repairs }
import ./inputs { NoBody, NoQuery, Only }
import ./limits { Paging, Remarks }
import ./survey { Opening }

pub fn add_routes(edit router: http.Router<Bearer>) {
  router.query("GET /vessels/:vessel/repairs", list)
  router.change("POST /vessels/:vessel/repairs", report)
}

pub type Status = reported | verified | rejected
pub Status is Json
pub Status is Row

pub data Repair is Row {
  id: Id<Repairs>,
  opening_id: Int,
  description: Text,
  status: Status,
  reported_by: Int,
  reported_at: Moment,
  decided_by: Int?,
  decided_at: Moment?,
  rejected_because: Text?,
}

pub Repair is Json { writes_null = true }

data Filter is http.Query { status: Status? = none, paging: format.Flat<Paging> }

fn list(party: Party, edit tx: Tx, _: Only<Filter>, filter: Filter, _: NoBody) -> Page<Repair> {
  var rows = party.repairs()
  if filter.status is some(status) { rows = rows.where("status = {status}") }
  tx.page<Repair>(rows, "id", filter.paging.value.page())
}

// The ids of the openings whose repair is waiting for a decision.
pub fn waiting_openings(edit tx: Tx, party: Party) -> Set<Int> {
  Set.of(tx.all<Int>("select opening_id from {party.repairs()} where status = 'reported'"))
}

pub fn waiting_repair(edit tx: Tx, party: Party, opening_id: Int) -> Int? {
  tx.one<Int>(
    "select id from {party.repairs()} where opening_id = {opening_id} and status = 'reported'"
  )
}

data Report is Json { opening_id: Int, description: Remarks }

fn report(yard: Boatyard, edit tx: Tx, _: NoQuery, new: Report) -> Created<Repair> {
  opening = error.found(tx.find<Opening>(yard.party.openings(), new.opening_id))
  if not opening.is_open() {
    fail error.conflict("that opening is already watertight", code: "already_watertight")
  }

  if waiting_repair(edit tx, yard.party, opening.id) is not none {
    fail error.conflict(
      "a repair of that opening is already waiting for a surveyor",
      code: "already_reported",
    )
  }

  id = yard.add_repair(edit tx, opening.id, new.description)
  Created(row.required(tx.find<Repair>(yard.party.repairs(), id)))
}
