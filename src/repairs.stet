// A boatyard reports a repair, and a surveyor verifies or rejects it. The findings never read this
// table, so a repair only counts once `verify` has marked its opening watertight.
import error
import format
import json { Json }
import sql { Row }
import server/db { Page, Tx }
import server/http { Created }
import server/row
import server/row_ids { Id }
import server/verbs { Verbs }
import ./access { Bearer, Boatyard, Party, Repairs, Surveyor }
import ./inputs { NoBody, NoQuery, Only }
import ./limits { Paging, Remarks }
import ./openings
import ./survey { Opening }

pub fn add_routes(edit router: http.Router<Bearer>) {
  router.query("GET /vessels/:vessel/repairs", list)
  router.change("POST /vessels/:vessel/repairs", report)
  router.change("POST /vessels/:vessel/repairs/:id/verify", verify)
  router.change("POST /vessels/:vessel/repairs/:id/reject", reject)
}

type Status = reported | verified | rejected
Status is Json
Status is Row

data Repair is Row {
  id: Id<Repairs>,
  opening_id: Int,
  description: Text,
  status: Status,
  reported_by: Int,
  reported_at: Moment,
  decided_by: Int?,
  decided_at: Moment?,
  rejected_because: Text?,
}

Repair is Json { writes_null = true }

data Filter is http.Query { status: Status? = none, paging: format.Flat<Paging> }

fn list(party: Party, edit tx: Tx, _: Only<Filter>, filter: Filter, _: NoBody) -> Page<Repair> {
  var rows = party.repairs()
  if filter.status is some(status) { rows = rows.where("status = {status}") }
  tx.page<Repair>(rows, "id", filter.paging.value.page())
}

// The ids of the openings whose repair is waiting for a decision.
pub fn waiting_openings(edit tx: Tx, party: Party) -> Set<Int> {
  Set.of(tx.all<Int>("select opening_id from {party.repairs()} where status = 'reported'"))
}

fn waiting_repair(edit tx: Tx, party: Party, opening_id: Int) -> Int? {
  tx.one<Int>(
    "select id from {party.repairs()} where opening_id = {opening_id} and status = 'reported'"
  )
}

data Report is Json { opening_id: Int, description: Remarks }

fn report(yard: Boatyard, edit tx: Tx, _: NoQuery, new: Report) -> Created<Repair> {
  opening = error.found(tx.find<Opening>(yard.party.openings(), new.opening_id))
  if not opening.is_open() {
    fail error.conflict("that opening is already watertight", code: "already_watertight")
  }

  if waiting_repair(edit tx, yard.party, opening.id) is not none {
    fail error.conflict(
      "a repair of that opening is already waiting for a surveyor",
      code: "already_reported",
    )
  }

  id = yard.add_repair(edit tx, opening.id, new.description)
  Created(row.required(tx.find<Repair>(yard.party.repairs(), id)))
}

fn verify(surveyor: Surveyor, edit tx: Tx, id: Int, _: NoQuery, _: NoBody) -> Repair {
  // Only the repair that the surveyor named is verified.
  claim before decide(_, _, decided, _, _) { decided == id }

  repair = decide(edit tx, surveyor, id, :verified, none)
  if was_found_open_since(edit tx, surveyor.party, repair) {
    fail error.conflict(
      "the opening was found open after that repair was reported, so reject it",
      code: "found_open_since",
    )
  }

  openings.set_condition(edit tx, surveyor, repair.opening_id, :watertight)
  repair
}

// An inspection rejects such a repair, but some that were stored before that rule are still
// waiting.
fn was_found_open_since(edit tx: Tx, party: Party, repair: Repair) -> Bool {
  tx.one<Int>("""
    select id from {party.openings()}
    where id = {repair.opening_id} and condition = 'open' and inspected_at > {repair.reported_at}
    """)
    is not none
}

data Rejection is Json { because: Remarks }

fn reject(surveyor: Surveyor, edit tx: Tx, id: Int, _: NoQuery, rejection: Rejection) -> Repair {
  // A rejection neither verifies the repair nor touches an opening.
  claim before decide(_, _, _, status, _) { status is :rejected }
  claim never uses Surveyor.openings

  decide(edit tx, surveyor, id, :rejected, rejection.because)
}

// Call this when an inspection finds the opening open.
pub fn reject_waiting(edit tx: Tx, surveyor: Surveyor, opening_id: Int, at: Moment) {
  // It looks for this opening's waiting repair, rejects any that it finds, and verifies nothing.
  claim if succeeds { waiting_repair(opening_id: opening_id) returned _ }
  claim before decide(_, _, _, status, _) { status is :rejected }
  claim after waiting_repair(_, _, _) returned some(waiting) {
    fails or decide(id: waiting) returned _
  }

  id = waiting_repair(edit tx, surveyor.party, opening_id) else return
  _ = decide(edit tx, surveyor, id, :rejected, "Found open at inspection", at)
}

// A decision is final, so an old repair can't be verified again to close an opening that has
// failed.
fn decide(
  edit tx: Tx,
  surveyor: Surveyor,
  id: Int,
  status: Status,
  because: Str?,
  at: Moment? = none,
) -> Repair {
  repair = error.found(tx.find<Repair>(surveyor.repairs(), id))
  if repair.status is not :reported {
    fail error.conflict("that repair has already been decided", code: "already_decided")
  }

  row.required(tx.execute_one<Repair>("""
    update {surveyor.repairs()}
    set status = {status}, rejected_because = {because}, decided_at = coalesce({at}, now()),
      decided_by = {surveyor.party.account.id}::bigint
    where id = {id} returning *
    """))
}
