// A surveyor inspects an opening, or decides on its repair. Once an opening has been recorded,
// nothing outside this file changes its condition.
import error
import json { Json }
import sql
import server/db { Tx }
import server/http
import server/row
import server/verbs { Verbs }
import ./access { Bearer, Party, Repairs, Surveyor }
import ./inputs { NoBody, NoQuery }
import ./limits { Remarks }
import ./openings { Recorded }
import ./repairs { Repair }
import ./survey { Condition, Verdict }

pub fn add_routes(edit router: http.Router<Bearer>) {
  router.change("POST /vessels/:vessel/openings/:id/inspection", inspect)
  router.change("POST /vessels/:vessel/repairs/:id/verify", verify)
  router.change("POST /vessels/:vessel/repairs/:id/reject", reject)
}

// ## Inspecting an opening

data Inspection is Json { found: Verdict }

fn inspect(
  surveyor: Surveyor,
  edit tx: Tx,
  id: Int,
  _: NoQuery,
  inspection: Inspection,
) -> Recorded {
  // What's saved is what the surveyor found, and a leak that they report is never dropped.
  claim before set_condition(_, _, opening, saved) {
    opening == id and (saved is :watertight) == (inspection.found is :watertight)
  }

  claim if succeeds { set_condition returned _ }

  condition = condition_found(edit tx, surveyor, id, inspection.found)

  // `now()` is from before the wait for the vessel's lock, when a repair could still be reported.
  at = row.required(tx.one<Moment>("select clock_timestamp()"))
  if condition is :open { reject_waiting(edit tx, surveyor, id, at) }
  set_condition(edit tx, surveyor, id, condition, at)
  row.required(tx.find<Recorded>(surveyor.party.openings(), id))
}

fn condition_found(edit tx: Tx, surveyor: Surveyor, id: Int, found: Verdict) -> Condition {
  opening = error.found(tx.find<Recorded>(surveyor.party.openings(), id))
  survey.after_inspection(opening.kind, opening.condition, found)
    else fail error.conflict("a hole is only closed by a verified repair", code: "needs_repair")
}

fn reject_waiting(edit tx: Tx, surveyor: Surveyor, opening_id: Int, at: Moment) {
  // It looks for this opening's waiting repair, rejects any that it finds, and verifies nothing.
  claim if succeeds { repairs.waiting_repair(opening_id: opening_id) returned _ }
  claim before decide(_, _, _, decision) { decision is :found_open(_) }
  claim after repairs.waiting_repair(_, _, _) returned some(waiting) {
    fails or decide(id: waiting) returned _
  }

  id = repairs.waiting_repair(edit tx, surveyor.party, opening_id) else return
  _ = decide(edit tx, surveyor, id, :found_open(at))
}

// ## Verifying or rejecting a repair

fn verify(surveyor: Surveyor, edit tx: Tx, id: Int, _: NoQuery, _: NoBody) -> Repair {
  // Only the repair that the surveyor named is verified.
  claim before decide(_, _, decided, _) { decided == id }

  repair = decide(edit tx, surveyor, id, :verified)
  if was_found_open_since(edit tx, surveyor.party, repair) {
    fail error.conflict(
      "the opening was found open after that repair was reported, so reject it",
      code: "found_open_since",
    )
  }

  at = repair.decided_at else panic("every decision is dated")
  set_condition(edit tx, surveyor, repair.opening_id, :watertight, at)
  repair
}

// An inspection rejects such a repair, but some that were stored before that rule are still
// waiting.
fn was_found_open_since(edit tx: Tx, party: Party, repair: Repair) -> Bool {
  tx.one<Int>("""
    select id from {party.openings()}
    where id = {repair.opening_id} and condition = 'open' and inspected_at > {repair.reported_at}
    """)
    is not none
}

data Rejection is Json { because: Remarks }

fn reject(surveyor: Surveyor, edit tx: Tx, id: Int, _: NoQuery, rejection: Rejection) -> Repair {
  // A rejection neither verifies the repair nor touches an opening.
  claim before decide(_, _, _, decision) { decision is :rejected(_) }
  claim never uses Surveyor.openings

  decide(edit tx, surveyor, id, :rejected(rejection.because))
}

// ## Saving the surveyor's word

// `found_open` is the rejection that a failed inspection makes, and has that inspection's time.
type Decision = verified | rejected(because: Remarks) | found_open(at: Moment)

// A decision is final, so an old repair can't be verified again to close an opening that has
// failed.
fn decide(edit tx: Tx, surveyor: Surveyor, id: Int, decision: Decision) -> Repair {
  repair = error.found(tx.find<Repair>(surveyor.repairs(), id))
  if repair.status is not :reported {
    fail error.conflict("that repair has already been decided", code: "already_decided")
  }

  changes: sql.Assign<Repairs> = match decision {
    // No other clock will do. The database's rule `hole_closes_as_repair_is_verified` only lets a
    // hole close if its repair is dated `now()`, which is when this transaction began.
    :verified => "status = 'verified', decided_at = now()"
    :rejected(because) => "status = 'rejected', decided_at = now(), rejected_because = {because}"
    :found_open(at) =>
      "status = 'rejected', decided_at = {at}, rejected_because = 'Found open at inspection'"
  }

  row.required(tx.execute_one<Repair>("""
    update {surveyor.repairs()} set decided_by = {surveyor.party.account.id}::bigint, {changes}
    where id = {id} returning *
    """))
}

fn set_condition(edit tx: Tx, surveyor: Surveyor, id: Int, condition: Condition, at: Moment) {
  tx.must_change("""
    update {surveyor.openings()}
    set condition = {condition}, inspected_at = {at},
      inspected_by = {surveyor.party.account.id}::bigint
    where id = {id}
    """)
}
