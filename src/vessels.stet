// An owner registers a vessel, and chooses which surveyors and boatyards work on it.
import error
import json { Json }
import sql { Row }
import server/db { Page, Tx }
import server/http { Created }
import server/row
import server/row_ids { Id }
import server/verbs { Verbs }
import ./access { Account, Bearer, Owner, Party, Profile, Vessels }
import ./inputs { NoBody, NoQuery, Only }
import ./limits { Name, Paging }

pub fn add_routes(edit router: http.Router<Bearer>) {
  router.read("GET /vessels", list_vessels)
  router.change("POST /vessels", add_vessel)
  router.read("GET /directory", list_directory)
  router.query("GET /vessels/:vessel/parties", list_parties)
  router.change("PUT /vessels/:vessel/parties/:account", engage)
  router.change("DELETE /vessels/:vessel/parties/:account", dismiss)
}

data Vessel is Json, Row { id: Id<Vessels>, name: Text }
data NewVessel is Json { name: Name }

fn list_vessels(caller: Account, _: Only<Paging>, paging: Paging, _: NoBody) -> Page<Vessel> {
  db.page<Vessel>(access.vessels_of(caller), "id", paging.page())
}

// This route has its own order of refusals, which is why it reads its inputs itself. After a bad
// token and a reused `Idempotency-Key`:
// - an owner is refused for the query, then the body, and then the quota
// - anyone else is refused for the body, and then their role.
fn add_vessel(
  caller: Account,
  edit tx: Tx,
  query: http.Later<NoQuery>,
  body: http.Later<NewVessel>,
) -> Created<Vessel> {
  registrant = caller.as_registrant() catch wrong_role {
    _ = body.read()
    fail wrong_role
  }

  _ = query.read()
  new = body.read()

  // This locks the account, so two requests can't both take the last place.
  owner = access.add_vessel(edit tx, registrant, new.name)
  count = row.required(tx.one<Int>("select count(*) from {access.vessels_of(caller)}"))
  limits.check_quota(count, limits.max_vessels)
  Created(row.required(tx.one<Vessel>("select * from {owner.party.own_vessel()}")))
}

fn list_directory(_: Account, _: Only<Paging>, paging: Paging, _: NoBody) -> Page<Profile> {
  db.page<Profile>(access.directory(), "id", paging.page())
}

fn list_parties(
  party: Party,
  edit tx: Tx,
  _: Only<Paging>,
  paging: Paging,
  _: NoBody,
) -> Page<Profile> {
  tx.page<Profile>(party.profiles(), "id", paging.page())
}

fn engage(owner: Owner, edit tx: Tx, account: Int, _: NoQuery, _: NoBody) {
  _ = error.found(tx.find<Profile>(access.directory(), account))
  tx.execute("""
    insert into {owner.parties()} (account_id) values ({account})
    on conflict (vessel_id, account_id) do nothing
    """)
}

// What they've recorded or reported stays. The owner isn't in the directory, and so can't leave.
fn dismiss(owner: Owner, edit tx: Tx, account: Int, _: NoQuery, _: NoBody) {
  _ = error.found(tx.find<Profile>(access.directory(), account))
  tx.must_change("delete from {owner.parties()} where account_id = {account}")
}
