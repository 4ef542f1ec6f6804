// A surveyor judges the highest that water could stand inside a vessel.
import json { Json }
import sql { Row }
import server/db { Tx }
import server/http
import server/row
import server/verbs { Verbs }
import ./access { Bearer, Party, Surveyor }
import ./inputs { NoBody, NoQuery }
import ./survey { Height }

pub fn add_routes(edit router: http.Router<Bearer>) {
  router.query("GET /vessels/:vessel/water", show)
  router.change("PUT /vessels/:vessel/water", set)
  router.change("DELETE /vessels/:vessel/water", clear)
}

// All three are none if the vessel has no water height.
data Water is Row { height_mm: Height? = none, set_by: Int? = none, set_at: Moment? = none }
Water is Json { writes_null = true }

fn show(party: Party, edit tx: Tx, _: NoQuery, _: NoBody) -> Water { load(edit tx, party) }

fn load(edit tx: Tx, party: Party) -> Water {
  tx.one<Water>("select * from {party.water()}") else Water {}
}

pub fn saved_height(edit tx: Tx, party: Party) -> Height? { load(edit tx, party).height_mm }

data NewWater is Json { height_mm: Height }

fn set(surveyor: Surveyor, edit tx: Tx, _: NoQuery, new: NewWater) -> Water {
  row.required(tx.execute_one<Water>("""
    insert into {surveyor.water()} (height_mm, set_by, set_at)
    values ({new.height_mm}, {surveyor.party.account.id}::bigint, now())
    on conflict (vessel_id) do update
    set height_mm = excluded.height_mm, set_by = excluded.set_by, set_at = excluded.set_at
    returning *
    """))
}

fn clear(surveyor: Surveyor, edit tx: Tx, _: NoQuery, _: NoBody) {
  tx.execute("delete from {surveyor.water()}")
}
