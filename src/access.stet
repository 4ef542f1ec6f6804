// Who is calling, and which rows they may reach. A statement takes each table from one of these
// functions, and the library adds the owner's condition, so a handler can't forget it.

import error
import json { Json }
import keys
import sql { Row }
import server/auth
import server/db { Tx }
import server/http { SignedIn, Staff }
import server/owned
import server/row
import server/row_ids
import server/tables
import server/verbs

// ## Signing in

// The library knows a role by its number, and treats the last as staff. The others aren't ranked.
pub type Role = owner | boatyard | surveyor | admin
pub Role is Json
pub Role is Row

// The first migration adds this account.
pub const first_admin_id = 1

data TokenHolder is Row { id: Int, role: Role }

// The first admin's token is a setting. Every other is stored, as its hash.
pub fn sign_in(request: http.SignInRequest, admin_token: keys.Key) -> auth.SignIn<Text> {
  proof = auth.verify_key("ADMIN_TOKEN", request.bearer(), admin_token) catch e {
    return auth.key_unavailable(e)
  }

  if proof is not none {
    return auth.by_proof_lookup(proof, _ => :found("{first_admin_id}", Int(Role.admin)))
  }

  auth.by_hash(request.bearer(), hash => {
    holder = Accounts.whole().find_by_token<TokenHolder>("token_hash", hash) else return :unknown
    :found("{holder.id}", Int(holder.role))
  })
}

// ## Accounts

pub type Accounts {}

Accounts is tables.OfMember {
  name = "account"
  member_column = "id"
  fixed = ["role"]
}

pub fn accounts_for_admin(admin: Staff<Text>) -> sql.Writable<Accounts, sql.Everyone> {
  Accounts.whole().for_staff(admin)
}

pub data Profile is Json, Row { id: Int, name: Text, role: Role }

// The surveyors and boatyards, whom any owner may look up and engage.
pub fn directory() -> sql.Rows<Profile> {
  Accounts.whole().any_owner_read<Profile>("role in ('surveyor', 'boatyard')")
}

// ## Callers
// Whoever isn't a party to the vessel in the path gets 404, as if it didn't exist, and a party in
// the wrong role gets 403. In a change, admitting a party also locks the vessel.

pub type Aboard {}
pub Aboard is auth.TenantKind { name = "vessel" }

data InVessel { vessel: Int }

pub check Party { vessel: owned.TenantOf<Aboard>, pub readonly account: auth.Owner }

pub Party is verbs.Caller<Text> {
  checks = ["party"]
  may_write = false
  fn admit(take by: SignedIn<Text>, given: InVessel, edit tx: Tx) -> Party {
    admit_party(edit tx, by, given)
  }
}

fn admit_party(edit tx: Tx, by: SignedIn<Text>, given: InVessel) -> Party {
  (vessel, _) = Parties.admit_in(edit tx, by.owner(), "{given.vessel}")
  Party { vessel, account: by.owner() }
}

// No route changes an account's role, so the one that was read at sign-in still holds.
fn check_role(by: SignedIn<Text>, role: Role) {
  if by.role != Int(role) { fail error.forbidden("your role may not do that") }
}

pub check Owner { pub readonly party: Party }

pub Owner is verbs.Caller<Text> {
  checks = ["party", "owner"]
  fn admit(take by: SignedIn<Text>, given: InVessel, edit tx: Tx) -> Owner {
    party = admit_party(edit tx, by, given)
    check_role(by, :owner)
    Owner { party }
  }
}

pub check Surveyor { pub readonly party: Party }

pub Surveyor is verbs.Caller<Text> {
  checks = ["party", "surveyor"]
  fn admit(take by: SignedIn<Text>, given: InVessel, edit tx: Tx) -> Surveyor {
    party = admit_party(edit tx, by, given)
    check_role(by, :surveyor)
    Surveyor { party }
  }
}

pub check Boatyard { pub readonly party: Party }

pub Boatyard is verbs.Caller<Text> {
  checks = ["party", "boatyard"]
  fn admit(take by: SignedIn<Text>, given: InVessel, edit tx: Tx) -> Boatyard {
    party = admit_party(edit tx, by, given)
    check_role(by, :boatyard)
    Boatyard { party }
  }
}

// ## Vessels and their parties

pub type Vessels {}

Vessels is tables.OfTenant {
  Tenant = Aboard
  name = "vessel"
  tenant_column = "id"
}

pub Vessels is row_ids.Table {
  Key = Int
  fn column() -> row_ids.Column { Vessels.whole().ids_in("id") }
}

pub type Parties {}

Parties is tables.OfTenant {
  Tenant = Aboard
  name = "party"
  tenant_column = "vessel_id"
}

Parties is tables.Admits { member_column = "account_id" }

pub fn vessels_of(caller: SignedIn<Text>) -> sql.Rows<Vessels> {
  Vessels.readable_in(Parties.tenants_of(caller.owner()))
}

// Adds a vessel, with the caller as its owner.
pub fn add_vessel(edit tx: Tx, caller: SignedIn<Text>, name: Str) -> Owner {
  check_role(caller, :owner)
  account = caller.owner()
  vessel = Vessels.add_tenant(edit tx, "name = {name}")
  tx.execute("insert into {Parties.writable(vessel)} (account_id) values ({account.id}::bigint)")
  Owner { party: Party { vessel, account } }
}

pub fn Party.own_vessel(self) -> sql.Rows<Vessels> { Vessels.readable(@vessel) }

pub fn Party.profiles(self) -> sql.Rows<Profile> {
  Accounts.readable_of_members(Parties.members_of(@vessel))
}

pub fn Owner.parties(self) -> sql.Writable<Parties> { Parties.writable(@party.vessel) }

// ## The survey
// Every party reads it, and only a surveyor writes it.

pub type Compartments {}

Compartments is tables.OfTenant {
  Tenant = Aboard
  name = "compartment"
  tenant_column = "vessel_id"
}

pub Compartments is row_ids.Table {
  Key = Int
  fn column() -> row_ids.Column { Compartments.whole().ids_in("id") }
}

pub fn Party.compartments(self) -> sql.Rows<Compartments> { Compartments.readable(@vessel) }

pub fn Surveyor.compartments(self) -> sql.Writable<Compartments> {
  Compartments.writable(@party.vessel)
}

pub type Openings {}

Openings is tables.OfTenant {
  Tenant = Aboard
  name = "opening"
  tenant_column = "vessel_id"
  fixed = ["kind", "compartment_a", "compartment_b"]
}

pub Openings is row_ids.Table {
  Key = Int
  fn column() -> row_ids.Column { Openings.whole().ids_in("id") }
}

pub fn Party.openings(self) -> sql.Rows<Openings> { Openings.readable(@vessel) }

pub fn Surveyor.openings(self) -> sql.Writable<Openings> { Openings.writable(@party.vessel) }

// ## Repairs

pub type Repairs {}

Repairs is tables.OfTenant {
  Tenant = Aboard
  name = "repair"
  tenant_column = "vessel_id"
  fixed = ["opening_id", "description", "reported_by"]
}

pub Repairs is row_ids.Table {
  Key = Int
  fn column() -> row_ids.Column { Repairs.whole().ids_in("id") }
}

pub fn Party.repairs(self) -> sql.Rows<Repairs> { Repairs.readable(@vessel) }

pub fn Surveyor.repairs(self) -> sql.Writable<Repairs> { Repairs.writable(@party.vessel) }

// This is the only write that a boatyard can make. It returns the repair's id.
pub fn Boatyard.add_repair(self, edit tx: Tx, opening_id: Int, description: Str) -> Int {
  row.required(tx.execute_one<Int>("""
    insert into {Repairs.writable(@party.vessel)} (opening_id, description, reported_by)
    values ({opening_id}, {description}, {@party.account.id}::bigint) returning id
    """))
}
