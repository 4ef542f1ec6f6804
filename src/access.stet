// Who is calling, and which rows they may reach. A statement takes each table from one of these
// functions, and the library adds the owner's condition, so a handler can't forget it.

import error
import json { Json }
import keys
import sql { Row }
import server/auth
import server/db { Tx }
import server/http { SignedIn, Staff }
import server/owned
import server/row
import server/row_ids
import server/tables
import server/verbs

// ## Signing in

// The library knows a role by its number, and treats the last as staff. The others aren't ranked.
pub type Role = owner | boatyard | surveyor | admin
pub Role is Json
pub Role is Row

// The first migration adds this account.
pub const first_admin_id = 1

// Who signed in, and with which stored token. That's none for ADMIN_TOKEN.
pub type Bearer { account_id: Int, token_hash: [u8; 32]? }

fn Bearer.account_name(self) -> Text { "{@account_id}" }

data TokenHolder is Row { id: Int, role: Role }

// The first admin's token is a setting. Every other is stored, as its hash.
pub fn sign_in(request: http.SignInRequest, admin_token: keys.Key) -> auth.SignIn<Bearer> {
  proof = auth.verify_key("ADMIN_TOKEN", request.bearer(), admin_token) catch e {
    return auth.key_unavailable(e)
  }

  if proof is not none {
    return auth.by_proof_lookup_with_id(
      proof,
      _ => :found(Bearer { account_id: first_admin_id, token_hash: none }, Int(Role.admin)),
      bearer => bearer.account_name(),
    )
  }

  auth.by_hash_with_id(request.bearer(), hash => find_bearer(hash), bearer => bearer.account_name())
}

fn find_bearer(hash: [u8; 32]) -> auth.LookupResult<Bearer> {
  holder = Accounts.whole().find_by_token<TokenHolder>("token_hash", hash) else return :unknown
  :found(Bearer { account_id: holder.id, token_hash: hash }, Int(holder.role))
}

// Sign-in comes before a request's body is read, and a client can hold that back until its token
// has been replaced. So admitting a caller checks the token again.
fn check_token(edit tx: Tx, by: SignedIn<Bearer>) {
  hash = by.id.token_hash else return
  _ = tx.one<Int>("select id from {Accounts.readable(by.owner())} where token_hash = {hash}")
    else fail error.new(401, "that token has been replaced", code: "token_replaced")
}

// A write also locks its caller's account, so that the token can't be replaced until it commits.
fn hold_token(edit tx: Tx, by: SignedIn<Bearer>) {
  _ = tx.one<Int>("select id from {Accounts.writable(by.owner())} for no key update")
  check_token(edit tx, by)
}

// ## Accounts

pub type Accounts {}

Accounts is tables.OfMember {
  name = "account"
  member_column = "id"
  fixed = ["role"]
}

// Anyone who is signed in.
pub check Account { by: SignedIn<Bearer> }

pub Account is verbs.Caller<Bearer> {
  checks = ["token"]
  fn admit(take by: SignedIn<Bearer>, _given: (), edit tx: Tx) -> Account {
    check_token(edit tx, by)
    Account { by }
  }
}

pub check Admin { by: Staff<Bearer> }

pub Admin is verbs.Caller<Bearer> {
  checks = ["token"]
  fn admit(take by: Staff<Bearer>, _given: (), edit tx: Tx) -> Admin {
    check_token(edit tx, http.caller_of_staff(by))
    Admin { by }
  }
}

pub fn Admin.accounts(self) -> sql.Rows<Accounts> { Accounts.whole().for_staff(@by).read_only() }

pub fn Admin.accounts_to_write(self, edit tx: Tx) -> sql.Writable<Accounts, sql.Everyone> {
  hold_token(edit tx, http.caller_of_staff(@by))
  Accounts.whole().for_staff(@by)
}

pub data Profile is Json, Row { id: Int, name: Text, role: Role }

// The surveyors and boatyards, whom any owner may look up and engage.
pub fn directory() -> sql.Rows<Profile> {
  Accounts.whole().any_owner_read<Profile>("role in ('surveyor', 'boatyard')")
}

// ## A vessel's callers
// Whoever isn't a party to the vessel in the path gets 404, as if it didn't exist, and a party in
// the wrong role gets 403. In a change, admitting a party also locks the vessel.

pub type Aboard {}
pub Aboard is auth.TenantKind { name = "vessel" }

data InVessel { vessel: Int }

pub check Party { vessel: owned.TenantOf<Aboard>, pub readonly account: auth.Owner }

pub Party is verbs.Caller<Bearer> {
  checks = ["party"]
  may_write = false
  fn admit(take by: SignedIn<Bearer>, given: InVessel, edit tx: Tx) -> Party {
    check_token(edit tx, by)
    admit_party(edit tx, by, given)
  }
}

fn admit_party(edit tx: Tx, by: SignedIn<Bearer>, given: InVessel) -> Party {
  (vessel, _) = Parties.admit_in(edit tx, by.owner(), "{given.vessel}")
  Party { vessel, account: by.owner() }
}

// The vessel is locked first, so that replacing a token doesn't wait for writes that are queued.
fn admit_writer(edit tx: Tx, by: SignedIn<Bearer>, given: InVessel, role: Role) -> Party {
  party = admit_party(edit tx, by, given)
  hold_token(edit tx, by)
  check_role(by, role)
  party
}

// No route changes an account's role, so the one that was read at sign-in still holds.
fn check_role(by: SignedIn<Bearer>, role: Role) {
  if by.role != Int(role) { fail error.forbidden("your role may not do that") }
}

pub check Owner { pub readonly party: Party }

pub Owner is verbs.Caller<Bearer> {
  checks = ["party", "owner"]
  fn admit(take by: SignedIn<Bearer>, given: InVessel, edit tx: Tx) -> Owner {
    Owner { party: admit_writer(edit tx, by, given, :owner) }
  }
}

pub check Surveyor { pub readonly party: Party }

pub Surveyor is verbs.Caller<Bearer> {
  checks = ["party", "surveyor"]
  fn admit(take by: SignedIn<Bearer>, given: InVessel, edit tx: Tx) -> Surveyor {
    Surveyor { party: admit_writer(edit tx, by, given, :surveyor) }
  }
}

// Admits the surveyor to a second vessel, only to read it. It isn't locked, since a write to it may
// hold that lock while it waits for this surveyor's account, which would be a deadlock.
pub fn Surveyor.party_to(self, edit tx: Tx, vessel_id: Int) -> Party {
  (vessel, _) = Parties.admit_in(edit tx, @party.account, "{vessel_id}", lock: false)
  Party { vessel, account: @party.account }
}

pub check Boatyard { pub readonly party: Party }

pub Boatyard is verbs.Caller<Bearer> {
  checks = ["party", "boatyard"]
  fn admit(take by: SignedIn<Bearer>, given: InVessel, edit tx: Tx) -> Boatyard {
    Boatyard { party: admit_writer(edit tx, by, given, :boatyard) }
  }
}

// ## Vessels and their parties

pub type Vessels {}

Vessels is tables.OfTenant {
  Tenant = Aboard
  name = "vessel"
  tenant_column = "id"
}

pub Vessels is row_ids.Table {
  Key = Int
  fn column() -> row_ids.Column { Vessels.whole().ids_in("id") }
}

pub type Parties {}

Parties is tables.OfTenant {
  Tenant = Aboard
  name = "party"
  tenant_column = "vessel_id"
}

Parties is tables.Admits { member_column = "account_id" }

pub fn vessels_of(caller: Account) -> sql.Rows<Vessels> {
  Vessels.readable_in(Parties.tenants_of(caller.by.owner()))
}

// An owner's account, which may register a vessel. An `Owner` is that of one particular vessel.
pub check Registrant { by: read SignedIn<Bearer> }

pub fn Account.as_registrant(self) -> Registrant {
  check_role(@by, :owner)
  Registrant { by: @by }
}

// Adds a vessel, with the caller as its owner. Their account stays locked until the commit.
pub fn add_vessel(edit tx: Tx, caller: Registrant, name: Str) -> Owner {
  hold_token(edit tx, caller.by)
  account = caller.by.owner()
  vessel = Vessels.add_tenant(edit tx, "name = {name}")
  tx.execute("insert into {Parties.writable(vessel)} (account_id) values ({account.id}::bigint)")
  Owner { party: Party { vessel, account } }
}

pub fn Party.own_vessel(self) -> sql.Rows<Vessels> { Vessels.readable(@vessel) }

pub fn Party.profiles(self) -> sql.Rows<Profile> {
  Accounts.readable_of_members(Parties.members_of(@vessel))
}

pub fn Owner.parties(self) -> sql.Writable<Parties> { Parties.writable(@party.vessel) }

// ## The survey
// Every party reads it, and only a surveyor writes it.

pub type Compartments {}

Compartments is tables.OfTenant {
  Tenant = Aboard
  name = "compartment"
  tenant_column = "vessel_id"
}

pub Compartments is row_ids.Table {
  Key = Int
  fn column() -> row_ids.Column { Compartments.whole().ids_in("id") }
}

pub fn Party.compartments(self) -> sql.Rows<Compartments> { Compartments.readable(@vessel) }

pub fn Surveyor.compartments(self) -> sql.Writable<Compartments> {
  Compartments.writable(@party.vessel)
}

pub type Openings {}

Openings is tables.OfTenant {
  Tenant = Aboard
  name = "opening"
  tenant_column = "vessel_id"
  fixed = ["kind", "compartment_a", "compartment_b"]
}

pub Openings is row_ids.Table {
  Key = Int
  fn column() -> row_ids.Column { Openings.whole().ids_in("id") }
}

pub fn Party.openings(self) -> sql.Rows<Openings> { Openings.readable(@vessel) }

pub fn Surveyor.openings(self) -> sql.Writable<Openings> { Openings.writable(@party.vessel) }

pub type WaterHeights {}

WaterHeights is tables.OfTenant {
  Tenant = Aboard
  name = "water_height"
  tenant_column = "vessel_id"
}

pub fn Party.water(self) -> sql.Rows<WaterHeights> { WaterHeights.readable(@vessel) }

pub fn Surveyor.water(self) -> sql.Writable<WaterHeights> { WaterHeights.writable(@party.vessel) }

// ## Repairs

pub type Repairs {}

Repairs is tables.OfTenant {
  Tenant = Aboard
  name = "repair"
  tenant_column = "vessel_id"
  fixed = ["opening_id", "description", "reported_by"]
}

pub Repairs is row_ids.Table {
  Key = Int
  fn column() -> row_ids.Column { Repairs.whole().ids_in("id") }
}

pub fn Party.repairs(self) -> sql.Rows<Repairs> { Repairs.readable(@vessel) }

pub fn Surveyor.repairs(self) -> sql.Writable<Repairs> { Repairs.writable(@party.vessel) }

// This is the only write that a boatyard can make. It returns the repair's id. The time is taken
// under the vessel's lock, so a report that's saved after an inspection is also dated after it.
pub fn Boatyard.add_repair(self, edit tx: Tx, opening_id: Int, description: Str) -> Int {
  row.required(tx.execute_one<Int>("""
    insert into {Repairs.writable(@party.vessel)}
      (opening_id, description, reported_by, reported_at)
    values ({opening_id}, {description}, {@party.account.id}::bigint, clock_timestamp())
    returning id
    """))
}
