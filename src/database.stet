// The tables, and the rules that the database keeps whichever route writes to them.
import server/db
import server/db_rules
import server/idempotency_sql

pub type Migrations {}

// At startup the server runs any of these that it hasn't run before. To change a table, add a step
// at the end, and never edit one that has run.
pub Migrations is db.Schema {
  steps = [
    db.app_id("331fe129264b3893"),
    idempotency_sql.create_table,
    db.step(
      "create_account",
      """
        create table account (
          id bigserial primary key,
          name text not null,
          role text not null check (role in ('owner', 'boatyard', 'surveyor', 'admin')),
          token_hash bytea unique);
        insert into account (name, role) values ('admin', 'admin')
        """,
    ),
    // A party is someone who may see a vessel: its owner, or a surveyor or a boatyard they've
    // engaged.
    db.step(
      "create_vessel",
      """
        create table vessel (id bigserial primary key, name text not null);
        create table party (
          vessel_id bigint not null references vessel,
          account_id bigint not null references account,
          primary key (vessel_id, account_id));
        create index party_by_account on party (account_id, vessel_id)
        """,
    ),
    db.step(
      "create_compartment",
      """
        create table compartment (
          id bigserial primary key,
          vessel_id bigint not null references vessel,
          name text not null,
          essential_machinery text,
          unique (vessel_id, id),
          unique (vessel_id, name))
        """,
    ),
    // The keys keep both of an opening's compartments in its own vessel.
    db.step(
      "create_opening",
      """
        create table opening (
          id bigserial primary key,
          vessel_id bigint not null references vessel,
          name text not null,
          kind text not null check (kind in ('hole', 'door')),
          compartment_a bigint not null,
          compartment_b bigint not null,
          height_mm integer not null check (height_mm between -1000000 and 1000000),
          condition text not null check (condition in ('uninspected', 'open', 'watertight')),
          inspected_by bigint,
          inspected_at timestamptz,
          unique (vessel_id, id),
          foreign key (vessel_id, compartment_a) references compartment (vessel_id, id),
          foreign key (vessel_id, compartment_b) references compartment (vessel_id, id),
          constraint joins_two check (compartment_a <> compartment_b),
          constraint watertight_is_inspected
            check (condition <> 'watertight' or inspected_by is not null));
        create index opening_by_a on opening (vessel_id, compartment_a);
        create index opening_by_b on opening (vessel_id, compartment_b)
        """,
    ),
    db.step(
      "create_repair",
      """
        create table repair (
          id bigserial primary key,
          vessel_id bigint not null references vessel,
          opening_id bigint not null,
          description text not null,
          status text not null default 'reported'
            check (status in ('reported', 'verified', 'rejected')),
          reported_by bigint not null,
          reported_at timestamptz not null default now(),
          decided_by bigint,
          decided_at timestamptz,
          rejected_because text,
          foreign key (vessel_id, opening_id) references opening (vessel_id, id) on delete cascade,
          constraint decision_is_signed check ((status = 'reported') = (decided_by is null)));
        create index repair_by_vessel on repair (vessel_id, id);
        create index repair_by_opening on repair (opening_id);
        create unique index one_repair_waiting on repair (vessel_id, opening_id)
          where status = 'reported'
        """,
    ),
    db_rules.always(
      "closed_hole_has_verified_repair",
      "opening",
      """
        kind = 'door' or condition = 'open'
          or exists (select 1 from repair where opening_id = opening.id and status = 'verified')
        """,
    ),
    db_rules.on_insert("repair_starts_as_reported", "repair", "new.status = 'reported'"),
    db_rules.on_update(
      "surveyor_decides_repair_once",
      "repair",
      """
        old.status = 'reported'
          and exists (select 1 from account where id = new.decided_by and role = 'surveyor')
        """,
    ),
    db_rules.on_delete(
      "verified_repair_is_kept",
      "repair",
      "old.status <> 'verified'",
      message: "an opening with a verified repair stays on record",
    ),
    // `now()` is when the transaction began. So a repair that was verified earlier, and has since
    // failed, can't close its hole again.
    db_rules.on_update(
      "hole_closes_as_repair_is_verified",
      "opening",
      """
        old.kind = 'door' or old.condition = 'watertight' or new.condition <> 'watertight'
          or exists (
            select 1 from repair
            where opening_id = new.id and status = 'verified' and decided_at = now())
        """,
    ),
    db_rules.on_update(
      "verified_repair_seals_opening",
      "repair",
      """
        new.status <> 'verified'
          or exists (select 1 from opening where id = new.opening_id and condition = 'watertight')
        """,
    ),
    // A stored token would go on working after ADMIN_TOKEN was changed.
    db.step(
      "first_admin_has_no_stored_token",
      """
        update account set token_hash = null where id = 1;
        alter table account add constraint first_admin_has_no_stored_token
          check (id <> 1 or token_hash is null)
        """,
    ),
    // A vessel with no water height has no row.
    db.step(
      "create_water_height",
      """
        create table water_height (
          vessel_id bigint primary key references vessel,
          height_mm integer not null check (height_mm between -1000000 and 1000000),
          set_by bigint not null,
          set_at timestamptz not null)
        """,
    ),
  ]
}
