import sql
import ./main { with_server }
import ./testing/fleet { Skiff }
import ./testing/scenes { is_accepted }

with main

fn decision(status: Str, by: Int) -> sql.Statement {
  """
    update repair set status = {status}, decided_by = {by}, decided_at = now()
    where status = 'reported'
    """
}

fn closing(by: Int) -> sql.Statement {
  "update opening set condition = 'watertight', inspected_by = {by}, inspected_at = now()"
}

test "the database itself refuses to close a hole without a surveyor's verification" {
  with_server(() => {
    Skiff { ship, opening: hole, .. } = fleet.add_skiff("hole")
    _ = ship.report_repair(hole)
    (yard, surveyor) = (ship.yard.id, ship.surveyor.id)
    expect not is_accepted([closing(surveyor)])
    expect not is_accepted([decision("verified", yard), closing(surveyor)])
    expect not is_accepted([
      """
        insert into repair (vessel_id, opening_id, description, status, reported_by, decided_by)
        values (1, {hole}, 'Done', 'verified', {yard}, {surveyor})
        """,
    ])

    expect not is_accepted([decision("verified", surveyor)])
    expect is_accepted([decision("verified", surveyor), closing(surveyor)])
    expect not is_accepted(["update repair set status = 'rejected'"])
  })
}

test "the database itself refuses to close a hole by a repair that has failed" {
  with_server(() => {
    Skiff { ship, opening: hole, .. } = fleet.add_skiff("hole")
    surveyor = ship.surveyor.id
    expect ship.verify(ship.add_repair(hole)).status() == 200
    expect ship.inspect(hole, "open").status() == 200
    expect not is_accepted([closing(surveyor)])

    expect ship.report_repair(hole).status() == 201
    expect not is_accepted([decision("rejected", surveyor), closing(surveyor)])
    expect is_accepted([decision("verified", surveyor), closing(surveyor)])
  })
}
