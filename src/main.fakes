// How a test starts the real server, beside a database of its own, on a simulated network and
// clock. A file of such tests says `with main`.
import sql
import server/db { Schema }
import server/scenarios
import server/test_db
import ./testing/people
import ./testing/ships { Ship }

with scenarios
with Keys, KeyChecks = people.server_keys()

pub fn with_server(scene: fn()) { test_db.run(main, database.Migrations.steps, scene) }

pub fn with_server_holding(rows: Sql, scene: fn()) {
  test_db.run(main, database.Migrations.steps, inserts: [rows], scene)
}

// Starts on an earlier build's database, which has `rows`. That build's migrations stop just ahead
// of the one whose SQL contains `before`.
pub fn with_upgraded_server(before: Str, rows: Sql, scene: fn()) {
  steps = database.Migrations.steps
  count = steps.find_where(step => step.statement().with_placeholders().contains(before))
    else panic("no migration has those words")
  test_db.run(main, steps[..count], inserts: [rows], scene)
}

const survey_with_twins: Sql = """
  insert into account (name, role) values ('aroha', 'owner'), ('sam', 'surveyor'), ('yard', 'boatyard');
  insert into vessel (name) values ('Tui');
  insert into party values (1, 2), (1, 3), (1, 4);
  insert into compartment (vessel_id, name, essential_machinery)
    values (1, 'Forepeak', null), (1, 'Hold', null), (1, 'Engine room', 'Engine'), (1, 'Hold ', null);
  insert into opening (vessel_id, name, kind, compartment_a, compartment_b, height_mm, condition)
    values (1, 'Fore', 'hole', 1, 2, 200, 'open'), (1, 'Aft', 'hole', 4, 3, 300, 'open')
  """

// Starts the server on a database from when "Hold" and "Hold " could both be recorded.
pub fn with_stored_twins(scene: fn(Ship)) {
  with_upgraded_server(before: "create table water_height", rows: survey_with_twins, () => {
    scene(Ship {
      url: "/vessels/1",
      owner: people.sign_in("aroha", 2),
      surveyor: people.sign_in("sam", 3),
      yard: people.sign_in("yard", 4),
    })
  })
}
