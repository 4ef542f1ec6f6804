import server/db { Schema }
import server/scenarios { anonymous }
import server/test_db
import ./scenes { add_person, admin }

with scenarios
with Keys, KeyChecks = scenes.server_keys()

fn with_server(scene: fn()) { test_db.run(main, database.Migrations.steps, scene) }

// ## Accounts

test "only an admin adds accounts, and a new token ends the last one" {
  with_server(() => {
    sam = add_person("sam", each("owner", "boatyard", "surveyor"))
    body = `{"name":"Me","role":"surveyor"}`
    expect anonymous().post("/accounts", body).status() == 401
    expect sam.client.post("/accounts", body).status() == 403
    expect sam.client.post("/accounts/{sam.id}/token", "").status() == 403
    expect admin().post("/accounts/{sam.id}/token", "").status() == 201
    expect sam.client.post("/accounts", body).status() == 401
  })
}

test "an account needs a name and a known role" {
  with_server(() => {
    expect admin().post("/accounts", `{"name":" ","role":"owner"}`).status() == 400
    expect admin().post("/accounts", `{"name":"a\u0000b","role":"owner"}`).status() == 400
    expect admin().post("/accounts", `{"name":"Kim","role":"captain"}`).status() == 400
    expect admin().post("/accounts/99/token", "").status() == 404
  })
}
