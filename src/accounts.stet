// An admin adds accounts, and hands out their tokens. So nobody can call themselves a surveyor.
import error
import json { Json }
import sql { Row }
import server/auth
import server/db { Page, Tx }
import server/http { Created }
import server/row
import server/verbs { Verbs }
import ./access { Admin, Bearer, Profile, Role }
import ./inputs { NoBody, NoQuery, Only }
import ./limits { Name, Paging }

pub fn add_routes(edit router: http.Router<Bearer>) {
  router.read("GET /accounts", list_accounts)
  router.change("POST /accounts", add_account)

  // A token is never stored, so a retry can't be sent the same one. It gets a new one.
  router.change("POST /accounts/:id/token", replace_token, key: :ignored)
}

fn list_accounts(admin: Admin, _: Only<Paging>, paging: Paging, _: NoBody) -> Page<Profile> {
  db.page<Profile>(admin.accounts(), "id", paging.page())
}

data NewAccount is Json { name: Name, role: Role }
data Added is Json, Row { id: Int }

fn add_account(admin: Admin, edit tx: Tx, _: NoQuery, new: NewAccount) -> Created<Added> {
  accounts = admin.accounts_to_write(edit tx)
  Created(row.required(tx.execute_one<Added>("""
    insert into {accounts} (name, role) values ({new.name}, {new.role})
    returning *
    """)))
}

// The account's last token stops working.
fn replace_token(admin: Admin, edit tx: Tx, id: Int, _: NoQuery, _: NoBody) -> http.Response {
  if id == access.first_admin_id {
    fail error.conflict("change ADMIN_TOKEN to replace that token", code: "token_is_a_setting")
  }

  accounts = admin.accounts_to_write(edit tx)
  token = auth.new_token()
  tx.must_change("update {accounts} set token_hash = {token.hash} where id = {id}")
  http.json_with_token(201, "token", token)
}
