// Accounts, and clients that are signed in to them.
import json
import keys { FakeKeys }
import server/scenarios { TestClient, as_user }

const admin_token: Str = "the admin's token for tests"

// The test database accepts any client, so its password is empty.
pub fn server_keys() -> FakeKeys {
  FakeKeys.with_keys([("DATABASE_URL", "".bytes), ("ADMIN_TOKEN", admin_token.bytes)])
}

pub fn with_token(name: Str, token: Str) -> TestClient {
  as_user(name).with_header("authorization", "Bearer {token}")
}

pub fn admin() -> TestClient { with_token("admin", admin_token) }

pub data Person { id: Int, client: TestClient }

pub fn Person.with_one_key(self) -> Person {
  Person { id: @id, client: @client.with_header("idempotency-key", "k") }
}

pub fn add_person(name: Str, role: Str) -> Person {
  body = json.object().put("name", name).put("role", role).finish()
  sign_in(name, admin().post("/accounts", body).int_at("id"))
}

pub fn sign_in(name: Str, id: Int) -> Person {
  token = admin().post("/accounts/{id}/token", "").text_at("token")
  Person { id, client: with_token(name, token) }
}
