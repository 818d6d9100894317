// These tests run the real server beside an empty database, on a simulated network and clock, which
// starts on 2027-03-01.
import json
import keys { FakeKeys }
import server/db { Schema }
import server/scenarios { Reply, TestClient, anonymous, as_user }
import server/test_db

with scenarios

const admin_token: Str = "the admin's token for tests"

// The test database accepts any client, so its password is empty.
with Keys, KeyChecks =
  FakeKeys.with_keys([("DATABASE_URL", "".bytes), ("ADMIN_TOKEN", admin_token.bytes)])

fn with_server(scene: fn()) { test_db.run(main, database.Migrations.steps, scene) }

// ## Accounts

fn with_token(name: Str, token: Str) -> TestClient {
  as_user(name).with_header("authorization", "Bearer {token}")
}

fn admin() -> TestClient { with_token("admin", admin_token) }

data Person { id: Int, client: TestClient }

fn add_person(name: Str, role: Str) -> Person {
  body = json.object().put("name", name).put("role", role).finish()
  id = admin().post("/accounts", body).int_at("id")
  Person { id, client: with_token(name, admin().post("/accounts/{id}/token", "").text_at("token")) }
}

test "only an admin hands out tokens, and a new token ends the last one" {
  with_server(() => {
    clerk = add_person("cleo", "clerk")
    expect clerk.client.post("/accounts/1/token", "").status() == 403
    expect admin().post("/accounts/{clerk.id}/token", "").status() == 201
    expect clerk.client.post("/accounts/1/token", "").status() == 401
    expect anonymous().post("/accounts/1/token", "").status() == 401
  })
}

// ## The catalog

const usual_terms: Str = `{"return_days":90,"damaged_refund_percent":50,"scrap_refund_percent":0}`

fn add_family(client: TestClient, name: Str, terms: Str = usual_terms) -> Reply {
  client.post("/families", "\{\"name\":{json.quote(name)},\"terms\":{terms}}")
}

test "a clerk adds a family once, on terms that refund no more than the deposit" {
  with_server(() => {
    clerk = add_person("cleo", "clerk").client
    expect add_family(clerk, "Pumps").json_at("terms") == usual_terms
    expect add_family(clerk, "Pumps").status() == 409
    expect add_family(clerk, "Motors", usual_terms.replace("50", "101")).status() == 400
    expect add_family(add_person("ines", "inspector").client, "Motors").status() == 403
  })
}
