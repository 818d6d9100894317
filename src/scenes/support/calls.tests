// A function for each route that the scenes call, as the admin unless they name another client.
import json
import server/scenarios { Reply, TestClient, as_user }
import ../../main { admin_token }

// ## Accounts

pub fn with_token(name: Str, token: Str) -> TestClient {
  as_user(name).with_header("authorization", "Bearer {token}")
}

pub fn admin() -> TestClient { with_token("admin", admin_token) }

pub data Person { id: Int, client: TestClient }

pub fn add_person(name: Str, role: Str) -> Person {
  body = json.object().put("name", name).put("role", role).finish()
  id = admin().post("/accounts", body).int_at("id")
  Person { id, client: with_token(name, admin().post("/accounts/{id}/token", "").text_at("token")) }
}

// ## The catalog

pub const usual_terms: Str =
  `{"return_days":90,"damaged_refund_percent":50,"scrap_refund_percent":0}`

pub fn add_family(client: TestClient, name: Str, terms: Str = usual_terms) -> Reply {
  client.post("/families", "\{\"name\":{json.quote(name)},\"terms\":{terms}}")
}

pub fn set_terms(family: Int, return_days: Int, damaged_percent: Int, scrap_percent: Int) {
  terms = json.object()
    .put("return_days", return_days)
    .put("damaged_refund_percent", damaged_percent)
    .put("scrap_refund_percent", scrap_percent)
  expect admin().put("/families/{family}/terms", terms.finish()).status() == 200
}

pub fn add_part(client: TestClient, part_number: Str, family_id: Int) -> Reply {
  body = json.object().put("part_number", part_number).put("family_id", family_id)
  client.post("/parts", body.finish())
}

// ## Deposits and cores

// A date that's none isn't sent.
pub fn sell(
  dealer: Person,
  reference: Str,
  sold_on: Str? = "2027-01-01",
  expires_on: Str? = none,
  part_number: Str = "P-100",
  paid_cents: Int = 40_000,
  clerk: TestClient = admin(),
) -> Reply {
  var body = json.object()
    .put("dealer_id", dealer.id)
    .put("reference", reference)
    .put("part_number", part_number)
    .put("paid_cents", paid_cents)
  if sold_on is some(day) { body = body.put("sold_on", day) }
  if expires_on is some(day) { body = body.put("expires_on", day) }
  clerk.post("/deposits", body.finish())
}

pub fn register(dealer: Person, reference: Str, part_number: Str = "P-100") -> Reply {
  body = json.object().put("reference", reference).put("part_number", part_number)
  dealer.client.post("/cores", body.finish())
}

pub fn receive(core: Int, arrived_on: Str) -> Reply {
  admin().post("/cores/{core}/arrival", json.object().put("arrived_on", arrived_on).finish())
}

pub fn correct(
  core: Int,
  arrived_on: Str? = none,
  part_number: Str? = none,
  clerk: TestClient = admin(),
) -> Reply {
  var body = json.object()
  if arrived_on is some(day) { body = body.put("arrived_on", day) }
  if part_number is some(part) { body = body.put("part_number", part) }
  clerk.put("/cores/{core}/arrival", body.finish())
}

pub fn inspect(core: Int, grade: Str, inspector: TestClient = admin()) -> Reply {
  inspector.post("/cores/{core}/inspection", json.object().put("grade", grade).finish())
}

pub fn rebuild(core: Int, survived: Bool, workshop: TestClient = admin()) -> Reply {
  workshop.post("/cores/{core}/rebuild", json.object().put("survived", survived).finish())
}

// ## Purchases

pub fn order(
  reference: Str,
  quantity: Int,
  due_on: Str = "2027-03-01",
  part_number: Str = "P-100",
  planner: TestClient = admin(),
) -> Reply {
  body = json.object()
    .put("reference", reference)
    .put("part_number", part_number)
    .put("quantity", quantity)
    .put("due_on", due_on)
  planner.post("/purchases", body.finish())
}

pub fn move_due(purchase: Int, due_on: Str, planner: TestClient = admin()) -> Reply {
  planner.put("/purchases/{purchase}/due", json.object().put("due_on", due_on).finish())
}

pub fn close(purchase: Int, planner: TestClient = admin()) -> Reply {
  planner.post("/purchases/{purchase}/close", "")
}

pub fn deliver(
  purchase: Int,
  quantity: Int,
  arrived_on: Str? = none,
  clerk: TestClient = admin(),
) -> Reply {
  var body = json.object().put("quantity", quantity)
  if arrived_on is some(day) { body = body.put("arrived_on", day) }
  clerk.post("/purchases/{purchase}/deliveries", body.finish())
}

pub fn take_back(purchase: Int, quantity: Int, clerk: TestClient = admin()) -> Reply {
  clerk.post("/purchases/{purchase}/take-back", json.object().put("quantity", quantity).finish())
}

// ## Forecasts and lists

pub fn forecast(family: Int, query: Str) -> Reply {
  admin().get("/families/{family}/forecast?{query}")
}

// Follows a list to its last page, and returns each item's JSON. `query` is empty or ends with &.
pub fn all_items(client: TestClient, path: Str, query: Str = "", limit: Int = 100) -> List<Text> {
  var items = List<Text>(), after = ""
  loop {
    page = client.get("{path}?{query}limit={limit}&after={after}")
    size = page.int_at("items.size")
    expect size <= limit
    for at in 0..size { items.push(page.json_at("items.{at}")) }
    after = json.parse(page.body).at("next").opt_text() else return items
  }
}

pub fn cores_of(purchase: Int, client: TestClient = admin()) -> List<Int> {
  all_items(client, "/cores", "purchase_id={purchase}&")
    .map(core => json.parse(core).at("id").int())
}
